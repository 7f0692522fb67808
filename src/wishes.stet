// What a host asks of the program.
import json { Json }
import ./debut { Name }

pub type BreakMinutes = Int where 1 <= it <= 240, "must be a whole number from 1 to 240"

pub data Break { name: Name, minutes: BreakMinutes }
pub Break is Json

// The guests in `first` open the segment, and those in `last` close it, each in that order.
pub data SegmentWishes {
  first: List<Text> = [],
  last: List<Text> = [],
  break_before: Break? = none,
} where first.all(guest_id => not last.has(guest_id))

// The keys of `segments` are positions in the debut's segments, and the lists have guests' ids. The
// dancers in `first_pick` choose their songs before anyone else, in that order.
pub data Wishes { segments: Map<Size, SegmentWishes> = Map(), first_pick: List<Text> = [] }

// A key to sort a segment's guests by. It's negative for those who open it, positive for those who
// close it, and 0 for everyone else.
pub fn Wishes.place_of(self, segment: Size, guest_id: Str) -> Int {
  wished = @segments.get(segment) else return 0
  if wished.first.find(guest_id) is some(at) { return at - wished.first.size }
  if wished.last.find(guest_id) is some(at) { at + 1 } else { 0 }
}

// Whether one guest may go before another in their segment. Only those who are listed before a
// `first` guest go before them, and only those who are listed after a `last` guest go after them.
pub spec fn Wishes.allows(self, segment: Size, earlier: Text, later: Text) -> Bool {
  wished = @segments.get(segment) else return true
  (if wished.first.find(later) is some(b) { wished.first.find(earlier) is some(a) and a <= b })
    and if wished.last.find(earlier) is some(a) { wished.last.find(later) is some(b) and a <= b }
}

pub proof fn sorting_keeps_places(wished: Wishes, segment: Size, earlier: Text, later: Text) {
  about wished.allows(segment, earlier, later)
  claim if wished.place_of(segment, earlier) <= wished.place_of(segment, later) {
    wished.allows(segment, earlier, later)
  }
}

// The total of the breaks of the segments from `from` to `through`.
pub spec fn Wishes.break_minutes(self, from: Int, through: Int) -> Int {
  range_list(from, through + 1).sum(segment => @minutes_before(segment))
}

spec fn Wishes.minutes_before(self, segment: Int) -> Int {
  position = Size.of(segment) else return 0
  @segments.get(position)?.break_before?.minutes else 0
}

// The breaks before a turn in `segment`, in order. `previous` is the segment of the turn before it,
// if there's one. A segment between them has no turns, but keeps its break.
pub fn Wishes.breaks_between(self, previous: Size?, segment: Size) -> List<Break> {
  claim result.sum(pause => pause.minutes)
    == @break_minutes(if previous is some(last) { last + 1 } else { 0 }, segment)
  claim result.size <= segment + 1

  var breaks = List<Break>()
  for begun in (previous.map(it => it + 1) else 0)..segment + 1 {
    if @segments.get(begun)?.break_before is some(pause) { breaks.push(pause) }
  }

  breaks
}

pub fn length_of(breaks: [Break]) -> Duration { 1m * breaks.sum(pause => pause.minutes) }

pub fn Wishes.without(self, guest_id: Str) -> Wishes {
  Wishes {
    segments: Map.of_pairs(@segments.map((segment, wished) => (segment, wished.without(guest_id)))),
    first_pick: @first_pick.filter(other => other != guest_id),
  }
}

fn SegmentWishes.without(self, guest_id: Str) -> SegmentWishes {
  SegmentWishes {
    ..self,
    first: @first.filter(other => other != guest_id),
    last: @last.filter(other => other != guest_id),
  }
}
