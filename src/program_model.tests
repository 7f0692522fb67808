// A slow, plain model of a program's order and times, which program.tests compares with closing and
// with swaps. It's written from README.md and NOTES.md, and mustn't call the code that it checks.
// It takes every speech to need 15 seconds, and two speeches to be similar just if they're equal.
import ./debut { Debut }
import ./program { Participant }

pub fn opens_and_closes_as_wished(party: Debut, order: [Participant]) -> Bool {
  party.wishes.segments.all((segment, wished) => {
    ids = order.filter(it => it.segment == segment).map(it => it.id)
    (first, last) = (wished.first.filter(id => ids.has(id)), wished.last.filter(id => ids.has(id)))
    ids.first_items(first.size) == first and ids.last_items(last.size) == last
  })
}

pub fn starts_of(party: Debut, order: [Participant]) -> List<Moment> {
  var starts = List<Moment>(), now = party.starts_at
  for segment, planned in party.segments {
    if party.wishes.segments[segment].break_before is some(pause) { now += 1m * pause.minutes }
    for person in order.filter(it => it.segment == segment) {
      now = max(now, person.arrives_at)
      starts.push(now)
      now += 1s * planned.seconds_each + 15s
    }
  }

  starts
}

fn has_break_between(party: Debut, earlier: Participant, later: Participant) -> Bool {
  party.wishes.segments.any((segment, wished) => {
    wished.break_before is not none and earlier.segment < segment <= later.segment
  })
}

// The similar neighbors, then when the last turn ends, and then the similar speeches one apart.
pub fn aims_of(party: Debut, order: [Participant]) -> (Int, Moment, Int) {
  last = order.last() else return (0, party.starts_at, 0)
  [side_by_side, one_apart] = [1, 2].map(distance => {
    List.filled_by(order.size, i => i).count(i => {
      i >= distance
        and order[i].tribute.speech == order[i - distance].tribute.speech
        and not has_break_between(party, order[i - distance], order[i])
    })
  }) else panic("there are two")

  length = 1s * party.segments[last.segment].seconds_each + 15s
  (side_by_side, starts_of(party, order)[order.size - 1] + length, one_apart)
}

// Every order that begins with `done`, and keeps the segments in theirs.
pub fn orders_of(done: List<Participant>, left: List<Participant>) -> List<List<Participant>> {
  segment = left.map(it => it.segment).min() else return [done]
  left
    .filter(next => next.segment == segment)
    .flat_map(next => orders_of(done + [next], left.filter(it => it.id != next.id)))
}
