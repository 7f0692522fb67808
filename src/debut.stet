// A debut, as its host plans it.
import error
import json { Json }
import time
import unicode
import ./songs { Song }
import ./wishes { Wishes }

pub type Name = Text
  where not unicode.trim(it).is_empty() and it.char_count() <= 120, "must have 1 to 120 characters"

pub type Kind = dance | speech
pub type TurnSeconds = Int where 1 <= it <= 1_800

// A part of the program, such as the 18 Roses. `seconds_each` is the time for one guest's dance, or
// for lighting their candle. The time for their speech is added to it.
pub data Segment { name: Name, kind: Kind, seconds_each: TurnSeconds = 60 }
pub Segment is Json

pub type Segments = List<Segment> where 1 <= it.size <= 20, "must have 1 to 20 segments"

pub const philippine_time = 8 * 60
pub const max_guests = 200

pub type Spares = List<Song> where it.size <= max_guests, "must have at most 200 songs"

// `segment` is a position in the debut's segments.
pub data Guest { name: Name, segment: Size }

// What a debut's program is waiting for. Closing sets `by_host`, and the host then sets `finished`.
// Only a clock-ended program (old_data.stet) has `by_clock`.
pub type Ending = by_clock | by_host | finished

// `host`, `celebrant` and the keys of `guests` are members' ids. Guests are in the order that they
// were invited.
pub data Debut {
  host: Text,
  celebrant: Text,
  celebrant_name: Name,
  closes_at: Moment,
  starts_at: Moment,
  segments: Segments,
  utc_offset_minutes: time.Offset = philippine_time,
  guests: Map<Text, Guest> = Map(),
  spare_songs: Spares = [],
  wishes: Wishes = Wishes {},
  ends_at: Moment? = none,     // when the last turn is to end, once closing has made the program
  ending: Ending = :by_clock,  // It means nothing until then.
} where host != celebrant and not guests.has(celebrant) and closes_at <= starts_at

pub fn Debut.has_program(self) -> Bool { @ends_at is not none }

pub type Stage = open | closed | under_way | over
pub Stage is Json

pub fn Debut.has_reached_planned_end(self, now: Moment) -> Bool {
  now >= @starts_at and @ends_at is some(end) and now >= end
}

// The deadline counts even if the job that makes the program is late. A finished debut stays over
// even if the clock is set back.
pub fn Debut.stage(self, now: Moment) -> Stage {
  claim if @ends_at is not none and @ending is :finished { result is :over }
  claim if @ending is :by_host { result is not :over }

  if not @has_program() {
    return if now < @closes_at { :open } else { :closed }
  }

  match @ending {
    :finished => :over
    :by_clock if @has_reached_planned_end(now) => :over
    else => if now < @starts_at { :closed } else { :under_way }
  }
}

// A guest is confirmed once they've submitted a time that passes this test. It keeps a mistyped
// date from holding up the program for a day.
pub fn Debut.accepts_arrival(self, arrives_at: Moment) -> Bool {
  @starts_at - 12h <= arrives_at <= @starts_at + 12h
}

pub fn Debut.segment_of(self, guest_id: Str) -> Segment? {
  @guests.get(guest_id).map(guest => @segments[guest.segment])
}

pub fn Debut.name_of(self, guest_id: Str) -> Text {
  @guests.get(guest_id)?.name else panic("only guests have turns")
}

pub fn Debut.find_segment(self, name: Str) -> Size? {
  @segments.find_where(segment => unicode.name_key(segment.name) == unicode.name_key(name))
}

pub fn Debut.is_dance(self, segment: Size) -> Bool { @segments.get(segment)?.kind is some(:dance) }

// With a spare for each, every dancer gets a song whatever they all choose.
fn Debut.has_enough_spares(self) -> Bool { @missing_spares() == 0 }

pub fn Debut.must_have_enough_spares(self) {
  if not @has_enough_spares() {
    fail error.conflict(
      "List a different spare song for each dancer, in case their own choices are taken.",
      code: "too_few_spare_songs",
    )
  }
}

pub fn Debut.missing_spares(self) -> Int {
  dancers = @guests.count((_, guest) => @is_dance(guest.segment))
  max(dancers - songs.count_different(@spare_songs), 0)
}

// This is all that closing needs of a plan.
pub fn Debut.is_ready_to_close(self) -> Bool {
  @guests.size <= max_guests
    and @guests.all((_, guest) => guest.segment < @segments.size)
    and @has_enough_spares()
}

pub fn has_repeated_name(segments: [Segment]) -> Bool {
  Set.of(segments.map(segment => unicode.name_key(segment.name))).size < segments.size
}
