// A debut, as its host plans it.
import json { Json }
import unicode

pub type Name = Text
  where not unicode.trim(it).is_empty() and it.char_count() <= 120, "must have 1 to 120 characters"

pub type Kind = dance | speech
pub type TurnSeconds = Int where 1 <= it <= 1_800

// A part of the program, such as the 18 Roses. `seconds_each` is the time for one guest's dance, or
// for lighting their candle. The time for their speech is added to it.
pub data Segment { name: Name, kind: Kind, seconds_each: TurnSeconds = 60 }
pub Segment is Json

pub type Segments = List<Segment> where 1 <= it.size <= 20, "must have 1 to 20 segments"

// `host` and `celebrant` are members' ids.
pub data Debut {
  host: Text,
  celebrant: Text,
  celebrant_name: Name,
  closes_at: Moment,
  starts_at: Moment,
  segments: Segments,
} where host != celebrant and closes_at <= starts_at

pub fn has_repeated_name(segments: [Segment]) -> Bool {
  Set.of(segments.map(segment => unicode.name_key(segment.name))).size < segments.size
}
