// What a guest submits.
import server/private_rows { Private }
import ./songs { Choices }

pub type Speech = Text where it.char_count() <= 4_000, "must have at most 4,000 characters"

// A dancer's speech may be empty, and a speaker has no songs.
pub data Tribute { speech: Speech, songs: Choices }

// The host needs to know who has answered and when they come, so that's outside the secret part.
// The tribute's owner is its writer.
pub data Submission { arrives_at: Moment, tribute: Private<Tribute> }
