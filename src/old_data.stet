// Earlier builds stored three kinds of data that this one never makes, and an upgrade rewrites none
// of them. The rest of the code calls them by the names below. The proofs start from an empty
// store, so it's old_data.tests that shows that they still work.
import ./debut { Debut }
import ./program { Slot }

// ## Clock-ended programs
//
// These were stored before a host could finish a debut, and are read with the `ending` `by_clock`.
// Such a debut is over at its planned end, since its celebrant may already have her keepsake. If
// the host reopens it or swaps two turns before then, it waits for them like any other.

// A change may leave a program clock-ended, as correcting a name does, but can't make one so or
// move its end.
pub fn stays_clock_ended(was: Debut?, now: Debut) -> Bool {
  was?.ending is some(:by_clock) and was?.starts_at == now.starts_at and was?.ends_at == now.ends_at
}

// ## Unnumbered programs
//
// These were stored before swaps. Each of their turns is read with `number` 0 and nothing in
// `similar`, so `follows_similar` is all that's left of what closing found. That's why a Slot has
// both, though in any other program `follows_similar` could be worked out from `similar`.

// Whether these two turns are neighbors, and the later is marked as similar to the earlier.
pub fn are_marked_similar(slots: [Slot], earlier: Size, later: Size) -> Bool {
  earlier + 1 == later and slots[later].follows_similar
}

// ## Merged titles
//
// These are titles that were different songs when they were stored, and that `Song.key` now takes
// for one, such as "Anak" and "Anak - Remastered". A stored program goes on playing both, since
// guests have been told their songs. Among the spares they can leave too few, and then the debut
// can't close until its host adds another.

// The host has to be able to reopen a debut in order to add a spare, so it may stay as short as it
// is.
pub fn is_no_shorter_of_spares(was: Debut?, missing_now: Int) -> Bool {
  was is some(earlier) and missing_now <= earlier.missing_spares()
}
