// Turns the confirmed guests' tributes into a timed program, and a notice for each writer.
// program_promises.stet says what's true of every program, and program_proofs.stet has the steps
// that prove it.
part program_promises, program_proofs

import ./debut { Debut, Segment, max_guests }
import ./playlist { Dancer, Playlist }
import ./running_order { Turn }
import ./songs { Song }
import ./speech_words
import ./stories { Notice, Overlap }
import ./tribute { Tribute }
import ./wishes { Break, Wishes }

// A confirmed guest.
pub data Participant { id: Text, segment: Size, arrives_at: Moment, tribute: Tribute }

// One guest's turn. `similar` has the `number` of each turn whose speech closing found similar.
// `follows_similar` means that the previous turn is one of those, even if there's a break between
// them. It's stored too because an unnumbered program (old_data.stet) has nothing else.
pub data Slot {
  guest: Text,
  segment: Size,
  starts_at: Moment,
  ends_at: Moment,
  song: Song?,
  follows_similar: Bool,
  number: Int = 0,
  similar: List<Int> = [],
}

pub fn Slot.length(self) -> Duration { @ends_at - @starts_at }

pub data Program { slots: List<Slot> }

// `notices` has one for each participant, in their order.
pub data Arrangement { slots: List<Slot>, notices: List<Notice> }

// People speak about two words a second. Rounding up leaves some room for a rewording.
pub fn turn_length(segment: Segment, speech: Str) -> Duration {
  claim never panics
  claim terminates
  claim result >= 1s

  // There's time for the dance or the candle, and half a second for each word, with less than 15
  // seconds to spare. The limit only keeps the total inside a Duration's range.
  spec words = speech_words.count_words(speech)
  claim if words < 1_000_000_000 {
    0 <= result.micros() - 1_000_000 * segment.seconds_each - 500_000 * words < 15_000_000
  }

  1s * segment.seconds_each + 15s * speech_words.count_words(speech).ceil_div(30)
}

// Whether each participant's segment exists, and there's a spare song for each one who dances.
pub fn can_arrange(party: Debut, confirmed: [Participant]) -> Bool {
  confirmed.size <= max_guests
    and confirmed.all(guest => guest.segment < party.segments.size)
    and confirmed.count(guest => party.is_dance(guest.segment))
      <= songs.count_different(party.spare_songs)
}

pub fn arrange(party: Debut, confirmed: [Participant]) -> Arrangement {
  proved require can_arrange(party, confirmed) and confirmed.all_distinct(guest => guest.id)
  claim never panics
  claim terminates
  claim result.notices.size == confirmed.size
  claim every i in 0..confirmed.size { is_notice_for(result.notices[i], confirmed[i].tribute) }

  // Everyone appears as often as they're listed, in their own segment, and nobody else does.
  claim is_permutation(
    result.slots.map(slot => (slot.guest, slot.segment)),
    confirmed.map(guest => (guest.id, guest.segment)),
  )
  claim keeps_promises(party, confirmed, result.slots)
  claim plays(result.slots, playlist_for(party, confirmed))

  overlaps =
    stories.find_overlaps(confirmed.map(guest => guest.tribute.speech), party.celebrant_name)
  lineup = line_up(party, confirmed, overlaps)
  chosen = playlist_for(party, confirmed)
  slots = timetable(party, lineup, chosen)
  proof timetable_keeps_promises(party, confirmed, lineup, chosen, slots)
  Arrangement { slots, notices: overlaps.map(overlap => overlap.notice()) }
}

fn dancers_of(party: Debut, confirmed: [Participant]) -> List<Dancer> {
  claim result.size == confirmed.count(guest => party.is_dance(guest.segment))
  claim if confirmed.all_distinct(guest => guest.id) { result.all_distinct(dancer => dancer.id) }

  confirmed
    .filter(guest => party.is_dance(guest.segment))
    .map(guest => Dancer { id: guest.id, choices: guest.tribute.songs })
}

fn playlist_for(party: Debut, confirmed: [Participant]) -> Playlist {
  proved require can_arrange(party, confirmed) and confirmed.all_distinct(guest => guest.id)
  claim is_chosen_for(party, confirmed, result)

  playlist.choose(dancers_of(party, confirmed), party.spare_songs, party.wishes.first_pick)
}

// A participant with their place in the program. `number` and `similar` are positions in the list
// of participants.
data Act { guest: Participant, number: Int, similar: List<Int>, place: Int }

// The search's answer is only used as a key to sort by, so nobody can be lost or repeated. It comes
// after the host's wishes, so it can't override them.
fn line_up(party: Debut, confirmed: [Participant], overlaps: [Overlap]) -> List<Act> {
  proved require can_arrange(party, confirmed) and overlaps.size == confirmed.size
  proved require every overlap in overlaps {
    every other in overlap.similar { 0 <= other < confirmed.size }
  }

  claim never panics
  claim is_permutation(result.map(act => act.guest), confirmed)
  claim is_lined_up(party.wishes, result)

  breaks = confirmed.map(guest => party.wishes.breaks_between(none, guest.segment))
  turns = List.filled_by(confirmed.size, i => {
    Participant { id, segment, arrives_at, tribute: Tribute { speech, .. } } = confirmed[i]
    wished_place = party.wishes.place_of(segment, id)
    length = turn_length(party.segments[segment], speech)
    similar = with_no_break_between(breaks, i, overlaps[i].similar)

    // The search's clock stops during breaks, since they're the same in every order.
    ready_at = arrives_at - wishes.length_of(breaks[i])
    Turn { segment, wished_place, arrives_at: ready_at, length, similar }
  })

  places = running_order.choose_places(turns, party.starts_at)
  acts = List.filled_by(confirmed.size, i => {
    Act { guest: confirmed[i], number: i, similar: overlaps[i].similar, place: places[i] }
  })

  acts.sorted_by(act => {
    (act.guest.segment, party.wishes.place_of(act.guest.segment, act.guest.id), act.place)
  })
}

// Those of `others` that follow just as many breaks as `own` does. All are positions in `breaks`,
// which has every break before each turn.
fn with_no_break_between(breaks: [List<Break>], own: Int, others: [Int]) -> List<Int> {
  proved require 0 <= own < breaks.size and every other in others { 0 <= other < breaks.size }
  claim never panics
  claim every other in result { 0 <= other < breaks.size }

  others.filter(other => breaks[other].size == breaks[own].size)
}

// A turn begins as soon as the floor is free, any breaks are over and its guest has arrived.
pub fn start_after(party: Debut, earlier: [Slot], segment: Size, arrives_at: Moment) -> Moment {
  free_at = earlier.last()?.ends_at else party.starts_at
  breaks = party.wishes.breaks_between(earlier.last()?.segment, segment)
  max(free_at + wishes.length_of(breaks), arrives_at)
}

fn timetable(party: Debut, lineup: [Act], chosen: Playlist) -> List<Slot> {
  proved require every act in lineup { act.guest.segment < party.segments.size }
  claim never panics
  claim is_timetable_for(party, lineup, result) and plays(result, chosen)

  var slots = List<Slot>()
  for at, act in lineup {
    invariant slots.size == at
      and every i in 0..at { is_slot_for(party, slots[i], lineup[i].guest) }
    invariant keeps_breaks(party.wishes, slots, party.starts_at)

    Participant { id, segment, arrives_at, tribute: Tribute { speech, .. } } = act.guest
    starts_at = start_after(party, slots, segment, arrives_at)
    ends_at = starts_at + turn_length(party.segments[segment], speech)
    follows_similar = at > 0 and act.similar.has(lineup[at - 1].number)
    slots.push(Slot {
      guest: id,
      segment,
      starts_at,
      ends_at,
      song: chosen.get(id),
      follows_similar,
      number: act.number,
      similar: act.similar,
    })
  }

  slots
}
