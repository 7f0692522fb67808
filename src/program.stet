// Turns the confirmed guests' tributes into a timed program, and a notice for each writer.
import ./debut { Debut, Segment, max_guests }
import ./playlist { Dancer, Playlist }
import ./running_order { Turn }
import ./songs { Song }
import ./stories { Notice, Overlap }
import ./tribute { Tribute }
import ./wishes { Break, Wishes }

// A confirmed guest.
pub data Participant { id: Text, segment: Size, arrives_at: Moment, tribute: Tribute }

// One guest's turn. `follows_similar` means that its speech is similar to the previous turn's, even
// if there's a break between them. `similar` has the `number` of each turn whose speech closing
// found similar, and is empty in a program from before swaps.
pub data Slot {
  guest: Text,
  segment: Size,
  starts_at: Moment,
  ends_at: Moment,
  song: Song?,
  follows_similar: Bool,
  number: Int = 0,
  similar: List<Int> = [],
}

pub fn Slot.length(self) -> Duration { @ends_at - @starts_at }

pub data Program { slots: List<Slot> }

// `notices` has one for each participant, in their order.
pub data Arrangement { slots: List<Slot>, notices: List<Notice> }

// People speak about two words a second. Rounding up leaves some room for a rewording.
pub fn turn_length(segment: Segment, speech: Str) -> Duration {
  claim never panics
  claim terminates
  claim result >= 1s

  // There's time for the dance or the candle, and half a second for each word, with less than 15
  // seconds to spare. The limit only keeps the total inside a Duration's range.
  spec words = stories.count_words(speech)
  claim if words < 1_000_000_000 {
    0 <= result.micros() - 1_000_000 * segment.seconds_each - 500_000 * words < 15_000_000
  }

  1s * segment.seconds_each + 15s * stories.count_words(speech).ceil_div(30)
}

// Whether each participant's segment exists, and there's a spare song for each one who dances.
pub fn can_arrange(party: Debut, confirmed: [Participant]) -> Bool {
  confirmed.size <= max_guests
    and confirmed.all(guest => guest.segment < party.segments.size)
    and confirmed.count(guest => party.is_dance(guest.segment))
      <= songs.count_different(party.spare_songs)
}

pub fn arrange(party: Debut, confirmed: [Participant]) -> Arrangement {
  proved require can_arrange(party, confirmed) and confirmed.all_distinct(guest => guest.id)
  claim never panics
  claim terminates
  claim result.notices.size == confirmed.size
  claim every i in 0..confirmed.size { is_notice_for(result.notices[i], confirmed[i].tribute) }

  // Everyone appears as often as they're listed, in their own segment, and nobody else does.
  claim is_permutation(
    result.slots.map(slot => (slot.guest, slot.segment)),
    confirmed.map(guest => (guest.id, guest.segment)),
  )
  claim every guest in confirmed {
    any slot in result.slots { slot.guest == guest.id }
  }

  claim result.slots.all_distinct(slot => slot.guest)
  claim every slot in result.slots {
    any guest in confirmed { is_slot_for(party, slot, guest) }
  }

  claim is_in_sequence(result.slots, party.starts_at)
  claim every i in 1..result.slots.size { result.slots[i - 1].segment <= result.slots[i].segment }
  claim has_right_songs(party, result.slots)
  claim plays(result.slots, playlist_for(party, confirmed))

  // The host's wishes are kept.
  claim keeps_places(party.wishes, result.slots)
  claim keeps_breaks(party.wishes, result.slots, party.starts_at)
  claim every guest in confirmed {
    keeps_first_pick(party.wishes, result.slots, guest.id, guest.tribute.songs)
  }

  overlaps =
    stories.find_overlaps(confirmed.map(guest => guest.tribute.speech), party.celebrant_name)
  lineup = line_up(party, confirmed, overlaps)
  chosen = playlist_for(party, confirmed)
  slots = timetable(party, lineup, chosen)
  proof permutation_map(lineup.map(act => act.guest), confirmed, guest => (guest.id, guest.segment))
  prove slots.map(slot => (slot.guest, slot.segment))
    == lineup.map(act => act.guest).map(guest => (guest.id, guest.segment))

  // These two make the proof that nobody has two turns much quicker.
  proof permutation_distinct(lineup.map(act => act.guest), confirmed, guest => guest.id)
  prove every i in 0..slots.size { slots[i].guest == lineup.map(act => act.guest)[i].id }

  // So does this, for the wished places.
  prove every i in 0..slots.size {
    slots[i].guest == lineup[i].guest.id and slots[i].segment == lineup[i].guest.segment
  }

  proof songs_are_right(party, confirmed, chosen, slots)
  Arrangement { slots, notices: overlaps.map(overlap => overlap.notice()) }
}

// Two closings give each guest the same song, if they have the same dancers with the same lists,
// the same spares and the same first picks. So nobody's delay can change a song.
pub proof fn songs_depend_on_nothing_else(
  party: Debut,
  confirmed: [Participant],
  reopened: Debut,
  reconfirmed: [Participant],
) {
  require can_arrange(party, confirmed) and confirmed.all_distinct(guest => guest.id)
  require can_arrange(reopened, reconfirmed) and reconfirmed.all_distinct(guest => guest.id)
  require all_dance_again(party, confirmed, reopened, reconfirmed)
  require all_dance_again(reopened, reconfirmed, party, confirmed)
  require party.spare_songs == reopened.spare_songs
  require party.wishes.first_pick == reopened.wishes.first_pick
  claim every was in arrange(party, confirmed).slots {
    every now in arrange(reopened, reconfirmed).slots {
      if now.guest == was.guest { now.song == was.song }
    }
  }

  playlist.order_is_ignored(
    dancers_of(party, confirmed),
    dancers_of(reopened, reconfirmed),
    party.spare_songs,
    party.wishes.first_pick,
  )
  prove identical(playlist_for(party, confirmed), playlist_for(reopened, reconfirmed))
  prove plays(arrange(party, confirmed).slots, playlist_for(party, confirmed))
  prove plays(arrange(reopened, reconfirmed).slots, playlist_for(party, confirmed))
}

// Each dancer among `guests` is one among `others` too, with the same list of songs.
spec fn all_dance_again(
  party: Debut,
  guests: [Participant],
  again: Debut,
  others: [Participant],
) -> Bool {
  every guest in guests {
    if party.is_dance(guest.segment) {
      any other in others {
        other.id == guest.id
          and again.is_dance(other.segment)
          and other.tribute.songs == guest.tribute.songs
      }
    }
  }
}

fn dancers_of(party: Debut, confirmed: [Participant]) -> List<Dancer> {
  claim result.size == confirmed.count(guest => party.is_dance(guest.segment))
  claim if confirmed.all_distinct(guest => guest.id) { result.all_distinct(dancer => dancer.id) }

  confirmed
    .filter(guest => party.is_dance(guest.segment))
    .map(guest => Dancer { id: guest.id, choices: guest.tribute.songs })
}

fn playlist_for(party: Debut, confirmed: [Participant]) -> Playlist {
  proved require can_arrange(party, confirmed) and confirmed.all_distinct(guest => guest.id)
  claim is_playlist_for(party, confirmed, result)

  playlist.choose(dancers_of(party, confirmed), party.spare_songs, party.wishes.first_pick)
}

spec fn is_playlist_for(party: Debut, confirmed: [Participant], chosen: Playlist) -> Bool {
  playlist.has_no_repeat(chosen)
    and (every id, _ in chosen {
      any guest in confirmed { guest.id == id }
    })
    and every guest in confirmed {
      is_song_for(party, guest, chosen.get(guest.id))
        and playlist.has_picked(
          chosen,
          Dancer { id: guest.id, choices: guest.tribute.songs },
          party.wishes.first_pick,
        )
    }
}

spec fn is_song_for(party: Debut, guest: Participant, played: Song?) -> Bool {
  (played is not none) == party.is_dance(guest.segment)
    and if played is some(song) { guest.tribute.songs.has(song) or party.spare_songs.has(song) }
}

spec fn plays(slots: [Slot], chosen: Playlist) -> Bool {
  every slot in slots { slot.song == chosen.get(slot.guest) }
}

// What holds of the playlist holds of the turns that play it.
proof fn songs_are_right(party: Debut, confirmed: [Participant], chosen: Playlist, slots: [Slot]) {
  require is_playlist_for(party, confirmed, chosen) and plays(slots, chosen)
  require slots.all_distinct(slot => slot.guest)
  require every guest in confirmed {
    any slot in slots { slot.guest == guest.id }
  }

  claim songs.are_different(slots.filter_map(slot => slot.song))
  claim every guest in confirmed {
    keeps_first_pick(party.wishes, slots, guest.id, guest.tribute.songs)
  }

  songs_differ_in_pairs(slots)
  prove every id, song in chosen {
    any slot in slots { slot.guest == id and slot.song == song }
  }
}

pub spec fn is_notice_for(notice: Notice, tribute: Tribute) -> Bool {
  stories.is_about(notice.sentences, tribute.speech)
}

// The turn is this guest's, in their segment and after they arrive. It's long enough for their
// speech, and any song is one of their own or a spare.
pub spec fn is_slot_for(party: Debut, slot: Slot, guest: Participant) -> Bool {
  slot.guest == guest.id
    and slot.segment == guest.segment
    and guest.arrives_at <= slot.starts_at
    and has_time_for(party, slot, guest.tribute)
    and if slot.song is some(song) { guest.tribute.songs.has(song) or party.spare_songs.has(song) }
}

pub spec fn has_time_for(party: Debut, slot: Slot, tribute: Tribute) -> Bool {
  party.segments.get(slot.segment) is some(segment)
    and if turn_length(segment, tribute.speech) returns length {
      slot.starts_at + length <= slot.ends_at
    }
}

// No turn begins before the party does, or before the previous turn has ended.
pub spec fn is_in_sequence(slots: [Slot], starts_at: Moment) -> Bool {
  (every slot in slots { starts_at <= slot.starts_at <= slot.ends_at })
    and every i in 1..slots.size { slots[i - 1].ends_at <= slots[i].starts_at }
}

// Just the dancers have songs, and no two have the same one.
pub spec fn has_right_songs(party: Debut, slots: [Slot]) -> Bool {
  (every slot in slots { (slot.song is not none) == party.is_dance(slot.segment) })
    and songs.are_different(slots.filter_map(slot => slot.song))
}

pub spec fn differ(one: Song?, other: Song?) -> Bool {
  if one is some(a) and other is some(b) and a.key() returns x and b.key() returns y { x != y }
}

pub proof fn songs_differ_in_pairs(slots: [Slot]) {
  claim songs.are_different(slots.filter_map(slot => slot.song)) == every i in 0..slots.size {
    every j in 0..i { differ(slots[i].song, slots[j].song) }
  }
}

pub spec fn keeps_places(wished: Wishes, slots: [Slot]) -> Bool {
  every i in 0..slots.size {
    every j in 0..i {
      if slots[j].segment == slots[i].segment {
        wished.allows(slots[i].segment, slots[j].guest, slots[i].guest)
      }
    }
  }
}

// Before each turn, the floor is free for the whole of the breaks of each segment that has begun
// since the turn before it.
pub spec fn keeps_breaks(wished: Wishes, slots: [Slot], starts_at: Moment) -> Bool {
  every i in 0..slots.size {
    if i == 0 {
      has_waited(starts_at, wished.break_minutes(0, slots[i].segment), slots[i])
    } else {
      has_waited(
        slots[i - 1].ends_at,
        wished.break_minutes(slots[i - 1].segment + 1, slots[i].segment),
        slots[i],
      )
    }
  }
}

spec fn has_waited(free_at: Moment, minutes: Int, slot: Slot) -> Bool {
  0 <= minutes <= 20 * 240 and free_at + 1m * minutes <= slot.starts_at
}

// If this guest picks first, each of their choices is either no better than the song that they
// dance to, or is played for someone who picked before them.
pub spec fn keeps_first_pick(
  wished: Wishes,
  slots: [Slot],
  guest_id: Text,
  choices: [Song],
) -> Bool {
  turn = wished.first_pick.find(guest_id) else return true
  every slot in slots {
    if slot.guest == guest_id and slot.song is some(own) {
      every rank in 0..choices.size {
        choices[..rank + 1].has(own)
          or is_played_for(wished.first_pick[..turn], slots, choices[rank])
      }
    }
  }
}

spec fn is_played_for(guest_ids: [Text], slots: [Slot], song: Song) -> Bool {
  any slot in slots {
    guest_ids.has(slot.guest) and slot.song is some(played) and songs.is_same(played, song)
  }
}

// A participant with their place in the program. `number` and `similar` are positions in the list
// of participants.
data Act { guest: Participant, number: Int, similar: List<Int>, place: Int }

// The search's answer is only used as a key to sort by, so nobody can be lost or repeated. It comes
// after the host's wishes, so it can't override them.
fn line_up(party: Debut, confirmed: [Participant], overlaps: [Overlap]) -> List<Act> {
  proved require can_arrange(party, confirmed) and overlaps.size == confirmed.size
  proved require every overlap in overlaps {
    every other in overlap.similar { 0 <= other < confirmed.size }
  }

  claim never panics
  claim is_permutation(result.map(act => act.guest), confirmed)
  claim every i in 1..result.size { result[i - 1].guest.segment <= result[i].guest.segment }
  claim every i in 0..result.size {
    every j in 0..i {
      if result[j].guest.segment == result[i].guest.segment {
        party.wishes.allows(result[i].guest.segment, result[j].guest.id, result[i].guest.id)
      }
    }
  }

  breaks = confirmed.map(guest => party.wishes.breaks_between(none, guest.segment))
  turns = List.filled_by(confirmed.size, i => {
    Participant { id, segment, arrives_at, tribute: Tribute { speech, .. } } = confirmed[i]
    wished_place = party.wishes.place_of(segment, id)
    length = turn_length(party.segments[segment], speech)
    similar = with_no_break_between(breaks, i, overlaps[i].similar)

    // The search's clock stops during breaks, since they're the same in every order.
    ready_at = arrives_at - wishes.length_of(breaks[i])
    Turn { segment, wished_place, arrives_at: ready_at, length, similar }
  })

  places = running_order.choose_places(turns, party.starts_at)
  acts = List.filled_by(confirmed.size, i => {
    Act { guest: confirmed[i], number: i, similar: overlaps[i].similar, place: places[i] }
  })

  acts.sorted_by(act => {
    (act.guest.segment, party.wishes.place_of(act.guest.segment, act.guest.id), act.place)
  })
}

// Those of `others` that follow just as many breaks as `own` does. All are positions in `breaks`,
// which has every break before each turn.
fn with_no_break_between(breaks: [List<Break>], own: Int, others: [Int]) -> List<Int> {
  proved require 0 <= own < breaks.size and every other in others { 0 <= other < breaks.size }
  claim never panics
  claim every other in result { 0 <= other < breaks.size }

  others.filter(other => breaks[other].size == breaks[own].size)
}

// A turn begins as soon as the floor is free, any breaks are over and its guest has arrived.
pub fn start_after(party: Debut, earlier: [Slot], segment: Size, arrives_at: Moment) -> Moment {
  free_at = earlier.last()?.ends_at else party.starts_at
  breaks = party.wishes.breaks_between(earlier.last()?.segment, segment)
  max(free_at + wishes.length_of(breaks), arrives_at)
}

fn timetable(party: Debut, lineup: [Act], chosen: Playlist) -> List<Slot> {
  proved require every act in lineup {
    act.guest.segment < party.segments.size
      and is_song_for(party, act.guest, chosen.get(act.guest.id))
  }

  claim never panics
  claim result.size == lineup.size
  claim every i in 0..result.size { is_slot_for(party, result[i], lineup[i].guest) }
  claim is_in_sequence(result, party.starts_at)
  claim keeps_breaks(party.wishes, result, party.starts_at)
  claim plays(result, chosen)

  var slots = List<Slot>()
  for at, act in lineup {
    invariant slots.size == at
      and every i in 0..at { is_slot_for(party, slots[i], lineup[i].guest) }
    invariant keeps_breaks(party.wishes, slots, party.starts_at)

    Participant { id, segment, arrives_at, tribute: Tribute { speech, .. } } = act.guest
    starts_at = start_after(party, slots, segment, arrives_at)
    ends_at = starts_at + turn_length(party.segments[segment], speech)
    follows_similar = at > 0 and act.similar.has(lineup[at - 1].number)
    slots.push(Slot {
      guest: id,
      segment,
      starts_at,
      ends_at,
      song: chosen.get(id),
      follows_similar,
      number: act.number,
      similar: act.similar,
    })
  }

  slots
}
