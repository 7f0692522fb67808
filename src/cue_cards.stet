// The cards that the host reads from, one for each turn. They have nothing from any speech.
import json { Json }
import time
import ./debut { Debut }
import ./program { Slot }
import ./songs { Song }
import ./wishes

// `clock` is the time at the venue. `notes` are for the host's eyes, and `say` is to be read out.
pub data CueCard {
  number: Int,
  clock: Text,
  starts_at: Moment,
  seconds: Int,
  segment: Text,
  name: Text,
  song: Song?,
  say: Text,
  notes: List<Text>,
  up_next: Text?,
}

pub CueCard is Json

pub fn write(party: Debut, slots: [Slot]) -> List<CueCard> {
  List.filled_by(slots.size, at => {
    slot = slots[at]
    CueCard {
      number: at + 1,
      clock: clock_time(slot.starts_at + 1m * party.utc_offset_minutes),
      starts_at: slot.starts_at,
      seconds: slot.length().seconds(),
      segment: party.segments[slot.segment].name,
      name: party.name_of(slot.guest),
      song: slot.song,
      say: announcement(party, slots, at),
      notes: notes_for(party, slots, at),
      up_next: slots.get(at + 1).map(next => party.name_of(next.guest)),
    }
  })
}

fn clock_time(local: Moment) -> Text {
  time.TimeOfDay { hour, minute, .. } = time.time_of_day(local)
  "{(hour + 11) % 12 + 1}:{minute.zero_pad(2)} {if hour < 12 { "AM" } else { "PM" }}"
}

fn announcement(party: Debut, slots: [Slot], at: Int) -> Text {
  slot = slots[at]
  segment = party.segments[slot.segment].name
  opening = if at == 0 or slots[at - 1].segment != slot.segment {
    "To open the {segment}"
  } else if slots.get(at + 1)?.segment != some(slot.segment) {
    "To close the {segment}"
  } else {
    "Next in the {segment}"
  }

  purpose = if slot.song is some(song) {
    artist = if song.artist.is_blank() { "" } else { " by {song.artist}" }
    "dancing with {party.celebrant_name} to “{song.title}”{artist}"
  } else {
    "with a few words for {party.celebrant_name}"
  }

  "{opening}, please welcome {party.name_of(slot.guest)}, {purpose}."
}

fn notes_for(party: Debut, slots: [Slot], at: Int) -> List<Text> {
  slot = slots[at]
  previous = slots[..at].last()
  breaks = party.wishes.breaks_between(previous?.segment, slot.segment)
  var notes = breaks.map(
    pause => "{pause.name} comes first, for {pause.minutes.with_noun("minute", "minutes")}."
  )
  gap = slot.starts_at - ((previous?.ends_at else party.starts_at) + wishes.length_of(breaks))
  if gap > 0s {
    minutes = gap.ms().ceil_div(60_000).with_noun("minute", "minutes")
    notes.push("Fill up to {minutes} first, until {party.name_of(slot.guest)} arrives.")
  }

  dance_ends_at = slot.starts_at + 1s * party.segments[slot.segment].seconds_each
  if slot.song is not none and slot.ends_at > dance_ends_at {
    notes.push("Have the microphone ready for a speech too.")
  }

  if slot.follows_similar and breaks.is_empty() {
    notes.push("This speech may echo the last one, so chat a little between them.")
  }

  if at == slots.size - 1 {
    notes.push("When the party is over, finish the debut to open the keepsake.")
  }

  notes
}
