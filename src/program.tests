import random
import ./program_model { aims_of, opens_and_closes_as_wished, orders_of, starts_of }
import ./swaps
import ./wishes { Break, SegmentWishes, Wishes }

const start = Moment.epoch() + 48h
const taho = "We got lost in Baguio, looking for strawberry taho."

fn sample_debut() -> Debut {
  Debut {
    host: "tita",
    celebrant: "maria",
    celebrant_name: "Maria",
    closes_at: start,
    starts_at: start,
    segments: [
      Segment { name: "Roses", kind: :dance, seconds_each: 90 },
      Segment { name: "Candles", kind: :speech, seconds_each: 30 },
      Segment { name: "Blue Bills", kind: :dance },
    ],
    spare_songs: List.filled_by(8, i => Song { title: "Song {i}" }),
  }
}

fn guest(
  id: Str,
  segment: Size,
  late_by: Duration,
  speech: Str,
  titles: [Str] = [],
) -> Participant {
  draft = Tribute { speech, songs: titles.map(title => Song { title }) }
  Participant { id, segment, arrives_at: start + late_by, tribute: draft }
}

test "a small debut is arranged" {
  made = arrange(sample_debut(), [
    guest("ana", 1, 0s, taho),
    guest("bea", 1, 0s, "You burned the adobo."),
    guest("ben", 0, -1h, taho, ["Ikaw"]),
    guest("dan", 2, 10m, "", ["IKAW", "Tadhana"]),
  ])
  expect made.slots.map(
    slot => "{slot.guest} {(slot.starts_at - start).seconds()} {slot.song?.title else "-"}"
  ) == ["ben 0 Ikaw", "bea 105 -", "ana 150 -", "dan 600 Tadhana"]
  expect made.notices.map(notice => notice.similar_speeches) == [1, 0, 1, 0]
  expect not made.slots.any(slot => slot.follows_similar)
}

test "similar speeches that can't be separated are marked" {
  made = arrange(sample_debut(), [guest("ana", 1, 0s, taho), guest("bea", 1, 0s, taho)])
  expect made.slots.map(slot => slot.follows_similar) == [false, true]
}

expect arrange(sample_debut(), []).slots.is_empty()

test "a speech gets 15 seconds for every 30 words, or part of that" {
  (words, length) = each((0, 30s), (1, 45s), (30, 45s), (31, 60s))
  expect turn_length(sample_debut().segments[1], "salamat ".repeat(words)) == length
}

type Few = Int where 0 <= it < 3
type Minutes = Int where -720 <= it <= 720
data Answer { segment: Few, late_by: Minutes, story: Few, song: Few }
type Answers = List<Answer> where it.size <= 8

test "whatever guests answer, each has one turn after they come, and no song repeats" (
  answers: Answers,
) {
  set_time_limit(120s)
  confirmed = List.filled_by(answers.size, i => {
    Answer { segment, late_by, story, song } = answers[i]
    guest("{i}", segment, 1m * late_by, "mango{story} ".repeat(3), ["Song {song}"])
  })

  slots = arrange(sample_debut(), confirmed).slots
  for person in confirmed {
    own = slots.filter(slot => slot.guest == person.id)
    expect own.size == 1 and own[0].segment == person.segment
    expect own[0].starts_at >= person.arrives_at
  }

  expect Set.of(slots.filter_map(slot => slot.song?.title)).size
    == answers.count(it => it.segment != 1)
}

// ## Random debuts, for wishes, songs and swaps

// Up to seven guests have confirmed, and the wishes may also name some who haven't.
fn random_debut(edit rng: random.Rng) -> (Debut, List<Participant>) {
  var invited = List.filled_by(rng.between(1, 7), i => {
    (segment, story) = (rng.below(3), "mango{rng.below(4)} ".repeat(3))
    titles = List.filled_by(if segment == 1 { 0 } else { rng.below(4) }, _ => "Song {rng.below(4)}")
    guest("{i}", segment, 1m * rng.between(-5, 15), story, titles)
  })

  confirmed = invited.filter(_ => rng.chance(0.85))
  var wished = Wishes {}
  rng.shuffle(edit invited)
  for segment in 0..3 {
    ids = invited.filter(it => it.segment == segment and rng.chance(0.5)).map(it => it.id)
    split = rng.between(0, ids.size)
    break_before: Break? = if rng.chance(0.5) {
      Break { name: "Games", minutes: rng.between(1, 8) }
    } else {
      none
    }

    wished.segments[segment] = SegmentWishes {
      first: ids[..split],
      last: ids[split..],
      break_before,
    }
  }

  rng.shuffle(edit invited)
  wished.first_pick = invited.filter(it => it.segment != 1 and rng.chance(0.6)).map(it => it.id)
  (Debut { ..sample_debut(), wishes: wished }, confirmed)
}

fn in_order_of(slots: [Slot], confirmed: [Participant]) -> List<Participant> {
  slots.map(slot => confirmed.first_where(it => it.id == slot.guest) else panic("no such guest"))
}

test "a small program keeps its wishes, and is the best of the orders that do" {
  set_time_limit(120s)
  var rng = random.new(u64(each(0..300)))
  (party, confirmed) = random_debut(edit rng)
  made = arrange(party, confirmed)
  order = in_order_of(made.slots, confirmed)
  allowed = orders_of([], confirmed).filter(other => opens_and_closes_as_wished(party, other))
  expect allowed.has(order)
  expect aims_of(party, order) == allowed.map(other => aims_of(party, other)).min()
  expect made.slots.map(slot => slot.starts_at) == starts_of(party, order)
  expect made.notices == arrange(sample_debut(), confirmed).notices

  var taken = List<Song>()
  for id in party.wishes.first_pick {
    at = order.find_where(it => it.id == id) else continue
    song = order[at].tribute.songs.first_where(it => not taken.has(it)) else continue
    expect made.slots[at].song == song
    taken.push(song)
  }
}

fn songs_by_guest(party: Debut, confirmed: [Participant]) -> Map<Text, Song> {
  slots = arrange(party, confirmed).slots
  Map.of_pairs(slots.filter_map(slot => slot.song.map(song => (slot.guest, song))))
}

test "only the dancers' lists, the spares and the first picks decide who gets which song" {
  set_time_limit(120s)
  var rng = random.new(u64(each(0..300)))
  (party, confirmed) = random_debut(edit rng)

  // All else is drawn again: arrivals, speeches, places, breaks, the speakers, each dancer's
  // segment, and the order of the guest list.
  (other, _) = random_debut(edit rng)
  reopened = Debut {
    ..party,
    wishes: Wishes { ..other.wishes, first_pick: party.wishes.first_pick },
  }

  var changed = confirmed.filter(it => it.segment != 1 or rng.chance(0.5))
  for edit person in changed {
    person.arrives_at = start + 1m * rng.between(-5, 15)
    person.tribute.speech = "mango{rng.below(4)} ".repeat(rng.below(40))
    if person.segment != 1 { person.segment = 2 * rng.below(2) }
  }

  rng.shuffle(edit changed)
  expect songs_by_guest(reopened, changed) == songs_by_guest(party, confirmed)
}

test "after any swaps, a small program has the model's times and echoes, and the same songs" {
  set_time_limit(120s)
  var rng = random.new(u64(each(0..200)))
  (party, confirmed) = random_debut(edit rng)
  made = arrange(party, confirmed).slots
  var slots = copy made, order = in_order_of(made, confirmed)
  for _ in 0..4 * order.size {
    (one, other) = (rng.below(order.size), rng.below(order.size))
    if one == other or order[one].segment != order[other].segment { continue }
    slots = swaps.trade_places(party, slots, order.map(it => it.arrives_at), one, other)
    order.swap(one, other)

    expect slots.map(slot => slot.guest) == order.map(it => it.id)
    expect slots.map(slot => slot.starts_at) == starts_of(party, order)
    for at, slot in slots {
      first = made.first_where(it => it.guest == slot.guest) else panic("no such guest")
      expect slot.song == first.song
      expect slot.ends_at - slot.starts_at == first.ends_at - first.starts_at
      expect slot.follows_similar
        == (at > 0 and order[at].tribute.speech == order[at - 1].tribute.speech)
    }
  }
}
