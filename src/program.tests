const start = Moment.epoch() + 48h
const taho = "We got lost in Baguio, looking for strawberry taho."

fn sample_debut() -> Debut {
  Debut {
    host: "tita",
    celebrant: "maria",
    celebrant_name: "Maria",
    closes_at: start,
    starts_at: start,
    segments: [
      Segment { name: "Roses", kind: :dance, seconds_each: 90 },
      Segment { name: "Candles", kind: :speech, seconds_each: 30 },
      Segment { name: "Blue Bills", kind: :dance },
    ],
    spare_songs: List.filled_by(8, i => Song { title: "Song {i}" }),
  }
}

fn guest(
  id: Str,
  segment: Size,
  late_by: Duration,
  speech: Str,
  titles: [Str] = [],
) -> Participant {
  draft = Tribute { speech, songs: titles.map(title => Song { title }) }
  Participant { id, segment, arrives_at: start + late_by, tribute: draft }
}

test "a small debut is arranged" {
  made = arrange(sample_debut(), [
    guest("ana", 1, 0s, taho),
    guest("bea", 1, 0s, "You burned the adobo."),
    guest("ben", 0, -1h, taho, ["Ikaw"]),
    guest("dan", 2, 10m, "", ["IKAW", "Tadhana"]),
  ])
  expect made.slots.map(
    slot => "{slot.guest} {(slot.starts_at - start).seconds()} {slot.song?.title else "-"}"
  ) == ["ben 0 Ikaw", "bea 105 -", "ana 150 -", "dan 600 Tadhana"]
  expect made.notices.map(notice => notice.similar_speeches) == [1, 0, 1, 0]
  expect not made.slots.any(slot => slot.follows_similar)
}

test "similar speeches that can't be separated are marked" {
  made = arrange(sample_debut(), [guest("ana", 1, 0s, taho), guest("bea", 1, 0s, taho)])
  expect made.slots.map(slot => slot.follows_similar) == [false, true]
}

expect arrange(sample_debut(), []).slots.is_empty()

test "a speech gets 15 seconds for every 30 words, or part of that" {
  (words, length) = each((0, 30s), (1, 45s), (30, 45s), (31, 60s))
  expect turn_length(sample_debut().segments[1], "salamat ".repeat(words)) == length
}

type Few = Int where 0 <= it < 3
type Minutes = Int where -720 <= it <= 720
data Answer { segment: Few, late_by: Minutes, story: Few, song: Few }
type Answers = List<Answer> where it.size <= 8

test "whatever guests answer, each has one turn after they come, and no song repeats" (
  answers: Answers,
) {
  set_time_limit(120s)
  confirmed = List.filled_by(answers.size, i => {
    Answer { segment, late_by, story, song } = answers[i]
    guest("{i}", segment, 1m * late_by, "mango{story} ".repeat(3), ["Song {song}"])
  })

  slots = arrange(sample_debut(), confirmed).slots
  for person in confirmed {
    own = slots.filter(slot => slot.guest == person.id)
    expect own.size == 1 and own[0].segment == person.segment
    expect own[0].starts_at >= person.arrives_at
  }

  expect Set.of(slots.filter_map(slot => slot.song?.title)).size
    == answers.count(it => it.segment != 1)
}
