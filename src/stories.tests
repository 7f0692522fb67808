fn overlaps(speeches: [Text]) -> List<Overlap> { find_overlaps(speeches, "Maria Clara Santos") }
fn are_similar(a: Str, b: Str) -> Bool { overlaps([a, b])[0].similar == [1] }

test "a story is recognized when it's retold" {
  expect are_similar(
    "Remember when we got lost in Baguio, looking for strawberry taho?",
    "You were LOST... in Baguio! Looking for some strawberry-taho.",
  )
  expect are_similar("We got lost in Baguio once.", "She got lost in Baguio with me.")
  expect are_similar(
    "Naalala mo nung nahulog ka sa puno ng mangga?",
    "Dati, nahulog siya sa puno ng mangga ni Lola.",
  )
  expect are_similar("Lola's piña gown ripped", "the Pina gown had ripped")
}

test "greetings, wishes and the celebrant's name aren't a story" {
  speech = each(
    "Good evening, everyone! Happy 18th birthday, Maria Clara Santos. I'm so proud of you.",
    "You have grown into a beautiful young lady, and I wish you all the best. God bless you.",
    "Maligayang kaarawan! Sana matupad ang lahat ng mga pangarap mo. Mahal na mahal kita.",
    "We have been best friends since high school, and I will always be here for you.",
    "",
  )
  expect not are_similar(speech, speech)
}

test "two stories about one place are different stories" {
  expect not are_similar("We rode horses in Baguio.", "In Baguio you caught a terrible cold.")
}

test "each writer is pointed to their own sentences" {
  found = overlaps([
    "Hello! It cost 2.50 pesos... We got lost in Baguio. I love you.",
    "You burned the adobo twice.",
    "“We got lost in Baguio.” Happy birthday!\nThen you burned the adobo twice",
    "Your violin recital moved me. Your violin recital moved me.",
  ])
  expect found[0] == Overlap { similar: [2], sentences: [3] }
  expect found[1] == Overlap { similar: [2], sentences: [1] }
  expect found[2].notice() == Notice { similar_speeches: 2, sentences: [1, 3] }
  expect found[3] == Overlap { similar: [], sentences: [] }
}

test "a phrase isn't distinctive once most speeches, and at least six, have it" {
  (sharing, others, is_distinctive) = each((5, 0, true), (6, 6, true), (6, 5, false))
  theme: Text = "Welcome to the enchanted moonlit garden"
  silent_dancers: List<Text> = List.filled(18, "")
  speeches = List.filled(sharing, theme) + List.filled_by(others, i => "Story {i}") + silent_dancers
  expect overlaps(speeches)[0].similar.size == if is_distinctive { sharing - 1 } else { 0 }
}

test "dancers who send only a space or a heart don't turn the party's theme into a story" {
  theme: Text = "Welcome to the enchanted moonlit garden"
  nothing_said: Text = each(" ", "❤️")
  expect overlaps(List.filled(6, theme) + List.filled(18, nothing_said))[0].similar.is_empty()
}

type Token = the | mango | tree | fell | stop

fn spelled(tokens: [Token]) -> Text {
  tokens.map(token => if token is :stop { "." } else { token.name }).join(" ")
}

test "similarity goes both ways, and comes with a sentence to look at" (drafts: [List<Token>; 3]) {
  found = overlaps(drafts.map(tokens => spelled(tokens)))
  for i, overlap in found {
    expect overlap.similar.all(other => other != i and found[other].similar.has(i))
    expect overlap.similar.is_empty() == overlap.sentences.is_empty()
  }
}

test "a notice doesn't depend on the words that only other guests used" (
  own: List<Token>,
  others: [List<Token>; 3],
) {
  speech = spelled(own.filter(token => token is not :fell))
  notices = ["fell", "violin", "pinakamagandang"].map(secret => {
    retold = others.map(tokens => spelled(tokens).replace("fell", secret))
    overlaps([speech] + retold + ["{secret} {secret} {secret}"])[0].notice()
  })

  expect notices.all(notice => notice == notices[0])
}

// The phrases of a speech, and the sentences that each covers, straight from the rule in NOTES.md.
fn plain_phrases(tokens: [Token]) -> List<(List<Token>, List<Int>)> {
  sentences = tokens.split_where(token => token is :stop).filter(it => not it.is_empty())
  var words = List<(Token, Int)>(), found = List<(List<Token>, List<Int>)>()
  for at, sentence in sentences {
    for token in sentence { words.push((token, at + 1)) }
    for end in 4..sentence.size + 1 {
      run = copy sentence[end - 4..end]
      if run.count(token => token is not :the) >= 2 { found.push((run, [at + 1])) }
    }
  }

  telling = words.filter(word => word.0 is not :the)
  for end in 3..telling.size + 1 {
    (first, last) = (telling[end - 3].1, telling[end - 1].1)
    covered = List.filled_by(last - first + 1, i => first + i)
    found.push((telling[end - 3..end].map(word => word.0), covered))
  }

  found
}

test "notices agree with comparing every phrase of every two speeches" (drafts: [List<Token>; 3]) {
  found = overlaps(drafts.map(tokens => spelled(tokens)))
  phrases = drafts.map(tokens => plain_phrases(tokens))
  for writer, overlap in found {
    var sharers = Set<Int>(), sentences = Set<Int>()
    for (phrase, covered) in phrases[writer] {
      for other in 0..3 {
        if other == writer or not phrases[other].any(theirs => theirs.0 == phrase) { continue }
        sharers.add(other)
        sentences.extend(covered)
      }
    }

    expect overlap.notice()
      == Notice { similar_speeches: sharers.size, sentences: sentences.keys().sorted() }
  }
}

type Crowd = Int where 0 <= it <= 12
type Silence = Text where it.size <= 12

test "guests who say nothing change nobody's notice" (
  sharing: Crowd,
  others: Crowd,
  silences: List<Silence>,
) {
  theme: Text = "Welcome to the enchanted moonlit garden"
  spoken = List.filled(sharing, theme) + List.filled_by(others, i => "Story {i}")
  wordless = silences.filter(text => count_words(text) == 0)
  expect overlaps(spoken + wordless)[..spoken.size] == overlaps(spoken)
}

test "any text can be compared" (a: Text, b: Text) { expect are_similar(a, b) == are_similar(b, a) }
