fn overlaps(speeches: [Text]) -> List<Overlap> { find_overlaps(speeches, "Maria Clara Santos") }
fn are_similar(a: Str, b: Str) -> Bool { overlaps([a, b])[0].similar == [1] }

test "a story is recognized when it's retold" {
  expect are_similar(
    "Remember when we got lost in Baguio, looking for strawberry taho?",
    "You were LOST... in Baguio! Looking for some strawberry-taho.",
  )
  expect are_similar("We got lost in Baguio once.", "She got lost in Baguio with me.")
  expect are_similar(
    "Naalala mo nung nahulog ka sa puno ng mangga?",
    "Dati, nahulog siya sa puno ng mangga ni Lola.",
  )
  expect are_similar("Lola's piña gown ripped", "the Pina gown had ripped")
}

test "greetings, wishes and the celebrant's name aren't a story" {
  speech = each(
    "Good evening, everyone! Happy 18th birthday, Maria Clara Santos. I'm so proud of you.",
    "You have grown into a beautiful young lady, and I wish you all the best. God bless you.",
    "Maligayang kaarawan! Sana matupad ang lahat ng mga pangarap mo. Mahal na mahal kita.",
    "We have been best friends since high school, and I will always be here for you.",
    "",
  )
  expect not are_similar(speech, speech)
}

test "two stories about one place are different stories" {
  expect not are_similar("We rode horses in Baguio.", "In Baguio you caught a terrible cold.")
}

test "each writer is pointed to their own sentences" {
  found = overlaps([
    "Hello! It cost 2.50 pesos... We got lost in Baguio. I love you.",
    "You burned the adobo twice.",
    "“We got lost in Baguio.” Happy birthday!\nThen you burned the adobo twice",
    "Your violin recital moved me. Your violin recital moved me.",
  ])
  expect found[0] == Overlap { similar: [2], sentences: [3] }
  expect found[1] == Overlap { similar: [2], sentences: [1] }
  expect found[2].notice() == Notice { similar_speeches: 2, sentences: [1, 3] }
  expect found[3] == Overlap { similar: [], sentences: [] }
}

test "a phrase isn't distinctive once most speeches, and at least six, have it" {
  (sharing, others, is_distinctive) = each((5, 0, true), (6, 6, true), (6, 5, false))
  theme: Text = "Welcome to the enchanted moonlit garden"
  silent_dancers: List<Text> = List.filled(18, "")
  speeches = List.filled(sharing, theme) + List.filled_by(others, i => "Story {i}") + silent_dancers
  expect overlaps(speeches)[0].similar.size == if is_distinctive { sharing - 1 } else { 0 }
}

type Token = the | mango | tree | fell | stop

test "similarity goes both ways, and comes with a sentence to look at" (drafts: [List<Token>; 3]) {
  found = overlaps(drafts.map(tokens => {
    tokens.map(token => if token is :stop { "." } else { token.name }).join(" ")
  }))

  for i, overlap in found {
    expect overlap.similar.all(other => other != i and found[other].similar.has(i))
    expect overlap.similar.is_empty() == overlap.sentences.is_empty()
  }
}

test "any text can be compared" (a: Text, b: Text) { expect are_similar(a, b) == are_similar(b, a) }
