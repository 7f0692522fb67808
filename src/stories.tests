fn overlaps(speeches: [Text]) -> List<Overlap> { find_overlaps(speeches, "Maria Clara Santos") }
fn are_similar(a: Str, b: Str) -> Bool { overlaps([a, b])[0].similar == [1] }

test "a story is recognized when it's retold" {
  expect are_similar(
    "Remember when we got lost in Baguio, looking for strawberry taho?",
    "You were LOST... in Baguio! Looking for some strawberry-taho.",
  )
  expect are_similar("We got lost in Baguio once.", "She got lost in Baguio with me.")
  expect are_similar(
    "Naalala mo nung nahulog ka sa puno ng mangga?",
    "Dati, nahulog siya sa puno ng mangga ni Lola.",
  )
  expect are_similar("Lola's piña gown ripped", "the Pina gown had ripped")
}

test "greetings, wishes and the celebrant's name aren't a story" {
  speech = each(
    "Good evening, everyone! Happy 18th birthday, Maria Clara Santos. I'm so proud of you.",
    "You have grown into a beautiful young lady, and I wish you all the best. God bless you.",
    "Maligayang kaarawan! Sana matupad ang lahat ng mga pangarap mo. Mahal na mahal kita.",
    "We have been best friends since high school, and I will always be here for you.",
    "",
  )
  expect not are_similar(speech, speech)
}

test "two stories about one place are different stories" {
  expect not are_similar("We rode horses in Baguio.", "In Baguio you caught a terrible cold.")
}

test "each writer is pointed to their own sentences" {
  found = overlaps([
    "Hello! It cost 2.50 pesos... We got lost in Baguio. I love you.",
    "You burned the adobo twice.",
    "“We got lost in Baguio.” Happy birthday!\nThen you burned the adobo twice",
    "Your violin recital moved me. Your violin recital moved me.",
  ])
  expect found[0] == Overlap { similar: [2], sentences: [3] }
  expect found[1] == Overlap { similar: [2], sentences: [1] }
  expect found[2].notice() == Notice { similar_speeches: 2, sentences: [1, 3] }
  expect found[3] == Overlap { similar: [], sentences: [] }
}

test "a phrase isn't distinctive once most speeches, and at least six, have it" {
  (sharing, others, is_distinctive) = each((5, 0, true), (6, 6, true), (6, 5, false))
  theme: Text = "Welcome to the enchanted moonlit garden"
  silent_dancers: List<Text> = List.filled(18, "")
  speeches = List.filled(sharing, theme) + List.filled_by(others, i => "Story {i}") + silent_dancers
  expect overlaps(speeches)[0].similar.size == if is_distinctive { sharing - 1 } else { 0 }
}

test "dancers who send only a space or a heart don't turn the party's theme into a story" {
  theme: Text = "Welcome to the enchanted moonlit garden"
  nothing_said: Text = each(" ", "❤️")
  expect overlaps(List.filled(6, theme) + List.filled(18, nothing_said))[0].similar.is_empty()
}

// ## Everyday Filipino, from its grammar and not from the lists of common words

// The violins are too far apart to make a phrase, unless a telling word comes between them.
fn has_telling_word(words: Str) -> Bool {
  speech = "Violin po po po {words} po po po violin."
  are_similar(speech, speech)
}

const pronouns_and_particles = """
  ako ko akin  ikaw ka mo iyo  siya niya kaniya kanya  kita
  kami namin amin  tayo natin atin  kayo ninyo niyo inyo  sila nila kanila
  s'ya n'ya n'yo sa'kin sa'yo sa'min sa'tin sarili
  ito nito dito rito heto narito nandito ganito
  iyan 'yan niyan diyan d'yan riyan hayan nariyan nandiyan ganyan
  iyon 'yon 'yun niyon noon doon roon hayun naroon nandoon ganoon ganun
  sino kanino ano alin ilan saan kailan sinuman anuman iba
  ba daw raw din rin ho po kasi kaya lamang lang man muna na naman nawa nga pa pala sana tuloy yata
  """

// A word by itself, with the linker that joins it to the next, and with "ay" or "at" run into it.
fn forms_of(word: Str) -> List<Text> {
  stem = word.trim_suffix("n")
  if not ["a", "e", "i", "o", "u"].any(vowel => stem.ends_with(vowel)) { return [word] }
  [word, "{stem}ng", "{stem}'y", "{stem}’t"]
}

fn everyday_words() -> List<Text> {
  var roots: List<Text> = ["umaga", "tanghali", "hapon", "gabi", "araw"]
  for word in pronouns_and_particles.words() { roots.push(word) }

  gaps = ["", "-", " "]
  for gap in gaps {
    for number in ["labing{gap}walo", "labin{gap}walo", "disi{gap}otso", "18"] {
      roots.push(number)
      for other_gap in gaps {
        roots.extend(["ika{other_gap}{number}", "pang{other_gap}{number}"])
      }
    }
  }

  roots.flat_map(root => forms_of(root))
    + ["sina", "nina", "kina", "ika'y", "masaya't", "kaarawa'y", "Maria'y", "sana 'y"]
    + ["morning", "afternoon", "evening"]
}

test "no form of a pronoun, a particle, a time of day or eighteen is telling" {
  expect everyday_words().filter(word => has_telling_word(word)) == []
}

test "the word after a prefix and a hyphen counts as it would alone" {
  prefix = each("mag", "nag", "pag", "ika", "naka", "nakipag", "pinaka", "napaka", "ipa", "taga")
  for hyphen in ["-", "\u{2011}"] {
    expect not has_telling_word("{prefix}{hyphen}enjoy")
    expect has_telling_word("{prefix}{hyphen}camping")
  }
}

test "a story's word stays telling, though it looks like an everyday one" {
  words = each(
    "bat",
    "hat",
    "sat",
    "pat",
    "sanay",
    "nag",
    "tag",
    "walong",
    "aso'y",
    "mango-",
    "your ring",
    "in Hong Kong",
    "the raw",
    "a satin",
    "and Nina",
  )
  expect has_telling_word(words)
}

type Greeting = List<u16> where it.size <= 12

test "whatever everyday words two speeches open with, only their stories are compared" (
  greeting: Greeting,
  is_same_story: Bool,
) {
  words = everyday_words()
  opening = "Magandang " + greeting.map(pick => words[pick % words.size]).join(" ")
  other_story = if is_same_story { "Nahulog siya sa puno ng mangga." } else { "You burned it." }
  found = overlaps(["{opening}! Nahulog ka sa puno ng mangga.", "{opening}! {other_story}"])
  for overlap in found {
    expect overlap.sentences == if is_same_story { [2] } else { [] }
  }
}

// ## Generated speeches

type Token = the | mango | tree | fell | stop

fn spelled(tokens: [Token]) -> Text {
  tokens.map(token => if token is :stop { "." } else { token.name }).join(" ")
}

test "similarity goes both ways, and comes with a sentence to look at" (drafts: [List<Token>; 3]) {
  found = overlaps(drafts.map(tokens => spelled(tokens)))
  for i, overlap in found {
    expect overlap.similar.all(other => other != i and found[other].similar.has(i))
    expect overlap.similar.is_empty() == overlap.sentences.is_empty()
  }
}

test "a notice doesn't depend on the words that only other guests used" (
  own: List<Token>,
  others: [List<Token>; 3],
) {
  speech = spelled(own.filter(token => token is not :fell))
  notices = ["fell", "violin", "pinakamagandang"].map(secret => {
    retold = others.map(tokens => spelled(tokens).replace("fell", secret))
    overlaps([speech] + retold + ["{secret} {secret} {secret}"])[0].notice()
  })

  expect notices.all(notice => notice == notices[0])
}

// The phrases of a speech, and the sentences that each covers, straight from the rule in NOTES.md.
fn plain_phrases(tokens: [Token]) -> List<(List<Token>, List<Int>)> {
  sentences = tokens.split_where(token => token is :stop).filter(it => not it.is_empty())
  var words = List<(Token, Int)>(), found = List<(List<Token>, List<Int>)>()
  for at, sentence in sentences {
    for token in sentence { words.push((token, at + 1)) }
    for end in 4..sentence.size + 1 {
      run = copy sentence[end - 4..end]
      if run.count(token => token is not :the) >= 2 { found.push((run, [at + 1])) }
    }
  }

  telling = words.filter(word => word.0 is not :the)
  for end in 3..telling.size + 1 {
    (first, last) = (telling[end - 3].1, telling[end - 1].1)
    covered = List.filled_by(last - first + 1, i => first + i)
    found.push((telling[end - 3..end].map(word => word.0), covered))
  }

  found
}

test "notices agree with comparing every phrase of every two speeches" (drafts: [List<Token>; 3]) {
  found = overlaps(drafts.map(tokens => spelled(tokens)))
  phrases = drafts.map(tokens => plain_phrases(tokens))
  for writer, overlap in found {
    var sharers = Set<Int>(), sentences = Set<Int>()
    for (phrase, covered) in phrases[writer] {
      for other in 0..3 {
        if other == writer or not phrases[other].any(theirs => theirs.0 == phrase) { continue }
        sharers.add(other)
        sentences.extend(covered)
      }
    }

    expect overlap.notice()
      == Notice { similar_speeches: sharers.size, sentences: sentences.keys().sorted() }
  }
}

type Crowd = Int where 0 <= it <= 12
type Silence = Text where it.size <= 12

test "guests who say nothing change nobody's notice" (
  sharing: Crowd,
  others: Crowd,
  silences: List<Silence>,
) {
  theme: Text = "Welcome to the enchanted moonlit garden"
  spoken = List.filled(sharing, theme) + List.filled_by(others, i => "Story {i}")
  wordless = silences.filter(text => count_words(text) == 0)
  expect overlaps(spoken + wordless)[..spoken.size] == overlaps(spoken)
}

test "any text can be compared" (a: Text, b: Text) { expect are_similar(a, b) == are_similar(b, a) }
