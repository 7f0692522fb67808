// Decides which words are *telling*, which means that they may say what story a speech tells. Every
// word is, except for:
// - one that's in the lists of common_words.stet, or is part of the celebrant's name
// - one of those with 'y or 't after it, as in "sana'y"
// - a Filipino prefix before a hyphen, as in "mag-ingat"
// - the second word of a Filipino eighteen, as in "labing walo"
//
// A listed Filipino word that's one of the `lookalikes` is telling after all if it follows one of
// the `english_words`, as in "your ring".
import ./common_words { eights, english_words, listed, lookalikes, prefixes, tens }
import ./speech_words { Word, words_of }

// Returns whether each word is telling. `name` is from `words_of_name`.
pub fn mark(words: [Word], name: Set<Text>) -> List<Bool> {
  List.filled_by(words.size, at => {
    has_previous = at > 0 and words[at - 1].sentence == words[at].sentence
    is_telling(words[at], if has_previous { words[at - 1].text } else { "" }, name)
  })
}

// "Maria's" is read as "marias".
pub fn words_of_name(name: Str) -> Set<Text> {
  Set.of(words_of(name).flat_map(word => [word.text, word.text + "s"]))
}

// `previous` is the word before it in its sentence, or "" if there's none.
fn is_telling(word: Word, previous: Str, name: Set<Text>) -> Bool {
  if is_common(word.text, previous, name) { return false }
  if word.precedes_hyphen and prefixes.has(word.text) { return false }
  if not word.is_contracted { return true }

  // 'y and 't take the place of a final n, as in "ngayo'y", and some people put a space first.
  stem = word.text.first_bytes(word.text.size - 1)
  not (stem.is_empty() or is_common(stem, previous, name) or is_common("{stem}n", previous, name))
}

// The celebrant's name is as common at her debut as any listed word.
fn is_common(text: Str, previous: Str, name: Set<Text>) -> Bool {
  is_common_anywhere = if listed.has(text) {
    not (lookalikes.has(text) and english_words.has(previous))
  } else {
    eights.has(text) and tens.has(previous)
  }

  is_common_anywhere or name.has(text)
}
