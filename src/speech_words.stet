// Splits a speech into its words and sentences.
import text_search
import unicode

// `text` has no case, accents or apostrophes, and `sentence` counts from 1. `is_contracted` means
// that it ended in 'y or 't, which tells "sana'y" from "sanay".
pub data Word { text: Text, sentence: Int, is_contracted: Bool, precedes_hyphen: Bool }

pub fn count_words(speech: Str) -> Size { words_of(speech).size }

// A word is a run of letters, digits and apostrophes, so "mag-ingat" and "2.50" each have two.
pub fn words_of(speech: Str) -> List<Word> {
  var words = List<Word>(), spelling = Spelling {}, sentence = Sentence {}
  for c in (text_search.fold(speech) + " ").chars {
    if unicode.is_letter(c) or unicode.is_digit(c) {
      spelling.add_letter(c)
      sentence.add_letter()
    } else if c is '\'' | '’' {
      spelling.add_apostrophe()
    } else {
      if spelling.end(sentence.number, next: c) is some(word) { words.push(word) }
      sentence.add_separator(c)
    }
  }

  words
}

// The word that's being read.
type Spelling { text: Text = "", is_contracted: Bool = false, follows_apostrophe: Bool = false }

fn Spelling.add_letter(edit self, c: Char) {
  @text.push_char(c)
  @is_contracted = @follows_apostrophe and c is 'y' | 't'
  @follows_apostrophe = false
}

fn Spelling.add_apostrophe(edit self) { @follows_apostrophe = true }

// Returns the word, if it has any letters, and begins another.
fn Spelling.end(edit self, sentence: Int, next: Char) -> Word? {
  @follows_apostrophe = false
  if @text.is_empty() { return none }
  text = replace(edit @text, "")
  Word { text, sentence, is_contracted: @is_contracted, precedes_hyphen: next == '-' }
}

// The sentence that's being read. It ends at a space that follows a stop with no letter or digit in
// between, so "Mr." ends one and "2.50" doesn't. One with no words isn't counted.
type Sentence { number: Int = 1, has_word: Bool = false, has_stop: Bool = false }

fn Sentence.add_letter(edit self) { (@has_word, @has_stop) = (true, false) }

fn Sentence.add_separator(edit self, c: Char) {
  if c is '.' | '?' | '!' | '…' {
    @has_stop = true
  } else if @has_stop and @has_word and c.is_space() {
    self = Sentence { number: @number + 1 }
  }
}
