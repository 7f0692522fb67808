// Finds the speeches that share a distinctive phrase, and so probably tell the same story.
//
// A *phrase* is three telling words with only common ones between them, or four words in a row of
// which at least two are telling. The first kind survives a retelling, and the second catches a
// short story. telling_words.stet says which words are telling.
import ./speech_words { Word, count_words, words_of }
import ./telling_words

// What a writer is told. It has no text, so it can't quote anyone. `sentences` are those of their
// own speech that have a shared phrase, counted from 1.
pub data Notice { similar_speeches: Int, sentences: List<Int> }

// What one speech shares. `similar` has the positions of the other speeches, in order.
pub data Overlap { similar: List<Int>, sentences: List<Int> }

pub fn Overlap.notice(self) -> Notice {
  Notice { similar_speeches: @similar.size, sentences: @sentences }
}

// Returns an Overlap for each speech.
pub fn find_overlaps(speeches: [Text], celebrant_name: Str) -> List<Overlap> {
  claim never panics
  claim terminates
  claim result.size == speeches.size
  claim every overlap in result {
    every other in overlap.similar { 0 <= other < speeches.size }
  }

  claim every i in 0..result.size { is_about(result[i].sentences, speeches[i]) }

  name = telling_words.words_of_name(celebrant_name)
  phrase_lists = speeches.map(speech => phrases_of(words_of(speech), name))
  writers = writers_by_phrase(phrase_lists)
  spoken_count = speeches.count(speech => count_words(speech) > 0)
  List.filled_by(
    speeches.size,
    writer => overlap_of(writer, phrase_lists[writer], writers, speeches.size, spoken_count),
  )
}

fn overlap_of(
  writer: Int,
  phrases: [Phrase],
  writers: Map<Text, List<Int>>,
  speech_count: Size,
  spoken_count: Int,
) -> Overlap {
  proved require every phrase in phrases { writers.has(phrase.text) }
  proved require every _, known in writers {
    every other in known { 0 <= other < speech_count }
  }

  claim never panics
  claim every other in result.similar { 0 <= other < speech_count }
  claim every sentence in result.sentences { is_in_a_phrase(sentence, phrases) }

  var is_similar = List.filled(speech_count, false), sentences = Set<Int>()
  for phrase in phrases {
    invariant every sentence in sentences { is_in_a_phrase(sentence, phrases) }

    sharers = writers.get(phrase.text) else panic("every phrase was recorded")
    if sharers.size == 1 or is_stock_phrase(sharers.size, spoken_count) { continue }
    for other in sharers { is_similar[other] = other != writer }
    for sentence in phrase.first_sentence..=phrase.last_sentence { sentences.add(sentence) }
  }

  similar = List.filled_by(speech_count, i => i).filter(other => is_similar[other])
  Overlap { similar, sentences: sentences.keys().sorted() }
}

spec fn is_in_a_phrase(sentence: Int, phrases: [Phrase]) -> Bool {
  any phrase in phrases { phrase.first_sentence <= sentence <= phrase.last_sentence }
}

// Each number is that of a sentence in this speech, so none can stand for someone else's words.
pub spec fn is_about(sentences: [Int], speech: Text) -> Bool {
  if words_of(speech) returns words {
    every sentence in sentences { is_sentence(words, sentence) }
  }
}

spec fn is_sentence(words: [Word], sentence: Int) -> Bool {
  (any word in words { word.sentence <= sentence })
    and any word in words { sentence <= word.sentence }
}

// Returns the positions of the speeches that have each phrase.
fn writers_by_phrase(phrase_lists: [List<Phrase>]) -> Map<Text, List<Int>> {
  claim every phrases in phrase_lists {
    every phrase in phrases { result.has(phrase.text) }
  }

  claim every _, known in result {
    every writer in known { 0 <= writer < phrase_lists.size }
  }

  var writers = Map<Text, List<Int>>()
  for writer, phrases in phrase_lists {
    for phrase in phrases {
      edit known = writers.get_or_insert(phrase.text, [])
      if known.last() != some(writer) { known.push(writer) }
    }
  }

  writers
}

// A phrase that most of a large party uses, such as its theme, isn't distinctive. `spoken_count` is
// the number of speeches that have any words.
fn is_stock_phrase(writer_count: Size, spoken_count: Int) -> Bool {
  writer_count >= 6 and writer_count * 2 > spoken_count
}

data Phrase { text: Text, first_sentence: Int, last_sentence: Int }

fn Phrase.new(words: [Word]) -> Phrase {
  require words.size > 0

  Phrase {
    text: words.map(word => word.text).join(" "),
    first_sentence: words[0].sentence,
    last_sentence: words[words.size - 1].sentence,
  }
}

fn phrases_of(words: [Word], name: Set<Text>) -> List<Phrase> {
  claim every phrase in result {
    is_sentence(words, phrase.first_sentence) and is_sentence(words, phrase.last_sentence)
  }

  is_telling = telling_words.mark(words, name)
  var phrases = List<Phrase>(), telling = List<Word>()
  for at, word in words {
    invariant every it in telling { is_sentence(words, it.sentence) }

    // A run stays inside one sentence, or its common words would mark the sentence next door.
    if at >= 3
        and words[at - 3].sentence == word.sentence
        and is_telling[at - 3..at + 1].count(it => it) >= 2 {
      phrases.push(Phrase(words[at - 3..at + 1]))
    }

    if is_telling[at] {
      telling.push(word)
      if telling.size >= 3 { phrases.push(Phrase(telling.last_items(3))) }
    }
  }

  phrases
}
