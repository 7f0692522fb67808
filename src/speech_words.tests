test "a prefix or a contraction adds no word to a turn's length, and takes none away" {
  expect count_words("Sana'y mag-ingat ka sa ika-labing walong taon.") == 9
}

test "a sentence ends at a stop that no letter or digit follows, once it has a word" {
  found = words_of("... “Hi!” Mr. Cruz paid 2.50 ?! Yes…no")
  expect found.map(word => "{word.sentence} {word.text}").join(", ")
    == "1 hi, 2 mr, 3 cruz, 3 paid, 3 2, 3 50, 4 yes, 4 no"
}

test "a word is contracted just if it ends in 'y or 't" {
  found = words_of("Sana'y sanay 'masaya’t' 'y don't Lola's o'yes ''")
  expect found.filter(word => word.is_contracted).map(word => word.text)
    == ["sanay", "masayat", "y", "dont"]
  expect found.size == 7
}
