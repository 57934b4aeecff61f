// Returns those of `words` that she might see in `text`. Looking for each by itself has to agree.
fn seen(words: Str, text: Str) -> Text {
  known = words.words().list()
  numbers = Lexicon(known.map(word => clues.of_word(word))).seen_in(text)
  for number, word in known {
    expect (word, Sought(word).is_seen_in(text)) == (word, numbers.has(u32(number)))
  }

  numbers.keys().sorted().map(number => known[number]).join(" ")
}

expect seen("score sheet sheets scoresheet core ore", "/SCORESHEET.ods")
  == "score sheet scoresheet core"

// A word can run over a capital, or be in the ending, but a gap ends it.
expect seen("mcdon html sheet", "/McDonald/she et.xhtml") == "mcdon html"

expect seen("2026 6071 714 7 2027", "/20260714") == "2026 6071"

// Length is in letters, and not in bytes or in how the capitals are spelled.
expect seen("год годы fuß straße", "/Погоды/Fußball/STRASSENFEST") == "годы straße"
expect seen("οδος", "/ΟΔΟΣΤΡΩΜΑ") == "οδος"

// Accents are overlooked on either side, even in a short word, but that has to be a whole one.
expect seen("cafe café cafè ete été", "/CAFE\u{301}TÉRIA") == "cafe café cafè"
expect seen("ete été lodz łódź", "/ÉtéLodz") == "ete été lodz łódź"
expect seen("αθηνα елка", "/Αθήνας/ёлка") == "αθηνα елка"

// These marks spell different words.
expect seen("कम かき мои", "/काम/かぎ/мой") == ""

test "the longest names are read quickly, however many words they have inside" {
  lexicon = Lexicon(List.filled_by(250, size => clues.of_word("a".repeat(size + 4))))
  for _ in 0..200 { expect lexicon.seen_in("a".repeat(253)).size == 250 }
}

test "each possible word of any name is seen in it" (name: Text) {
  words = names.possible_words_in(name)
  expect Lexicon(words.map(word => clues.of_word(word))).seen_in(name).size == words.size
}

test "a word that's sought by itself is seen just where the lexicon sees it" (a: Text, b: Text) {
  words = Set.of(names.possible_words_in("{a} {b}")).keys()
  _ = seen(words.join(" "), each("/{a}", "/{b}/{a}", "/{a}{b}"))
}
