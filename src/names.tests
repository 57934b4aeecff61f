import system

expect words_in("/home/ann/ClubScores_2026-07") == ["home", "ann", "club", "scores", "2026", "7"]
expect words_in("AGM minutes v2") == ["agm", "minutes", "2"]
expect words_in("IMG_20260714") == ["img"]
expect words_in("").is_empty()

// An accent counts the same whether it's one character or two, and a vowel sign stays in its word.
expect words_in("E\u{301}te\u{301} \u{c9}T\u{c9}") == ["été", "été"]
expect words_in("E\u{301}TE\u{301} PRE\u{301}SENTS") == ["été", "présents"]
expect words_in("हिंदी 写真") == ["हिंदी", "写真"]

// A lone letter is left out in any alphabet, but one Chinese character can be a whole word.
expect words_in("a \u{e0} a\u{300} Я 猫") == ["猫"]

expect possible_words_in("McDonald 07.ods") == ["mc", "mcdonald", "donald", "7", "ods"]
expect possible_words_in("éK".repeat(2000)).sum(word => word.size) < 50 * 6000
expect possible_words_in("PDFs") == ["pd", "pdf", "pdfs", "fs"]

expect parts_of("/a.b/Scores.old.XLSX")
  == Parts { folder: "/a.b", stem: "Scores.old", ending: "xlsx" }

expect parts_of("/a.b/scores").ending is none
expect parts_of("/a/.profile").ending is none
expect parts_of("/a/round 1.2").stem == "round 1.2"
expect parts_of("/a/Mrs. Lee").stem == "Mrs. Lee"

expect parts_of("/a.ods").kind() == :spreadsheet
expect parts_of("/a.xyz").kind() is none

expect is_hidden("/home/.cache/a") and is_hidden("/home/.a") and not is_hidden("/home/a.b/c.d")

expect printable("été 1.ods") == "été 1.ods"
expect printable(system.decode_file_name(['a', '\n', 0x1b, 0xff, '\\'])) == `a\x0a\x1b\xff\\`

table office_endings(kind: Kind) -> Str {
  :spreadsheet => "ods fods ots sxc xls xlsx xlsm xlsb xlt xltx csv tsv gnumeric numbers"
  :document    => "odt fodt ott sxw doc docx docm dotx rtf txt md tex abw wpd pages"
  :slides      => "odp fodp otp ppt pptx pptm pps ppsx"
  else         => ""
}

test "each office ending has its kind, in any capitals, and no other ending has that kind" {
  kind = each(Kind.spreadsheet, :document, :slides)
  for ending in office_endings(kind).words() {
    for spelling in ["{ending}", ending.upper_ascii()] {
      expect (spelling, parts_of("/a.{spelling}").kind()) == (spelling, some(kind))
    }
  }

  expect kinds_by_ending.count((_, other) => other == kind) == office_endings(kind).words().count()
}

test "no ending belongs to two kinds" {
  expect kinds_by_ending.size == Kind.all.sum(kind => kind.endings.words().count())
}

test "any name gives words that are safe to print" (name: List<u8>) {
  for word in words_in(system.decode_file_name(name)) {
    expect not word.is_empty() and not word.char_list().any(c => c.is_unsafe_to_print())
  }
}

test "each word of any name is among its possible words" (name: Text) {
  possible = possible_words_in(name)
  for word in words_in(name) { expect possible.has(word) }
}

test "a name has the same words whether its accents are one character or two" (picks: List<u8>) {
  chars = "eEéÉệỆ2 ".char_list()
  name = picks.map(pick => "{chars[pick % chars.size]}").join("")
  expect words_in(unicode.nfd(name)) == words_in(name)
  expect possible_words_in(unicode.nfd(name)) == possible_words_in(name)
}

test "a mark that follows no letter is no part of any word" (name: Text) {
  before = each("❤", " ", "7")
  marked = "{before}{each("\u{fe0f}", "\u{fe0f}\u{20e3}", "\u{301}")}{name}"
  expect words_in(marked) == words_in("{before} {name}")
  expect possible_words_in(marked) == possible_words_in("{before} {name}")
}
