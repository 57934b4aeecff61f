const today = Date { year: 2027, month: 1, day: 9 }

// Returns what one hint says yes to.
fn reading(text: Str) -> Clue? {
  [hint] = try read_all(text, today) else panic("it's one hint")
  expect hint.answer is :yes
  expect read_all("Not {text}", today) == [Hint { clue: hint.clue, answer: :no }]
  hint.clue
}

test reading {
  "a sheet"          => :kind(:spreadsheet)
  "Document"         => :kind(:document)
  " A  PHOTO "       => :kind(:picture)
  "pdf"              => :kind(:pdf)
  "in summer"        => :season(:summer)
  "May"              => :month(5)
  "in DECEMBER"      => :month(12)
  "1970"             => :year(1970)
  "in 2027"          => :year(2027)
  "this year"        => :year(2027)
  "last year"        => :year(2026)
  "past week"        => :within(:week)
  "past month"       => :within(:month)
  "past three years" => :within(:three_years)
  "Past ten  years"  => :within(:ten_years)
  "last Winter"      => :last_season(:winter)
  "1969"             => :number("1969")
  "2028"             => :number("2028")
  "07"               => :number("7")
  "dec"              => :word("dec")
  "last"             => :word("last")
  "ods"              => :word("ods")
  "McDonald"         => :word("mcdonald")
  "E\u{301}TÉ"       => :word("été")
  "猫"               => :word("猫")
  `"summer"`         => :word("summer")
  `a "Sheet"`        => :word("sheet")
  `in "2025"`        => :number("2025")
  `"not"`            => :word("not")
  "“May”"            => :word("may")
}

test "each kind can be named as its question names it" {
  for kind in Kind.all {
    question = Clue.kind(kind).question(today)
    expect reading(question.trim_prefix("Is it ").trim_suffix("?")) == :kind(kind)
  }
}

test "a line with a hint that can't be read gives none of its hints" {
  unreadable = each(
    "",
    " ",
    "not",
    "a",
    "not in",
    "not not rota",
    "a not rota",
    "bowls club",
    "x",
    "é",
    "12345",
    "02025",
    "+2025",
    "-7",
    "v2",
    "mum's",
    "scores.ods",
    "last july",
    "last week",
    "past year",
    "this summer",
    `"last summer"`,
    `"rota`,
    `""`,
    `"`,
    "\u{301}ab",
  )
  expect read_all(unreadable, today) is none
  expect read_all("a sheet,{unreadable}", today) is none
  expect read_all("{unreadable}, a sheet", today) is none
}

expect read_all("a sheet,not 2025 , a sheet", today) == [
  Hint { clue: :kind(:spreadsheet), answer: :yes },
  Hint { clue: :year(2025), answer: :no },
  Hint { clue: :kind(:spreadsheet), answer: :yes },
]

test "each word that could be asked about can be given in quotes" (name: Text) {
  for word in names.words_in(name) { expect reading("\"{word}\"") == clues.of_word(word) }
}

test "a word that's read is one that could be asked about" (text: Text) {
  for hint in read_all(text, today) else [] {
    if hint.clue is :word(word) | :number(word) { expect names.words_in(word) == [word] }
  }
}
