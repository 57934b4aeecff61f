import ./scorekeeper

const today = Date { year: 2027, month: 1, day: 9 }

// Returns what one hint says yes to.
fn reading(text: Str) -> Clue? {
  [hint] = try read_all(text, today) else panic("it's one hint")
  expect hint.answer is :yes
  expect read_all("Not {text}", today) == [Hint { clue: hint.clue, answer: :no }]
  hint.clue
}

test reading {
  "a sheet"          => :kind(:spreadsheet)
  "Document"         => :kind(:document)
  " A  PHOTO "       => :kind(:picture)
  "pdf"              => :kind(:pdf)
  "in summer"        => :season(:summer)
  "May"              => :month(5)
  "in DECEMBER"      => :month(12)
  "1970"             => :year(1970)
  "in 2027"          => :year(2027)
  "this year"        => :year(2027)
  "last year"        => :year(2026)
  "past week"        => :within(:week)
  "past month"       => :within(:month)
  "past three years" => :within(:three_years)
  "Past ten  years"  => :within(:ten_years)
  "last Winter"      => :last_season(:winter)
  "1969"             => :number("1969")
  "2028"             => :number("2028")
  "07"               => :number("7")
  "dec"              => :word("dec")
  "last"             => :word("last")
  "ods"              => :word("ods")
  "McDonald"         => :word("mcdonald")
  "E\u{301}TÉ"       => :word("été")
  "猫"               => :word("猫")
  `"summer"`         => :word("summer")
  `a "Sheet"`        => :word("sheet")
  `in "2025"`        => :number("2025")
  `"not"`            => :word("not")
  "“May”"            => :word("may")
}

test "each kind can be named as its question names it" {
  for kind in Kind.all {
    question = Clue.kind(kind).question(today)
    expect reading(question.trim_prefix("Is it ").trim_suffix("?")) == :kind(kind)
  }
}

test "a line with a hint that can't be read gives none of its hints" {
  unreadable = each(
    "",
    " ",
    "not",
    "a",
    "not in",
    "not not rota",
    "a not rota",
    "bowls club",
    "x",
    "é",
    "12345",
    "02025",
    "+2025",
    "-7",
    "v2",
    "mum's",
    "scores.ods",
    "last july",
    "last week",
    "past year",
    "this summer",
    `"last summer"`,
    `"rota`,
    `""`,
    `"`,
    "\u{301}ab",
  )
  expect read_all(unreadable, today) is none
  expect read_all("a sheet,{unreadable}", today) is none
  expect read_all("{unreadable}, a sheet", today) is none
}

expect read_all("a sheet,not 2025 , a sheet", today) == [
  Hint { clue: :kind(:spreadsheet), answer: :yes },
  Hint { clue: :year(2025), answer: :no },
  Hint { clue: :kind(:spreadsheet), answer: :yes },
]

test "each word that could be asked about can be given in quotes" (name: Text) {
  for word in names.words_in(name) { expect reading("\"{word}\"") == clues.of_word(word) }
}

test "a word that's read is one that could be asked about" (text: Text) {
  for hint in read_all(text, today) else [] {
    if hint.clue is :word(word) | :number(word) { expect names.words_in(word) == [word] }
  }
}

// Returns those of `clues` that are still to be asked after a hint.
fn left_by(text: Str, among: [Clue]) -> List<Clue> {
  some([hint]) = read_all(text, today) else panic("it's one hint")
  among.filter(clue => not hint.settles(clue, today))
}

test "a kind settles the kinds and endings that it rules out" {
  kinds = Kind.all.map(kind => Clue.kind(kind))
  expect left_by("a sheet", kinds).is_empty() and left_by("not a sheet", kinds) == kinds[1..]

  endings = [Clue.ending("ods"), :ending("jpg"), :ending("xl")]
  expect left_by("a sheet", endings) == endings[..1]
  expect left_by("not a sheet", endings) == endings[1..]
}

test "nothing settles a word or a day's other files, and a word settles no kind or date" {
  others = [Clue.word("summer"), :number("2026"), :same_day_kind(:pdf), :same_day_as("a", today)]
  expect left_by(each("a pdf", "last summer", "2026", "not past week"), others) == others

  facts = [Clue.kind(:pdf), :ending("ods"), :season(:summer), :year(2026)]
  expect left_by(each(`"pdf"`, "ods", `"summer"`, `"2026"`), facts) == facts
}

fn date_clues(years: [Int]) -> List<Clue> {
  Season.all.map(season => Clue.season(season))
    + List.filled_by(12, at => Clue.month(at + 1))
    + years.map(year => Clue.year(year))
    + Span.all.map(span => Clue.within(span))
}

const dates: List<Clue> = date_clues([1969, 2025, 2026, 2027, 2030])

expect left_by("last summer", dates) == [:month(6), :month(7), :month(8)]
expect left_by("last winter", dates) == [:month(1), :month(2), :month(12), :year(2025), :year(2026)]
expect left_by("not last summer", dates) == dates
expect left_by("this year", dates) == [:within(:week)]
expect left_by("not past ten years", dates) == dates[..17] + [Clue.year(2030)]

expect left_by("July", dates)
  == dates[16..19] + [Clue.year(2030), :within(:three_years), :within(:ten_years)]

test "a date is settled just where every day that fits the hint gives it the same answer" {
  now = each(today, Date { year: 2028, month: 3, day: 1 }, Date { year: 2027, month: 12, day: 31 })
  years = [1990] + List.filled_by(15, age => now.year - age)
  possible = date_clues(years) + Season.all.map(season => Clue.last_season(season))
  days = Date { year: 1990, month: 1, day: 1 }.through(Date { year: 1991, month: 12, day: 31 })
    + Date { year: now.year - 16, month: 1, day: 1 }.through(now)
  truths = possible.map(clue => {
    question = clue.question(now)
    days.map(day => scorekeeper.answer_about_day(question, day, now) == true)
  })

  for hinted, clue in possible {
    for answer in [Answer.yes, :no] {
      fitting =
        List.filled_by(days.size, at => at).filter(at => truths[hinted][at] == (answer is :yes))
      for asked, other in possible {
        follows = fitting.all(at => truths[asked][at] == truths[asked][fitting[0]])
        hint = Hint { clue, answer }
        expect (hint, other, hint.settles(other, now)) == (hint, other, follows)
      }
    }
  }
}
