import ./scorekeeper

const today = Date { year: 2027, month: 1, day: 8 }

fn questions(clues: [Clue]) -> List<Text> { clues.map(clue => clue.question(today)) }

expect questions(of_path("/club/Round 3.XLSX")) == [
  "Is it a spreadsheet?",
  "Does its name end in .xlsx?",
  "Is the word \"club\" in its name, or in the name of a folder that it's in?",
  "Is the word \"round\" in its name, or in the name of a folder that it's in?",
  "Is the number 3 in its name, or in the name of a folder that it's in?",
]

expect of_path("/a.pdf") == [:kind(:pdf)]

expect questions(of_day(Date { year: 2026, month: 7, day: 14 }, today)) == [
  "Did you last save it in summer (June to August)?",
  "Did you last save it last year (2026)?",
  "Did you last save it in the month of July?",
  "Did you last save it last summer (June to August 2026)?",
  "Have you saved it within the past three years?",
  "Have you saved it within the past ten years?",
]

test "each season has the months that its question names" {
  seasons = "winter winter spring spring spring summer summer summer autumn autumn autumn winter"
  month = each(1..=12)
  expect of_day(Date { year: 2026, month, day: 1 }, today)[0] is :season(season)
    and season.name == seasons.words().list()[month - 1]
}

fn last(season: Season, day: Str) -> Text {
  question = Clue.last_season(season).question(Date.parse(day) else panic("it's a valid date"))
  question.trim_prefix("Did you last save it last {season.name} ")
}

test last {
  :summer, "2027-01-09" => "(June to August 2026)?"
  :summer, "2027-08-31" => "(June to August 2026)?"
  :summer, "2027-09-01" => "(June to August 2027)?"
  :autumn, "2027-12-01" => "(September to November 2027)?"
  :spring, "2027-05-31" => "(March to May 2026)?"
  :winter, "2027-01-09" => "(December 2025 to February 2026)?"
  :winter, "2028-02-29" => "(December 2026 to February 2027)?"
  :winter, "2028-03-01" => "(December 2027 to February 2028)?"
  :winter, "2028-12-31" => "(December 2027 to February 2028)?"
}

test "the past week has neither the day before it nor the future" {
  expect of_day(Date { year: 2027, month: 1, day: each(1, 8) }, today).has(:within(:week))
  expect not of_day(Date { year: 2026, month: 12, day: 31 }, today).has(:within(:week))
  expect not of_day(Date { year: 9999, month: 1, day: 1 }, today).has(:within(:week))
}

test "different clues are asked in different words" (a: Clue, b: Clue) {
  expect (a.question(today) == b.question(today)) == (a == b)
}

test "each question about a date is true of just the days that its words describe" {
  // The past three and ten years of these have the most leap days, and the fewest.
  now = each(Date { year: 2028, month: 3, day: 1 }, Date { year: 2027, month: 12, day: 31 })
  days = List.filled_by(3700, age => Date.from_day_number(now.day_number() + 10 - age))
  possible = Set.of(days.flat_map(day => of_day(day, now)))
  expect possible.count(clue => clue is :within(_)) == 4
  expect possible.count(clue => clue is :last_season(_)) == 4

  for clue in possible {
    question = clue.question(now)
    for day in days {
      expect scorekeeper.answer_about_day(question, day, now) == of_day(day, now).has(clue)
    }
  }
}

test "whatever the day, the same date a month or some years back is within that span" {
  for now in today.through(Date { year: 2031, month: 1, day: 8 }) {
    for (span, months) in [(Span.month, 1), (:three_years, 36), (:ten_years, 120)] {
      day = now.plus_months(-months) else panic("it's a recent date")
      expect of_day(day, now).has(:within(span))
    }
  }
}
