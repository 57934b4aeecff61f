const today = Date { year: 2027, month: 1, day: 8 }

fn questions(clues: [Clue]) -> List<Text> { clues.map(clue => clue.question(today)) }

expect questions(of_path("/club/Round 3.XLSX")) == [
  "Is it a spreadsheet?",
  "Does its name end in .xlsx?",
  "Is the word \"club\" in its name, or in the name of a folder that it's in?",
  "Is the word \"round\" in its name, or in the name of a folder that it's in?",
  "Is the number 3 in its name, or in the name of a folder that it's in?",
]

expect of_path("/a.pdf") == [:kind(:pdf)]

expect questions(of_day(Date { year: 2026, month: 7, day: 14 }, today)) == [
  "Did you last save it in summer (June to August)?",
  "Did you last save it last year (2026)?",
  "Did you last save it in the month of July?",
  "Have you saved it within the past three years?",
  "Have you saved it within the past ten years?",
]

test "each season has the months that its question names" {
  seasons = "winter winter spring spring spring summer summer summer autumn autumn autumn winter"
  month = each(1..=12)
  expect of_day(Date { year: 2026, month, day: 1 }, today)[0] is :season(season)
    and season.name == seasons.words().list()[month - 1]
}

test "the past week has neither the day before it nor the future" {
  expect of_day(Date { year: 2027, month: 1, day: each(1, 8) }, today).has(:within(:week))
  expect not of_day(Date { year: 2026, month: 12, day: 31 }, today).has(:within(:week))
  expect not of_day(Date { year: 9999, month: 1, day: 1 }, today).has(:within(:week))
}

test "different clues are asked in different words" (a: Clue, b: Clue) {
  expect (a.question(today) == b.question(today)) == (a == b)
}
