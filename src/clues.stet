// The things that she might remember about a file, and how to ask about each.
import time { Date, YearMonth }
import ./names { Kind }
import ./ranking { Penalty }

pub table Season | months: Str {
  winter         | "December to February"
  spring         | "March to May"
  summer         | "June to August"
  autumn         | "September to November"
}

// Returns the first and the last month of the latest such season that has ended.
fn Season.latest(self, today: Date) -> (YearMonth, YearMonth) {
  month = 3 * Int(self) + 2
  last = YearMonth { year: if month < today.month { today.year } else { today.year - 1 }, month }
  (last.plus_months(-2) else panic("it's past the year 1"), last)
}

pub table Span | days: Int | phrase: Str {
  week         | 7         | "week"
  month        | 31        | "month"
  three_years  | 1096      | "three years"
  ten_years    | 3653      | "ten years"
}

pub type Clue =
  | kind(Kind)
  | ending(Text)
  | word(Text)
  | number(Text)
  | season(Season)
  | last_season(Season)
  | year(time.Year)
  | month(time.Month)
  | within(Span)
  | same_day_kind(Kind)
  | same_day_as(name: Text, date: Date)

// The better people remember a topic, the more an answer about it counts.
pub table Topic | penalty: Penalty {
  kind          | 5
  ending        | 3
  word          | 4
  number        | 3
  rough_date    | 4
  month         | 3
  same_day      | 3
}

pub fn Clue.topic(self) -> Topic {
  match self {
    :kind(_) => :kind
    :ending(_) => :ending
    :word(_) => :word
    :number(_) => :number
    :season(_) | :last_season(_) | :year(_) | :within(_) => :rough_date
    :month(_) => :month
    :same_day_kind(_) | :same_day_as(_, _) => :same_day
  }
}

// She can say "last summer" herself, but is never asked about it.
pub fn Clue.is_only_a_hint(self) -> Bool { self is :last_season(_) }

pub fn Clue.question(self, today: Date) -> Text {
  match self {
    :kind(kind) => "Is it {kind.article} {kind.noun}?"
    :ending(ending) => "Does its name end in .{ending}?"
    :word(word) => "Is the word \"{word}\" in its name, or in the name of a folder that it's in?"
    :number(number) =>
      "Is the number {number} in its name, or in the name of a folder that it's in?"
    :season(season) => "Did you last save it in {season.name} ({season.months})?"
    :last_season(season) => {
      (first, last) = season.latest(today)
      first_year = if first.year == last.year { "" } else { " {first.year}" }
      from = "{time.month_names[first.month - 1]}{first_year}"
      to = "{time.month_names[last.month - 1]} {last.year}"
      "Did you last save it last {season.name} ({from} to {to})?"
    }
    :year(year) if year == today.year => "Did you last save it this year ({year})?"
    :year(year) if year == today.year - 1 => "Did you last save it last year ({year})?"
    :year(year) => "Did you last save it in {year}?"
    :month(month) => "Did you last save it in the month of {time.month_names[month - 1]}?"
    :within(span) => "Have you saved it within the past {span.phrase}?"
    :same_day_kind(kind) => "Besides this file, did you save {kind.article} {kind.noun} that day?"
    :same_day_as(name, date) =>
      "Did you save it on the same day as \"{names.printable(name)}\" ({date_text(date)})?"
  }
}

pub fn date_text(date: Date) -> Text { "{date.day} {time.month_names[date.month - 1]} {date.year}" }

// Returns what's true of a file that was last saved on `day`.
pub fn of_day(day: Date, today: Date) -> List<Clue> {
  // A span reaches back as far as it can by the calendar, and never into the future.
  spec days_ago = today.day_number() - day.day_number()
  claim result.has(:within(:week)) == (0 <= days_ago <= 7)
  claim result.has(:within(:month)) == (0 <= days_ago <= 31)
  claim result.has(:within(:three_years)) == (0 <= days_ago <= 3 * 365 + 1)
  claim result.has(:within(:ten_years)) == (0 <= days_ago <= 10 * 365 + 3)

  age = time.days_between(day, today)
  season = Season.all[day.month % 12 / 3]
  var clues: List<Clue> = [:season(season), :year(day.year), :month(day.month)]
  (first, last) = season.latest(today)
  if first <= day.year_month() <= last { clues.push(:last_season(season)) }
  for span in Span.all {
    if 0 <= age <= span.days { clues.push(:within(span)) }
  }

  clues
}

// Returns what's true of a file with this path. A clue may be there twice.
pub fn of_path(path: Str) -> List<Clue> {
  parts = names.parts_of(path)
  var clues = List<Clue>()
  if parts.ending is some(ending) {
    kind = parts.kind()
    if kind is some(known) { clues.push(:kind(known)) }

    // "Does it end in .pdf?" would only repeat "Is it a PDF?"
    if kind?.endings != ending { clues.push(:ending(ending)) }
  }

  for word in take names.words_in("{parts.folder}/{parts.stem}") { clues.push(of_word(word)) }

  clues
}

pub fn of_word(take word: Text) -> Clue {
  if word[0].is_digit() { :number(word) } else { :word(word) }
}
