// Reads what she says that she remembers, as answers to questions, and tells which other questions
// that settles.
import time { Date }
import ./clues { Clue, Season, Span }
import ./names { Kind }
import ./ranking { Answer }

pub data Hint { clue: Clue, answer: Answer } where answer is not :dont_know

const first_year = 1970

const short_names: Map<Text, Kind> =
  Map.of_pairs([("sheet", Kind.spreadsheet), ("document", :document), ("photo", :picture)])

// Reads hints with commas between them. Returns none if any can't be read, or there's none.
pub fn read_all(text: Str, today: Date) -> List<Hint>? {
  var hints = List<Hint>()
  for part in text.split(',') { hints.push(try read_one(part, today)) }
  hints
}

fn read_one(text: Str, today: Date) -> Hint? {
  typed = text.lower_ascii()
  words = typed.words().list()
  is_denied = words is ["not", ..]
  rest = words[if is_denied { 1 } else { 0 }..]
  phrase = rest[if rest is ["a" | "an" | "in", ..] { 1 } else { 0 }..].join(" ")
  Hint { clue: try clue_for(phrase, today), answer: if is_denied { :no } else { :yes } }
}

// The first reading that's possible wins.
fn clue_for(phrase: Str, today: Date) -> Clue? {
  kind_for(phrase) else date_for(phrase, today) else word_for(phrase)
}

fn kind_for(phrase: Str) -> Clue? {
  named = Kind.all.first_where(kind => kind.noun.equals_no_case_ascii(phrase))
  :kind(try (named else short_names.get(phrase)))
}

fn date_for(phrase: Str, today: Date) -> Clue? {
  match phrase.cut(' ') {
    ("this", some("year")) => :year(today.year)
    ("last", some("year")) => :year(today.year - 1)
    ("last", some(season)) => :last_season(try Season.from_name(season))
    ("past", some(length)) => :within(try Span.all.first_where(span => span.phrase == length))
    else => {
      if Season.from_name(phrase) is some(season) { return :season(season) }
      if time.month_names.find_where(name => name.equals_no_case_ascii(phrase)) is some(at) {
        return :month(at + 1)
      }

      year = try phrase.parse_digits(10)
      if phrase.size == 4 and first_year <= year <= today.year { :year(Int(year)) } else { none }
    }
  }
}

fn word_for(phrase: Str) -> Clue? {
  straight = phrase.replace("“", "\"").replace("”", "\"")
  quoted = straight.strip_prefix("\"")?.strip_suffix("\"")
  clues.of_word(try names.as_word(quoted else phrase))
}

// Whether the answer about a kind, an ending or a date follows from this hint alone.
pub fn Hint.settles(self, clue: Clue, today: Date) -> Bool {
  match (@clue, clue) {
    (:kind(hinted), :kind(asked)) => @answer is :yes or hinted == asked
    (:kind(hinted), :ending(ending)) => hinted.endings.words().has(ending) == (@answer is :no)
    _ if is_about_date(@clue) and is_about_date(clue) => {
      answers = telling_days(@clue, clue, today)
        .map(day => clues.of_day(day, today))
        .filter(facts => facts.has(@clue) == (@answer is :yes))
        .map(facts => facts.has(clue))
      not (answers.has(true) and answers.has(false))
    }
    else => false
  }
}

fn is_about_date(clue: Clue) -> Bool { clue.topic() is :rough_date | :month }

// This goes beyond the longest span, by a whole year that neither of two clues names.
const telling_years = 14

// Returns enough days to show each way in which two clues can go together. An answer only changes
// where a month or a span begins.
fn telling_days(hinted: Clue, asked: Clue, today: Date) -> List<Date> {
  var years = List.filled_by(telling_years, age => today.year - age)
  for clue in [hinted, asked] {
    if clue is :year(year) { years.push(year) }
  }

  var days = Span.all.map(span => Date.from_day_number(today.day_number() - span.days))
  for year in years {
    for month in 1..=12 { days.push(Date { year, month, day: 1 }) }
  }

  // She can't remember a day that's still to come, but a file's date may be in a later year.
  days.filter(day => day <= today or day.year > today.year)
}
