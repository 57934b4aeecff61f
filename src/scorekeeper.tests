// Made-up files, and a scorekeeper who knows them and answers from the words of a question alone.
// This is a model of the program, so it mustn't call the program's own code.
import time { Date }
import ./ranking { Truth }

// A name is put together from these parts, each with what a person would make of it.
pub table Folder | path: Str               | words: Str {
  home           | "/ann"                  | "ann"
  club           | "/ann/Club"             | "ann club"
  league         | "/ann/Club/league 2026" | "ann club league 2026"
  papers         | "/ann/bak.PDF"          | "ann bak pdf"
  trash          | "/ann/.trash"           | "ann trash"
}

pub table Stem | text: Str        | words: Str {
  scores       | "ClubScores"     | "club scores"
  sheet        | "ScoreSheets"    | "score sheets"
  ground       | "playground"     | "playground"
  round        | "round 07"       | "round 7"
  photo        | "IMG_20260714"   | "img"
  trip         | "à E\u{301}vian" | "évian"
  water        | "evian ete"      | "evian ete"
  summer       | "Été"            | "été"
  letter       | "x"              | ""
}

pub table Ending | text: Str | kind: Str {
  ods            | ".ods"    | "spreadsheet"
  xlsx           | ".XLSX"   | "spreadsheet"
  fodp           | ".fodp"   | "slide show"
  jpg            | ".jpg"    | "picture"
  pdf            | ".pdf"    | "PDF"
  epub           | ".epub"   | "e-book"
  unknown        | ".bak"    | ""
  bare           | ""        | ""
}

pub data Name { folder: Folder, stem: Stem, ending: Ending }

pub fn Name.file_name(self) -> Text { "{@stem.text}{@ending.text}" }

pub fn Name.path(self) -> Text { "{@folder.path}/{@file_name()}" }

// There are few ages, so that files often share a day, and they lie on both sides of each span.
pub table Age  | days: Int {
  today        | 0
  tomorrow     | -1
  week         | 7
  over_a_week  | 8
  month        | 31
  over_a_month | 32
  half_a_year  | 180
  three_years  | 1096
  over_three   | 1097
  ten_years    | 3653
  over_ten     | 3654
}

pub data Memory { names: List<Name>, day: Date }

pub fn Memory.is_hidden(self) -> Bool { @names.all(name => name.folder is :trash) }

// All that she knows.
pub data Scorekeeper { files: List<Memory>, today: Date }

// A file to draw, with a name and perhaps a second one.
pub data Sketch { name: Name, other_name: Name?, age: Age }

// A name that's drawn twice stays with the first file. A file's names are in the order of a walk.
pub fn Scorekeeper.new(sketches: [Sketch], today: Date) -> Scorekeeper {
  var files = List<Memory>(), taken = Set<Name>()
  for sketch in sketches {
    var names = List<Name>()
    if taken.add(sketch.name) { names.push(sketch.name) }
    if sketch.other_name is some(other) and taken.add(other) { names.push(other) }
    names.sort_by(name => name.path().replace("/", "\u{0}"))

    day = Date.from_day_number(today.day_number() - sketch.age.days)
    if not names.is_empty() { files.push(Memory { names, day }) }
  }

  Scorekeeper { files, today }
}

// Returns the right answer to any question but an offer, if `file` is the one that she wants.
pub fn Scorekeeper.answer(self, question: Str, file: Int) -> Truth {
  if answer_about_day(question, @files[file].day, @today) is some(is_so) { return truth(is_so) }

  if between(question, "Besides this file, did you save ", " that day?") is some(kind) {
    return truth(@companions(file).any(name => is_kind(name, kind)))
  }

  if between(question, "Did you save it on the same day as \"", ")?") is some(rest) {
    (file_name, some(date)) = rest.cut_text("\" (") else panic("it gives no date: {question}")
    expect any other in 0..@files.size {
      spoken(@files[other].day) == date
        and @known_name(other) is some(name)
        and name.file_name() == file_name
    }

    return truth(spoken(@files[file].day) == date)
  }

  answers = @files[file].names.map(name => answer_about_name(question, name))
  if answers.all(answer => answer == answers[0]) { answers[0] } else { :either }
}

// What she may remember on 1 March 2027, when the simulated clock starts, and the question that it
// answers. A word's question is too long for the table.
pub table Recollection | text: Str          | asks: Str {
  sheet                | "a sheet"          | "Is it a spreadsheet?"
  pdf                  | "PDF"              | "Is it a PDF?"
  book                 | "an e-book"        | "Is it an e-book?"
  winter               | "in winter"        | "Did you last save it in winter (December to February)?"
  march                | "March"            | "Did you last save it in the month of March?"
  this_year            | "2027"             | "Did you last save it this year (2027)?"
  long_ago             | "2024"             | "Did you last save it in 2024?"
  week                 | "past week"        | "Have you saved it within the past week?"
  three_years          | "past three years" | "Have you saved it within the past three years?"
  last_winter          | "last winter"      | "Did you last save it last winter (December 2026 to February 2027)?"
  club                 | "club"             | ""
  play                 | "play"             | ""
  score                | "score"            | ""
  ete                  | "ete"              | ""
  ods                  | "ods"              | ""
}

pub fn Recollection.question(self) -> Text {
  if not @asks.is_empty() { return @asks }
  "Is the word \"{@text}\" in its name, or in the name of a folder that it's in?"
}

// Whether she could work out the answer to `question` from what she said about `hinted`, without
// knowing her files.
pub fn follows(question: Str, hinted: Str, is_yes: Bool, today: Date) -> Bool {
  is_ending = question.starts_with("Does its name end")
  if hinted.starts_with("Is it a") and (is_ending or question.starts_with("Is it a")) {
    answers = Ending.all
      .map(ending => Name { folder: :home, stem: :letter, ending })
      .filter(name => answer_about_name(hinted, name) == truth(is_yes))
      .map(name => answer_about_name(question, name))

    // A kind may have more endings than these names do.
    return not answers.has(:yes) or (not is_ending and not answers.has(:no))
  }

  var answers = Set<Bool>()
  for age in 0..4400 {
    day = Date.from_day_number(today.day_number() - age)
    fits = answer_about_day(hinted, day, today) else return false
    if fits == is_yes {
      _ = answers.add(answer_about_day(question, day, today) else return false)
    }

    if answers.size == 2 { return false }
  }

  true
}

// She doesn't know of a hidden file, unless all are hidden.
fn Scorekeeper.known_name(self, file: Int) -> Name? {
  if @files.all(memory => memory.is_hidden()) { return @files[file].names[0] }
  @files[file].names.first_where(name => name.folder is not :trash)
}

fn Scorekeeper.companions(self, file: Int) -> List<Name> {
  var names = List<Name>()
  for other, memory in @files {
    if other != file and memory.day == @files[file].day and @known_name(other) is some(name) {
      names.push(name)
    }
  }

  names
}

fn answer_about_name(question: Str, name: Name) -> Truth {
  ending = name.ending.text.lower_ascii()
  if between(question, "Is it ", "?") is some(kind) { return truth(is_kind(name, kind)) }
  if between(question, "Does its name end in ", "?") is some(asked) {
    return truth(asked == ending)
  }

  place = " in its name, or in the name of a folder that it's in?"
  word = between(question, "Is the word \"", "\"{place}")
    else between(question, "Is the number ", place)
    else panic("she doesn't understand: {question}")
  words = "{name.folder.words} {name.stem.words}"
  if words.words().has(word) { return :yes }
  is_whole = bare("{words} {ending.trim_prefix(".")}").words().has(bare(word))
  is_inside = word.char_count() >= 4 and bare(name.path()).contains(bare(word))
  if is_whole or is_inside { :either } else { :no }
}

// Drops the capitals, and the accents that these names have.
fn bare(text: Str) -> Text {
  text.lower_ascii().replace("\u{301}", "").replace("é", "e").replace("É", "e")
}

fn is_kind(name: Name, phrase: Str) -> Bool { phrase.cut(' ').1 == name.ending.kind }

const months: List<Text> = [
  "January", "February", "March", "April", "May", "June", "July", "August", "September", "October",
  "November", "December",
]

pub fn spoken(day: Date) -> Text { "{day.day} {months[day.month - 1]} {day.year}" }

// Returns none if the question isn't about when the file was saved.
pub fn answer_about_day(question: Str, day: Date, today: Date) -> Bool? {
  if between(question, "Have you saved it within the past ", "?") is some(span) {
    longest = match span {
      "week" => 7
      "month" => 31
      "three years" => 3 * 365 + 1
      "ten years" => 10 * 365 + 3
      else => panic("she doesn't understand: {question}")
    }

    return today.day_number() - longest <= day.day_number() <= today.day_number()
  }

  when = try between(question, "Did you last save it ", "?")
  match when.words().list() {
    ["this", "year", year] => {
      expect year == "({today.year})"
      day.year == today.year
    }
    ["last", "year", year] => {
      expect year == "({today.year - 1})"
      day.year == today.year - 1
    }
    ["last", _, _, "to", last, year] | ["last", _, _, _, "to", last, year] => {
      end = 12 * (year.trim_suffix(")").to_int() else panic("{year} isn't a year"))
        + month_number(last)
      expect end < 12 * today.year + today.month <= end + 12
      end - 2 <= 12 * day.year + day.month <= end
    }
    ["in", year] => year == "{day.year}"
    ["in", "the", "month", "of", month] => month == months[day.month - 1]
    ["in", _, first, "to", last] => {
      from = month_number(first.trim_prefix("("))
      (day.month - from).floor_mod(12) <= (month_number(last.trim_suffix(")")) - from).floor_mod(12)
    }
    else => panic("she doesn't understand: {question}")
  }
}

fn month_number(name: Str) -> Int {
  1 + (months.find_where(month => month == name) else panic("{name} isn't a month"))
}

fn truth(is_so: Bool) -> Truth {
  if is_so { :yes } else { :no }
}

pub fn between(text: Str, start: Str, end: Str) -> Str? {
  (try text.strip_prefix(start)).strip_suffix(end)
}
