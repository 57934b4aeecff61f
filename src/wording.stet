// What the program says, and what it makes of her replies.
//
// Every message is worded here, and other modules only choose when to print it and where to leave
// a blank line. There are two exceptions. A question about a clue is worded in clues.stet, beside
// the code that says what it means, and std/cli makes --help from `Options` in main.stet.
import io
import system
import zone { Zone }
import ./clues
import ./lookout { Sighting }
import ./names { printable }
import ./ranking { Answer }
import ./survey { Gap, Obstacle }

// Her replies

pub type Reply =
  | answer(Answer)
  | pick(place: Int)
  | none_of_these
  | remember(hints: Text)
  | answers
  | undo(number: Int?)
  | more
  | folders
  | quit

// Returns none for a line that isn't understood. That includes a blank one, which is too easy to
// type by accident to spend a question on.
pub fn parse_reply(line: [u8]) -> Reply? {
  typed = line.utf8_lossy().lower_ascii()

  // A hint keeps its apostrophes, or "mum's" would be taken for a word that her file doesn't have.
  if tidied(typed).cut(' ') is ("r" | "remember", hints) { return :remember(hints else "") }

  words = tidied(typed.replace("’", "").replace("'", ""))
  if words.cut(' ') is ("u" | "undo", some(number)) { return :undo(try number.to_int()) }

  match words[..] {
    "y" | "yes" => :answer(:yes)
    "n" | "no" => :answer(:no)
    "?" | "d" | "dont know" | "i dont know" | "not sure" => :answer(:dont_know)
    "none" | "none of these" => :none_of_these
    "a" | "answers" => :answers
    "u" | "undo" => :undo(none)
    "m" | "more" => :more
    "f" | "folders" => :folders
    "q" | "quit" => :quit
    else => :pick(try words.to_int())
  }
}

fn tidied(text: Str) -> Text { text.trim().trim_suffix(".").words().list().join(" ") }

pub const help = """
  Answer yes (y), no (n) or don't know (?). One mistake won't lose your file.
  If you see it in the list, type its number. You can also type more, folders or quit.
  To say no to every file in the list, type none.
  To say what you remember, type remember (r) and some hints: remember a sheet, last summer.
  To look over your answers, type answers (a).
  To take back your latest yes or no, type undo (u). For another, add its number: undo 2.
  """

pub const hint_forms = """
  Type remember (r) and your hints, with commas between them. A hint can be:
    a kind of file, such as a sheet, a document, a photo, a PDF or a video
    a season, a month or a year, such as summer, July, 2025, this year or last year
    last and a season, such as last summer
    past week, past month, past three years or past ten years
    one word or number in its name or its folders, such as scores, or "summer" in double quotes
  Put not before a hint to say the opposite. Nothing on that line was taken.
  """

// The survey

pub const surveying = "Looking through your folders..."
pub const no_home = "it isn't set, so name a FOLDER"

pub fn trouble(problem: Str) -> LogLine { "findit: {system.unquoted_line(problem)}" }

pub fn file_count(count: Int) -> Text { "I found {count.with_noun("file", "files")}." }

pub fn all_gaps(gaps: [Gap]) -> Text {
  if gaps.is_empty() { return "Every folder was searched." }
  lines = gaps.map(gap => "\n  {printable(gap.folder)}: {reason(gap.obstacle)}")
  "I couldn't search {gaps.size.with_noun("folder", "folders")}:{lines.join("")}"
}

// A line short enough to follow every list.
pub fn gap_reminder(gaps: [Gap]) -> Text? {
  if gaps.is_empty() { return none }
  named = gaps.first_items(3)
  rest = if named.size < gaps.size {
    " and {gaps.size - named.size} more (type folders)"
  } else {
    ""
  }

  "Not searched: {named.map(gap => printable(gap.folder)).join(", ")}{rest}"
}

fn reason(obstacle: Obstacle) -> Text {
  match obstacle {
    :failed(why) => io.Error { path: "", reason: why }.unquoted().trim_prefix(": ")
    :link_to(folder) => "it's a link to {printable(folder)}, which you can name as a FOLDER"
    :dangling(target) => "it's a link to {printable(target)}, which isn't there"
    :loop_to(folder) => "it seems to lead back to {printable(folder)}"
    :moved => "it was moved or removed during the survey"
    :no_storage => "it isn't on a disk, but you can name it as a FOLDER"
  }
}

// The list, and the file that she chooses

pub const list_heading = "Most likely:"
pub const no_more_files = "There are no more files."
pub const all_gone = "All the files have gone, or can't be reached any more."
pub const just_gone = "That file has just gone, or can't be reached any more."

// A file's line in the list.
pub fn entry(place: Int, sighting: Sighting, local: Zone, was_turned_down: Bool) -> Text {
  var notes = "saved {clues.date_text(local.to_local(sighting.saved).date)}"
  others = sighting.names.size - 1
  if others > 0 {
    notes.add(", {others.with_noun("other name", "other names")}")
  }

  if was_turned_down { notes.add(", you said no") }
  "  {place}. {printable(sighting.names[0])} ({notes})"
}

pub fn missing_note(count: Int) -> Text? {
  if count == 0 { return none }
  "Left out: {count.with_noun("file that has", "files that have")} gone or can't be reached."
}

pub fn not_in_list(size: Int) -> Text { "The list goes from 1 to {size}." }

pub fn found(sighting: Sighting) -> Text {
  others = sighting.names[1..].map(name => "\nAlso named: {printable(name)}")
  "Found it: {printable(sighting.names[0])}{others.join("")}"
}

// Questions

pub const prompt = "> "
pub const make_sure = "Open it to be sure. Then type yes to finish, or no to go on looking."
pub const nothing_to_answer = "Type a file's number, more or quit."
pub const no_questions_left = "I have no questions left. {nothing_to_answer}"

pub fn offer(sighting: Sighting) -> Text { "Is it {printable(sighting.names[0])}?" }

pub fn still_open(question: Str) -> Text { "Still open: {question}" }

// Her answers

pub const no_answers = "No answers count at present."

pub fn counted(number: Int, question: Str, answer: Answer) -> Text {
  "Answer {number}: {said(question, answer)}"
}

pub fn yes_still_counts(number: Int, question: Str) -> Text {
  "Answer {number} still counts: {said(question, :yes)}"
}

pub fn no_file_fits(question: Str, answer: Answer) -> Text {
  "No file fits: {said(question, answer)}"
}

pub fn taken_back(question: Str, answer: Answer) -> Text { "Taken back: {said(question, answer)}" }

pub fn nothing_to_take_back(number: Int?) -> Text {
  named = number else return "There's no answer to take back."
  "There's no answer {named} to take back."
}

fn said(question: Str, answer: Answer) -> Text { "{question} (you said {answer.name})" }
