// What the program says, apart from its questions, and what it makes of her replies.
import io
import zone { Zone }
import ./clues
import ./lookout { Sighting }
import ./names { printable }
import ./ranking { Answer }
import ./survey { Gap, Obstacle }

pub type Reply =
  | answer(Answer)
  | pick(place: Int)
  | none_of_these
  | remember(hints: Text)
  | answers
  | undo(number: Int?)
  | more
  | folders
  | quit

pub const help = """
  Answer yes (y), no (n) or don't know (?). One mistake won't lose your file.
  If you see it in the list, type its number. You can also type more, folders or quit.
  To say no to every file in the list, type none.
  To say what you remember, type remember (r) and some hints: remember a sheet, last summer.
  To look over your answers, type answers (a).
  To take back your latest yes or no, type undo (u). For another, add its number: undo 2.
  """

pub const hint_forms = """
  Type remember (r) and your hints, with commas between them. A hint can be:
    a kind of file, such as a sheet, a document, a photo, a PDF or a video
    a season, a month or a year, such as summer, July, 2025, this year or last year
    last and a season, such as last summer
    past week, past month, past three years or past ten years
    one word or number in its name or its folders, such as scores, or "summer" in double quotes
  Put not before a hint to say the opposite. Nothing on that line was taken.
  """

// Returns none for a line that isn't understood. That includes a blank one, which is too easy to
// type by accident to spend a question on.
pub fn parse_reply(line: [u8]) -> Reply? {
  typed = line.utf8_lossy().lower_ascii()

  // A hint keeps its apostrophes, or "mum's" would be taken for a word that her file doesn't have.
  if tidied(typed).cut(' ') is ("r" | "remember", hints) { return :remember(hints else "") }

  words = tidied(typed.replace("’", "").replace("'", ""))
  if words.cut(' ') is ("u" | "undo", some(number)) { return :undo(try number.to_int()) }

  match words[..] {
    "y" | "yes" => :answer(:yes)
    "n" | "no" => :answer(:no)
    "?" | "d" | "dont know" | "i dont know" | "not sure" => :answer(:dont_know)
    "none" | "none of these" => :none_of_these
    "a" | "answers" => :answers
    "u" | "undo" => :undo(none)
    "m" | "more" => :more
    "f" | "folders" => :folders
    "q" | "quit" => :quit
    else => :pick(try words.to_int())
  }
}

fn tidied(text: Str) -> Text { text.trim().trim_suffix(".").words().list().join(" ") }

pub fn offer(sighting: Sighting) -> Text { "Is it {printable(sighting.names[0])}?" }

pub fn said(question: Str, answer: Answer) -> Text { "{question} (you said {answer.name})" }

// A file's line in the list, without its number.
pub fn entry(sighting: Sighting, local: Zone, was_turned_down: Bool) -> Text {
  var notes = "saved {clues.date_text(local.to_local(sighting.saved).date)}"
  others = sighting.names.size - 1
  if others > 0 {
    notes.add(", {others.with_noun("other name", "other names")}")
  }

  if was_turned_down { notes.add(", you said no") }
  "{printable(sighting.names[0])} ({notes})"
}

pub fn found(sighting: Sighting) -> Text {
  others = sighting.names[1..].map(name => "\nAlso named: {printable(name)}")
  "Found it: {printable(sighting.names[0])}{others.join("")}"
}

pub fn missing_note(count: Int) -> Text? {
  if count == 0 { return none }
  "Left out: {count.with_noun("file that has", "files that have")} gone or can't be reached."
}

pub fn all_gaps(gaps: [Gap]) -> Text {
  if gaps.is_empty() { return "Every folder was searched." }
  lines = gaps.map(gap => "\n  {printable(gap.folder)}: {reason(gap.obstacle)}")
  "I couldn't search {gaps.size.with_noun("folder", "folders")}:{lines.join("")}"
}

// A line short enough to follow every list.
pub fn gap_reminder(gaps: [Gap]) -> Text? {
  if gaps.is_empty() { return none }
  named = gaps.first_items(3)
  rest = if named.size < gaps.size {
    " and {gaps.size - named.size} more (type folders)"
  } else {
    ""
  }

  "Not searched: {named.map(gap => printable(gap.folder)).join(", ")}{rest}"
}

fn reason(obstacle: Obstacle) -> Text {
  match obstacle {
    :failed(why) => io.Error { path: "", reason: why }.unquoted().trim_prefix(": ")
    :link_to(folder) => "it's a link to {printable(folder)}, which you can name as a FOLDER"
    :dangling(target) => "it's a link to {printable(target)}, which isn't there"
    :loop_to(folder) => "it seems to lead back to {printable(folder)}"
    :moved => "it was moved or removed during the survey"
    :no_storage => "it isn't on a disk, but you can name it as a FOLDER"
  }
}
