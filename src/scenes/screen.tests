// Types replies to the running program, and reads what it prints.
import server/scenarios { HostProcess, becomes_true }
import ../referee { no_questions_left }

pub const no_answers = "No answers count at present.\n> "

pub const is_sheet = "Is it a spreadsheet?"
pub const is_last_summer = "Did you last save it last summer (June to August 2026)?"

// Waits for the program's next prompt, and returns what it has printed since `from`.
pub fn screen(findit: HostProcess, from: Int = 0) -> Text {
  expect becomes_true(
    1s,
    () => findit.stdout()[from..].ends_with("> ") or findit.exit_code() is not none,
  )
  findit.stdout()[from..]
}

pub fn reply(findit: HostProcess, line: Str) -> Text {
  _ = screen(findit)
  from = findit.stdout().size
  findit.type_text("{line}\n")
  screen(findit, from)
}

// As Ctrl-D does. Returns what's printed.
pub fn end_input(findit: HostProcess) -> Text {
  from = findit.stdout().size
  findit.close_input()
  expect findit.wait_for_exit(1s) is not none
  findit.stdout()[from..]
}

pub fn listing(text: Str) -> List<Str> { text.lines().filter(line => line.contains(" (saved ")) }

pub fn questions(text: Str) -> List<Str> { text.lines().filter(line => line.ends_with("?")) }

// The first word of each listed file's name.
pub fn leaders(text: Str) -> Text {
  listing(text).map(line => line.cut_last('/').1?.cut(' ').0.cut('.').0 else "").join(", ")
}

// The same as `leaders`, with a star after each file that's marked "you said no".
pub fn starred(text: Str) -> Text {
  listing(text)
    .map(line => "{leaders(line)}{if line.ends_with(", you said no)") { "*" } else { "" }}")
    .join(", ")
}

// The lines before the new list.
pub fn receipts(text: Str) -> List<Text> {
  text.cut_text("\nMost likely:").0.lines().map(line => "{line}")
}

// The lines for a no to each of these files, numbered from `first`.
pub fn noes(first: Int, names: Str) -> List<Text> {
  files = names.words().list()
  List.filled_by(files.size, at => "Answer {first + at}: Is it /x/{files[at]}? (you said no)")
}

// Says that she doesn't know until a file is offered, and returns that file's path.
pub fn skip_to_offer(findit: HostProcess) -> Text {
  var text = screen(findit)
  while not questions(text)[0].starts_with("Is it /") { text = reply(findit, "?") }
  questions(text)[0].trim_prefix("Is it ").trim_suffix("?")
}

// Says that she doesn't know until no questions are left. Returns those that she was asked, from
// the one on `first_screen`.
pub fn skip_all(findit: HostProcess, first_screen: Str) -> Text {
  var text = "{first_screen}", asked = ""
  while questions(text) is [question] {
    asked.add("{question}\n")
    text = reply(findit, "?")
  }

  expect text.contains(no_questions_left)
  asked
}

// Says undo, and checks the answer that's taken back, the new list and the line that follows it.
pub fn expect_undo(
  findit: HostProcess,
  taken_back: Str,
  list: Str,
  last_line: Str,
  typed: Str = "u",
) {
  text = reply(findit, typed)
  expect text.starts_with("Taken back: {taken_back}\n")
  expect leaders(text) == list
  expect text.ends_with("\n\n{last_line}\n> ")
}
