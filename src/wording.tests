expect parse_reply(" YES ") == :answer(:yes)
expect parse_reply("No.") == :answer(:no)
expect parse_reply("I  don’t know") == :answer(:dont_know)
expect parse_reply("?") == :answer(:dont_know)
expect parse_reply("Undo") == :undo(none) and parse_reply("u") == :undo(none)
expect parse_reply("Undo  12.") == :undo(12) and parse_reply("u 0") == :undo(0)
expect parse_reply("undo that") is none and parse_reply("undo 1 2") is none
expect parse_reply("Answers") == :answers and parse_reply("a") == :answers
expect parse_reply(" Remember\ta sheet,  mum's.") == :remember("a sheet, mum's")
expect parse_reply("R") == :remember("") and parse_reply("rota") is none
expect parse_reply("NONE") == :none_of_these and parse_reply("None of  these.") == :none_of_these
expect parse_reply("none 2") is none and parse_reply("none of") is none
expect parse_reply("12.") == :pick(12)
expect parse_reply("") is none
expect parse_reply("no idea") is none
expect parse_reply("99999999999999999999") is none
expect parse_reply([0xff]) is none

fn four_gaps() -> List<Gap> {
  [
    Gap { folder: "/a\n", obstacle: :failed(:denied) },
    Gap { folder: "/b", obstacle: :failed(:missing) },
    Gap { folder: "/c", obstacle: :link_to("/mnt/c") },
    Gap { folder: "/proc", obstacle: :no_storage },
  ]
}

expect all_gaps(four_gaps()).lines() == [
  "I couldn't search 4 folders:",
  `  /a\x0a: access is denied`,
  "  /b: no such file or folder",
  "  /c: it's a link to /mnt/c, which you can name as a FOLDER",
  "  /proc: it isn't on a disk, but you can name it as a FOLDER",
]

expect reason(:loop_to("/a")) == "it seems to lead back to /a"
expect reason(:dangling("../a\n")) == `it's a link to ../a\x0a, which isn't there`
expect reason(:moved) == "it was moved or removed during the survey"

expect gap_reminder([]) is none
expect gap_reminder(four_gaps()[1..]) == "Not searched: /b, /c, /proc"
expect gap_reminder(four_gaps()) == `Not searched: /a\x0a, /b, /c and 1 more (type folders)`
