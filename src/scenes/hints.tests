// `remember` and its hints.
import server/scenarios { run_command, start_command }
import ../main { noon_on, with_club, with_files, with_saved_files }
import ../wording
import ./screen {
  expect_undo, is_last_summer, is_sheet, leaders, listing, no_answers, questions, receipts,
}
import ./screen { reply, screen, skip_all }

fn has_word(word: Str) -> Text {
  "Is the word \"{word}\" in its name, or in the name of a folder that it's in?"
}

test "she's never asked what a sheet from last summer settles" with scenarios {
  with_club(() => {
    findit = start_command("")
    expect questions(screen(findit)) == [is_sheet]
    text = reply(findit, "remember a sheet, last summer")
    expect receipts(text)
      == ["Answer 1: {is_sheet} (you said yes)", "Answer 2: {is_last_summer} (you said yes)"]
    expect leaders(text) == "scoresheet, rota, dues, old, beach"

    asked = skip_all(findit, text)
    expect asked.count("Is it /x/") == 7 and asked.count("Is it ") == 7
    expect asked.lines().filter(line => line.contains("save") or line.contains("end in")).sorted()
      == [
        "Did you last save it in the month of August?",
        "Did you last save it in the month of July?",
        "Does its name end in .ods?",
      ]
  })
}

test "last winter leaves both its years to be asked, and the open question is dropped"
    with scenarios {
  with_club(() => {
    findit = start_command("")
    text = reply(findit, "r last winter")
    expect receipts(text) == [
      "Answer 1: Did you last save it last winter (December 2025 to February 2026)? (you said yes)",
    ]
    expect leaders(text) == "dues, rota, beach, scoresheet, minutes"

    asked = skip_all(findit, text)
    expect asked.contains("in 2025?") and asked.contains("last year (2026)?")
    expect not asked.contains(" to ") and not asked.contains(is_sheet)
  })
}

test "taking a hint back frees what it settled, even if no questions were left" with scenarios {
  with_files(["a.ods", "b.ods", "c.pdf", "d.pdf"], () => {
    findit = start_command("")
    expect not skip_all(findit, reply(findit, "r a sheet")).contains("Is it a PDF?")
    expect_undo(
      findit,
      "{is_sheet} (you said yes)",
      "a, b, c, d",
      "Is it a PDF?",
      each("undo", "u 1"),
    )
  })
}

test "a plain answer settles nothing" with scenarios {
  with_files(["a.ods", "b.ods", "c.pdf", "d.pdf"], () => {
    findit = start_command("")
    expect skip_all(findit, reply(findit, "yes")).contains("Is it a PDF?")
  })
}

test "a hint takes the first reading possible, and quotes make it a word" with scenarios {
  (line, list) = each(
    ("r in summer", "beach, scoresheet, old, rota, minutes"),
    (`r "summer"`, "summer, rota, beach, scoresheet, minutes"),
    ("r SCORE", "scoresheet, rota, beach, minutes, dues"),
  )
  with_club(() => {
    findit = start_command("")
    expect screen(findit).contains("remember (r)")
    expect leaders(reply(findit, line)) == list
  })
}

test "a hint replaces the earlier answer to its question, which doesn't come back" with scenarios {
  with_club(() => {
    findit = start_command("")
    var text = reply(findit, "r last summer, last summer, a sheet")
    said = [
      "Answer 1: {is_last_summer} (you said yes)",
      "Answer 2: {is_last_summer} (you said yes)",
      "Answer 3: {is_sheet} (you said yes)",
    ]
    expect receipts(text) == said and leaders(text) == "scoresheet, rota, dues, old, beach"
    expect reply(findit, "answers") == "{said[1]}\n{said[2]}\n> "

    text = reply(findit, "r not a spreadsheet")
    expect receipts(text) == ["Answer 4: {is_sheet} (you said no)"]
    expect leaders(text) == "beach, minutes, summer, scoresheet, rota"

    open = "Still open: {questions(text)[0]}"
    expect_undo(findit, "{is_sheet} (you said no)", "beach, scoresheet, rota, minutes, dues", open)
    expect reply(findit, "answers") == "{said[1]}\n> "
  })
}

test "a line that can't be read is left whole, but a hint that fits no file is left alone"
    with scenarios {
  with_club(() => {
    findit = start_command("")
    expect reply(findit, each("remember a sheet, bowls club", "r")) == "{wording.hint_forms}\n> "
    expect reply(findit, "answers") == no_answers

    text = reply(findit, "r bowsl, 2025")
    expect receipts(text) == [
      `No file fits: Is the word "bowsl" in its name, or in the name of a folder that it's in? (you said yes)`,
      "Answer 1: Did you last save it in 2025? (you said yes)",
    ]
    expect leaders(text) == "dues, old, summer, rota, beach"
  })
}

test "if no hint counts, the question stays open and nothing has changed" with scenarios {
  with_club(() => {
    rest = "yes\n{"?\n".repeat(40)}answers\n"
    direct = run_command("", input: rest).stdout
    (line, printed) = each(
      ("r a sheet, bowls club", "{wording.hint_forms}"),
      ("r a video", "No file fits: Is it a video? (you said yes)"),
      (
        "r not past ten years",
        "No file fits: Have you saved it within the past ten years? (you said no)",
      ),
    )
    expect run_command("", input: "{line}\n{rest}").stdout.replace("> {printed}\n", "") == direct
    expect direct.contains("Answer 1: {is_sheet} (you said yes)")
  })
}

test "seven hints on one line all count" with scenarios {
  noon = noon_on("2026-07-14")
  files = [
    ("club/rota.pdf", noon),
    ("club/beach.jpg", noon - 1s),
    ("home/scores.ods", noon - 2s),
    ("club/scores.ods", noon - 3s),
    ("club/old/scores.ods", noon_on("2025-07-14")),
  ]
  with_saved_files("/x", files, () => {
    findit = start_command("")
    text = reply(findit, "r not a video, not an e-book, not a photo, not a PDF, club, scores, 2025")
    said = [
      "Answer 1: Is it a video? (you said no)",
      "Answer 2: Is it an e-book? (you said no)",
      "Answer 3: Is it a picture? (you said no)",
      "Answer 4: Is it a PDF? (you said no)",
      "Answer 5: {has_word("club")} (you said yes)",
      "Answer 6: {has_word("scores")} (you said yes)",
      "Answer 7: Did you last save it in 2025? (you said yes)",
    ]
    expect receipts(text) == said and reply(findit, "answers") == "{said.join("\n")}\n> "
    expect listing(text) == [
      "  1. /x/club/old/scores.ods (saved 14 July 2025)",
      "  2. /x/club/scores.ods (saved 14 July 2026)",
      "  3. /x/home/scores.ods (saved 14 July 2026)",
      "  4. /x/club/rota.pdf (saved 14 July 2026)",
      "  5. /x/club/beach.jpg (saved 14 July 2026)",
    ]
  })
}

test "not and in can be words without quotes, but can't be a whole hint" with scenarios {
  with_files(["knot not in an.ods", "b.ods"], () => {
    findit = start_command("")
    var text = reply(findit, "r not not")
    said = [
      "Answer 1: {has_word("not")} (you said no)",
      "Answer 2: {has_word("in")} (you said yes)",
    ]
    expect receipts(text) == [said[0]] and leaders(text) == "b, knot"

    text = reply(findit, "r a in")
    expect receipts(text) == [said[1]] and leaders(text) == "knot, b"

    for line in ["r not", "r in"] { expect reply(findit, line) == "{wording.hint_forms}\n> " }
    expect reply(findit, "answers") == "{said.join("\n")}\n> "
  })
}
