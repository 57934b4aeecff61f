// `remember` and its hints.
import server/scenarios { run_command, start_command }
import ../main { with_club, with_files }
import ../wording
import ./screen { expect_undo, is_last_summer, is_sheet, leaders, no_answers, questions, receipts }
import ./screen { reply, screen, skip_all }

test "she's never asked what a sheet from last summer settles" with scenarios {
  with_club(() => {
    findit = start_command("")
    expect questions(screen(findit)) == [is_sheet]
    text = reply(findit, "remember a sheet, last summer")
    expect receipts(text)
      == ["Answer 1: {is_sheet} (you said yes)", "Answer 2: {is_last_summer} (you said yes)"]
    expect leaders(text) == "scoresheet, rota, dues, old, beach"

    asked = skip_all(findit, text)
    expect asked.count("Is it /x/") == 7 and asked.count("Is it ") == 7
    expect asked.lines().filter(line => line.contains("save") or line.contains("end in")).sorted()
      == [
        "Did you last save it in the month of August?",
        "Did you last save it in the month of July?",
        "Does its name end in .ods?",
      ]
  })
}

test "last winter leaves both its years to be asked, and the open question is dropped"
    with scenarios {
  with_club(() => {
    findit = start_command("")
    text = reply(findit, "r last winter")
    expect receipts(text) == [
      "Answer 1: Did you last save it last winter (December 2025 to February 2026)? (you said yes)",
    ]
    expect leaders(text) == "dues, rota, beach, scoresheet, minutes"

    asked = skip_all(findit, text)
    expect asked.contains("in 2025?") and asked.contains("last year (2026)?")
    expect not asked.contains(" to ") and not asked.contains(is_sheet)
  })
}

test "taking a hint back frees what it settled, even if no questions were left" with scenarios {
  with_files(["a.ods", "b.ods", "c.pdf", "d.pdf"], () => {
    findit = start_command("")
    expect not skip_all(findit, reply(findit, "r a sheet")).contains("Is it a PDF?")
    expect_undo(
      findit,
      "{is_sheet} (you said yes)",
      "a, b, c, d",
      "Is it a PDF?",
      each("undo", "u 1"),
    )
  })
}

test "a plain answer settles nothing" with scenarios {
  with_files(["a.ods", "b.ods", "c.pdf", "d.pdf"], () => {
    findit = start_command("")
    expect skip_all(findit, reply(findit, "yes")).contains("Is it a PDF?")
  })
}

test "a hint takes the first reading possible, and quotes make it a word" with scenarios {
  (line, list) = each(
    ("r in summer", "beach, scoresheet, old, rota, minutes"),
    (`r "summer"`, "summer, rota, beach, scoresheet, minutes"),
    ("r SCORE", "scoresheet, rota, beach, minutes, dues"),
  )
  with_club(() => {
    findit = start_command("")
    expect screen(findit).contains("remember (r)")
    expect leaders(reply(findit, line)) == list
  })
}

test "a hint replaces the earlier answer to its question, which doesn't come back" with scenarios {
  with_club(() => {
    findit = start_command("")
    var text = reply(findit, "r last summer, last summer, a sheet")
    said = [
      "Answer 1: {is_last_summer} (you said yes)",
      "Answer 2: {is_last_summer} (you said yes)",
      "Answer 3: {is_sheet} (you said yes)",
    ]
    expect receipts(text) == said and leaders(text) == "scoresheet, rota, dues, old, beach"
    expect reply(findit, "answers") == "{said[1]}\n{said[2]}\n> "

    text = reply(findit, "r not a spreadsheet")
    expect receipts(text) == ["Answer 4: {is_sheet} (you said no)"]
    expect leaders(text) == "beach, minutes, summer, scoresheet, rota"

    open = "Still open: {questions(text)[0]}"
    expect_undo(findit, "{is_sheet} (you said no)", "beach, scoresheet, rota, minutes, dues", open)
    expect reply(findit, "answers") == "{said[1]}\n> "
  })
}

test "a line that can't be read is left whole, but a hint that fits no file is left alone"
    with scenarios {
  with_club(() => {
    findit = start_command("")
    expect reply(findit, each("remember a sheet, bowls club", "r")) == "{wording.hint_forms}\n> "
    expect reply(findit, "answers") == no_answers

    text = reply(findit, "r bowsl, 2025")
    expect receipts(text) == [
      `No file fits: Is the word "bowsl" in its name, or in the name of a folder that it's in? (you said yes)`,
      "Answer 1: Did you last save it in 2025? (you said yes)",
    ]
    expect leaders(text) == "dues, old, summer, rota, beach"
  })
}

test "if no hint counts, the question stays open and nothing has changed" with scenarios {
  with_club(() => {
    rest = "yes\n{"?\n".repeat(40)}answers\n"
    direct = run_command("", input: rest).stdout
    (line, printed) = each(
      ("r a sheet, bowls club", "{wording.hint_forms}"),
      ("r a video", "No file fits: Is it a video? (you said yes)"),
      (
        "r not past ten years",
        "No file fits: Have you saved it within the past ten years? (you said no)",
      ),
    )
    expect run_command("", input: "{line}\n{rest}").stdout.replace("> {printed}\n", "") == direct
    expect direct.contains("Answer 1: {is_sheet} (you said yes)")
  })
}
