// Questions, her answers to them, and the list that follows.
import server/scenarios { run_command, start_command }
import ../main { home, with_files, with_home, with_sheets }
import ../referee { make_sure }
import ../wording
import ./screen { leaders, listing, no_answers, questions, reply, screen, starred }

test "a whole search" with scenarios {
  with_home(() => {
    findit = start_command("")
    expect screen(findit).contains("I found 6 files.")
    expect questions(screen(findit)) == ["Is it a spreadsheet?"]
    expect questions(reply(findit, "yes")) == ["Is it /home/ann/family/budget.ods?"]
    expect reply(findit, "no").lines() == [
      "",
      "Most likely:",
      "  1. /home/ann/club/league/scores.ods (saved 14 July 2025)",
      "  2. /home/ann/family/budget.ods (saved 30 November 2025, you said no)",
      "  3. /home/ann/family/beach.jpg (saved 20 August 2025)",
      "  4. /home/ann/club/picnic.jpg (saved 14 July 2025)",
      "  5. /home/ann/club/league/fixtures.odt (saved 2 March 2025)",
      "",
      "Is it /home/ann/club/league/scores.ods?",
      "> ",
    ]
    expect reply(findit, "yes") == make_sure
    expect reply(findit, "yes") == "Found it: /home/ann/club/league/scores.ods\n"
    expect findit.exit_code() == 0
  })
}

test "not knowing shows the same list each time, and no question comes twice" with scenarios {
  with_home(() => {
    result = run_command("", input: "?\n".repeat(100))
    expect result.exit_code == 1 and result.stdout.contains("I have no questions left")

    asked = questions(result.stdout)
    expect Set.of(asked.map(question => "{question}")).size == asked.size

    lists = listing(result.stdout).chunks(5).map(list => list.join("\n"))
    expect lists.size == asked.size + 1 and lists.all(list => list == lists[0])
  })
}

test "other replies leave the question open" with scenarios {
  with_home(() => {
    findit = start_command("")
    expect reply(findit, "eh?") == "{wording.help}\n> "
    expect reply(findit, each("0", "6", "-1")) == "The list goes from 1 to 5.\n> "
    expect reply(findit, "more") == "  6. /home/ann/family/letter.odt (saved 5 January 2024)\n> "
    expect reply(findit, "more") == "There are no more files.\n> "
    expect reply(findit, "6") == "Found it: /home/ann/family/letter.odt\n"
  })
}

test "whichever question she gets wrong, she can still have any of her files" with scenarios {
  run_as_written()  // The shorter tests here try damaged input.
  with_home(() => {
    (path, _) = home[each(0..6)]
    turn = each(0..questions(run_command("", input: "?\n".repeat(100)).stdout).size)
    typed = "{"?\n".repeat(turn)}{each("yes", "no")}\nmore\n"

    shown = run_command("", input: typed).stdout
    expect listing(shown).last_items(6).find_where(line => line.contains(path)) is some(at)
      and run_command("", input: "{typed}{at + 1}\n").stdout
        .ends_with("Found it: /home/ann/{path}\n")
  })
}

test "a flat spreadsheet is a spreadsheet" with scenarios {
  with_files(["rota.pdf", "scores.fods", "beach.jpg", "a.ods", "b.ods"], () => {
    findit = start_command("")
    expect questions(screen(findit)) == ["Is it a spreadsheet?"]
    expect leaders(reply(findit, "yes")) == "scores, a, b, rota, beach"
  })
}

// Four of eight files have `word` in their names, so she's asked about it. The second is `stem`.
fn expect_list_after(stem: Str, word: Str, answer: Str, expected: Str) {
  stems: List<Text> = [
    "rota",
    stem,
    "budget",
    "dues",
    "a {word}",
    "b {word}",
    "c {word}",
    "d {word}",
  ]
  with_files(stems.map(each => "{each}.ods"), () => {
    findit = start_command("")
    expect questions(screen(findit))[0].replace("\"", "").contains(" {word} in its name")
    expect leaders(reply(findit, answer)) == expected
  })
}

test "neither answer about a word inside a longer one counts against the file" with scenarios {
  (answer, list) =
    each(("yes", "scoresheet, a, b, c, d"), ("no", "rota, scoresheet, budget, dues, a"))
  expect_list_after("scoresheet", "sheet", answer, list)
}

test "a word of three letters isn't in a longer one" with scenarios {
  expect_list_after("party", "art", "yes", "a, b, c, d, rota")
}

test "neither answer about a year inside a date counts against the file" with scenarios {
  (answer, list) = each(("yes", "20260714, a, b, c, d"), ("no", "rota, 20260714, budget, dues, a"))
  expect_list_after("20260714", "2026", answer, list)
}

test "a yes about a word that differs by an accent doesn't count against the file" with scenarios {
  (stem, word) = each(("café", "cafe"), ("cafe", "café"))
  expect_list_after(stem, word, "yes", "{stem}, a, b, c, d")
}

test "the short forms of the replies" with scenarios {
  with_sheets("abcdefg", () => {
    findit = start_command("")
    expect questions(screen(findit)) == ["Is it /x/a.ods?"]
    for (line, offer) in [("d", "Is it /x/b.ods?"), ("not sure", "Is it /x/c.ods?")] {
      text = reply(findit, line)
      expect starred(text) == "a, b, c, d, e" and questions(text) == [offer]
    }

    expect reply(findit, "m").lines()
      == ["  6. /x/f.ods (saved 14 July 2025)", "  7. /x/g.ods (saved 14 July 2025)", "> "]
    expect reply(findit, "f") == "Every folder was searched.\n> "
    expect reply(findit, "a") == no_answers
    expect reply(findit, "q") == "" and findit.exit_code() == 1
  })
}
