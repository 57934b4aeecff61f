// `answers` and `undo`.
import server/scenarios { remove_file, start_command }
import ../main { link_sheets, with_files, with_sheets }
import ../referee { make_sure, no_questions_left }
import ./screen { expect_undo, leaders, no_answers, questions, reply, screen }

test "answers shows each yes and no that counts, and no number is used again" with scenarios {
  with_files(["a.ods", "b.ods", "c.pdf", "d.pdf"], () => {
    findit = start_command("")
    expect screen(findit).contains("answers (a)")
    expect reply(findit, "answers") == no_answers
    for line in ["no", "?", "no", "undo", "no"] { _ = reply(findit, line) }

    counted = [
      "Answer 1: Is it a spreadsheet? (you said no)",
      "Answer 3: Is it /x/a.ods? (you said no)",
      "> ",
    ]
    expect reply(findit, "a").lines() == counted

    // A yes that waits doesn't count yet, and goes on waiting.
    expect reply(findit, "yes") == make_sure
    expect reply(findit, "a").lines() == counted
    expect reply(findit, "yes") == "Found it: /x/b.ods\n"
  })
}

test "undo brings back a photo that she turned down among 300" with scenarios {
  with_files(List.filled_by(300, number => "IMG_{number.zero_pad(6)}.jpg"), () => {
    findit = start_command("")
    expect screen(findit).contains("undo (u)")
    expect questions(screen(findit)) == ["Is it /x/IMG_000000.jpg?"]
    expect questions(reply(findit, "no")) == ["Is it /x/IMG_000001.jpg?"]
    expect reply(findit, "undo").lines() == [
      "Taken back: Is it /x/IMG_000000.jpg? (you said no)",
      "",
      "Most likely:",
      "  1. /x/IMG_000000.jpg (saved 14 July 2025)",
      "  2. /x/IMG_000001.jpg (saved 14 July 2025)",
      "  3. /x/IMG_000002.jpg (saved 14 July 2025)",
      "  4. /x/IMG_000003.jpg (saved 14 July 2025)",
      "  5. /x/IMG_000004.jpg (saved 14 July 2025)",
      "",
      "Still open: Is it /x/IMG_000001.jpg?",
      "> ",
    ]
    expect reply(findit, "1") == "Found it: /x/IMG_000000.jpg\n"
    expect findit.exit_code() == 0
  })
}

test "each undo goes further back, past what she didn't know" with scenarios {
  with_files(["a.ods", "b.ods", "c.pdf", "d.pdf"], () => {
    findit = start_command("")
    asked = ["Is it a spreadsheet?", "Is it /x/c.pdf?", "Is it /x/d.pdf?", "Is it /x/a.ods?"]
    expect questions(screen(findit)) == [asked[0]]
    for at, answer in ["no", "?", "no"] {
      expect questions(reply(findit, answer)) == [asked[at + 1]]
    }

    expect_undo(findit, "{asked[2]} (you said no)", "c, d, a, b", "Still open: {asked[3]}")
    expect_undo(findit, "{asked[0]} (you said no)", "a, b, c, d", "Still open: {asked[3]}")
    expect reply(findit, "undo") == "There's no answer to take back.\n> "

    var text = reply(findit, "no")
    expect leaders(text) == "b, c, d, a"
    while questions(text) is [question] {
      expect not asked.has(question)
      text = reply(findit, "?")
    }

    expect text.contains(no_questions_left)
  })
}

test "undo with a number takes back just that answer" with scenarios {
  with_files(["a.ods", "b.ods", "c.pdf", "d.pdf"], () => {
    findit = start_command("")
    expect questions(reply(findit, "no")) == ["Is it /x/c.pdf?"]
    expect questions(reply(findit, "no")) == ["Is it /x/d.pdf?"]
    expect reply(findit, "answers").lines() == [
      "Answer 1: Is it a spreadsheet? (you said no)",
      "Answer 2: Is it /x/c.pdf? (you said no)",
      "> ",
    ]
    expect reply(findit, "undo 1").lines() == [
      "Taken back: Is it a spreadsheet? (you said no)",
      "",
      "Most likely:",
      "  1. /x/a.ods (saved 14 July 2025)",
      "  2. /x/b.ods (saved 14 July 2025)",
      "  3. /x/d.pdf (saved 14 July 2025)",
      "  4. /x/c.pdf (saved 14 July 2025, you said no)",
      "",
      "Still open: Is it /x/d.pdf?",
      "> ",
    ]
    expect reply(findit, "undo 1") == "There's no answer 1 to take back.\n> "

    _ = reply(findit, "no")
    expect reply(findit, "answers").lines() == [
      "Answer 2: Is it /x/c.pdf? (you said no)",
      "Answer 3: Is it /x/d.pdf? (you said no)",
      "> ",
    ]
  })
}

test "undo asks a new question if the file on offer has gone" with scenarios {
  with_sheets("abc", () => {
    findit = start_command("")
    expect questions(reply(findit, "no")) == ["Is it /x/b.ods?"]
    remove_file("/x/b.ods")
    expect_undo(findit, "Is it /x/a.ods? (you said no)", "a, c", "Is it /x/c.ods?")
    expect findit.stdout().contains("Left out: 1 file")
  })
}

test "undo keeps an offer open under a name that's still there" with scenarios {
  with_sheets("ab", () => {
    link_sheets("b", "c")
    findit = start_command("")
    expect questions(reply(findit, "no")) == ["Is it /x/b.ods?"]
    remove_file("/x/b.ods")
    expect_undo(findit, "Is it /x/a.ods? (you said no)", "a, c", "Still open: Is it /x/c.ods?")
  })
}

test "undo says again that no questions are left" with scenarios {
  with_sheets("a", () => {
    findit = start_command("")
    expect reply(findit, "no").contains(no_questions_left)
    expect_undo(findit, "Is it /x/a.ods? (you said no)", "a", no_questions_left)
  })
}
