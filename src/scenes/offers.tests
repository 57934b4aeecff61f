// Offers of a file, and the yes that waits to be repeated.
import server/scenarios { remove_file, run_command, start_command }
import ../main { with_home, with_machine, with_sheets }
import ../referee { make_sure, no_questions_left }
import ./screen { end_input, expect_undo, listing, no_answers, noes, questions, receipts, reply }
import ./screen { skip_to_offer, starred }

test "a file that she turned down can still be picked" with scenarios {
  with_home(() => {
    findit = start_command("/home/ann/club/league")
    expect skip_to_offer(findit) == "/home/ann/club/league/scores.ods"
    expect listing(reply(findit, "no"))[1]
      == "  2. /home/ann/club/league/scores.ods (saved 14 July 2025, you said no)"
    expect reply(findit, "2") == "Found it: /home/ann/club/league/scores.ods\n"
    expect findit.exit_code() == 0
  })
}

test "each of many files that look alike is offered, and is still listed afterwards"
    with scenarios {
  with_machine(["TZ=UTC"], () => {
    paths = List.filled_by(120, number => "/ann/IMG_{10000 + number}.jpg")
    for path in paths { scenarios.write_file(path, "") }

    result = run_command("/ann", input: each("no\n", "?\n").repeat(120) + "more\n".repeat(12))
    (offers, some(rest)) =
      result.stdout.cut_text("I have no questions left") else panic("it has some left")
    last_list = listing(offers).last_items(5) + listing(rest)
    expect questions(offers).size == 120 and last_list.size == 120
    for path in paths {
      expect offers.contains("Is it {path}?") and last_list.any(line => line.contains(path))
    }
  })
}

test "a mistaken yes to an offer doesn't lose her file" with scenarios {
  with_home(() => {
    findit = start_command("/home/ann/club/league")
    expect skip_to_offer(findit) == "/home/ann/club/league/scores.ods"
    _ = reply(findit, "yes")
    expect findit.exit_code() is none
    expect reply(findit, "2") == "Found it: /home/ann/club/league/fixtures.odt\n"
  })
}

test "a yes that she takes back leaves no trace" with scenarios {
  with_home(() => {
    correction = each("no", "?", "quit")
    direct = run_command("/home/ann/club/league", input: "{correction}\n")
    corrected = run_command("/home/ann/club/league", input: "yes\n{correction}\n")
    expect corrected.stdout.replace(make_sure, "") == direct.stdout
    expect corrected.exit_code == 1
  })
}

test "undo takes back a yes that waits to be repeated" with scenarios {
  with_sheets("a", () => {
    result = run_command("", input: "yes\nundo\n")
    expect result.exit_code == 1 and result.stdout.cut_text(make_sure).1 == """
      Taken back: Is it /x/a.ods? (you said yes)

      Most likely:
        1. /x/a.ods (saved 14 July 2025)

      Still open: Is it /x/a.ods?
      > \n
      """

    again = run_command("", input: "yes\nundo\nyes\nyes\n")
    expect again.stdout.count(make_sure) == 2 and again.exit_code == 0
  })
}

test "undo leaves her earlier answers alone while a yes waits" with scenarios {
  with_sheets("ab", () => {
    findit = start_command("")
    _ = reply(findit, "no")
    expect reply(findit, "yes") == make_sure
    expect_undo(findit, "Is it /x/b.ods? (you said yes)", "b, a", "Still open: Is it /x/b.ods?")
    expect_undo(findit, "Is it /x/a.ods? (you said no)", "a, b", "Still open: Is it /x/b.ods?")
  })
}

test "undo with a number cancels a yes that waits, but only if there's such an answer"
    with scenarios {
  with_sheets("ab", () => {
    expect run_command("", input: "no\nyes\nu 2\n").stdout.ends_with("Found it: /x/b.ods\n")

    findit = start_command("")
    _ = reply(findit, "no")
    expect reply(findit, "yes") == make_sure
    expect_undo(
      findit,
      "Is it /x/a.ods? (you said no)",
      "a, b",
      "Still open: Is it /x/b.ods?",
      "u 1",
    )
    expect reply(findit, "yes") == make_sure
  })
}

test "a hint cancels a yes that waits, but only if it counts" with scenarios {
  with_sheets("ab", () => {
    result = run_command("", input: "yes\nr a sheet\n")
    expect result.exit_code == 1 and result.stdout.cut_text(make_sure).1 == """
      Answer 1: Is it a spreadsheet? (you said yes)

      Most likely:
        1. /x/a.ods (saved 14 July 2025)
        2. /x/b.ods (saved 14 July 2025)

      Is it /x/b.ods?
      > \n
      """

    expect run_command("", input: "yes\nr a photo\n").stdout.ends_with("Found it: /x/a.ods\n")
  })
}

test "none cancels a yes that waits" with scenarios {
  with_sheets("ab", () => {
    result = run_command("", input: "yes\nnone\n")
    expect result.exit_code == 1 and result.stdout.cut_text(make_sure).1 == """
      Answer 1: Is it /x/a.ods? (you said no)
      Answer 2: Is it /x/b.ods? (you said no)

      Most likely:
        1. /x/a.ods (saved 14 July 2025, you said no)
        2. /x/b.ods (saved 14 July 2025, you said no)

      {no_questions_left}
      > \n
      """
  })
}

test "an offer of a file that isn't listed stays open after none, but not a yes to it"
    with scenarios {
  with_sheets("abcdef", () => {
    findit = start_command("")
    for _ in 0..4 { _ = reply(findit, "?") }
    expect questions(reply(findit, "?")) == ["Is it /x/f.ods?"]
    if each(false, true) { expect reply(findit, "yes") == make_sure }

    text = reply(findit, "none")
    expect receipts(text) == noes(1, "a.ods b.ods c.ods d.ods e.ods")
    expect starred(text) == "f, a*, b*, c*, d*"
    expect text.ends_with("\n\nStill open: Is it /x/f.ods?\n> ")
    expect reply(findit, "yes") == make_sure
  })
}

test "picking another file cancels a yes that waits, even if that file has gone" with scenarios {
  with_sheets("abcdefg", () => {
    findit = start_command("")
    expect reply(findit, "yes") == make_sure
    remove_file("/x/c.ods")
    expect reply(findit, "3").starts_with("That file has just gone")
    expect reply(findit, "answers") == no_answers

    if each(true, false) {
      expect end_input(findit) == "\n" and findit.exit_code() == 1
    } else {
      expect reply(findit, "yes") == make_sure
      expect reply(findit, "yes") == "Found it: /x/a.ods\n"
    }
  })
}

test "a number outside the list cancels nothing" with scenarios {
  with_sheets("abcdefg", () => {
    result = run_command("", input: "yes\n{each(0, 6, 8)}\n")
    expect result.stdout.ends_with("Found it: /x/a.ods\n") and result.exit_code == 0
  })
}
