// Files with several names, and files that become one during the search by being linked.
import io
import server/scenarios { main_host, remove_file, start_command }
import ../main { link_files, link_sheets, with_files, with_home, with_sheets }
import ./screen {
  is_sheet, listing, noes, questions, receipts, reply, screen, skip_to_offer, starred,
}

test "two files that have become one are offered once" with scenarios {
  with_home(() => {
    findit = start_command("/home/ann/club/league")
    expect skip_to_offer(findit) == "/home/ann/club/league/scores.ods"

    link_files("/home/ann/club/league/scores.ods", "/home/ann/club/league/fixtures.odt")
    for _ in 0..30 { expect not reply(findit, "no").contains("Is it /") }
    expect findit.stdout().contains("I have no questions left")
  })
}

test "more doesn't list a file that has become one with a listed file" with scenarios {
  with_home(() => {
    findit = start_command("")
    expect screen(findit).contains("budget.ods") and not screen(findit).contains("letter.odt")

    budget: Path = "/home/ann/family/budget.ods"
    letter: Path = "/home/ann/family/letter.odt"
    if each(true, false) { link_files(budget, letter) } else { link_files(letter, budget) }
    expect reply(findit, "more") == "There are no more files.\n> "
  })
}

test "a no sets back a file that was linked while on offer, until it's taken back" with scenarios {
  with_sheets("abc", () => {
    findit = start_command("")
    expect questions(screen(findit)) == ["Is it /x/a.ods?"]
    link_sheets("a", "b")
    text = reply(findit, "no")
    expect starred(text) == "c, a*" and questions(text) == ["Is it /x/c.ods?"]

    undone = reply(findit, "undo")
    expect starred(undone) == "a, c" and undone.ends_with("\nStill open: Is it /x/c.ods?\n> ")
  })
}

test "a no sets back a file that's linked afterwards" with scenarios {
  with_sheets("abc", () => {
    findit = start_command("")
    text = reply(findit, "no")
    expect starred(text) == "b, c, a*" and questions(text) == ["Is it /x/b.ods?"]
    if each(true, false) { link_sheets("a", "c") } else { link_sheets("c", "a") }
    expect starred(reply(findit, "?")) == "b, a*"
  })
}

test "a no stays with a file that loses the name that she saw, but not with its inode"
    with scenarios {
  with_sheets("abc", () => {
    findit = start_command("")
    _ = reply(findit, "no")
    is_linked = each(true, false)
    if is_linked { link_sheets("a", "c") }
    remove_file("/x/a.ods")
    if not is_linked { main_host().run_function(() => io.save("/x/c.ods", "new")) }
    expect starred(reply(findit, "?")) == if is_linked { "b, c*" } else { "b, c" }
  })
}

test "more sets back a file that has just been linked to one with a no" with scenarios {
  with_sheets("abcdefgh", () => {
    findit = start_command("")
    expect starred(reply(findit, "no")) == "b, c, d, e, f"
    link_sheets("a", "g")
    expect starred(reply(findit, "more")) == "h, a*"
  })
}

test "none sets back a listed file under a name that it has just been given" with scenarios {
  with_sheets("abcdefg", () => {
    findit = start_command("")
    expect starred(screen(findit)) == "a, b, c, d, e"
    link_sheets("a", "f")
    first = reply(findit, "none")
    expect receipts(first) == noes(1, "a.ods b.ods c.ods d.ods e.ods")
    expect starred(first) == "g, a*, b*, c*, d*"

    second = receipts(reply(findit, "none"))
    expect second == noes(6, "g.ods a.ods b.ods c.ods d.ods")
    expect reply(findit, "answers") == "{(noes(5, "e.ods") + second).join("\n")}\n> "
  })
}

test "none drops an offer of a file that has become one with a listed file" with scenarios {
  with_sheets("abcdefg", () => {
    findit = start_command("")
    for _ in 0..4 { _ = reply(findit, "?") }
    expect questions(reply(findit, "?")) == ["Is it /x/f.ods?"]

    link_sheets("b", "f")
    expect reply(findit, "none").ends_with("\n\nIs it /x/g.ods?\n> ")
  })
}

test "two noes set a file back once, and none replaces them with one" with scenarios {
  with_sheets("abcd", () => {
    findit = start_command("")
    for _ in 0..3 { _ = reply(findit, "no") }
    link_sheets("a", "b")
    expect starred(reply(findit, "?")) == "d, a*, c*"
    if each(true, false) { expect starred(reply(findit, "undo 1")) == "d, a*, c*" }

    said = receipts(reply(findit, "none"))
    expect said == noes(4, "d.ods a.ods c.ods")
    expect reply(findit, "answers") == "{said.join("\n")}\n> "
    expect starred(reply(findit, "undo 5")) == "a, c*, d*"
  })
}

test "a no counts against a linked file in the choice of question too" with scenarios {
  with_files(["a.ods", "b.ods", "c.ods", "d.ods", "e.pdf"], () => {
    findit = start_command("")
    expect questions(screen(findit)) == ["Is it /x/a.ods?"]
    link_sheets("a", "b")
    text = reply(findit, "no")
    expect starred(text) == "c, d, e, a*" and questions(text) == [is_sheet]
  })
}

test "a file is listed by one name, even if a hint fits another" with scenarios {
  with_files(["archive/0041.dat", "b.ods"], () => {
    main_host().run_function(() => io.make_folders("/x/club"))
    link_files("/x/archive/0041.dat", "/x/club/scores.ods")
    findit = start_command("")
    expect listing(reply(findit, "r scores"))[0]
      == "  1. /x/archive/0041.dat (saved 14 July 2025, 1 other name)"
    expect reply(findit, "1") == "Found it: /x/archive/0041.dat\nAlso named: /x/club/scores.ods\n"
    expect findit.exit_code() == 0
  })
}
