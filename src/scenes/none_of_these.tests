// `none`, which is a no to every listed file.
import server/scenarios { remove_file, run_command, start_command }
import ../main { link_sheets, with_club, with_files, with_sheets }
import ../referee { no_questions_left }
import ../wording
import ./screen { is_sheet, leaders, listing, no_answers, noes, questions, receipts, reply, screen }
import ./screen { skip_all, skip_to_offer, starred }

test "none is a no to each listed file, and leaves the question open" with scenarios {
  with_club(() => {
    findit = start_command("")
    expect screen(findit).contains("type none")
    text = reply(findit, "none")
    expect receipts(text) == noes(1, "rota.ods beach.jpg scoresheet.ods minutes.odt dues.ods")
    expect starred(text) == "old, summer, rota*, beach*, scoresheet*"
    expect text.ends_with("\n\nStill open: {is_sheet}\n> ")
    expect reply(findit, "1") == "Found it: /x/old.ods\n" and findit.exit_code() == 0
  })
}

test "the answers that none gave are taken back one at a time" with scenarios {
  with_club(() => {
    findit = start_command("")
    said = receipts(reply(findit, "none"))
    var text = reply(findit, "undo")
    expect receipts(text) == ["Taken back: Is it /x/dues.ods? (you said no)"]
    expect starred(text) == "dues, old, summer, rota*, beach*"

    text = reply(findit, "undo 3")
    expect starred(text) == "scoresheet, dues, old, summer, rota*"
    expect reply(findit, "answers") == "{said[0]}\n{said[1]}\n{said[3]}\n> "
  })
}

test "none answers an offer of a listed file, and none of them is offered later" with scenarios {
  with_club(() => {
    findit = start_command("")
    var text = reply(findit, "r a sheet, last summer")
    expect starred(text) == "scoresheet, rota, dues, old, beach"
    expect questions(text) == ["Is it /x/scoresheet.ods?"]

    text = reply(findit, "None of these.")
    expect receipts(text) == noes(3, "scoresheet.ods rota.ods dues.ods old.ods beach.jpg")
    expect starred(text) == "scoresheet*, rota*, minutes, dues*, old*"
    expect questions(text).size == 1 and not text.contains("Still open:")
    expect skip_all(findit, text).lines().filter(line => line.starts_with("Is it /"))
      == ["Is it /x/minutes.odt?", "Is it /x/summer.pdf?"]
  })
}

test "none covers the files that more added, and she can still pick one" with scenarios {
  with_club(() => {
    findit = start_command("")
    expect reply(findit, "none 2") == "{wording.help}\n> "
    expect reply(findit, "answers") == no_answers

    _ = reply(findit, "more")
    text = reply(findit, "none")
    expect receipts(text)
      == noes(1, "rota.ods beach.jpg scoresheet.ods minutes.odt dues.ods old.ods summer.pdf")
    expect starred(text) == "rota*, beach*, scoresheet*, minutes*, dues*"
    expect reply(findit, "3") == "Found it: /x/scoresheet.ods\n" and findit.exit_code() == 0
  })
}

test "a second none replaces the first, and says again that no questions are left" with scenarios {
  with_sheets("ab", () => {
    findit = start_command("")
    _ = reply(findit, "none")
    text = reply(findit, "none")
    expect receipts(text) == noes(3, "a.ods b.ods") and text.ends_with("\n{no_questions_left}\n> ")
    expect reply(findit, "answers") == "{receipts(text).join("\n")}\n> "
    expect starred(reply(findit, "undo")) == "b, a*"
  })
}

test "none goes by the names that the list showed, even if they've gone" with scenarios {
  with_sheets("abd", () => {
    link_sheets("b", "c")
    findit = start_command("")
    expect leaders(screen(findit)) == "a, b, d"
    remove_file("/x/a.ods")
    remove_file("/x/b.ods")
    text = reply(findit, "none")
    expect receipts(text) == noes(1, "a.ods b.ods d.ods") and starred(text) == "c*, d*"
  })
}

test "none keeps a yes that counted while its file was away" with scenarios {
  with_sheets("ab", () => {
    findit = start_command("")
    remove_file(skip_to_offer(findit))
    _ = reply(findit, "yes")
    scenarios.write_file("/x/a.ods", "")
    expect leaders(reply(findit, "?")) == "a, b"

    text = reply(findit, "none")
    expect receipts(text) == [
      "Answer 1 still counts: Is it /x/a.ods? (you said yes)",
      "Answer 2: Is it /x/b.ods? (you said no)",
    ]
    expect starred(text) == "a, b*"

    _ = reply(findit, "undo 1")
    expect receipts(reply(findit, "none")) == noes(3, "a.ods b.ods")
  })
}

test "however often she overlooks her file and types none, she can still pick it" with scenarios {
  run_as_written()  // The shorter tests here try damaged input.
  with_files(List.filled_by(12, number => "IMG_{number.zero_pad(6)}.jpg"), () => {
    path = "/x/IMG_{each(0..12).zero_pad(6)}.jpg"
    typed = "{each("none\n", "more\nnone\n").repeat(each(1..5))}more\n"
    shown = run_command("", input: typed).stdout
    expect listing(shown).last_items(12).find_where(line => line.contains(path)) is some(at)
      and run_command("", input: "{typed}{at + 1}\n").stdout.ends_with("Found it: {path}\n")
  })
}

test "none can bring back the same list, and more then reaches the rest" with scenarios {
  with_files(["a.ods", "b.ods", "c.ods", "d.ods", "e.ods", "f.pdf", "g.pdf"], () => {
    findit = start_command("")
    _ = reply(findit, "r a sheet")
    text = reply(findit, "none")
    expect receipts(text) == noes(2, "a.ods b.ods c.ods d.ods e.ods")
    expect starred(text) == "a*, b*, c*, d*, e*" and questions(text) == ["Is it /x/f.pdf?"]
    expect starred(reply(findit, "more")) == "f, g"
  })
}
