// Files that go, come back or are saved again while the program runs.
import file_details
import io
import system
import tasks
import server/scenarios { main_host, remove_file, start_command }
import ../main { home, link_files, noon_on, with_files, with_home, with_machine, with_saved_files }
import ../referee { make_sure }
import ./screen { leaders, listing, receipts, reply, screen, skip_to_offer }

test "a file that goes during the search is neither listed nor offered" with scenarios {
  with_home(() => {
    findit = start_command("")
    expect screen(findit).contains("budget.ods")
    remove_file("/home/ann/family/budget.ods")
    expect reply(findit, "1") == "That file has just gone, or can't be reached any more.\n> "

    for _ in 0..100 { expect not reply(findit, "no").contains("budget.ods") }
    expect findit.stdout().contains("Left out: 1 file that has gone or can't be reached.")
  })
}

test "a file that goes while it's on offer isn't found" with scenarios {
  with_home(() => {
    findit = start_command("")
    remove_file(skip_to_offer(findit))
    expect reply(findit, "yes").starts_with("That file has just gone")
    expect findit.exit_code() is none

    for (path, _) in home { remove_file("/home/ann/{path}") }
    expect reply(findit, "no") == "\nAll the files have gone, or can't be reached any more.\n"
    expect findit.exit_code() == 1
  })
}

test "a file that's back is no longer said to be left out, however low it ranks" with scenarios {
  with_home(() => {
    findit = start_command("")
    _ = screen(findit)
    remove_file("/home/ann/family/letter.odt")
    expect reply(findit, "more") == "There are no more files.\n> "
    expect reply(findit, "?").contains("Left out: 1 file")

    scenarios.write_file("/home/ann/family/letter.odt", "")
    expect not reply(findit, "?").contains("Left out")
  })
}

test "a file that goes during the survey isn't counted or missed, but is listed if it's back"
    with scenarios {
  with_files([], () => {
    main_host().run_function(() => {
      io.make_folders("/x")
      for name in ["a.ods", "b.ods"] { io.save("/x/{name}", "") }
    })

    findit = start_command("")
    _ = tasks.sleep(75ms)  // It pauses, since the folder has just changed.
    remove_file("/x/b.ods")
    text = screen(findit)
    expect text.contains("I found 1 file.")
      and leaders(text) == "a"
      and not text.contains("Left out")

    scenarios.write_file("/x/b.ods", "")
    expect leaders(reply(findit, "more")) == "b"
  })
}

test "saving her file again doesn't swap it for its backup" with scenarios {
  with_home(() => {
    sheet: Path = "/home/ann/club/league/scores.ods"
    link_files(sheet, "/home/ann/club/league/.old")
    findit = start_command("/home/ann/club/league")
    expect skip_to_offer(findit) == "/home/ann/club/league/scores.ods"
    expect reply(findit, "yes") == make_sure

    main_host().run_function(() => io.save(sheet, "new scores"))
    expect reply(findit, "yes") == "Found it: /home/ann/club/league/scores.ods\n"
  })
}

type Change = nothing | save | move_away_or_back

fn Change.make(self, name: Str) {
  (path, away) = (system.any_path(name), system.any_path("{name}~"))
  main_host().run_function(() => match self {
    :nothing => {}
    :save => io.save(path, "new")
    :move_away_or_back => if io.exists(path) {
      io.rename(path, away)
    } else {
      io.rename(away, path)
    }
  })
}

fn is_there(name: Str) -> Bool {
  main_host().run_function(() => io.exists(system.any_path(name)))
}

fn first_listed(text: Str) -> Text { listing(text)[0].words().list()[1] }

test "whatever happens to a file's names, she gets the one that she chose if it's there"
    with scenarios {
  with_machine(["TZ=UTC"], () => {
    names = ["/ann/b", each("/ann/.a", "/ann/c")]
    scenarios.write_file("/ann/b", "")
    link_files("/ann/b", system.any_path(names[1]))
    findit = start_command("/ann")
    first = first_listed(screen(findit))

    Change.all[each(0..3)].make(names[each(0..2)])
    shown = first_listed(reply(findit, "?"))
    if is_there(first) { expect shown == first }

    Change.all[each(0..3)].make(names[each(0..2)])
    if is_there(shown) { expect reply(findit, "1").starts_with("Found it: {shown}\n") }
  })
}

test "a file that's saved again shows its new date, but is ranked by the old one" with scenarios {
  files = [("b.ods", noon_on("2026-07-14")), ("old.ods", noon_on("2025-07-14"))]
  with_saved_files("/x", files, () => {
    findit = start_command("")
    _ = screen(findit)
    christmas = system.FileTime.of(noon_on("2026-12-25"))
    main_host().run_function(() => file_details.set_times("/x/old.ods", christmas, christmas))
    expect reply(findit, "r December")
      == "No file fits: Did you last save it in the month of December? (you said yes)\n> "

    text = reply(findit, "r 2025")
    expect receipts(text) == ["Answer 1: Did you last save it in 2025? (you said yes)"]
    expect listing(text)[0] == "  1. /x/old.ods (saved 25 December 2026)"
  })
}
