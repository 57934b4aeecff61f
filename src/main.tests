// These tests run the real main on a simulated machine.
import file_details
import time
import server/scenarios { HostProcess, main_host, run_command, start_command }
import server/scenarios { becomes_true, remove_file }

const home: [(Str, Str); 6] = [
  ("club/league/scores.ods", "2025-07-14"),
  ("club/league/fixtures.odt", "2025-03-02"),
  ("club/picnic.jpg", "2025-07-14"),
  ("family/beach.jpg", "2025-08-20"),
  ("family/budget.ods", "2025-11-30"),
  ("family/letter.odt", "2024-01-05"),
]

fn with_home(scene: fn()) {
  scenarios.run(main, autostart: false, settings: ["HOME=/home/ann", "TZ=UTC"], () => {
    for (path, day) in home {
      saved = time.parse("{day}T12:00:00Z") else panic("it's a valid date")
      main_host().edit_disk(disk => {
        disk.time = saved.ms() * 1_000_000
        disk.write_file("/home/ann/{path}", "")
      })
    }

    scene()
  })
}

// Waits for the program's next prompt, and returns what it has printed since `from`.
fn screen(findit: HostProcess, from: Int = 0) -> Text {
  expect becomes_true(
    1s,
    () => findit.stdout()[from..].ends_with("> ") or findit.exit_code() is not none,
  )
  findit.stdout()[from..]
}

fn reply(findit: HostProcess, line: Str) -> Text {
  _ = screen(findit)
  from = findit.stdout().size
  findit.type_text("{line}\n")
  screen(findit, from)
}

fn listing(text: Str) -> List<Str> { text.lines().filter(line => line.contains(" (saved ")) }

fn questions(text: Str) -> List<Str> { text.lines().filter(line => line.ends_with("?")) }

// Says that she doesn't know until a file is offered, and returns that file's path.
fn skip_to_offer(findit: HostProcess) -> Text {
  var text = screen(findit)
  while not questions(text)[0].starts_with("Is it /") { text = reply(findit, "?") }
  questions(text)[0].trim_prefix("Is it ").trim_suffix("?")
}

test "a whole search" with scenarios {
  with_home(() => {
    findit = start_command("")
    expect screen(findit).contains("I found 6 files.")
    expect questions(screen(findit)) == ["Is it a spreadsheet?"]
    expect questions(reply(findit, "yes")) == ["Is it /home/ann/family/budget.ods?"]
    expect reply(findit, "no").lines() == [
      "",
      "Most likely:",
      "  1. /home/ann/club/league/scores.ods (saved 14 July 2025)",
      "  2. /home/ann/family/budget.ods (saved 30 November 2025, you said no)",
      "  3. /home/ann/family/beach.jpg (saved 20 August 2025)",
      "  4. /home/ann/club/picnic.jpg (saved 14 July 2025)",
      "  5. /home/ann/club/league/fixtures.odt (saved 2 March 2025)",
      "",
      "Is it /home/ann/club/league/scores.ods?",
      "> ",
    ]
    expect reply(findit, "yes") == "Found it: /home/ann/club/league/scores.ods\n"
    expect findit.exit_code() == 0
  })
}

test "not knowing shows the same list each time, and no question comes twice" with scenarios {
  with_home(() => {
    result = run_command("", input: "?\n".repeat(100))
    expect result.exit_code == 1 and result.stdout.contains("I have no questions left")

    asked = questions(result.stdout)
    expect Set.of(asked.map(question => "{question}")).size == asked.size

    lists = listing(result.stdout).chunks(5).map(list => list.join("\n"))
    expect lists.size == asked.size + 1 and lists.all(list => list == lists[0])
  })
}

test "a file that she turned down can still be picked" with scenarios {
  with_home(() => {
    findit = start_command("/home/ann/club/league")
    expect skip_to_offer(findit) == "/home/ann/club/league/scores.ods"
    expect listing(reply(findit, "no"))[1]
      == "  2. /home/ann/club/league/scores.ods (saved 14 July 2025, you said no)"
    expect reply(findit, "2") == "Found it: /home/ann/club/league/scores.ods\n"
    expect findit.exit_code() == 0
  })
}

test "a file that goes during the search is neither listed nor offered" with scenarios {
  with_home(() => {
    findit = start_command("")
    expect screen(findit).contains("budget.ods")
    remove_file("/home/ann/family/budget.ods")
    expect reply(findit, "1") == "That file has just gone, or can't be reached any more.\n> "

    for _ in 0..100 { expect not reply(findit, "no").contains("budget.ods") }
    expect findit.stdout().contains("Left out: 1 file that has gone or can't be reached.")
  })
}

test "a file that goes while it's on offer isn't found" with scenarios {
  with_home(() => {
    findit = start_command("")
    remove_file(skip_to_offer(findit))
    expect reply(findit, "yes").starts_with("That file has just gone")
    expect findit.exit_code() is none

    for (path, _) in home { remove_file("/home/ann/{path}") }
    expect reply(findit, "no") == "\nAll the files have gone, or can't be reached any more.\n"
    expect findit.exit_code() == 1
  })
}

test "a file that's back is no longer said to be left out, however low it ranks" with scenarios {
  with_home(() => {
    findit = start_command("")
    _ = screen(findit)
    remove_file("/home/ann/family/letter.odt")
    expect reply(findit, "more") == "There are no more files.\n> "
    expect reply(findit, "?").contains("Left out: 1 file")

    scenarios.write_file("/home/ann/family/letter.odt", "")
    expect not reply(findit, "?").contains("Left out")
  })
}

test "two files that have become one are offered once" with scenarios {
  with_home(() => {
    findit = start_command("/home/ann/club/league")
    expect skip_to_offer(findit) == "/home/ann/club/league/scores.ods"

    remove_file("/home/ann/club/league/fixtures.odt")
    main_host().run_function(
      () => file_details.make_hard_link(
        "/home/ann/club/league/scores.ods",
        "/home/ann/club/league/fixtures.odt",
      )
    )

    for _ in 0..30 { expect not reply(findit, "no").contains("Is it /") }
    expect findit.stdout().contains("I have no questions left")
  })
}

test "names a folder that it couldn't search, at first and after each answer" with scenarios {
  with_home(() => {
    main_host().edit_disk(disk => disk.denied.push("/home/ann/family"))
    findit = start_command("")
    report = "I couldn't search 1 folder:\n  /home/ann/family: access is denied\n"
    expect screen(findit).contains(report)
    expect reply(findit, "?").contains("Not searched: /home/ann/family\n")
    expect reply(findit, "folders") == "{report}> "
  })
}

test "searches or reports each FOLDER, and nothing else" with scenarios {
  with_home(() => {
    folders = ["/home/ann/club/league", "/nowhere", "/home/ann/family"]
    first = each(0..3)
    result = run_command((folders[first..] + folders[..first]).join(" "), input: "more\n")
    expect result.stdout.contains("I couldn't search 1 folder:\n  /nowhere: no such file")
    expect result.stdout.contains("I found 5 files.") and result.stdout.contains("no more files")
    for (path, _) in home {
      expect result.stdout.contains(path) == (path != "club/picnic.jpg")
    }
  })
}

test "other replies leave the question open" with scenarios {
  with_home(() => {
    findit = start_command("")
    expect reply(findit, "eh?") == "{wording.help}\n> "
    expect reply(findit, each("0", "6", "-1")) == "The list goes from 1 to 5.\n> "
    expect reply(findit, "more") == "  6. /home/ann/family/letter.odt (saved 5 January 2024)\n> "
    expect reply(findit, "more") == "There are no more files.\n> "
    expect reply(findit, "6") == "Found it: /home/ann/family/letter.odt\n"
  })
}

test "each exit code" with scenarios {
  with_home(() => {
    expect run_command("", input: "1\n").exit_code == 0
    expect run_command("", input: "quit\n1\n").exit_code == 1
    expect run_command("", input: "").exit_code == 1
    expect run_command("/nowhere").exit_code == 2
    expect run_command("--nonsense").exit_code == 2
  })
}

test "needs a folder if there's no home" with scenarios {
  scenarios.run(main, autostart: false, () => {
    result = run_command("")
    expect result.exit_code == 2 and result.stderr.contains("name a FOLDER")
  })
}

test "refuses a time zone that it doesn't know, since every date could be wrong" with scenarios {
  scenarios.run(main, autostart: false, settings: ["TZ=Nowhere/Land"], () => {
    result = run_command(".")
    expect result.exit_code == 2 and result.stderr.starts_with("findit: TZ is Nowhere/Land")
  })
}
