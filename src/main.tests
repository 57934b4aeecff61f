// These tests run the real main on a simulated machine.
import file_details
import io
import tasks
import time
import server/scenarios { HostProcess, main_host, run_command, start_command }
import server/scenarios { becomes_true, remove_file }
import ./ranking { Answer }
import ./referee { Referee, make_sure, no_questions_left }
import ./scorekeeper { Name, Recollection, Scorekeeper, Sketch }

const home: [(Str, Str); 6] = [
  ("club/league/scores.ods", "2025-07-14"),
  ("club/league/fixtures.odt", "2025-03-02"),
  ("club/picnic.jpg", "2025-07-14"),
  ("family/beach.jpg", "2025-08-20"),
  ("family/budget.ods", "2025-11-30"),
  ("family/letter.odt", "2024-01-05"),
]

const club: [(Str, Str); 7] = [
  ("rota.ods", "2026-12-05"),
  ("beach.jpg", "2026-08-20"),
  ("scoresheet.ods", "2026-07-14"),
  ("minutes.odt", "2026-03-02"),
  ("dues.ods", "2025-12-20"),
  ("old.ods", "2025-07-10"),
  ("summer.pdf", "2025-02-03"),
]

fn noon_on(day: Str) -> Moment {
  time.parse("{day}T12:00:00Z") else panic("it's a valid date")
}

// Plays a scene on a machine that has the program and these environment variables.
fn with_machine(settings: [Str], scene: fn()) {
  scenarios.run(main, autostart: false, settings: settings, scene: scene)
}

// Her home is `folder`, which has these files, each with the time when it was saved.
fn with_saved_files(folder: Str, files: [(Str, Moment)], scene: fn()) {
  with_machine(["HOME={folder}", "TZ=UTC"], () => {
    for (name, saved) in files {
      main_host().edit_disk(disk => {
        disk.time = saved.ms() * 1_000_000
        disk.write_file("{folder}/{name}", "")
      })
    }

    scene()
  })
}

// The files of `home`, in /home/ann.
fn with_home(scene: fn()) {
  with_saved_files("/home/ann", home.map(((name, day)) => (name, noon_on(day))), scene)
}

// The files of `club`, in /x, on 9 January 2027.
fn with_club(scene: fn()) {
  with_saved_files("/x", club.map(((name, day)) => (name, noon_on(day))), () => {
    scenarios.move_clock(noon_on("2027-01-09") - Clock.now())
    scene()
  })
}

// The files are in /x, were saved on 14 July 2025, and are given newest first.
fn with_files(names: [Text], scene: fn()) {
  files = List.filled_by(names.size, at => (names[at][..], noon_on("2025-07-14") - 1s * at))
  with_saved_files("/x", files, scene)
}

// The same, with one sheet for each letter, such as a.ods.
fn with_sheets(letters: Str, scene: fn()) {
  with_files(letters.char_list().map(letter => "{letter}.ods"), scene)
}

// Makes `name` a hard link to `file`, in place of anything that's there, as `ln -f` does.
fn link_files(file: Path, name: Path) {
  main_host().run_function(() => {
    io.remove(name)
    file_details.make_hard_link(file, name)
  })
}

fn link_sheets(sheet: Str, name: Str) { link_files("/x/{sheet}.ods", "/x/{name}.ods") }

// Waits for the program's next prompt, and returns what it has printed since `from`.
fn screen(findit: HostProcess, from: Int = 0) -> Text {
  expect becomes_true(
    1s,
    () => findit.stdout()[from..].ends_with("> ") or findit.exit_code() is not none,
  )
  findit.stdout()[from..]
}

fn reply(findit: HostProcess, line: Str) -> Text {
  _ = screen(findit)
  from = findit.stdout().size
  findit.type_text("{line}\n")
  screen(findit, from)
}

// As Ctrl-D does. Returns what's printed.
fn end_input(findit: HostProcess) -> Text {
  from = findit.stdout().size
  findit.close_input()
  expect findit.wait_for_exit(1s) is not none
  findit.stdout()[from..]
}

fn listing(text: Str) -> List<Str> { text.lines().filter(line => line.contains(" (saved ")) }

fn questions(text: Str) -> List<Str> { text.lines().filter(line => line.ends_with("?")) }

// Says that she doesn't know until a file is offered, and returns that file's path.
fn skip_to_offer(findit: HostProcess) -> Text {
  var text = screen(findit)
  while not questions(text)[0].starts_with("Is it /") { text = reply(findit, "?") }
  questions(text)[0].trim_prefix("Is it ").trim_suffix("?")
}

test "a whole search" with scenarios {
  with_home(() => {
    findit = start_command("")
    expect screen(findit).contains("I found 6 files.")
    expect questions(screen(findit)) == ["Is it a spreadsheet?"]
    expect questions(reply(findit, "yes")) == ["Is it /home/ann/family/budget.ods?"]
    expect reply(findit, "no").lines() == [
      "",
      "Most likely:",
      "  1. /home/ann/club/league/scores.ods (saved 14 July 2025)",
      "  2. /home/ann/family/budget.ods (saved 30 November 2025, you said no)",
      "  3. /home/ann/family/beach.jpg (saved 20 August 2025)",
      "  4. /home/ann/club/picnic.jpg (saved 14 July 2025)",
      "  5. /home/ann/club/league/fixtures.odt (saved 2 March 2025)",
      "",
      "Is it /home/ann/club/league/scores.ods?",
      "> ",
    ]
    expect reply(findit, "yes") == make_sure
    expect reply(findit, "yes") == "Found it: /home/ann/club/league/scores.ods\n"
    expect findit.exit_code() == 0
  })
}

test "not knowing shows the same list each time, and no question comes twice" with scenarios {
  with_home(() => {
    result = run_command("", input: "?\n".repeat(100))
    expect result.exit_code == 1 and result.stdout.contains("I have no questions left")

    asked = questions(result.stdout)
    expect Set.of(asked.map(question => "{question}")).size == asked.size

    lists = listing(result.stdout).chunks(5).map(list => list.join("\n"))
    expect lists.size == asked.size + 1 and lists.all(list => list == lists[0])
  })
}

// The first word of each listed file's name.
fn leaders(text: Str) -> Text {
  listing(text).map(line => line.cut_last('/').1?.cut(' ').0.cut('.').0 else "").join(", ")
}

// Four of eight files have `word` in their names, so she's asked about it. The second is `stem`.
fn expect_list_after(stem: Str, word: Str, answer: Str, expected: Str) {
  stems: List<Text> = [
    "rota",
    stem,
    "budget",
    "dues",
    "a {word}",
    "b {word}",
    "c {word}",
    "d {word}",
  ]
  with_files(stems.map(each => "{each}.ods"), () => {
    findit = start_command("")
    expect questions(screen(findit))[0].replace("\"", "").contains(" {word} in its name")
    expect leaders(reply(findit, answer)) == expected
  })
}

test "neither answer about a word inside a longer one counts against the file" with scenarios {
  (answer, list) =
    each(("yes", "scoresheet, a, b, c, d"), ("no", "rota, scoresheet, budget, dues, a"))
  expect_list_after("scoresheet", "sheet", answer, list)
}

test "a word of three letters isn't in a longer one" with scenarios {
  expect_list_after("party", "art", "yes", "a, b, c, d, rota")
}

test "neither answer about a year inside a date counts against the file" with scenarios {
  (answer, list) = each(("yes", "20260714, a, b, c, d"), ("no", "rota, 20260714, budget, dues, a"))
  expect_list_after("20260714", "2026", answer, list)
}

test "a yes about a word that differs by an accent doesn't count against the file" with scenarios {
  (stem, word) = each(("café", "cafe"), ("cafe", "café"))
  expect_list_after(stem, word, "yes", "{stem}, a, b, c, d")
}

test "a flat spreadsheet is a spreadsheet" with scenarios {
  with_files(["rota.pdf", "scores.fods", "beach.jpg", "a.ods", "b.ods"], () => {
    findit = start_command("")
    expect questions(screen(findit)) == ["Is it a spreadsheet?"]
    expect leaders(reply(findit, "yes")) == "scores, a, b, rota, beach"
  })
}

test "undo brings back a photo that she turned down among 300" with scenarios {
  with_files(List.filled_by(300, number => "IMG_{number.zero_pad(6)}.jpg"), () => {
    findit = start_command("")
    expect screen(findit).contains("undo (u)")
    expect questions(screen(findit)) == ["Is it /x/IMG_000000.jpg?"]
    expect questions(reply(findit, "no")) == ["Is it /x/IMG_000001.jpg?"]
    expect reply(findit, "undo").lines() == [
      "Taken back: Is it /x/IMG_000000.jpg? (you said no)",
      "",
      "Most likely:",
      "  1. /x/IMG_000000.jpg (saved 14 July 2025)",
      "  2. /x/IMG_000001.jpg (saved 14 July 2025)",
      "  3. /x/IMG_000002.jpg (saved 14 July 2025)",
      "  4. /x/IMG_000003.jpg (saved 14 July 2025)",
      "  5. /x/IMG_000004.jpg (saved 14 July 2025)",
      "",
      "Still open: Is it /x/IMG_000001.jpg?",
      "> ",
    ]
    expect reply(findit, "1") == "Found it: /x/IMG_000000.jpg\n"
    expect findit.exit_code() == 0
  })
}

// Says undo, and checks the answer that's taken back, the new list and the line that follows it.
fn expect_undo(findit: HostProcess, taken_back: Str, list: Str, last_line: Str, typed: Str = "u") {
  text = reply(findit, typed)
  expect text.starts_with("Taken back: {taken_back}\n")
  expect leaders(text) == list
  expect text.ends_with("\n\n{last_line}\n> ")
}

test "each undo goes further back, past what she didn't know" with scenarios {
  with_files(["a.ods", "b.ods", "c.pdf", "d.pdf"], () => {
    findit = start_command("")
    asked = ["Is it a spreadsheet?", "Is it /x/c.pdf?", "Is it /x/d.pdf?", "Is it /x/a.ods?"]
    expect questions(screen(findit)) == [asked[0]]
    for at, answer in ["no", "?", "no"] {
      expect questions(reply(findit, answer)) == [asked[at + 1]]
    }

    expect_undo(findit, "{asked[2]} (you said no)", "c, d, a, b", "Still open: {asked[3]}")
    expect_undo(findit, "{asked[0]} (you said no)", "a, b, c, d", "Still open: {asked[3]}")
    expect reply(findit, "undo") == "There's no answer to take back.\n> "

    var text = reply(findit, "no")
    expect leaders(text) == "b, c, d, a"
    while questions(text) is [question] {
      expect not asked.has(question)
      text = reply(findit, "?")
    }

    expect text.contains(no_questions_left)
  })
}

test "undo takes back a yes that waits to be repeated" with scenarios {
  with_sheets("a", () => {
    result = run_command("", input: "yes\nundo\n")
    expect result.exit_code == 1 and result.stdout.cut_text(make_sure).1 == """
      Taken back: Is it /x/a.ods? (you said yes)

      Most likely:
        1. /x/a.ods (saved 14 July 2025)

      Still open: Is it /x/a.ods?
      > \n
      """

    again = run_command("", input: "yes\nundo\nyes\nyes\n")
    expect again.stdout.count(make_sure) == 2 and again.exit_code == 0
  })
}

test "undo leaves her earlier answers alone while a yes waits" with scenarios {
  with_sheets("ab", () => {
    findit = start_command("")
    _ = reply(findit, "no")
    expect reply(findit, "yes") == make_sure
    expect_undo(findit, "Is it /x/b.ods? (you said yes)", "b, a", "Still open: Is it /x/b.ods?")
    expect_undo(findit, "Is it /x/a.ods? (you said no)", "a, b", "Still open: Is it /x/b.ods?")
  })
}

test "undo asks a new question if the file on offer has gone" with scenarios {
  with_sheets("abc", () => {
    findit = start_command("")
    expect questions(reply(findit, "no")) == ["Is it /x/b.ods?"]
    remove_file("/x/b.ods")
    expect_undo(findit, "Is it /x/a.ods? (you said no)", "a, c", "Is it /x/c.ods?")
    expect findit.stdout().contains("Left out: 1 file")
  })
}

test "undo keeps an offer open under a name that's still there" with scenarios {
  with_sheets("ab", () => {
    link_sheets("b", "c")
    findit = start_command("")
    expect questions(reply(findit, "no")) == ["Is it /x/b.ods?"]
    remove_file("/x/b.ods")
    expect_undo(findit, "Is it /x/a.ods? (you said no)", "a, c", "Still open: Is it /x/c.ods?")
  })
}

test "undo says again that no questions are left" with scenarios {
  with_sheets("a", () => {
    findit = start_command("")
    expect reply(findit, "no").contains(no_questions_left)
    expect_undo(findit, "Is it /x/a.ods? (you said no)", "a", no_questions_left)
  })
}

const no_answers = "No answers count at present.\n> "

test "answers shows each yes and no that counts, and no number is used again" with scenarios {
  with_files(["a.ods", "b.ods", "c.pdf", "d.pdf"], () => {
    findit = start_command("")
    expect screen(findit).contains("answers (a)")
    expect reply(findit, "answers") == no_answers
    for line in ["no", "?", "no", "undo", "no"] { _ = reply(findit, line) }

    counted = [
      "Answer 1: Is it a spreadsheet? (you said no)",
      "Answer 3: Is it /x/a.ods? (you said no)",
      "> ",
    ]
    expect reply(findit, "a").lines() == counted

    // A yes that waits doesn't count yet, and goes on waiting.
    expect reply(findit, "yes") == make_sure
    expect reply(findit, "a").lines() == counted
    expect reply(findit, "yes") == "Found it: /x/b.ods\n"
  })
}

test "undo with a number takes back just that answer" with scenarios {
  with_files(["a.ods", "b.ods", "c.pdf", "d.pdf"], () => {
    findit = start_command("")
    expect questions(reply(findit, "no")) == ["Is it /x/c.pdf?"]
    expect questions(reply(findit, "no")) == ["Is it /x/d.pdf?"]
    expect reply(findit, "answers").lines() == [
      "Answer 1: Is it a spreadsheet? (you said no)",
      "Answer 2: Is it /x/c.pdf? (you said no)",
      "> ",
    ]
    expect reply(findit, "undo 1").lines() == [
      "Taken back: Is it a spreadsheet? (you said no)",
      "",
      "Most likely:",
      "  1. /x/a.ods (saved 14 July 2025)",
      "  2. /x/b.ods (saved 14 July 2025)",
      "  3. /x/d.pdf (saved 14 July 2025)",
      "  4. /x/c.pdf (saved 14 July 2025, you said no)",
      "",
      "Still open: Is it /x/d.pdf?",
      "> ",
    ]
    expect reply(findit, "undo 1") == "There's no answer 1 to take back.\n> "

    _ = reply(findit, "no")
    expect reply(findit, "answers").lines() == [
      "Answer 2: Is it /x/c.pdf? (you said no)",
      "Answer 3: Is it /x/d.pdf? (you said no)",
      "> ",
    ]
  })
}

test "undo with a number cancels a yes that waits, but only if there's such an answer"
    with scenarios {
  with_sheets("ab", () => {
    expect run_command("", input: "no\nyes\nu 2\n").stdout.ends_with("Found it: /x/b.ods\n")

    findit = start_command("")
    _ = reply(findit, "no")
    expect reply(findit, "yes") == make_sure
    expect_undo(
      findit,
      "Is it /x/a.ods? (you said no)",
      "a, b",
      "Still open: Is it /x/b.ods?",
      "u 1",
    )
    expect reply(findit, "yes") == make_sure
  })
}

test "a file that she turned down can still be picked" with scenarios {
  with_home(() => {
    findit = start_command("/home/ann/club/league")
    expect skip_to_offer(findit) == "/home/ann/club/league/scores.ods"
    expect listing(reply(findit, "no"))[1]
      == "  2. /home/ann/club/league/scores.ods (saved 14 July 2025, you said no)"
    expect reply(findit, "2") == "Found it: /home/ann/club/league/scores.ods\n"
    expect findit.exit_code() == 0
  })
}

test "each of many files that look alike is offered, and is still listed afterwards"
    with scenarios {
  with_machine(["TZ=UTC"], () => {
    paths = List.filled_by(120, number => "/ann/IMG_{10000 + number}.jpg")
    for path in paths { scenarios.write_file(path, "") }

    result = run_command("/ann", input: each("no\n", "?\n").repeat(120) + "more\n".repeat(12))
    (offers, some(rest)) =
      result.stdout.cut_text("I have no questions left") else panic("it has some left")
    last_list = listing(offers).last_items(5) + listing(rest)
    expect questions(offers).size == 120 and last_list.size == 120
    for path in paths {
      expect offers.contains("Is it {path}?") and last_list.any(line => line.contains(path))
    }
  })
}

test "a mistaken yes to an offer doesn't lose her file" with scenarios {
  with_home(() => {
    findit = start_command("/home/ann/club/league")
    expect skip_to_offer(findit) == "/home/ann/club/league/scores.ods"
    _ = reply(findit, "yes")
    expect findit.exit_code() is none
    expect reply(findit, "2") == "Found it: /home/ann/club/league/fixtures.odt\n"
  })
}

test "a yes that she takes back leaves no trace" with scenarios {
  with_home(() => {
    correction = each("no", "?", "quit")
    direct = run_command("/home/ann/club/league", input: "{correction}\n")
    corrected = run_command("/home/ann/club/league", input: "yes\n{correction}\n")
    expect corrected.stdout.replace(make_sure, "") == direct.stdout
    expect corrected.exit_code == 1
  })
}

test "whichever question she gets wrong, she can still have any of her files" with scenarios {
  run_as_written()  // The shorter tests here try damaged input.
  with_home(() => {
    (path, _) = home[each(0..6)]
    turn = each(0..questions(run_command("", input: "?\n".repeat(100)).stdout).size)
    typed = "{"?\n".repeat(turn)}{each("yes", "no")}\nmore\n"

    shown = run_command("", input: typed).stdout
    expect listing(shown).last_items(6).find_where(line => line.contains(path)) is some(at)
      and run_command("", input: "{typed}{at + 1}\n").stdout
        .ends_with("Found it: /home/ann/{path}\n")
  })
}

test "a file that goes during the search is neither listed nor offered" with scenarios {
  with_home(() => {
    findit = start_command("")
    expect screen(findit).contains("budget.ods")
    remove_file("/home/ann/family/budget.ods")
    expect reply(findit, "1") == "That file has just gone, or can't be reached any more.\n> "

    for _ in 0..100 { expect not reply(findit, "no").contains("budget.ods") }
    expect findit.stdout().contains("Left out: 1 file that has gone or can't be reached.")
  })
}

test "a file that goes while it's on offer isn't found" with scenarios {
  with_home(() => {
    findit = start_command("")
    remove_file(skip_to_offer(findit))
    expect reply(findit, "yes").starts_with("That file has just gone")
    expect findit.exit_code() is none

    for (path, _) in home { remove_file("/home/ann/{path}") }
    expect reply(findit, "no") == "\nAll the files have gone, or can't be reached any more.\n"
    expect findit.exit_code() == 1
  })
}

test "a file that's back is no longer said to be left out, however low it ranks" with scenarios {
  with_home(() => {
    findit = start_command("")
    _ = screen(findit)
    remove_file("/home/ann/family/letter.odt")
    expect reply(findit, "more") == "There are no more files.\n> "
    expect reply(findit, "?").contains("Left out: 1 file")

    scenarios.write_file("/home/ann/family/letter.odt", "")
    expect not reply(findit, "?").contains("Left out")
  })
}

test "a file that goes during the survey isn't counted or missed, but is listed if it's back"
    with scenarios {
  with_files([], () => {
    main_host().run_function(() => {
      io.make_folders("/x")
      for name in ["a.ods", "b.ods"] { io.save("/x/{name}", "") }
    })

    findit = start_command("")
    _ = tasks.sleep(75ms)  // It pauses, since the folder has just changed.
    remove_file("/x/b.ods")
    text = screen(findit)
    expect text.contains("I found 1 file.")
      and leaders(text) == "a"
      and not text.contains("Left out")

    scenarios.write_file("/x/b.ods", "")
    expect leaders(reply(findit, "more")) == "b"
  })
}

test "saving her file again doesn't swap it for its backup" with scenarios {
  with_home(() => {
    sheet: Path = "/home/ann/club/league/scores.ods"
    link_files(sheet, "/home/ann/club/league/.old")
    findit = start_command("/home/ann/club/league")
    expect skip_to_offer(findit) == "/home/ann/club/league/scores.ods"
    expect reply(findit, "yes") == make_sure

    main_host().run_function(() => io.save(sheet, "new scores"))
    expect reply(findit, "yes") == "Found it: /home/ann/club/league/scores.ods\n"
  })
}

type Change = nothing | save | move_away_or_back

fn Change.make(self, name: Str) {
  (path, away) = (system.any_path(name), system.any_path("{name}~"))
  main_host().run_function(() => match self {
    :nothing => {}
    :save => io.save(path, "new")
    :move_away_or_back => if io.exists(path) {
      io.rename(path, away)
    } else {
      io.rename(away, path)
    }
  })
}

fn is_there(name: Str) -> Bool {
  main_host().run_function(() => io.exists(system.any_path(name)))
}

fn first_listed(text: Str) -> Text { listing(text)[0].words().list()[1] }

test "whatever happens to a file's names, she gets the one that she chose if it's there"
    with scenarios {
  with_machine(["TZ=UTC"], () => {
    names = ["/ann/b", each("/ann/.a", "/ann/c")]
    scenarios.write_file("/ann/b", "")
    link_files("/ann/b", system.any_path(names[1]))
    findit = start_command("/ann")
    first = first_listed(screen(findit))

    Change.all[each(0..3)].make(names[each(0..2)])
    shown = first_listed(reply(findit, "?"))
    if is_there(first) { expect shown == first }

    Change.all[each(0..3)].make(names[each(0..2)])
    if is_there(shown) { expect reply(findit, "1").starts_with("Found it: {shown}\n") }
  })
}

test "two files that have become one are offered once" with scenarios {
  with_home(() => {
    findit = start_command("/home/ann/club/league")
    expect skip_to_offer(findit) == "/home/ann/club/league/scores.ods"

    link_files("/home/ann/club/league/scores.ods", "/home/ann/club/league/fixtures.odt")
    for _ in 0..30 { expect not reply(findit, "no").contains("Is it /") }
    expect findit.stdout().contains("I have no questions left")
  })
}

test "more doesn't list a file that has become one with a listed file" with scenarios {
  with_home(() => {
    findit = start_command("")
    expect screen(findit).contains("budget.ods") and not screen(findit).contains("letter.odt")

    budget: Path = "/home/ann/family/budget.ods"
    letter: Path = "/home/ann/family/letter.odt"
    if each(true, false) { link_files(budget, letter) } else { link_files(letter, budget) }
    expect reply(findit, "more") == "There are no more files.\n> "
  })
}

test "names a folder that it couldn't search, at first and after each answer" with scenarios {
  with_home(() => {
    main_host().edit_disk(disk => disk.denied.push("/home/ann/family"))
    findit = start_command("")
    report = "I couldn't search 1 folder:\n  /home/ann/family: access is denied\n"
    expect screen(findit).contains(report)
    expect reply(findit, "?").contains("Not searched: /home/ann/family\n")
    expect reply(findit, "folders") == "{report}> "
  })
}

test "reports a link to an unplugged disk, but not the locks that programs leave" with scenarios {
  sheets = each("ab", "")
  with_sheets(sheets, () => {
    main_host().run_function(() => {
      io.make_folders("/x/.browser")
      file_details.make_symlink("../stick/club", "/x/club")
      file_details.make_symlink("ann.123", "/x/.#a.ods")
      file_details.make_symlink("456", "/x/.browser/lock")
    })

    result = run_command("", input: "?\n")
    report =
      "I couldn't search 1 folder:\n  /x/club: it's a link to ../stick/club, which isn't there"
    expect result.stdout.contains("I found {sheets.size} files.\n{report}\n")
    expect result.stdout.count("\nNot searched: /x/club\n") == if sheets.is_empty() { 0 } else { 2 }
    expect result.exit_code == if sheets.is_empty() { 2 } else { 1 }
  })
}

test "searches or reports each FOLDER, and nothing else" with scenarios {
  with_home(() => {
    folders = ["/home/ann/club/league", "/nowhere", "/home/ann/family"]
    first = each(0..3)
    result = run_command((folders[first..] + folders[..first]).join(" "), input: "more\n")
    expect result.stdout.contains("I couldn't search 1 folder:\n  /nowhere: no such file")
    expect result.stdout.contains("I found 5 files.") and result.stdout.contains("no more files")
    for (path, _) in home {
      expect result.stdout.contains(path) == (path != "club/picnic.jpg")
    }
  })
}

test "other replies leave the question open" with scenarios {
  with_home(() => {
    findit = start_command("")
    expect reply(findit, "eh?") == "{wording.help}\n> "
    expect reply(findit, each("0", "6", "-1")) == "The list goes from 1 to 5.\n> "
    expect reply(findit, "more") == "  6. /home/ann/family/letter.odt (saved 5 January 2024)\n> "
    expect reply(findit, "more") == "There are no more files.\n> "
    expect reply(findit, "6") == "Found it: /home/ann/family/letter.odt\n"
  })
}

test "each exit code" with scenarios {
  with_home(() => {
    expect run_command("", input: "1\n").exit_code == 0
    expect run_command("", input: "quit\n1\n").exit_code == 1
    expect run_command("", input: "").exit_code == 1
    expect run_command("/nowhere").exit_code == 2
    expect run_command("--nonsense").exit_code == 2
  })
}

test "needs a folder if there's no home" with scenarios {
  with_machine([], () => {
    result = run_command("")
    expect result.exit_code == 2 and result.stderr.contains("name a FOLDER")
  })
}

test "refuses a time zone that it doesn't know, since every date could be wrong" with scenarios {
  with_machine(["TZ=Nowhere/Land"], () => {
    result = run_command(".")
    expect result.exit_code == 2 and result.stderr.starts_with("findit: TZ is Nowhere/Land")
  })
}

const is_sheet = "Is it a spreadsheet?"
const is_last_summer = "Did you last save it last summer (June to August 2026)?"

// The lines before the new list.
fn receipts(text: Str) -> List<Text> {
  text.cut_text("\nMost likely:").0.lines().map(line => "{line}")
}

// Says that she doesn't know until no questions are left. Returns those that she was asked, from
// the one on `first_screen`.
fn skip_all(findit: HostProcess, first_screen: Str) -> Text {
  var text = "{first_screen}", asked = ""
  while questions(text) is [question] {
    asked.add("{question}\n")
    text = reply(findit, "?")
  }

  expect text.contains(no_questions_left)
  asked
}

test "she's never asked what a sheet from last summer settles" with scenarios {
  with_club(() => {
    findit = start_command("")
    expect questions(screen(findit)) == [is_sheet]
    text = reply(findit, "remember a sheet, last summer")
    expect receipts(text)
      == ["Answer 1: {is_sheet} (you said yes)", "Answer 2: {is_last_summer} (you said yes)"]
    expect leaders(text) == "scoresheet, rota, dues, old, beach"

    asked = skip_all(findit, text)
    expect asked.count("Is it /x/") == 7 and asked.count("Is it ") == 7
    expect asked.lines().filter(line => line.contains("save") or line.contains("end in")).sorted()
      == [
        "Did you last save it in the month of August?",
        "Did you last save it in the month of July?",
        "Does its name end in .ods?",
      ]
  })
}

test "last winter leaves both its years to be asked, and the open question is dropped"
    with scenarios {
  with_club(() => {
    findit = start_command("")
    text = reply(findit, "r last winter")
    expect receipts(text) == [
      "Answer 1: Did you last save it last winter (December 2025 to February 2026)? (you said yes)",
    ]
    expect leaders(text) == "dues, rota, beach, scoresheet, minutes"

    asked = skip_all(findit, text)
    expect asked.contains("in 2025?") and asked.contains("last year (2026)?")
    expect not asked.contains(" to ") and not asked.contains(is_sheet)
  })
}

test "taking a hint back frees what it settled, even if no questions were left" with scenarios {
  with_files(["a.ods", "b.ods", "c.pdf", "d.pdf"], () => {
    findit = start_command("")
    expect not skip_all(findit, reply(findit, "r a sheet")).contains("Is it a PDF?")
    expect_undo(
      findit,
      "{is_sheet} (you said yes)",
      "a, b, c, d",
      "Is it a PDF?",
      each("undo", "u 1"),
    )
  })
}

test "a plain answer settles nothing" with scenarios {
  with_files(["a.ods", "b.ods", "c.pdf", "d.pdf"], () => {
    findit = start_command("")
    expect skip_all(findit, reply(findit, "yes")).contains("Is it a PDF?")
  })
}

test "a hint takes the first reading possible, and quotes make it a word" with scenarios {
  (line, list) = each(
    ("r in summer", "beach, scoresheet, old, rota, minutes"),
    (`r "summer"`, "summer, rota, beach, scoresheet, minutes"),
    ("r SCORE", "scoresheet, rota, beach, minutes, dues"),
  )
  with_club(() => {
    findit = start_command("")
    expect screen(findit).contains("remember (r)")
    expect leaders(reply(findit, line)) == list
  })
}

test "a hint replaces the earlier answer to its question, which doesn't come back" with scenarios {
  with_club(() => {
    findit = start_command("")
    var text = reply(findit, "r last summer, last summer, a sheet")
    said = [
      "Answer 1: {is_last_summer} (you said yes)",
      "Answer 2: {is_last_summer} (you said yes)",
      "Answer 3: {is_sheet} (you said yes)",
    ]
    expect receipts(text) == said and leaders(text) == "scoresheet, rota, dues, old, beach"
    expect reply(findit, "answers") == "{said[1]}\n{said[2]}\n> "

    text = reply(findit, "r not a spreadsheet")
    expect receipts(text) == ["Answer 4: {is_sheet} (you said no)"]
    expect leaders(text) == "beach, minutes, summer, scoresheet, rota"

    open = "Still open: {questions(text)[0]}"
    expect_undo(findit, "{is_sheet} (you said no)", "beach, scoresheet, rota, minutes, dues", open)
    expect reply(findit, "answers") == "{said[1]}\n> "
  })
}

test "a line that can't be read is left whole, but a hint that fits no file is left alone"
    with scenarios {
  with_club(() => {
    findit = start_command("")
    expect reply(findit, each("remember a sheet, bowls club", "r")) == "{wording.hint_forms}\n> "
    expect reply(findit, "answers") == no_answers

    text = reply(findit, "r bowsl, 2025")
    expect receipts(text) == [
      `No file fits: Is the word "bowsl" in its name, or in the name of a folder that it's in? (you said yes)`,
      "Answer 1: Did you last save it in 2025? (you said yes)",
    ]
    expect leaders(text) == "dues, old, summer, rota, beach"
  })
}

test "if no hint counts, the question stays open and nothing has changed" with scenarios {
  with_club(() => {
    rest = "yes\n{"?\n".repeat(40)}answers\n"
    direct = run_command("", input: rest).stdout
    (line, printed) = each(
      ("r a sheet, bowls club", "{wording.hint_forms}"),
      ("r a video", "No file fits: Is it a video? (you said yes)"),
      (
        "r not past ten years",
        "No file fits: Have you saved it within the past ten years? (you said no)",
      ),
    )
    expect run_command("", input: "{line}\n{rest}").stdout.replace("> {printed}\n", "") == direct
    expect direct.contains("Answer 1: {is_sheet} (you said yes)")
  })
}

test "a hint cancels a yes that waits, but only if it counts" with scenarios {
  with_sheets("ab", () => {
    result = run_command("", input: "yes\nr a sheet\n")
    expect result.exit_code == 1 and result.stdout.cut_text(make_sure).1 == """
      Answer 1: Is it a spreadsheet? (you said yes)

      Most likely:
        1. /x/a.ods (saved 14 July 2025)
        2. /x/b.ods (saved 14 July 2025)

      Is it /x/b.ods?
      > \n
      """

    expect run_command("", input: "yes\nr a photo\n").stdout.ends_with("Found it: /x/a.ods\n")
  })
}

// The same as `leaders`, with a star after each file that's marked "you said no".
fn starred(text: Str) -> Text {
  listing(text)
    .map(line => "{leaders(line)}{if line.ends_with(", you said no)") { "*" } else { "" }}")
    .join(", ")
}

// The lines for a no to each of these files, numbered from `first`.
fn noes(first: Int, names: Str) -> List<Text> {
  files = names.words().list()
  List.filled_by(files.size, at => "Answer {first + at}: Is it /x/{files[at]}? (you said no)")
}

test "none is a no to each listed file, and leaves the question open" with scenarios {
  with_club(() => {
    findit = start_command("")
    expect screen(findit).contains("type none")
    text = reply(findit, "none")
    expect receipts(text) == noes(1, "rota.ods beach.jpg scoresheet.ods minutes.odt dues.ods")
    expect starred(text) == "old, summer, rota*, beach*, scoresheet*"
    expect text.ends_with("\n\nStill open: {is_sheet}\n> ")
    expect reply(findit, "1") == "Found it: /x/old.ods\n" and findit.exit_code() == 0
  })
}

test "the answers that none gave are taken back one at a time" with scenarios {
  with_club(() => {
    findit = start_command("")
    said = receipts(reply(findit, "none"))
    var text = reply(findit, "undo")
    expect receipts(text) == ["Taken back: Is it /x/dues.ods? (you said no)"]
    expect starred(text) == "dues, old, summer, rota*, beach*"

    text = reply(findit, "undo 3")
    expect starred(text) == "scoresheet, dues, old, summer, rota*"
    expect reply(findit, "answers") == "{said[0]}\n{said[1]}\n{said[3]}\n> "
  })
}

test "none answers an offer of a listed file, and none of them is offered later" with scenarios {
  with_club(() => {
    findit = start_command("")
    var text = reply(findit, "r a sheet, last summer")
    expect starred(text) == "scoresheet, rota, dues, old, beach"
    expect questions(text) == ["Is it /x/scoresheet.ods?"]

    text = reply(findit, "None of these.")
    expect receipts(text) == noes(3, "scoresheet.ods rota.ods dues.ods old.ods beach.jpg")
    expect starred(text) == "scoresheet*, rota*, minutes, dues*, old*"
    expect questions(text).size == 1 and not text.contains("Still open:")
    expect skip_all(findit, text).lines().filter(line => line.starts_with("Is it /"))
      == ["Is it /x/minutes.odt?", "Is it /x/summer.pdf?"]
  })
}

test "none covers the files that more added, and she can still pick one" with scenarios {
  with_club(() => {
    findit = start_command("")
    expect reply(findit, "none 2") == "{wording.help}\n> "
    expect reply(findit, "answers") == no_answers

    _ = reply(findit, "more")
    text = reply(findit, "none")
    expect receipts(text)
      == noes(1, "rota.ods beach.jpg scoresheet.ods minutes.odt dues.ods old.ods summer.pdf")
    expect starred(text) == "rota*, beach*, scoresheet*, minutes*, dues*"
    expect reply(findit, "3") == "Found it: /x/scoresheet.ods\n" and findit.exit_code() == 0
  })
}

test "none cancels a yes that waits" with scenarios {
  with_sheets("ab", () => {
    result = run_command("", input: "yes\nnone\n")
    expect result.exit_code == 1 and result.stdout.cut_text(make_sure).1 == """
      Answer 1: Is it /x/a.ods? (you said no)
      Answer 2: Is it /x/b.ods? (you said no)

      Most likely:
        1. /x/a.ods (saved 14 July 2025, you said no)
        2. /x/b.ods (saved 14 July 2025, you said no)

      {no_questions_left}
      > \n
      """
  })
}

test "an offer of a file that isn't listed stays open after none, but not a yes to it"
    with scenarios {
  with_sheets("abcdef", () => {
    findit = start_command("")
    for _ in 0..4 { _ = reply(findit, "?") }
    expect questions(reply(findit, "?")) == ["Is it /x/f.ods?"]
    if each(false, true) { expect reply(findit, "yes") == make_sure }

    text = reply(findit, "none")
    expect receipts(text) == noes(1, "a.ods b.ods c.ods d.ods e.ods")
    expect starred(text) == "f, a*, b*, c*, d*"
    expect text.ends_with("\n\nStill open: Is it /x/f.ods?\n> ")
    expect reply(findit, "yes") == make_sure
  })
}

test "none drops an offer of a file that has become one with a listed file" with scenarios {
  with_sheets("abcdefg", () => {
    findit = start_command("")
    for _ in 0..4 { _ = reply(findit, "?") }
    expect questions(reply(findit, "?")) == ["Is it /x/f.ods?"]

    link_sheets("b", "f")
    expect reply(findit, "none").ends_with("\n\nIs it /x/g.ods?\n> ")
  })
}

test "a second none replaces the first, and says again that no questions are left" with scenarios {
  with_sheets("ab", () => {
    findit = start_command("")
    _ = reply(findit, "none")
    text = reply(findit, "none")
    expect receipts(text) == noes(3, "a.ods b.ods") and text.ends_with("\n{no_questions_left}\n> ")
    expect reply(findit, "answers") == "{receipts(text).join("\n")}\n> "
    expect starred(reply(findit, "undo")) == "b, a*"
  })
}

test "none goes by the names that the list showed, even if they've gone" with scenarios {
  with_sheets("abd", () => {
    link_sheets("b", "c")
    findit = start_command("")
    expect leaders(screen(findit)) == "a, b, d"
    remove_file("/x/a.ods")
    remove_file("/x/b.ods")
    text = reply(findit, "none")
    expect receipts(text) == noes(1, "a.ods b.ods d.ods") and starred(text) == "c*, d*"
  })
}

test "none keeps a yes that counted while its file was away" with scenarios {
  with_sheets("ab", () => {
    findit = start_command("")
    remove_file(skip_to_offer(findit))
    _ = reply(findit, "yes")
    scenarios.write_file("/x/a.ods", "")
    expect leaders(reply(findit, "?")) == "a, b"

    text = reply(findit, "none")
    expect receipts(text) == [
      "Answer 1 still counts: Is it /x/a.ods? (you said yes)",
      "Answer 2: Is it /x/b.ods? (you said no)",
    ]
    expect starred(text) == "a, b*"

    _ = reply(findit, "undo 1")
    expect receipts(reply(findit, "none")) == noes(3, "a.ods b.ods")
  })
}

test "none sets back a listed file under a name that it has just been given" with scenarios {
  with_sheets("abcdefg", () => {
    findit = start_command("")
    expect starred(screen(findit)) == "a, b, c, d, e"
    link_sheets("a", "f")
    first = reply(findit, "none")
    expect receipts(first) == noes(1, "a.ods b.ods c.ods d.ods e.ods")
    expect starred(first) == "g, a*, b*, c*, d*"

    second = receipts(reply(findit, "none"))
    expect second == noes(6, "g.ods a.ods b.ods c.ods d.ods")
    expect reply(findit, "answers") == "{(noes(5, "e.ods") + second).join("\n")}\n> "
  })
}

test "a no sets back a file that was linked while on offer, until it's taken back" with scenarios {
  with_sheets("abc", () => {
    findit = start_command("")
    expect questions(screen(findit)) == ["Is it /x/a.ods?"]
    link_sheets("a", "b")
    text = reply(findit, "no")
    expect starred(text) == "c, a*" and questions(text) == ["Is it /x/c.ods?"]

    undone = reply(findit, "undo")
    expect starred(undone) == "a, c" and undone.ends_with("\nStill open: Is it /x/c.ods?\n> ")
  })
}

test "a no sets back a file that's linked afterwards" with scenarios {
  with_sheets("abc", () => {
    findit = start_command("")
    text = reply(findit, "no")
    expect starred(text) == "b, c, a*" and questions(text) == ["Is it /x/b.ods?"]
    if each(true, false) { link_sheets("a", "c") } else { link_sheets("c", "a") }
    expect starred(reply(findit, "?")) == "b, a*"
  })
}

test "two noes set a file back once, and none replaces them with one" with scenarios {
  with_sheets("abcd", () => {
    findit = start_command("")
    for _ in 0..3 { _ = reply(findit, "no") }
    link_sheets("a", "b")
    expect starred(reply(findit, "?")) == "d, a*, c*"
    if each(true, false) { expect starred(reply(findit, "undo 1")) == "d, a*, c*" }

    said = receipts(reply(findit, "none"))
    expect said == noes(4, "d.ods a.ods c.ods")
    expect reply(findit, "answers") == "{said.join("\n")}\n> "
    expect starred(reply(findit, "undo 5")) == "a, c*, d*"
  })
}

test "a no stays with a file that loses the name that she saw, but not with its inode"
    with scenarios {
  with_sheets("abc", () => {
    findit = start_command("")
    _ = reply(findit, "no")
    is_linked = each(true, false)
    if is_linked { link_sheets("a", "c") }
    remove_file("/x/a.ods")
    if not is_linked { main_host().run_function(() => io.save("/x/c.ods", "new")) }
    expect starred(reply(findit, "?")) == if is_linked { "b, c*" } else { "b, c" }
  })
}

test "more sets back a file that has just been linked to one with a no" with scenarios {
  with_sheets("abcdefgh", () => {
    findit = start_command("")
    expect starred(reply(findit, "no")) == "b, c, d, e, f"
    link_sheets("a", "g")
    expect starred(reply(findit, "more")) == "h, a*"
  })
}

test "picking another file cancels a yes that waits, even if that file has gone" with scenarios {
  with_sheets("abcdefg", () => {
    findit = start_command("")
    expect reply(findit, "yes") == make_sure
    remove_file("/x/c.ods")
    expect reply(findit, "3").starts_with("That file has just gone")
    expect reply(findit, "answers") == no_answers

    if each(true, false) {
      expect end_input(findit) == "\n" and findit.exit_code() == 1
    } else {
      expect reply(findit, "yes") == make_sure
      expect reply(findit, "yes") == "Found it: /x/a.ods\n"
    }
  })
}

test "a number outside the list cancels nothing" with scenarios {
  with_sheets("abcdefg", () => {
    result = run_command("", input: "yes\n{each(0, 6, 8)}\n")
    expect result.stdout.ends_with("Found it: /x/a.ods\n") and result.exit_code == 0
  })
}

test "however often she overlooks her file and types none, she can still pick it" with scenarios {
  run_as_written()  // The shorter tests here try damaged input.
  with_files(List.filled_by(12, number => "IMG_{number.zero_pad(6)}.jpg"), () => {
    path = "/x/IMG_{each(0..12).zero_pad(6)}.jpg"
    typed = "{each("none\n", "more\nnone\n").repeat(each(1..5))}more\n"
    shown = run_command("", input: typed).stdout
    expect listing(shown).last_items(12).find_where(line => line.contains(path)) is some(at)
      and run_command("", input: "{typed}{at + 1}\n").stdout.ends_with("Found it: {path}\n")
  })
}

// What she types, or what happens to her files meanwhile. A u8 chooses one of their names.
type Step =
  | answer(Answer)
  | answers(Answer, Answer, Answer)
  | remember(first: (Recollection, Bool), second: (Recollection, Bool)?)
  | none_of_these
  | look_over
  | undo
  | undo_earlier(distance: u8)
  | move_offer_and_undo
  | more
  | aside(is_folders: Bool)
  | pick(u8)
  | yes_then_move_and_pick(u8)
  | move_away_or_back(u8)
  | save_again(u8)
  | link(u8, to: u8)
  | link_to_listed(u8, place: u8, is_old_name_moved: Bool)

fn path_of(name: Name) -> Path { system.any_path(name.path()) }

fn inode_of(name: Name) -> Int {
  metadata = file_details.metadata(path_of(name), follow: false) else panic("it has gone")
  metadata.inode
}

fn plant(keeper: Scorekeeper) {
  for folder in scorekeeper.Folder.all { io.make_folders(system.any_path(folder.path)) }
  for at, file in keeper.files {
    path = path_of(file.names[0])
    io.save(path, "")
    saved = system.FileTime.of(file.day.start_of_day() + 8h - 1s * at)
    file_details.set_times(path, saved, saved)
    for other in file.names[1..] { file_details.make_hard_link(path, path_of(other)) }
  }
}

// Makes a change both to the disk and to the referee's picture of it.
fn change_files(edit referee: Referee, names: [Name], step: Step) {
  match step {
    :move_away_or_back(choice) => {
      name = names[choice % names.size]
      away: Path = "/away{choice % names.size}"
      if referee.is_there(name) {
        io.rename(path_of(name), away)
        referee.move_away(name)
      } else {
        io.rename(away, path_of(name))
        referee.put_back(name)
      }
    }
    :save_again(choice) if referee.is_there(names[choice % names.size]) => {
      name = names[choice % names.size]
      io.save(path_of(name), "new")
      referee.save_again(name, inode_of(name))

      // As on a real disk, each save has a time of its own.
      saved = system.FileTime.of(Clock.now() + 1s * referee.save_count)
      file_details.set_times(path_of(name), saved, saved)
    }
    :link(choice, other) => {
      (name, to) = (names[choice % names.size], names[other % names.size])
      if name == to or not referee.is_there(name) or not referee.is_there(to) { return }
      io.remove(path_of(name))
      file_details.make_hard_link(path_of(to), path_of(name))
      referee.link(name, to)
    }
    :link_to_listed(choice, place, is_old_name_moved) => {
      listed = u8(
        names.find(referee.listed_name(referee.place_for(place)))
          else panic("it's one of their names")
      )
      change_files(edit referee, names, :link(choice, listed))
      if is_old_name_moved {
        change_files(edit referee, names, :move_away_or_back(listed))
      }
    }
    else => {}
  }
}

// Returns false if the search has ended. She holds back the second yes to an offer, which would end
// it.
fn give_answer(findit: HostProcess, edit referee: Referee, answer: Answer) -> Bool {
  if answer is :yes and referee.ending_for_yes() is not none {
    if referee.accept() { expect reply(findit, "yes") == make_sure }
    return true
  }

  text = reply(findit, match answer {
    :yes => "yes"
    :no => "no"
    :dont_know => "?"
  })

  if not referee.has_question() {
    expect text == "Type a file's number, more or quit.\n> "
    return true
  }

  referee.hear(answer)
  is_going_on = referee.check_turn(text)
  expect text.contains("\nNot searched: /ann/locked\n") == is_going_on
  is_going_on
}

// She holds back a pick that would end the search.
fn pick_in_vain(findit: HostProcess, edit referee: Referee, place: Int) {
  if referee.ending_for_pick(place) is not none { return }
  expect not reply(findit, "{place}").contains("Found it")
  referee.pick(place)
}

// If there's no `last_pick`, her input ends.
fn converse(keeper: Scorekeeper, steps: [Step], last_pick: Int?) {
  main_host().run_function(() => {
    plant(keeper)
    file_details.make_folder("/ann/locked", 0)
  })

  inodes = main_host().run_function(() => keeper.files.map(file => inode_of(file.names[0])))
  var referee = Referee(keeper, inodes)
  names = keeper.files.flat_map(file => file.names)
  findit = start_command("/ann")
  expect referee.check_turn(screen(findit))

  for step in steps {
    match step {
      :answer(answer) => if not give_answer(findit, edit referee, answer) { return }
      :answers(a, b, c) => for answer in [a, b, c] {
        if not give_answer(findit, edit referee, answer) { return }
      }
      :undo => if not referee.check_undo(reply(findit, "undo")) { return }
      :undo_earlier(distance) => {
        number = referee.last_number - distance % 6
        if not referee.check_undo(reply(findit, "undo {number}"), number) { return }
      }
      :remember(first, second) => {
        given: List<(Recollection, Bool)> = if second is some(other) {
          [first, other]
        } else {
          [first]
        }

        typed = given.map(((hint, is_yes)) => "{if is_yes { "" } else { "not " }}{hint.text}")
        if not referee.check_hints(reply(findit, "r {typed.join(", ")}"), given) { return }
      }
      :none_of_these => if not referee.check_none(reply(findit, "none")) { return }
      :look_over => referee.check_answers(reply(findit, "answers"))
      :move_offer_and_undo => {
        if referee.name_on_offer() is some(name) and names.find(name) is some(at) {
          main_host()
            .run_function(() => change_files(edit referee, names, :move_away_or_back(u8(at))))
        }

        if not referee.check_undo(reply(findit, "undo")) { return }
      }
      :more => referee.check_more(reply(findit, "more"))
      :aside(is_folders) =>
        expect reply(findit, if is_folders { "folders" } else { "" }).ends_with("\n> ")
      :pick(place) => pick_in_vain(findit, edit referee, place)
      :yes_then_move_and_pick(choice) => {
        if not give_answer(findit, edit referee, :yes) { return }
        place = referee.place_for(choice)
        at = names.find(referee.listed_name(place)) else panic("it's one of their names")
        main_host()
          .run_function(() => change_files(edit referee, names, :move_away_or_back(u8(at))))
        pick_in_vain(findit, edit referee, place)
      }
      else => main_host().run_function(() => change_files(edit referee, names, step))
    }
  }

  referee.check_answers(reply(findit, "answers"))
  place = last_pick else {
    ending = referee.ending_for_silence()
    text = end_input(findit).replace("That file has just gone, or can't be reached any more.\n", "")
    expect text == "\n{ending else ""}" and findit.exit_code() == if ending is none { 1 } else { 0 }
    return
  }

  (last_words, ending) = if referee.ending_for_yes() is some(found) and place == 0 {
    expect give_answer(findit, edit referee, :yes)
    ("yes", found)
  } else if referee.ending_for_pick(place) is some(found) {
    ("{place}", found)
  } else {
    ("quit", "")
  }

  expect reply(findit, last_words) == ending
  expect findit.exit_code() == if ending.is_empty() { 1 } else { 0 }
}

test "every screen of a drawn conversation is as the rules say" (
  sketches: [Sketch; 18],
  file_count: u8,
  steps: [Step; 32],
  last_pick: u8?,
) with scenarios {
  with_machine(["TZ=UTC"], () => {
    keeper = Scorekeeper(sketches[..1 + file_count % 18], time.date(Clock.now()))
    converse(keeper, steps, last_pick.map(place => place % 8))
  })
}

// A long conversation seldom ends while a yes waits, so these begin at an offer and are short.
test "she's only given a file if her last word was for that one" (steps: [Step; 2]) with scenarios {
  with_machine(["TZ=UTC"], () => {
    sketches = [scorekeeper.Stem.ground, :letter].map(stem => {
      Sketch { name: Name { folder: :home, stem, ending: :ods }, other_name: none, age: :today }
    })

    keeper = Scorekeeper(sketches, time.date(Clock.now()))
    converse(keeper, [Step.answer(:yes)] + steps, none)
  })
}
