// Sets up a simulated machine that runs the real main. The tests that use it are in scenes/, which
// has a file for each part of the conversation.
import file_details
import io
import time
import server/scenarios { main_host }

pub const home: [(Str, Str); 6] = [
  ("club/league/scores.ods", "2025-07-14"),
  ("club/league/fixtures.odt", "2025-03-02"),
  ("club/picnic.jpg", "2025-07-14"),
  ("family/beach.jpg", "2025-08-20"),
  ("family/budget.ods", "2025-11-30"),
  ("family/letter.odt", "2024-01-05"),
]

const club: [(Str, Str); 7] = [
  ("rota.ods", "2026-12-05"),
  ("beach.jpg", "2026-08-20"),
  ("scoresheet.ods", "2026-07-14"),
  ("minutes.odt", "2026-03-02"),
  ("dues.ods", "2025-12-20"),
  ("old.ods", "2025-07-10"),
  ("summer.pdf", "2025-02-03"),
]

pub fn noon_on(day: Str) -> Moment {
  time.parse("{day}T12:00:00Z") else panic("it's a valid date")
}

// Plays a scene on a machine that has the program and these environment variables.
pub fn with_machine(settings: [Str], scene: fn()) {
  scenarios.run(main, autostart: false, settings: settings, scene: scene)
}

// Her home is `folder`, which has these files, each with the time when it was saved.
pub fn with_saved_files(folder: Str, files: [(Str, Moment)], scene: fn()) {
  with_machine(["HOME={folder}", "TZ=UTC"], () => {
    for (name, saved) in files {
      main_host().edit_disk(disk => {
        disk.time = saved.ms() * 1_000_000
        disk.write_file("{folder}/{name}", "")
      })
    }

    scene()
  })
}

// The files of `home`, in /home/ann.
pub fn with_home(scene: fn()) {
  with_saved_files("/home/ann", home.map(((name, day)) => (name, noon_on(day))), scene)
}

// The files of `club`, in /x, on 9 January 2027.
pub fn with_club(scene: fn()) {
  with_saved_files("/x", club.map(((name, day)) => (name, noon_on(day))), () => {
    scenarios.move_clock(noon_on("2027-01-09") - Clock.now())
    scene()
  })
}

// The files are in /x, were saved on 14 July 2025, and are given newest first.
pub fn with_files(names: [Text], scene: fn()) {
  files = List.filled_by(names.size, at => (names[at][..], noon_on("2025-07-14") - 1s * at))
  with_saved_files("/x", files, scene)
}

// The same, with one sheet for each letter, such as a.ods.
pub fn with_sheets(letters: Str, scene: fn()) {
  with_files(letters.char_list().map(letter => "{letter}.ods"), scene)
}

// Makes `name` a hard link to `file`, in place of anything that's there, as `ln -f` does.
pub fn link_files(file: Path, name: Path) {
  main_host().run_function(() => {
    io.remove(name)
    file_details.make_hard_link(file, name)
  })
}

pub fn link_sheets(sheet: Str, name: Str) { link_files("/x/{sheet}.ods", "/x/{name}.ods") }
