import system { FakeDisk }
import unix { DiskSpace }

with Fs, Disk, FileInfo, FileControl = FakeDisk.new()

const no_space = DiskSpace { total: 0, free: 0, available: 0, files: 0, files_free: 0 }

fn create(paths: [Str]) {
  for path in paths { Fs.files[path] = [] }
}

fn survey_of(roots: [Path]) -> Survey {
  var surveyor = Surveyor()
  for root in roots { surveyor.search(root) }
  surveyor.finish()
}

// Each file's names, joined by "=".
fn Survey.names(self) -> List<Text> { @files.map(file => file.names.join("=")).sorted() }

fn denied(folder: Str) -> Gap { Gap { folder, obstacle: :failed(:denied) } }

test "finds the regular files at every depth, newest first" {
  create(["home/a", "home/club/2026/b", "other/c"])
  file_details.make_pipe("home/pipe", 0o600)
  long_ago = system.FileTime.from_seconds(0)
  file_details.set_times("home/a", long_ago, long_ago)

  survey = survey_of(["home"])
  expect survey.files.flat_map(file => file.names) == ["/here/home/club/2026/b", "/here/home/a"]
  expect survey.gaps.is_empty()
}

test "a file with hard links is one file" {
  create(["home/a", "other/c"])
  file_details.make_hard_link("home/a", "other/b")
  expect survey_of(["home", "other"]).names() == ["/here/home/a=/here/other/b", "/here/other/c"]
}

test "roots that overlap are searched once" {
  create(["home/club/a"])
  file_details.make_symlink("home", "alias")
  roots: List<Path> = ["home", "home/club", "alias", "./home/"]
  expect survey_of([roots[each(0..4)], roots[each(0..4)]]).names() == ["/here/home/club/a"]
}

test "a folder that can't be listed, or can't be entered, is a gap" {
  create(["home/a", "home/locked/b", "home/locked/inner/c", "home/z"])
  file_details.chmod("home/locked", each(0o000, 0o100, 0o400))

  survey = survey_of(["home"])
  expect survey.names() == ["/here/home/a", "/here/home/z"]
  expect survey.gaps.has(denied("/here/home/locked"))
  expect survey.gaps.all(gap => gap.folder.starts_with("/here/home/locked"))
}

test "a root that can't be searched is a gap" {
  create(["plain", "locked/a"])
  file_details.chmod("locked", 0)
  expect survey_of(["missing", "plain", "locked"]).gaps == [
    Gap { folder: "missing", obstacle: :failed(:missing) },
    Gap { folder: "/here/plain", obstacle: :failed(:not_folder) },
    denied("/here/locked"),
  ]
}

test "whichever call fails, each file is either found or below a gap" {
  paths = ["/here/home/a", "/here/home/club/b", "/here/home/club/old/c", "/here/home/z/d"]
  create(paths)
  Fs.failing_calls = [each(0..30)]

  survey = survey_of(["/here/home"])
  for path in paths {
    expect survey.names().has(path) or survey.gaps.any(gap => path.starts_with("{gap.folder}/"))
  }
}

test "a link to a file is another name for it, after its real ones" {
  create(["home/z", "other/y"])
  file_details.make_symlink("z", "home/a")
  file_details.make_symlink("/here/other/y", "home/b")
  file_details.make_symlink("nowhere", "home/c")

  survey = survey_of(["home"])
  expect survey.names() == ["/here/home/b", "/here/home/z=/here/home/a"]
  expect survey.gaps.is_empty()
}

test "a link to a folder is a gap unless that folder was searched" {
  create(["home/a", "other/b"])
  file_details.make_symlink("/here/home", "home/again")
  file_details.make_symlink("/here/other", "home/away")

  survey = survey_of(["home"])
  expect survey.names() == ["/here/home/a"]
  expect survey.gaps == [Gap { folder: "/here/home/away", obstacle: :link_to("/here/other") }]
  expect survey_of(["home", "other"]).gaps.is_empty()
}

test "a link that can't be followed is a gap" {
  create(["home/a", "locked/inner/b"])
  file_details.make_symlink("/here/locked/inner", "home/away")
  file_details.chmod("locked", 0)
  expect survey_of(["home"]).gaps == [denied("/here/home/away")]
}

test "a mounted disk is searched, unless it stores nothing" {
  create(["home/stick/a"])
  Fs.mount("home/stick")
  expect survey_of(["home"]).names() == ["/here/home/stick/a"]

  FileInfo.disk_space.answer_next(:ok(no_space))
  expect survey_of(["home"])
    == Survey { files: [], gaps: [Gap { folder: "/here/home/stick", obstacle: :no_storage }] }
}

test "a mount that stores nothing isn't a gap if it was searched anyway" {
  create(["home/proc/a"])
  Fs.mount("home/proc")
  FileInfo.disk_space.answer_next(:ok(no_space))

  roots: List<Path> = ["home", "home/proc"]
  survey = survey_of(if each(true, false) { roots } else { roots.reversed() })
  expect survey.names() == ["/here/home/proc/a"]
  expect survey.gaps == []
}
