import system { FakeDisk }
import unix { DiskSpace, FileInfo }
import ./disk

with Fs, Disk, FileInfo, FileControl = FakeDisk.new()

const no_space = DiskSpace { total: 0, free: 0, available: 0, files: 0, files_free: 0 }

fn on_disk(name: Str) -> Path { system.any_path(name) }

fn create(paths: [Str]) {
  for path in paths { Fs.files[path] = [] }
}

fn survey_of(roots: [Path]) -> Survey {
  var surveyor = Surveyor()
  for root in roots { surveyor.search(root) }
  surveyor.finish()
}

// Each file's names, joined by "=".
fn Survey.names(self) -> List<Text> { @files.map(file => file.names.join("=")).sorted() }

fn denied(folder: Str) -> Gap { Gap { folder, obstacle: :failed(:denied) } }

test "finds the regular files at every depth, newest first" {
  create(["home/a", "home/club/2026/b", "other/c"])
  file_details.make_pipe("home/pipe", 0o600)
  long_ago = system.FileTime.from_seconds(0)
  file_details.set_times("home/a", long_ago, long_ago)

  survey = survey_of(["home"])
  expect survey.files.flat_map(file => file.names) == ["/here/home/club/2026/b", "/here/home/a"]
  expect survey.gaps.is_empty()
}

test "a file with hard links is one file" {
  create(["home/a", "other/c"])
  file_details.make_hard_link("home/a", "other/b")
  expect survey_of(["home", "other"]).names() == ["/here/home/a=/here/other/b", "/here/other/c"]
}

test "roots that overlap are searched once" {
  create(["home/club/a"])
  file_details.make_symlink("home", "alias")
  roots: List<Path> = ["home", "home/club", "alias", "./home/"]
  expect survey_of([roots[each(0..4)], roots[each(0..4)]]).names() == ["/here/home/club/a"]
}

test "a folder that can't be listed, or can't be entered, is a gap" {
  create(["home/a", "home/locked/b", "home/locked/inner/c", "home/z"])
  file_details.chmod("home/locked", each(0o000, 0o100, 0o400))

  survey = survey_of(["home"])
  expect survey.names() == ["/here/home/a", "/here/home/z"]
  expect survey.gaps.has(denied("/here/home/locked"))
  expect survey.gaps.all(gap => gap.folder.starts_with("/here/home/locked"))
}

test "a root that can't be searched is a gap" {
  create(["plain", "locked/a"])
  file_details.chmod("locked", 0)
  expect survey_of(["missing", "plain", "locked"]).gaps == [
    Gap { folder: "missing", obstacle: :failed(:missing) },
    Gap { folder: "/here/plain", obstacle: :failed(:not_folder) },
    denied("/here/locked"),
  ]
}

test "a root that's a link to nowhere is a gap, even if it's hidden" {
  file_details.make_symlink("/media/stick", ".club")
  expect survey_of([".club"]).gaps == [Gap { folder: ".club", obstacle: :dangling("/media/stick") }]
}

test "whichever call fails, each file is either found or below a gap" {
  paths = ["/here/home/a", "/here/home/club/b", "/here/home/club/old/c", "/here/home/z/d"]
  create(paths)
  Fs.failing_calls = [each(0..30)]

  survey = survey_of(["/here/home"])
  for path in paths {
    expect survey.names().has(path) or survey.gaps.any(gap => path.starts_with("{gap.folder}/"))
  }
}

test "a link to a file is another name for it, after its real ones" {
  create(["home/z", "other/y"])
  file_details.make_symlink("z", "home/a")
  file_details.make_symlink("/here/other/y", "home/b")
  file_details.make_symlink("nowhere", "home/c")

  survey = survey_of(["home"])
  expect survey.names() == ["/here/home/b", "/here/home/z=/here/home/a"]
  expect survey.gaps == [Gap { folder: "/here/home/c", obstacle: :dangling("nowhere") }]
}

test "a link to a folder is a gap unless that folder was searched" {
  create(["home/a", "other/b"])
  file_details.make_symlink("/here/home", "home/again")
  file_details.make_symlink("/here/other", "home/away")

  survey = survey_of(["home"])
  expect survey.names() == ["/here/home/a"]
  expect survey.gaps == [Gap { folder: "/here/home/away", obstacle: :link_to("/here/other") }]
  expect survey_of(["home", "other"]).gaps.is_empty()
}

test "a link that can't be followed is a gap" {
  create(["home/a", "locked/inner/b"])
  file_details.make_symlink("/here/locked/inner", "home/away")
  file_details.chmod("locked", 0)
  expect survey_of(["home"]).gaps == [denied("/here/home/away")]
}

test "a mounted disk is searched, unless it stores nothing" {
  create(["home/stick/a"])
  Fs.mount("home/stick")
  expect survey_of(["home"]).names() == ["/here/home/stick/a"]

  FileInfo.disk_space.answer_next(:ok(no_space))
  expect survey_of(["home"])
    == Survey { files: [], gaps: [Gap { folder: "/here/home/stick", obstacle: :no_storage }] }
}

test "a mount that stores nothing isn't a gap if it was searched anyway" {
  create(["home/proc/a"])
  Fs.mount("home/proc")
  FileInfo.disk_space.answer_next(:ok(no_space))

  roots: List<Path> = ["home", "home/proc"]
  survey = survey_of(if each(true, false) { roots } else { roots.reversed() })
  expect survey.names() == ["/here/home/proc/a"]
  expect survey.gaps == []
}

// Gives one folder another's identity, as a bind mount does. What's below the two can still differ,
// since a bind mount leaves out the disks that are mounted below its source.
type Disguise { real: Identity, shown: Identity }

fn Disguise.new(folder: Str, like: Str) -> Disguise {
  Disguise { real: identity_at(folder), shown: identity_at(like) }
}

fn identity_at(name: Str) -> Identity {
  identity_of(disk.metadata_at(name) else panic("it's missing"))
}

fn Disguise.apply(self, metadata: Metadata) -> Metadata {
  if identity_of(metadata) != @real { return metadata }
  Metadata { ..metadata, device: @shown.device, inode: @shown.inode }
}

Disguise is FileInfo {
  fn stat(self, at: system.At, follow: Bool) -> FileInfo.stat {
    answer = FileInfo.stat(at, follow)
    if answer is :ok(metadata) { :ok(@apply(metadata)) } else { answer }
  }

  fn stat_of(self, f: system.OpenFile) -> FileInfo.stat_of {
    answer = FileInfo.stat_of(f)
    if answer is :ok(metadata) { :ok(@apply(metadata)) } else { answer }
  }

  forward id_of, open_parent, read_folder, read_names, read_link_in, disk_space, get_attribute
  forward read_attributes, check_access, has_writer_in, real_path_of, take_cause, forget_causes
  forward are_new_files_private
}

test "a disk that's mounted in a folder is searched, though a bind mount of that folder came first" {
  create(["home/club/stick/scores"])
  Fs.mount("home/club/stick")
  io.make_folders("home/bound/stick")
  with FileInfo = Disguise("home/bound", like: "home/club") {
    expect survey_of(["home"]).names() == ["/here/home/club/stick/scores"]
  }
}

test "a folder that seems to be inside itself is a gap" {
  create(["home/a", "home/club/again/b"])
  with FileInfo = Disguise("home/club/again", like: "home") {
    survey = survey_of(["home"])
    expect survey.names() == ["/here/home/a"]
    expect survey.gaps
      == [Gap { folder: "/here/home/club/again", obstacle: :loop_to("/here/home") }]
  }
}

// A drawn tree has these folders. There are few, so that roots, links and locks often meet.
table Folder | path: Str {
  home       | "/here/home"
  club       | "/here/home/club"
  league     | "/here/home/club/league"
  clubs      | "/here/home/clubs"
  hidden     | "/here/home/.club"
  other      | "/here/other"
}

// Every folder starts with one file, which a link names by that folder.
type Link =
  | hard(to: Folder)
  | to_file(Folder)
  | to_folder(Folder)
  | dangling(to: Nowhere, is_hidden: Bool)

table Nowhere | target: Str {
  missing     | "nowhere"
  unplugged   | "/media/stick/club"
  below_file  | "./file/club"
}

table Lock    | mode: Int {
  shut        | 0o000
  unlistable  | 0o100
  unenterable | 0o400
}

data Tree { links: List<(Folder, Link)>, lock: (Folder, Lock)?, roots: List<Folder> }
  where not roots.is_empty()

fn Folder.holds(self, inner: Folder) -> Bool { "{inner.path}/".starts_with("{@path}/") }

fn Folder.file(self) -> Text { "{@path}/file" }

fn Tree.link_name(self, at: Int) -> Text {
  (place, link) = @links[at]
  "{place.path}/{if link is :dangling(_, true) { "." } else { "" }}link{at}"
}

fn Tree.plant(self) {
  for folder in Folder.all { create([folder.file()]) }
  for at, (_, link) in @links {
    name = on_disk(@link_name(at))
    match link {
      :hard(to) => file_details.make_hard_link(on_disk(to.file()), name)
      :to_file(to) => file_details.make_symlink(on_disk(to.file()), name)
      :to_folder(to) => file_details.make_symlink(on_disk(to.path), name)
      :dangling(to, _) => file_details.make_symlink(on_disk(to.target), name)
    }
  }

  if @lock is some((folder, lock)) { file_details.chmod(on_disk(folder.path), lock.mode) }
}

// Whether a path can lead through the folder.
fn Tree.is_open(self, folder: Folder) -> Bool {
  not (@lock is some((locked, :shut | :unenterable)) and locked.holds(folder))
}

// Whether there's a way down to the folder from a root, by folders that can all be listed.
fn Tree.is_searchable(self, folder: Folder) -> Bool {
  @is_open(folder) and @roots.any(root => {
    root.holds(folder)
      and not (@lock is some((locked, _)) and root.holds(locked) and locked.holds(folder))
  })
}

// The names that should be found for the file that a folder started with.
fn Tree.names_of(self, folder: Folder) -> List<Text> {
  var names = List<Text>()
  if @is_searchable(folder) { names.push(folder.file()) }
  for at, (place, link) in @links {
    is_name = link == :hard(folder) or (link == :to_file(folder) and @is_open(folder))
    if is_name and @is_searchable(place) { names.push(@link_name(at)) }
  }

  names.sorted()
}

fn Tree.survey(self) -> Survey {
  @plant()
  survey_of(@roots.map(root => on_disk(root.path)))
}

test "each file of a drawn tree is found once, with all the names that can be reached" (
  tree: Tree,
) {
  found = tree.survey().files.map(file => file.names.sorted())
  expected = Folder.all.map(folder => tree.names_of(folder)).filter(names => not names.is_empty())
  expect found.sorted() == expected.sorted()
}

test "each folder of a drawn tree is searched or reported, and only a lock or a link is blamed" (
  tree: Tree,
) {
  gaps = tree.survey().gaps
  for folder in Folder.all {
    if tree.roots.any(root => root.holds(folder)) and not tree.is_searchable(folder) {
      expect gaps.any(gap => "{folder.path}/".starts_with("{gap.folder}/"))
    }

    if tree.is_searchable(folder) { expect not gaps.any(gap => gap.folder == folder.path) }
  }

  for at, (place, link) in tree.links {
    is_reported = gaps.any(gap => gap.folder == tree.link_name(at))
    match link {
      _ if not tree.is_searchable(place) => {}
      :to_folder(to) if tree.is_searchable(to) => expect not is_reported
      :to_folder(to) => expect is_reported or gaps.any(gap => gap.folder == to.path)
      :to_file(to) => expect is_reported == not tree.is_open(to)
      :dangling(_, is_hidden) => expect is_reported == not (is_hidden or place is :hidden)
      :hard(_) => expect not is_reported
    }
  }
}

fn Survey.has_file_of(self, folder: Folder) -> Bool {
  @files.any(file => file.names.has(folder.file()))
}

fn Survey.accounts_for(self, folder: Folder) -> Bool {
  @has_file_of(folder) or @gaps.any(gap => folder.file().starts_with("{gap.folder}/"))
}

test "whichever call fails in a drawn tree, each file is found or below a gap" (
  tree: Tree,
  failing_call: u8,
) {
  tree.plant()
  Fs.failing_calls = [failing_call % 64]

  survey = survey_of(tree.roots.map(root => on_disk(root.path)))
  for folder in Folder.all.filter(folder => tree.is_searchable(folder)) {
    expect survey.accounts_for(folder)
  }
}

test "whichever two folders of a drawn tree look the same, each file is found or below a gap" (
  tree: Tree,
  disguised: Folder,
  original: Folder,
) {
  create([disguised.file(), original.file()])
  survey = with FileInfo = Disguise(disguised.path, like: original.path) { tree.survey() }
  for folder in Folder.all.filter(folder => tree.is_searchable(folder)) {
    expect survey.accounts_for(folder)
  }

  for at, (place, link) in tree.links {
    if link is :to_folder(to) and tree.is_searchable(place) and survey.has_file_of(place) {
      expect survey.accounts_for(to) or survey.gaps.any(gap => gap.folder == tree.link_name(at))
    }
  }

  // Only a folder that seems to be inside itself is an excuse.
  if not disguised.holds(original) and not original.holds(disguised) {
    expect survey == survey_of(tree.roots.map(root => on_disk(root.path)))
  }
}

// What another program does to the disk. Each path is below /here.
type Change =
  | move(from: Text, to: Text)
  | create(Text)
  | remove(Text)
  | make_folder(Text)
  | symlink(at: Text, to: Text)

fn here(path: Str) -> Path { on_disk("/here/{path}") }

fn remove(path: Str) {
  (folder, name) = path.cut_last('/')
  expect FileControl.remove_in(io.Folder.open_to_edit(here(folder)).handle, name else "") == :done
}

// This runs inside a look at the disk, so it can't use the calls in io, which wait.
fn Change.make(self) {
  match self {
    :move(from, to) => expect Fs.rename(:path(here(from)), :path(here(to))) == :done
    :create(path) => expect Disk.open(:path(here(path)), :create_new, :default) is :ok(_)
    :remove(path) => remove(path) catch e { panic("{e}") }
    :make_folder(path) => expect Fs.mkdir(:path(here(path)), :default) == :done
    :symlink(at, to) => file_details.make_symlink(here(to), here(at)) catch e { panic("{e}") }
  }
}

// A look that lists a folder, or finds out what one of its names is. Each path is below /here.
type Look = list(Text) | examine(Text)

// Makes each change at its moment. One moment passes just before each look at the disk, and another
// just after it. `seen` has the names that were listed before the last change.
type Meddler {
  changes: List<(Int, Change)>,
  moment: Int = 0,
  time: Moment? = none,
  seen: Set<Text> = Set(),
  folder: Text = "",                    // the one that was listed last
  first_looks: Map<Look, Int> = Map(),  // the moment just before each look was first taken
}

// A save may last for many looks, but not for longer than a pause.
const moments_in_pause = 20

fn Meddler.tick(edit self) {
  if @time is some(time) and time < Clock.now() { @moment += moments_in_pause }
  @time = Clock.now()
  while @changes.first() is some((due, _)) and due <= @moment { @changes.remove(0).1.make() }
  @moment += 1
}

fn Meddler.note(edit self, look: Look) { _ = @first_looks.get_or_insert(look, @moment) }

Meddler is FileInfo {
  fn stat(edit self, at: system.At, follow: Bool) -> FileInfo.stat {
    if at is :below(_, name) { @note(:examine("{@folder}/{name.utf8_lossy()}")) }
    @tick()
    answer = FileInfo.stat(at, follow)
    @tick()
    answer
  }

  fn read_names(edit self, folder: system.OpenFile, start: Bool) -> FileInfo.read_names {
    if FileInfo.real_path_of(folder) is :ok(path) {
      @folder = path.trim_prefix("/here/")
      @note(:list(@folder))
    }

    @tick()
    answer = FileInfo.read_names(folder, start)
    if answer is :ok(entries) and not @changes.is_empty() {
      @seen.extend(entries.map(entry => entry.text()))
    }

    @tick()
    answer
  }

  forward stat_of, id_of, open_parent, read_folder, read_link_in, disk_space, get_attribute
  forward read_attributes, check_access, has_writer_in, real_path_of, take_cause, forget_causes
  forward are_new_files_private
}

// No survey in these tests has more moments than this.
const moment_count = 256

// Surveys home while it changes. The changes have to be in order.
fn Meddler.survey(edit self) -> Survey {
  survey = with FileInfo = edit self { survey_of(["home"]) }
  expect @moment < moment_count
  for (_, late) in @changes { late.make() }
  survey
}

fn survey_during(take changes: List<(Int, Change)>) -> Survey {
  var meddler = Meddler { changes }
  meddler.survey()
}

// Rehearses the walk of home, to find out when it takes a look. That changes nothing, and takes no
// time.
fn moment_before(look: Look) -> Int {
  var meddler = Meddler { changes: [] }, surveyor = Surveyor()
  with FileInfo = edit meddler { surveyor.search("home") }
  meddler.first_looks.get(look) else panic("the walk doesn't take that look")
}

fn moment_after(look: Look) -> Int { moment_before(look) + 1 }

test "a folder that's renamed during the survey is searched or reported" {
  create(["home/admin/budget.txt", "home/sport/scores.csv"])
  survey = survey_during([(each(0..moment_count), :move("home/sport", "home/sports"))])
  expect survey.files.any(file => file.names[0].ends_with("/scores.csv"))
    or survey.gaps == [Gap { folder: "/here/home/sport", obstacle: :moved }]
}

test "whenever a folder goes, it's searched or reported if it was seen, and no other is blamed" {
  folders = ["home/b", "home/b/c", "home/b/d", "home/e"]
  create(["home/b/in b", "home/b/c/in c", "home/b/d/in d", "home/e/in e", "outside/other"])
  (moment, gone) = (each(0..moment_count), folders[each(0..4)])

  var meddler = Meddler { changes: [(moment, :move(gone, each("home/a", "home/z", "outside/a")))] }
  usurper = each(none, some(Change.create(gone)), some(Change.symlink(gone, "outside")))
  if usurper is some(change) { meddler.changes.push((moment, change)) }

  survey = meddler.survey()
  expect not survey.names().any(names => names.ends_with("/other"))
  for folder in folders {
    name = folder.cut_last('/').1 else panic("it's in home")
    is_searched = survey.counted_names().any(names => names.contains("/in {name}"))
    is_reported = survey.gaps.any(gap => "/here/{folder}/".starts_with("{gap.folder}/"))
    if meddler.seen.has(name) { expect is_searched or is_reported }
  }

  expect survey.gaps.all(gap => "{gap.folder}/".starts_with("/here/{gone}/"))
  if usurper is none { expect survey.gaps.all(gap => gap.obstacle is :moved) }
}

test "a folder is reported though a new one has taken its name, and that one is searched" {
  create(["home/club/a"])
  changes: List<Change> = [
    :move("home/club", "away"),
    :make_folder("home/club"),
    :create("home/club/b"),
  ]
  survey = survey_during(at_moment(moment_after(:examine("home/club")), changes))
  expect survey.names() == ["/here/home/club/b"]
  expect survey.gaps == [Gap { folder: "/here/home/club", obstacle: :moved }]
}

test "a file or a link that goes during the survey reports no folder" {
  create(["home/a", "home/b/c"])
  file_details.make_symlink("a", "home/link")
  change = Change.move(each("home/b/c", "home/link"), "outside")
  expect survey_during([(each(0..moment_count), change)]).gaps == []
}

// As `sed -i` saves: it puts a new file under the old name.
fn save(path: Str) -> List<Change> { [:create("{path}.new"), :move("{path}.new", path)] }

fn at_moment(moment: Int, changes: [Change]) -> List<(Int, Change)> {
  changes.map(change => (moment, change))
}

test "two files that are saved during the survey are both found" {
  create(["home/admin/budget.txt", "home/sport/scores.csv"])
  saves = save("home/admin/budget.txt") + save("home/sport/scores.csv")
  expect survey_during(at_moment(each(0..moment_count), saves)).names()
    == ["/here/home/admin/budget.txt", "/here/home/sport/scores.csv"]
}

test "a file with a link is one file, though it's saved during the survey" {
  create(["home/admin/budget.txt", "home/sport/scores.csv"])
  file_details.make_symlink("budget.txt", "home/admin/latest.txt")
  expect survey_during(at_moment(each(0..moment_count), save("home/admin/budget.txt"))).names()
    == ["/here/home/admin/budget.txt=/here/home/admin/latest.txt", "/here/home/sport/scores.csv"]
}

// A tree to save files in. A link's target is relative to /here. The last two are hard links.
table Sheet | path: Str       | links: Str {
  budget    | "home/a/budget" | "home/a/latest home/z/budget"
  notes     | "home/a/notes"  | ""
  scores    | "home/b/scores" | "home/a/scores"
  rota      | "home/rota"     | ""
  away      | "other/away"    | "home/a/away home/b/away"
  dues      | "home/a/dues"   | ""
  old_dues  | "home/z/dues"   | ""
}

fn Sheet.names(self) -> List<Text> {
  paths = "{@path} {@links}".words().map(path => "/here/{path}")
  paths.filter(path => path.starts_with("/here/home/")).sorted()
}

fn plant_sheets() {
  io.make_folders("home/z")
  for sheet in Sheet.all {
    if sheet is not :old_dues { create([sheet.path]) }
  }

  file_details.make_hard_link(here(Sheet.dues.path), here(Sheet.old_dues.path))
  for sheet in Sheet.all {
    for link in sheet.links.words() { file_details.make_symlink(here(sheet.path), here(link)) }
  }
}

// The ways in which editors put a new file under the old name.
type Editor = replaces | backs_up | removes_first

fn Editor.steps(self, path: Str) -> List<Change> {
  match self {
    :replaces => save(path)
    :backs_up => [:move(path, "{path}~"), :create(path), :remove("{path}~")]
    :removes_first => [:remove(path), :create(path)]
  }
}

data Save { editor: Editor, start: u8, pace: u8 }

// Returns the steps of all the saves, in order. There's a save, or none, for each of `Sheet.all`.
fn schedule(saves: [Save?]) -> List<(Int, Change)> {
  var changes = List<(Int, Change)>()
  for at, drawn in saves {
    some(Save { editor, start, pace }) = drawn else continue
    for step, change in editor.steps(Sheet.all[at].path) {
      changes.push((start + step * (pace % (moments_in_pause / 2)), change))
    }
  }

  changes.sorted_by(((moment, _)) => moment)
}

const nanos_in_year = 365 * 24 * 60 * 60 * 1_000_000_000

// The disk's clock dates each change. A new disk's shows the time at which the survey starts.
fn set_disk_clock(years_ago: Int) { Fs.time = FakeDisk.new().time - years_ago * nanos_in_year }

test "however and whenever files are saved during the survey, each is found once" (
  saves: [Save?; 7],
  is_tree_old: Bool,
) {
  if is_tree_old { set_disk_clock(years_ago: 20) }
  plant_sheets()
  set_disk_clock(years_ago: 0)
  Survey { files, gaps } = survey_during(schedule(saves))
  expect gaps == []

  for sheet in Sheet.all {
    found = files.filter(file => file.names.any(name => sheet.names().has(name)))
    expect found.size == 1 and not found[0].may_be_spare

    names = found[0].names.sorted()
    if sheet is :dues | :old_dues {
      // Saving either parts them, but that may come after the survey's last look.
      is_either_saved = [Sheet.dues, :old_dues].any(twin => saves[Int(twin)] is not none)
      is_parted = is_either_saved and names == sheet.names()
      expect is_parted or names == Sheet.dues.names() + Sheet.old_dues.names()
    } else {
      expect names == sheet.names()
    }
  }

  // An editor's spare copy isn't counted as one of her files.
  for file in files {
    expect file.may_be_spare or Sheet.all.any(sheet => sheet.names().has(file.names[0]))
  }
}

fn Survey.counted_names(self) -> List<Text> {
  Survey { ..self, files: @files.filter(file => not file.may_be_spare) }.names()
}

test "saving a hard-linked file during the survey keeps both, even if the disk's clock is slow" {
  set_disk_clock(years_ago: 40)  // So no folder seems to have changed just before the survey.
  create(["home/backup/scores", "home/club/a", "home/z/b"])
  file_details.make_hard_link("home/backup/scores", "home/club/scores")

  // If the disk's clock is still slow, the save doesn't seem recent, and only shows as a new time.
  set_disk_clock(years_ago: each(20, 0))
  moment = each(0..moment_before(:examine("home/club/scores")))
  expect survey_during(at_moment(moment, save("home/club/scores"))).names()
    == ["backup/scores", "club/a", "club/scores", "z/b"].map(name => "/here/home/{name}")
}

// Returns a moment when home/a/old has been found, and home/z is still to be searched.
fn moment_between_folders() -> Int {
  moment = moment_before(:list("home/z"))
  expect moment_after(:examine("home/a/old")) < moment
  moment
}

test "a folder that's renamed after its turn is searched again, and its files count once" {
  create(["home/a/old", "home/z/b"])
  survey = survey_during([(moment_between_folders(), :move("home/a", "home/c"))])
  expect survey.counted_names() == ["/here/home/c/old", "/here/home/z/b"] and survey.gaps == []
}

test "a file that's still away when the survey ends is kept, but isn't counted" {
  create(["home/a/old", "home/z/b"])
  survey = survey_during([
    (moment_between_folders(), :remove("home/a/old")),
    (moment_count, :create("home/a/old")),
  ])
  expect survey.names() == ["/here/home/a/old", "/here/home/z/b"]
  expect survey.counted_names() == ["/here/home/z/b"]
}
