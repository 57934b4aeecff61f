// Walks her folders, and notes each file once and each folder that couldn't be searched.
import file_details
import io
import system { Disk, FileKind, FileTime, FsError }
import tasks
import unix { FileInfo, Metadata }
import ./census { Census }
import ./names

// Linux refuses a path of 4,096 bytes.
const safe_path_bytes = 4000

// While an editor saves, the file may be away or have a spare copy. A pause this long lets it
// finish.
const save_time = 50ms

// What all the names of one file have in common.
pub data Identity { device: Int, inode: Int }

pub fn identity_of(metadata: Metadata) -> Identity {
  Identity { device: metadata.device, inode: metadata.inode }
}

// Files on two disks can have the same inode, and mustn't be taken for one.
pub proof fn identity_tells_files_apart(a: Metadata, b: Metadata) {
  claim (identity_of(a) == identity_of(b)) == a.is_same_file(b)
}

// Each name is an absolute path, as `system.decode_file_name` spells it. A file that `has_gone`
// went during the survey, as an editor's spare copy does. It isn't counted, but it's kept in case
// it's only away while it's being saved.
pub data File { names: List<Text>, saved: Moment, has_gone: Bool = false }

pub fn File.visible_name(self) -> Str? { @names.first_where(name => not names.is_hidden(name)) }

// Why a folder, or part of one, wasn't searched.
pub type Obstacle =
  | failed(FsError)
  | link_to(Text)   // It's a link to this folder, which is outside all the roots.
  | dangling(Text)  // It's a link with this target, which isn't there.
  | no_storage      // It's a mount such as /proc, where nothing can be saved.
  | loop_to(Text)   // It seems to be this folder, which it's inside.
  | moved           // It had gone when its turn came.

pub data Gap { folder: Text, obstacle: Obstacle }

pub data Survey { files: List<File>, gaps: List<Gap> }

// A name that waits for its turn, and what it was when its folder was listed.
data Entry { path: Text, kind: FileKind, identity: Identity, saved: Moment, is_mount: Bool }

fn Entry.new(take path: Text, metadata: Metadata, is_mount: Bool = false) -> Entry {
  saved = metadata.modified.moment()
  Entry { path, kind: metadata.kind, identity: identity_of(metadata), saved, is_mount }
}

pub type Surveyor {
  start: Moment,
  census: Census = Census(),
  gaps: Map<Text, Obstacle> = Map(),
  // The paths by which each folder was entered. Overlapping roots are walked once, but a bind mount
  // is walked as well as its source, since different disks may be mounted below the two.
  entered: Map<Identity, List<Text>> = Map(),
  // Each folder that was listed, and when it had last changed.
  listed: List<(Text, FileTime)> = [],
  // Symbolic links, and mounts with no storage, wait for the end, when it's known which folders
  // were searched anyway.
  links: Set<Text> = Set(),
  skipped_mounts: Map<Text, Identity> = Map(),
}

pub fn Surveyor.new() -> Surveyor { Surveyor { start: Clock.now() } }

// Adds all that's below `root`. Whatever can't be read becomes a gap.
pub fn Surveyor.search(edit self, root: Path) {
  top = match Disk.real_path(root) {
    :ok(path) => path
    :failed(reason) => {
      obstacle = if reason is :missing | :not_folder {
        dangling(root) catch _ { none }
      } else {
        none
      }

      return @note_gap(root.display(), obstacle else :failed(reason))
    }
  }

  metadata = file_details.metadata_of(io.Folder.open_to_read(root)) catch e {
    return @note_gap(top, :failed(e.reason))
  }

  @walk([Entry(top, metadata)])
}

// Returns the files newest first, since a recent file is the likelier one to be wanted.
pub fn Surveyor.finish(take self) -> Survey {
  changed = @list_changed_folders()
  for folder, identity in replace(edit @skipped_mounts, Map()) {
    if not @was_entered(folder, identity) { @note_gap(folder, :no_storage) }
  }

  var links = replace(edit @links, Set()).keys()
  links.retain(link => not @try_to_follow(link))
  if not changed.is_empty() or not links.is_empty() { _ = tasks.sleep(save_time) }
  for link in links {
    if not @try_to_follow(link) { @note_dangling(link) }
  }

  var files = (take @census).files(name => changed.has(parent(name)))
  if files.any(file => file.has_gone) { _ = tasks.sleep(save_time) }
  for edit file in files {
    if file.has_gone and file_at(file.names[0]) is not none { file.has_gone = false }
  }

  files.sort_by_int(file => -file.saved.ms())
  Survey { files, gaps: @gaps.map((folder, obstacle) => Gap { folder, obstacle }) }
}

// Lists each folder again if it has changed, since a file that was being saved may have been away.
// Returns those folders, and any new ones that were in them.
fn Surveyor.list_changed_folders(edit self) -> Set<Text> {
  changed = replace(edit @listed, []).filter_map(((folder, then)) => {
    now = try (metadata_at(folder, follow: false) catch _ { none })
    has_changed = now.changed != then or is_recent(then, @start)
    if now.kind is :folder and has_changed { Entry(folder, now) } else { none }
  })

  if not changed.is_empty() { _ = tasks.sleep(save_time) }
  for folder in changed { @walk(@list(folder)) }
  Set.of(changed.map(folder => folder.path) + @listed.map(((folder, _)) => folder))
}

// Whether a change at this time may be part of a save that's under way at `start`, or may have the
// same time as a later one. A disk that keeps no fractions may count in steps of two seconds.
fn is_recent(change: FileTime, start: Moment) -> Bool {
  change.moment() >= start - if change.subsecond_nanos == 0 { 2s } else { save_time }
}

// Visits the entries from last to first, each with all that's below it. std's walks won't do, since
// they pass over a folder that has gone without a word.
fn Surveyor.walk(edit self, take waiting: List<Entry>) {
  while waiting.pop() is some(entry) {
    match entry.kind {
      :folder if entry.is_mount and @skipped_mounts.has(entry.path) => {}
      :folder if entry.is_mount and has_no_storage(entry.path) =>
        @skipped_mounts[entry.path] = entry.identity
      :folder => if @try_to_enter(entry.path, entry.identity) { waiting.append(@list(entry)) }
      :file => @census.add_file(entry.path, entry.identity, entry.saved)
      :link => _ = @links.add(entry.path)
      :pipe | :socket | :char_device | :block_device | :unknown => {}
    }
  }
}

// Returns what's in a folder, last name first. Whatever can't be read becomes a gap.
fn Surveyor.list(edit self, folder: Entry) -> List<Entry> {
  @try_to_list(folder) catch e {
    if e.reason is :missing | :not_folder {
      @note_moved(folder.path)
    } else {
      @note_gap(folder.path, :failed(e.reason))
    }

    []
  }
}

fn Surveyor.try_to_list(edit self, folder: Entry) -> List<Entry> {
  opened = open_folder(folder.path)
  current = file_details.metadata_of(opened)
  if identity_of(current) != folder.identity {
    // A link or another folder has taken its name, or else opening it has mounted a disk there.
    if metadata_at(folder.path, follow: false)?.kind != :folder { fail opened.error("", :missing) }
    if current.device == folder.identity.device { @note_moved(folder.path) }
  }

  @listed.push((folder.path, current.changed))

  var entries = List<Entry>()
  for each in reverse sorted_names_in(opened) {
    name = system.decode_file_name(each.name)
    path = joined(folder.path, name)
    found = file_details.metadata_in(opened, name) catch e {
      @note_gap(if each.kind is :folder { path } else { folder.path }, :failed(e.reason))
      continue
    }

    if each.kind is :folder and found?.kind != :folder { @note_moved(path) }
    metadata = found else continue
    entries.push(Entry(path, metadata, is_mount: metadata.device != current.device))
  }

  entries
}

// `read_folder` would open the folder a second time.
fn sorted_names_in(folder: io.Folder) -> List<unix.Entry> {
  var all = List<unix.Entry>()
  loop {
    match FileInfo.read_names(folder.handle, start: false) {
      :ok([]) => return all.sorted_by(each => each.name[..])
      :ok(batch) => all.extend(batch)
      :failed(reason) => fail folder.error("", reason)
    }
  }
}

// If it went with a folder above it, that one is reported, and not each of those inside it.
fn Surveyor.note_moved(edit self, folder: Str) {
  var highest = folder
  while highest != "/" and is_folder_missing(highest) { highest = parent(highest) }
  @note_gap(highest, :moved)
}

fn Surveyor.was_entered(self, folder: Str, identity: Identity) -> Bool {
  @entered.get(identity) is some(paths) and paths.any(path => path == folder)
}

// Returns false if the folder has been entered already, or is a gap because the walk might not end.
fn Surveyor.try_to_enter(edit self, folder: Str, identity: Identity) -> Bool {
  if @was_entered(folder, identity) { return false }

  edit paths = @entered.get_or_insert(identity, [])
  if paths.first_where(path => folder.starts_with("{path.trim_suffix("/")}/")) is some(above) {
    @gaps[folder] = :loop_to(above)
    return false
  }

  paths.push(folder)
  true
}

// A link to a file is another name for it. A link to a folder is never entered, since one stray
// link to / would bring in the whole machine. Returns false if it leads nowhere.
fn Surveyor.try_to_follow(edit self, link: Str) -> Bool {
  found = file_details.metadata(on_disk(link), follow: true) catch e {
    @note_gap(link, :failed(e.reason))  // It may hide a folder.
    return true
  }

  target = found else return false
  (identity, saved) = (identity_of(target), target.modified.moment())
  match (target.kind, Disk.real_path(on_disk(link))) {
    (:file, :ok(file)) => @census.add_link(link, file, identity, saved)
    (:file, :failed(:missing)) => return false
    (:file, :failed(_)) => @census.add_link(link, link, identity, saved)
    (:folder, :ok(folder)) if @was_entered(folder, identity) => {}
    (:folder, :ok(folder)) => @note_gap(link, :link_to(folder))
    (:folder, :failed(reason)) => @note_gap(link, :failed(reason))
    else => {}
  }

  true
}

// It may have led to a folder. But browsers and editors leave such links as locks, in hidden
// places.
fn Surveyor.note_dangling(edit self, link: Str) {
  if names.is_hidden(link) { return }
  obstacle = dangling(on_disk(link)) catch e { Obstacle.failed(e.reason) }
  if obstacle is some(known) { @note_gap(link, known) }
}

// Returns none if there's no link there.
fn dangling(link: Path) -> Obstacle? {
  if file_details.metadata(link, follow: false)?.kind != :link { return none }
  :dangling(system.decode_file_name(file_details.link_target(link)))
}

fn Surveyor.note_gap(edit self, folder: Str, obstacle: Obstacle) { @gaps[folder] = obstacle }

// Returns what a name that the survey found leads to now, or none if there's nothing there.
fn metadata_at(name: Str, follow: Bool = true) -> Metadata? {
  file_details.metadata(on_disk(name), follow) catch e {
    if e.reason is :invalid and name.size > safe_path_bytes {
      // This can't follow a link.
      file_details.metadata_in(open_folder(parent(name)), name.cut_last('/').1 else name)
    } else {
      fail e
    }
  }
}

// A name that can't be checked, for whatever reason, isn't known to be there.
pub fn file_at(name: Str) -> Metadata? {
  metadata = try (metadata_at(name) catch _ { none })
  if metadata.kind is :file { metadata } else { none }
}

// Whether the folder that a name was in has gone.
pub fn is_folder_missing(name: Str) -> Bool {
  (metadata_at(parent(name), follow: false)?.kind != :folder) catch _ { false }
}

// Reaches a folder whose path is too long for Linux a piece at a time.
fn open_folder(path: Str) -> io.Folder {
  var done = first_piece(path).size
  var folder = io.Folder.open_to_read(on_disk(path[..done]))
  while done < path.size {
    piece = first_piece(path[done + 1..])
    folder = folder.subfolder(piece)
    done += 1 + piece.size
  }

  folder
}

fn first_piece(path: Str) -> Str {
  if path.size <= safe_path_bytes { path } else { parent(path.first_bytes(safe_path_bytes)) }
}

// Turns a name that the survey found back into a path. Her links may lead anywhere.
fn on_disk(name: Str) -> Path { system.any_path(name) }

fn has_no_storage(folder: Str) -> Bool {
  FileInfo.disk_space(on_disk(folder)) is :ok(space) and space.total == 0
}

fn joined(folder: Str, name: Str) -> Text { "{folder.trim_suffix("/")}/{name}" }

fn parent(path: Str) -> Str {
  (folder, _) = path.cut_last('/')
  if folder.is_empty() { "/" } else { folder }
}
