// Walks her folders, and notes each file once and each folder that couldn't be searched.
import file_details
import io
import system { Disk, FileKind, FileTime, FsError }
import unix { Metadata }
import ./census { Census, File }
import ./disk { Identity, identity_of, parent }
import ./names

// Why a folder, or part of one, wasn't searched.
pub type Obstacle =
  | failed(FsError)
  | link_to(Text)   // It's a link to this folder, which is outside all the roots.
  | dangling(Text)  // It's a link with this target, which isn't there.
  | no_storage      // It's a mount such as /proc, where nothing can be saved.
  | loop_to(Text)   // It seems to be this folder, which it's inside.
  | moved           // It had gone when its turn came.

pub data Gap { folder: Text, obstacle: Obstacle }

pub data Survey { files: List<File>, gaps: List<Gap> }

// A name that waits for its turn, and what it was when its folder was listed.
data Entry { path: Text, kind: FileKind, identity: Identity, saved: Moment, is_mount: Bool }

fn Entry.new(take path: Text, metadata: Metadata, is_mount: Bool = false) -> Entry {
  saved = metadata.modified.moment()
  Entry { path, kind: metadata.kind, identity: identity_of(metadata), saved, is_mount }
}

pub type Surveyor {
  start: Moment,
  census: Census = Census(),
  gaps: Map<Text, Obstacle> = Map(),
  // The paths by which each folder was entered. Overlapping roots are walked once, but a bind mount
  // is walked as well as its source, since different disks may be mounted below the two.
  entered: Map<Identity, List<Text>> = Map(),
  // Each folder that was listed, and when it had last changed.
  listed: List<(Text, FileTime)> = [],
  // Symbolic links, and mounts with no storage, wait for the end, when it's known which folders
  // were searched anyway.
  links: Set<Text> = Set(),
  skipped_mounts: Map<Text, Identity> = Map(),
}

pub fn Surveyor.new() -> Surveyor { Surveyor { start: Clock.now() } }

// Adds all that's below `root`. Whatever can't be read becomes a gap.
pub fn Surveyor.search(edit self, root: Path) {
  top = match Disk.real_path(root) {
    :ok(path) => path
    :failed(reason) => {
      if reason is :missing | :not_folder
          and (disk.link_target(root) catch _ { none }) is some(target) {
        return @note_gap(root.display(), :dangling(target))
      }

      return @note_gap(root.display(), :failed(reason))
    }
  }

  metadata = file_details.metadata_of(io.Folder.open_to_read(root)) catch e {
    return @note_gap(top, :failed(e.reason))
  }

  @walk([Entry(top, metadata)])
}

// Goes back over whatever may have changed during the walk. Returns the files newest first, since a
// recent file is the likelier one to be wanted.
pub fn Surveyor.finish(take self) -> Survey {
  changed = @list_changed_folders()
  @report_skipped_mounts()
  dead_ends = @follow_links()

  // A link may lead nowhere just because its file is being saved, and a changed folder may hold a
  // spare copy. One pause serves the second looks at both.
  if not dead_ends.is_empty() or not changed.is_empty() { disk.let_saves_finish() }
  @retry_or_report(dead_ends)
  var files = (take @census).files(name => changed.has(parent(name)))

  files.sort_by_int(file => -file.saved.ms())
  Survey { files, gaps: @gaps.map((folder, obstacle) => Gap { folder, obstacle }) }
}

// Lists each folder again if it has changed, since a file that was being saved may have been away.
// Returns those folders, and any new ones that were in them.
fn Surveyor.list_changed_folders(edit self) -> Set<Text> {
  changed = replace(edit @listed, []).filter_map(((folder, then)) => {
    now = try (disk.metadata_at(folder, follow: false) catch _ { none })
    has_changed = now.changed != then or is_recent(then, @start)
    if now.kind is :folder and has_changed { Entry(folder, now) } else { none }
  })

  if not changed.is_empty() { disk.let_saves_finish() }
  for folder in changed { @walk(@list(folder)) }
  Set.of(changed.map(folder => folder.path) + @listed.map(((folder, _)) => folder))
}

// Whether a change at this time may be part of a save that's under way at `start`, or may have the
// same time as a later one. A disk that keeps no fractions may count in steps of two seconds.
fn is_recent(change: FileTime, start: Moment) -> Bool {
  change.moment() >= start - if change.subsecond_nanos == 0 { 2s } else { disk.save_time }
}

fn Surveyor.report_skipped_mounts(edit self) {
  for folder, identity in replace(edit @skipped_mounts, Map()) {
    if not @was_entered(folder, identity) { @note_gap(folder, :no_storage) }
  }
}

// Returns the links that lead nowhere.
fn Surveyor.follow_links(edit self) -> List<Text> {
  var links = replace(edit @links, Set()).keys()
  links.retain(link => @follow(link) is :leads_nowhere)
  links
}

fn Surveyor.retry_or_report(edit self, dead_ends: [Text]) {
  for link in dead_ends {
    if @follow(link) is :leads_nowhere { @note_dangling(link) }
  }
}

// Visits the entries from last to first, each with all that's below it. std's walks won't do, since
// they pass over a folder that has gone without a word.
fn Surveyor.walk(edit self, take waiting: List<Entry>) {
  while waiting.pop() is some(entry) {
    match entry.kind {
      :folder if entry.is_mount and @skipped_mounts.has(entry.path) => {}
      :folder if entry.is_mount and disk.has_no_storage(entry.path) =>
        @skipped_mounts[entry.path] = entry.identity
      :folder => if @try_to_enter(entry.path, entry.identity) { waiting.append(@list(entry)) }
      :file => @census.add_file(entry.path, entry.identity, entry.saved)
      :link => _ = @links.add(entry.path)
      :pipe | :socket | :char_device | :block_device | :unknown => {}
    }
  }
}

// Returns what's in a folder, last name first. Whatever can't be read becomes a gap.
fn Surveyor.list(edit self, folder: Entry) -> List<Entry> {
  @try_to_list(folder) catch e {
    if e.reason is :missing | :not_folder {
      @note_moved(folder.path)
    } else {
      @note_gap(folder.path, :failed(e.reason))
    }

    []
  }
}

fn Surveyor.try_to_list(edit self, folder: Entry) -> List<Entry> {
  opened = disk.open_folder(folder.path)
  current = file_details.metadata_of(opened)
  if identity_of(current) != folder.identity {
    // A link or another folder has taken its name, or else opening it has mounted a disk there.
    if disk.metadata_at(folder.path, follow: false)?.kind != :folder {
      fail opened.error("", :missing)
    }

    if current.device == folder.identity.device { @note_moved(folder.path) }
  }

  @listed.push((folder.path, current.changed))

  var entries = List<Entry>()
  for each in reverse disk.sorted_names_in(opened) {
    name = system.decode_file_name(each.name)
    path = disk.joined(folder.path, name)
    found = file_details.metadata_in(opened, name) catch e {
      @note_gap(if each.kind is :folder { path } else { folder.path }, :failed(e.reason))
      continue
    }

    if each.kind is :folder and found?.kind != :folder { @note_moved(path) }
    metadata = found else continue
    entries.push(Entry(path, metadata, is_mount: metadata.device != current.device))
  }

  entries
}

// If it went with a folder above it, that one is reported, and not each of those inside it.
fn Surveyor.note_moved(edit self, folder: Str) {
  var highest = folder
  while highest != "/" and disk.is_folder_missing(highest) { highest = parent(highest) }
  @note_gap(highest, :moved)
}

fn Surveyor.was_entered(self, folder: Str, identity: Identity) -> Bool {
  @entered.get(identity) is some(paths) and paths.any(path => path == folder)
}

// Returns false if the folder has been entered already, or is a gap because the walk might not end.
fn Surveyor.try_to_enter(edit self, folder: Str, identity: Identity) -> Bool {
  if @was_entered(folder, identity) { return false }

  edit paths = @entered.get_or_insert(identity, [])
  if paths.first_where(path => folder.starts_with("{path.trim_suffix("/")}/")) is some(above) {
    @gaps[folder] = :loop_to(above)
    return false
  }

  paths.push(folder)
  true
}

// A link is `settled` once it's a name or a gap, or is known to need neither.
type LinkState = settled | leads_nowhere

// A link to a file is another name for it. A link to a folder is never entered, since one stray
// link to / would bring in the whole machine.
fn Surveyor.follow(edit self, link: Str) -> LinkState {
  found = disk.follow_link(link) catch e {
    @note_gap(link, :failed(e.reason))  // It may hide a folder.
    return :settled
  }

  target = found else return :leads_nowhere
  (identity, saved) = (identity_of(target), target.modified.moment())
  match (target.kind, disk.real_path(link)) {
    (:file, :ok(file)) => @census.add_link(link, file, identity, saved)
    (:file, :failed(:missing)) => return :leads_nowhere
    (:file, :failed(_)) => @census.add_link(link, link, identity, saved)
    (:folder, :ok(folder)) if @was_entered(folder, identity) => {}
    (:folder, :ok(folder)) => @note_gap(link, :link_to(folder))
    (:folder, :failed(reason)) => @note_gap(link, :failed(reason))
    else => {}
  }

  :settled
}

// It may have led to a folder. But browsers and editors leave such links as locks, in hidden
// places.
fn Surveyor.note_dangling(edit self, link: Str) {
  if names.is_hidden(link) { return }
  found = disk.link_target_at(link) catch e { return @note_gap(link, :failed(e.reason)) }
  if found is some(target) { @note_gap(link, :dangling(target)) }
}

fn Surveyor.note_gap(edit self, folder: Str, obstacle: Obstacle) { @gaps[folder] = obstacle }
