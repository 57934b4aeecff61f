// Walks her folders, and notes each file once and each folder that couldn't be searched.
import file_details
import file_trees { WalkAction, WalkEntry }
import io
import system { Disk, FsError }
import unix { FileInfo, Metadata }
import ./names

// Linux refuses a path of 4,096 bytes.
const safe_path_bytes = 4000

// What all the names of one file have in common.
pub data Identity { device: Int, inode: Int }

pub fn identity_of(metadata: Metadata) -> Identity {
  Identity { device: metadata.device, inode: metadata.inode }
}

// Files on two disks can have the same inode, and mustn't be taken for one.
pub proof fn identity_tells_files_apart(a: Metadata, b: Metadata) {
  claim (identity_of(a) == identity_of(b)) == a.is_same_file(b)
}

// Each name is an absolute path, as `system.decode_file_name` spells it.
pub data File { names: List<Text>, saved: Moment }

pub fn File.visible_name(self) -> Str? { @names.first_where(name => not names.is_hidden(name)) }

// Why a folder, or part of one, wasn't searched.
pub type Obstacle =
  | failed(FsError)
  | link_to(Text)  // It's a link to this folder, which is outside all the roots.
  | no_storage     // It's a mount such as /proc, where nothing can be saved.
  | loop_to(Text)  // It seems to be this folder, which it's inside.

pub data Gap { folder: Text, obstacle: Obstacle }

pub data Survey { files: List<File>, gaps: List<Gap> }

pub type Surveyor {
  files: Map<Identity, File> = Map(),
  gaps: Map<Text, Obstacle> = Map(),
  // The paths by which each folder was entered. Overlapping roots are walked once, but a bind mount
  // is walked as well as its source, since different disks may be mounted below the two.
  entered: Map<Identity, List<Text>> = Map(),
  // Symbolic links, and mounts with no storage, wait for the end, when it's known which folders
  // were searched anyway.
  links: List<Text> = [],
  skipped_mounts: Map<Text, Identity> = Map(),
}

pub fn Surveyor.new() -> Surveyor { Surveyor {} }

// Adds all that's below `root`. Whatever can't be read becomes a gap.
pub fn Surveyor.search(edit self, root: Path) {
  top = match Disk.real_path(root) {
    :ok(path) => path
    :failed(reason) => return @note_gap(root.display(), :failed(reason))
  }

  {
    folder = io.Folder.open_to_read(root)
    identity = identity_of(file_details.metadata_of(folder))
    if not @try_to_enter(top, identity) { return }
    file_trees.walk_in(folder, entry => @visit(top, identity.device, entry))
  } catch e {
    @note_gap(top, :failed(e.reason))
  }
}

// Returns the files newest first, since a recent file is the likelier one to be wanted.
pub fn Surveyor.finish(take self) -> Survey {
  for folder, identity in replace(edit @skipped_mounts, Map()) {
    if not @was_entered(folder, identity) { @note_gap(folder, :no_storage) }
  }

  for link in replace(edit @links, []) { @follow(link) }

  var files = @files.values()
  files.sort_by_int(file => -file.saved.ms())
  Survey { files, gaps: @gaps.map((folder, obstacle) => Gap { folder, obstacle }) }
}

fn Surveyor.visit(edit self, top: Str, top_device: Int, entry: WalkEntry) -> WalkAction {
  path = joined(top, system.decode_file_name(entry.relative_path))
  match entry.event {
    :found(_) => return @examine(path, top_device, entry)
    :failed(reason) => @note_gap(path, :failed(reason))
    :leaving(_) => {}
  }

  :skip
}

fn Surveyor.examine(edit self, path: Str, top_device: Int, entry: WalkEntry) -> WalkAction {
  found = file_trees.metadata_of(entry) catch e {
    @note_gap(parent(path), :failed(e.reason))
    return :skip
  }

  metadata = found else return :skip  // It was removed just now.
  match metadata.kind {
    :folder if metadata.device != top_device and has_no_storage(path) =>
      @skipped_mounts[path] = identity_of(metadata)
    :folder => if @try_to_enter(path, identity_of(metadata)) { return :enter }
    :file => @add_name(path, metadata)
    :link => @links.push(path)
    :pipe | :socket | :char_device | :block_device | :unknown => {}
  }

  :skip
}

fn Surveyor.was_entered(self, folder: Str, identity: Identity) -> Bool {
  @entered.get(identity) is some(paths) and paths.any(path => path == folder)
}

// Returns false if the folder has been entered already, or is a gap because the walk might not end.
fn Surveyor.try_to_enter(edit self, folder: Str, identity: Identity) -> Bool {
  if @was_entered(folder, identity) { return false }

  edit paths = @entered.get_or_insert(identity, [])
  if paths.first_where(path => folder.starts_with("{path.trim_suffix("/")}/")) is some(above) {
    @gaps[folder] = :loop_to(above)
    return false
  }

  paths.push(folder)
  true
}

// A link to a file is another name for it. A link to a folder is never entered, since one stray
// link to / would bring in the whole machine.
fn Surveyor.follow(edit self, link: Str) {
  found = file_details.metadata(on_disk(link), follow: true) catch e {
    return @note_gap(link, :failed(e.reason))  // It may hide a folder.
  }

  target = found else return  // It leads nowhere.
  if target.kind is :file { @add_name(link, target) }
  if target.kind is not :folder { return }
  match Disk.real_path(on_disk(link)) {
    :ok(folder) if @was_entered(folder, identity_of(target)) => {}
    :ok(folder) => @note_gap(link, :link_to(folder))
    :failed(reason) => @note_gap(link, :failed(reason))
  }
}

fn Surveyor.add_name(edit self, path: Str, metadata: Metadata) {
  saved = metadata.modified.moment()
  @files.get_or_insert(identity_of(metadata), File { names: [], saved }).names.push(path)
}

fn Surveyor.note_gap(edit self, folder: Str, obstacle: Obstacle) { @gaps[folder] = obstacle }

// Returns what a name that the survey found leads to now, or none if there's nothing there.
pub fn metadata_at(name: Str) -> Metadata? {
  file_details.metadata(on_disk(name), follow: true) catch e {
    if e.reason is :invalid and name.size > safe_path_bytes {
      deep_metadata_at(name)
    } else {
      fail e
    }
  }
}

// Reaches a name that's too long for Linux, a folder at a time. This can't follow a link.
fn deep_metadata_at(name: Str) -> Metadata? {
  top = parent(name.first_bytes(safe_path_bytes))
  steps = name[top.size..].trim_prefix("/").split('/').list()
  var folder = io.Folder.open_to_read(on_disk(top))
  for step in steps[..steps.size - 1] { folder = folder.subfolder(step) }
  file_details.metadata_in(folder, steps[steps.size - 1])
}

// Turns a name that the survey found back into a path. Her links may lead anywhere.
fn on_disk(name: Str) -> Path { system.any_path(name) }

fn has_no_storage(folder: Str) -> Bool {
  FileInfo.disk_space(on_disk(folder)) is :ok(space) and space.total == 0
}

fn joined(folder: Str, below: Str) -> Text {
  if below.is_empty() { folder } else { "{folder.trim_suffix("/")}/{below}" }
}

fn parent(path: Str) -> Str {
  (folder, _) = path.cut_last('/')
  if folder.is_empty() { "/" } else { folder }
}
