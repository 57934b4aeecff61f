// Walks her folders, and notes each file once and each folder that couldn't be searched.
import file_details
import file_trees { WalkAction, WalkEntry }
import io
import system { Disk, FsError }
import unix { Metadata }

// What all the names of one file have in common.
pub data Identity { device: Int, inode: Int }

pub fn identity_of(metadata: Metadata) -> Identity {
  Identity { device: metadata.device, inode: metadata.inode }
}

// Each name is an absolute path, as `system.decode_file_name` spells it.
pub data File { identity: Identity, names: List<Text>, saved: Moment }

// Why a folder, or part of one, wasn't searched.
pub type Obstacle = failed(FsError)

pub data Gap { folder: Text, obstacle: Obstacle }

pub data Survey { files: List<File>, gaps: List<Gap> }

pub type Surveyor {
  files: Map<Identity, File> = Map(),
  gaps: Map<Text, Obstacle> = Map(),
  // The folders that were entered, so that overlapping roots and bind mounts are walked once.
  entered: Set<Identity> = Set(),
}

pub fn Surveyor.new() -> Surveyor { Surveyor {} }

// Adds all that's below `root`. Whatever can't be read becomes a gap.
pub fn Surveyor.search(edit self, root: Path) {
  top = match Disk.real_path(root) {
    :ok(path) => path
    :failed(reason) => return @note_gap(root.display(), :failed(reason))
  }

  {
    folder = io.Folder.open_to_read(root)
    if not @entered.add(identity_of(file_details.metadata_of(folder))) { return }
    file_trees.walk_in(folder, entry => @visit(top, entry))
  } catch e {
    @note_gap(top, :failed(e.reason))
  }
}

// Returns the files newest first, since a recent file is the likelier one to be wanted.
pub fn Surveyor.finish(self) -> Survey {
  var files = @files.values()
  files.sort_by_int(file => -file.saved.ms())
  Survey { files, gaps: @gaps.map((folder, obstacle) => Gap { folder, obstacle }) }
}

fn Surveyor.visit(edit self, top: Str, entry: WalkEntry) -> WalkAction {
  path = joined(top, system.decode_file_name(entry.relative_path))
  match entry.event {
    :found(_) => return @examine(path, entry)
    :failed(reason) => @note_gap(path, :failed(reason))
    :leaving(_) => {}
  }

  :skip
}

fn Surveyor.examine(edit self, path: Str, entry: WalkEntry) -> WalkAction {
  found = file_trees.metadata_of(entry) catch e {
    @note_gap(parent(path), :failed(e.reason))
    return :skip
  }

  metadata = found else return :skip  // It was removed just now.
  if metadata.kind is :folder and @entered.add(identity_of(metadata)) { return :enter }
  if metadata.kind is :file { @add_name(path, metadata) }
  :skip
}

fn Surveyor.add_name(edit self, path: Str, metadata: Metadata) {
  identity = identity_of(metadata)
  saved = metadata.modified.moment()
  @files.get_or_insert(identity, File { identity, names: [], saved }).names.push(path)
}

fn Surveyor.note_gap(edit self, folder: Str, obstacle: Obstacle) { @gaps[folder] = obstacle }

fn joined(folder: Str, below: Str) -> Text {
  if below.is_empty() { folder } else { "{folder.trim_suffix("/")}/{below}" }
}

fn parent(path: Str) -> Str {
  (folder, _) = path.cut_last('/')
  if folder.is_empty() { "/" } else { folder }
}
