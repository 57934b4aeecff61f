// Looks at the disk, by the names that the survey found. Only this module turns a name into a path.
import file_details
import io
import system { Disk }
import tasks
import unix { FileInfo, Metadata }

// Linux refuses a path of 4,096 bytes.
const safe_path_bytes = 4000

// While an editor saves, the file may be away or have a spare copy. A pause this long lets it
// finish.
pub const save_time = 50ms

pub fn let_saves_finish() { _ = tasks.sleep(save_time) }

// What all the names of one file have in common.
pub data Identity { device: Int, inode: Int }

pub fn identity_of(metadata: Metadata) -> Identity {
  Identity { device: metadata.device, inode: metadata.inode }
}

// Files on two disks can have the same inode, and mustn't be taken for one.
pub proof fn identity_tells_files_apart(a: Metadata, b: Metadata) {
  claim (identity_of(a) == identity_of(b)) == a.is_same_file(b)
}

// `read_folder` would open the folder a second time.
pub fn sorted_names_in(folder: io.Folder) -> List<unix.Entry> {
  var all = List<unix.Entry>()
  loop {
    match FileInfo.read_names(folder.handle, start: false) {
      :ok([]) => return all.sorted_by(each => each.name[..])
      :ok(batch) => all.extend(batch)
      :failed(reason) => fail folder.error("", reason)
    }
  }
}

// Returns what a name that the survey found leads to now, or none if there's nothing there.
pub fn metadata_at(name: Str, follow: Bool = true) -> Metadata? {
  file_details.metadata(on_disk(name), follow) catch e {
    if e.reason is :invalid and name.size > safe_path_bytes {
      // This can't follow a link.
      file_details.metadata_in(open_folder(parent(name)), name.cut_last('/').1 else name)
    } else {
      fail e
    }
  }
}

// A name that can't be checked, for whatever reason, isn't known to be there.
pub fn file_at(name: Str) -> Metadata? {
  metadata = try (metadata_at(name) catch _ { none })
  if metadata.kind is :file { metadata } else { none }
}

// Whether the folder that a name was in has gone.
pub fn is_folder_missing(name: Str) -> Bool {
  (metadata_at(parent(name), follow: false)?.kind != :folder) catch _ { false }
}

// Returns what a link leads to, or none if it leads nowhere. It fails if its own path is too long.
pub fn follow_link(link: Str) -> Metadata? { file_details.metadata(on_disk(link), follow: true) }

pub fn real_path(name: Str) -> Disk.real_path { Disk.real_path(on_disk(name)) }

// Returns a link's target as the link spells it, or none if there's no link there.
pub fn link_target(link: Path) -> Text? {
  if file_details.metadata(link, follow: false)?.kind != :link { return none }
  system.decode_file_name(file_details.link_target(link))
}

pub fn link_target_at(name: Str) -> Text? { link_target(on_disk(name)) }

// Reaches a folder whose path is too long for Linux a piece at a time.
pub fn open_folder(path: Str) -> io.Folder {
  var done = first_piece(path).size
  var folder = io.Folder.open_to_read(on_disk(path[..done]))
  while done < path.size {
    piece = first_piece(path[done + 1..])
    folder = folder.subfolder(piece)
    done += 1 + piece.size
  }

  folder
}

fn first_piece(path: Str) -> Str {
  if path.size <= safe_path_bytes { path } else { parent(path.first_bytes(safe_path_bytes)) }
}

// Turns a name that the survey found back into a path. Her links may lead anywhere.
fn on_disk(name: Str) -> Path { system.any_path(name) }

pub fn has_no_storage(folder: Str) -> Bool {
  FileInfo.disk_space(on_disk(folder)) is :ok(space) and space.total == 0
}

pub fn joined(folder: Str, name: Str) -> Text { "{folder.trim_suffix("/")}/{name}" }

pub fn parent(path: Str) -> Str {
  (folder, _) = path.cut_last('/')
  if folder.is_empty() { "/" } else { folder }
}
