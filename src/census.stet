// Works out which of the names that the survey found are one file.
//
// An identity only holds for a moment. Many editors save by putting a new file under the old name,
// and the inode that this frees is soon given to another file. So wherever the disk may have
// changed during the survey, names are only put together if they lead to one file now.
import ./disk { Identity }
import ./names

// Each name is an absolute path, as `system.decode_file_name` spells it.
//
// A file that `may_be_spare` went during the survey, as an editor's spare copy does. It's left out
// of her counts and questions for the whole run, but it's kept in case it was only away while it
// was being saved. Whether a file is there now is another matter, for `Lookout.missing`.
pub data File { names: List<Text>, saved: Moment, may_be_spare: Bool = false }

pub fn File.visible_name(self) -> Str? { @names.first_where(name => not names.is_hidden(name)) }

// How many files she's told that there are.
pub fn count(files: [File]) -> Int { files.count(file => not file.may_be_spare) }

// The same, among the files that have these numbers.
pub fn count_among(files: [File], numbers: Set<Int>) -> Int {
  numbers.count(number => not files[number].may_be_spare)
}

// Returns the name by which she knows each file, or none if she doesn't know of it. She doesn't
// know what programs saved in hidden places, unless that's all she's searching.
pub fn known_names(files: [File]) -> List<Str?> {
  any_visible = files.any(file => file.visible_name() is not none)
  files.map(file => {
    if file.may_be_spare { return none }
    if any_visible { file.visible_name() } else { file.names[0][..] }
  })
}

// What a name led to when it was found. If it `is_unsure`, that may be out of date.
data Look { identity: Identity, saved: Moment, is_unsure: Bool = false }

pub type Census {
  looks: Map<Text, Look> = Map(),
  // Each link that's another name for one in `looks`, with that one's position.
  aliases: List<(Text, Int)> = [],
  // A file that's outside the folders has its first link in `looks`. This gives the position.
  outsiders: Map<Text, Int> = Map(),
}

pub fn Census.new() -> Census { Census {} }

pub fn Census.add_file(edit self, take path: Text, identity: Identity, saved: Moment) {
  @looks.put(path, Look { identity, saved })
}

// A link goes with its target's real path, which stays the same however often the file is saved.
// The files have to be added first.
pub fn Census.add_link(edit self, link: Str, target: Str, identity: Identity, saved: Moment) {
  if @looks.has(link) { return }  // It was a file at one look, and a link at another.
  if (@looks.position(target) else @outsiders.get(target)) is some(position) {
    @aliases.push((link, position))
  } else {
    @outsiders[target] = @looks.size
    @looks[link] = Look { identity, saved, is_unsure: true }
  }
}

// Returns the files in the order in which they were found. `has_changed` says whether a name's
// folder may have changed during the survey.
pub fn Census.files(take self, has_changed: fn(Str) -> Bool) -> List<File> {
  var tally = Tally {}, numbers = List<Int>()
  for (name, look) in take (take @looks).into_list() {
    is_unsure = look.is_unsure or has_changed(name)
    numbers.push(tally.add(name, Look { ..look, is_unsure }))
  }

  for (link, position) in take @aliases { tally.files[numbers[position]].names.push(link) }
  tally.finish()
}

type Tally {
  files: List<File> = [],
  owners: Map<Identity, Int> = Map(),
  // What the names that were looked at again led to. An earlier look may have seen another file
  // with one of these.
  recent: Set<Identity> = Set(),
  // The numbers of the files that weren't there when they were looked at again.
  absent: List<Int> = [],
}

// Returns the number of the name's file.
fn Tally.add(edit self, take name: Text, first: Look) -> Int {
  var look = first
  if look.is_unsure or @recent.has(look.identity) {
    look = look_at(name) else {
      // If its whole folder has gone, it's no spare copy, and she has to hear that it's left out.
      if not disk.is_folder_missing(name) { @absent.push(@files.size) }
      @files.push(File { names: [name], saved: first.saved })
      return @files.size - 1
    }

    _ = @recent.add(look.identity)
    @check_owner(look.identity)
  }

  number = @owners.get_or_insert(look.identity, @files.size)
  if number == @files.size { @files.push(File { names: [], saved: look.saved }) }
  @files[number].names.push(name)
  number
}

// Forgets which file had this identity, unless it still does.
fn Tally.check_owner(edit self, identity: Identity) {
  number = @owners.get(identity) else return
  owner = @files[number]
  if owner.names.any(name => look_at(name)?.identity == identity) { return }
  if owner.names.all(name => look_at(name) is none) { @absent.push(number) }
  @owners.swap_remove(identity)
}

// Takes a last look for each absent file, since an editor may only have had it away.
fn Tally.finish(take self) -> List<File> {
  if not @absent.is_empty() { disk.let_saves_finish() }
  for number in @absent.sorted() {
    edit file = @files[number]
    file.may_be_spare = disk.file_at(file.names[0]) is none
  }

  take @files
}

fn look_at(name: Str) -> Look? {
  metadata = try disk.file_at(name)
  Look { identity: disk.identity_of(metadata), saved: metadata.modified.moment() }
}
