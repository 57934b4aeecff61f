// Checks that files are still on the disk. Only this module can make a Sighting, and a file can't
// be shown or offered without one.
//
// A file is known by its number in the survey. Two numbers can become one file afterwards, as when
// a tool that merges duplicates links them, and they're then twins. Twins are told in two ways:
//
// - A list goes by Identity. Its files are all looked at just then, so the inode is enough, and
//   even a file that's written to between two of those looks is listed once. See `leaders` and
//   `current_identities`.
// - An offer or a no goes by Stamp, since it lasts from turn to turn. Its file may go meanwhile,
//   and a new file that's given the inode mustn't inherit the no. So each file that's offered or
//   turned down is `tracked`, with the stamp that it last had. See `first_untracked` for offers,
//   `look_for_linked` for the ranking, and `look_for_twins` for `none`.
import ./census { File }
import ./disk { Identity }
import ./names

// A file as it is now, with the names that still lead to it. The first is the one to show.
pub type Sighting {
  pub readonly file: Int,
  pub readonly identity: Identity,
  pub readonly names: List<Text>,
  pub readonly saved: Moment,
} where not names.is_empty()

// Tells a file from the others, even after it has gone and its inode has been given to a new one.
data Stamp { identity: Identity, saved: Moment }

fn Sighting.stamp(self) -> Stamp { Stamp { identity: @identity, saved: @saved } }

// `missing` has the files that weren't there at the latest look. They're looked for again each
// time, since a memory stick can be put back.
pub type Lookout {
  pub readonly missing: Set<Int> = Set(),
  // The files that she has been offered or has turned down, each as it was when it was last seen.
  tracked: Map<Int, Stamp> = Map(),
}

pub fn Lookout.new() -> Lookout { Lookout {} }

// If she has chosen the file by a name, that name comes first.
pub fn Lookout.check(edit self, files: [File], file: Int, chosen_name: Str? = none) -> Sighting? {
  // The answer comes from the disk, and never from an earlier look.
  claim last look_for(number, _) returned seen and number == file and identical(seen, result)
  claim @missing.has(file) == (result is none)
  claim if result is some(sighting) { sighting.file == file }

  sighting = look_for(file, files[file], chosen_name)
  if sighting is none { _ = @missing.add(file) } else { _ = @missing.swap_remove(file) }
  sighting
}

pub fn Lookout.look_for_missing(edit self, files: [File]) {
  @missing.retain(file => look_for(file, files[file]) is none)
}

// Returns the first `count` files in `order` that are still there, apart from those in `except`.
// Two that have become one since the survey are listed once.
pub fn Lookout.leaders(
  edit self,
  files: [File],
  order: [Int],
  count: Size,
  except: Set<Identity> = Set(),
) -> List<Sighting> {
  // No file is listed twice.
  claim every a in 0..result.size {
    not except.has(result[a].identity)
      and every b in 0..a { result[a].identity != result[b].identity }
  }

  // Each was looked for during this call.
  claim every leader in result {
    any look_for(_, _) returned seen { identical(seen, some(leader)) }
  }

  // The list is only short if each file has gone, or is in it or in `except` under some name.
  claim result.size <= count
  claim result.size == count or every file in order {
    any look_for(number, _) returned seen {
      number == file
        and if seen is some(sighting) {
          except.has(sighting.identity)
            or any leader in result { leader.identity == sighting.identity }
        }
    }
  }

  var leaders = List<Sighting>(), seen = copy except
  for at, file in order {
    invariant every identity in seen {
      except.has(identity) or any leader in leaders { leader.identity == identity }
    }

    invariant every done in order[..at] {
      any look_for(number, _) returned found {
        number == done and if found is some(sighting) { seen.has(sighting.identity) }
      }
    }

    invariant seen.has_all(except)
    invariant every a in 0..leaders.size {
      seen.has(leaders[a].identity)
        and not except.has(leaders[a].identity)
        and every b in 0..a { leaders[a].identity != leaders[b].identity }
    }

    if leaders.size == count { break }
    sighting = @check(files, file) else continue
    if seen.add(sighting.identity) { leaders.push(sighting) }
  }

  leaders
}

// Returns what these files are now. An earlier sighting won't do, since a file may have been linked
// or saved again, and an inode that has been freed is soon given to another file.
pub fn Lookout.current_identities(edit self, files: [File], numbers: [Int]) -> Set<Identity> {
  claim every file in numbers {
    any look_for(number, _) returned seen {
      number == file and if seen is some(sighting) { result.has(sighting.identity) }
    }
  }

  var identities = Set<Identity>()
  for file in numbers {
    if @check(files, file) is some(sighting) { _ = identities.add(sighting.identity) }
  }

  identities
}

pub fn Lookout.track(edit self, sighting: Sighting) {
  _ = @tracked.get_or_insert(sighting.file, sighting.stamp())
}

// Brings the stamps up to date. A file that has gone keeps its last one.
fn Lookout.look_at_tracked(edit self, files: [File]) {
  for file in @tracked.keys() {
    if @check(files, file) is some(sighting) { @tracked[file] = sighting.stamp() }
  }
}

// Returns the first file in `order` that's still there, and isn't a tracked one under any name. It
// goes by the stamps that `look_for_linked` found for this list.
pub fn Lookout.first_untracked(edit self, files: [File], order: [Int]) -> Sighting? {
  claim if result is some(sighting) {
    last Lookout.check(_, _, checked) returned some(seen)
      and checked == sighting.file
      and identical(seen, sighting)
  }

  stamps = Set.of(@tracked.values())
  for file in order {
    if @tracked.has(file) { continue }
    sighting = @check(files, file) else continue
    if not stamps.has(sighting.stamp()) { return sighting }
  }

  none
}

// Returns the twins of the `turned_down`, which are tracked, unless they have a no of their own. It
// only looks until it has passed `count` others in `order`, since no more than that will be listed.
pub fn Lookout.look_for_linked(
  edit self,
  files: [File],
  turned_down: Set<Int>,
  order: [Int],
  count: Int,
) -> Set<Int> {
  @look_at_tracked(files)
  stamps = Set.of(turned_down.map(file => @tracked[file]))
  var linked = Set<Int>(), others = Set<Identity>()
  for file in order {
    if stamps.is_empty() or others.size == count { break }
    sighting = @check(files, file) else continue
    if stamps.has(sighting.stamp()) and not turned_down.has(file) {
      _ = linked.add(file)
    } else {
      _ = others.add(sighting.identity)
    }
  }

  linked
}

// Whether two tracked files were one when they were last seen.
pub spec fn Lookout.are_one(self, a: Int, b: Int) -> Bool {
  @tracked.has(a) and @tracked.get(a) == @tracked.get(b)
}

// Tracks the `listed` files. For each, it returns the tracked files that are now one with it,
// including itself.
pub fn Lookout.look_for_twins(edit self, files: [File], listed: [Sighting]) -> List<Set<Int>> {
  claim result.size == listed.size
  claim every at, twins in result {
    twins.has(listed[at].file)
      and every other: Int { twins.has(other) == @are_one(listed[at].file, other) }
  }

  for sighting in listed { @track(sighting) }
  @look_at_tracked(files)
  listed.map(sighting => @with_same_stamp(sighting.file))
}

fn Lookout.with_same_stamp(self, file: Int) -> Set<Int> {
  claim result.has(file) and every other: Int { result.has(other) == @are_one(file, other) }

  stamp = @tracked[file]
  var twins = Set<Int>()
  for other, its in @tracked {
    invariant every done: Int {
      twins.has(done) == (not _rest.has(done) and @are_one(file, done))
    }

    if its == stamp { _ = twins.add(other) }
  }

  twins
}

fn look_for(number: Int, file: File, chosen_name: Str? = none) -> Sighting? {
  var present = file.names.filter_map(name => (name, try disk.file_at(name)))

  // Many editors save by putting a new file under the old name, and to her that's the same file.
  // So if its names have parted, it goes with the one that she sees.
  present.sort_by(((name, _)) => (chosen_name != name[..], names.is_hidden(name)))
  (_, current) = try present.first()

  kept =
    present.filter(((_, metadata)) => metadata.is_same_file(current)).map(((name, _)) => "{name}")
  Sighting {
    file: number,
    identity: disk.identity_of(current),
    names: kept,
    saved: current.modified.moment(),
  }
}
