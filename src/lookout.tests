import file_details
import io
import system { FakeDisk }
import ./survey

with Fs, Disk, FileInfo, FileControl = FakeDisk.new()

// Surveys home/a, home/b and home/c/d, where home/.a and home/z are more names for home/a.
fn surveyed() -> List<File> {
  for path in ["home/a", "home/b", "home/c/d"] { Fs.files[path] = [] }
  file_details.make_hard_link("home/a", "home/.a")
  file_details.make_symlink("a", "home/z")

  var surveyor = survey.Surveyor()
  surveyor.search("home")
  surveyor.finish().files.sorted_by(file => file.names[0][..])
}

fn Lookout.listing(edit self, files: [File], count: Size = 5) -> List<Text> {
  leaders = @leaders(files, [0, 1, 2], count)
  leaders.map(leader => leader.names.join("=").replace("/here/home/", ""))
}

test "the next file takes the place of one that has gone, until it's back" {
  files = surveyed()
  var lookout = Lookout()
  io.rename("home/b", "elsewhere")
  expect lookout.listing(files, 2) == ["a=z=.a", "c/d"]
  expect lookout.missing == Set.of([1])

  io.rename("elsewhere", "home/b")
  expect lookout.listing(files, 2) == ["a=z=.a", "b"]
  expect lookout.missing.is_empty()
}

test "a file is listed under the names that it still has" {
  files = surveyed()
  io.remove("home/a")
  var lookout = Lookout()
  expect lookout.listing(files) == [".a", "b", "c/d"]

  io.save("home/a", "new scores")
  expect lookout.listing(files) == ["a=z", "b", "c/d"]
}

test "a file that an editor saved again is still there" {
  files = surveyed()
  io.save("home/b", "new scores")
  var lookout = Lookout()
  expect lookout.listing(files) == ["a=z=.a", "b", "c/d"]
}

test "a file that has become a folder, or can't be reached, is left out" {
  files = surveyed()
  io.remove("home/b")
  io.make_folders("home/b")
  file_details.chmod("home/c", 0)
  var lookout = Lookout()
  expect lookout.listing(files) == ["a=z=.a"]
}

test "two files that have become one are listed once" {
  files = surveyed()
  io.remove("home/c/d")
  file_details.make_hard_link("home/b", "home/c/d")
  var lookout = Lookout()
  expect lookout.listing(files) == ["a=z=.a", "b"]
}

test "at any length of path, a file that the survey found is there until it's changed" {
  // A byte that isn't UTF-8 takes more room in a name than it does on the disk.
  step = system.decode_file_name(List.filled(199, each(u8('d'), 0xff)))
  name = "n".repeat(each(1, 83, 84, 85, 255))
  is_link = each(false, true)

  Fs.files["target"] = []
  io.make_folders("home")
  if is_link {
    file_details.make_symlink("/here/target", "home/{name}")
  } else {
    io.save("home/{name}", "")
  }

  // Each step adds 200 bytes, so 20 of them and a name of 83 make 4,094, a FakeDisk's limit.
  for _ in 0..each(0..22) {
    io.make_folders("outer")
    io.rename("home", "outer/{step}")
    io.rename("outer", "home")
  }

  var surveyor = survey.Surveyor(), lookout = Lookout()
  surveyor.search("home")
  found = surveyor.finish()
  if found.gaps is [gap] {
    expect is_link and system.raw_name_bytes(gap.folder).size > 4094
  } else {
    expect found.files.size == 1 and lookout.check(found.files, 0) is not none
  }
}
