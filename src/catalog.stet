// Works out, for each file, the right answer to each question. Files and clues are numbered from 0.
import time { Date }
import zone { Zone }
import ./census { File }
import ./clues { Clue }
import ./days { Diary }
import ./lexicon { Lexicon, Sought }
import ./ranking { Truth }

// The clues that fit a file under all of its names, and those that fit under only some. She may
// know it by any one name, so neither answer about the latter counts against it.
type Profile { always: List<u32>, sometimes: List<u32> = [] }

pub type Catalog {
  pub readonly files: List<File>,
  pub readonly clues: List<Clue>,  // no two are equal
  pub readonly today: Date,
  profiles: List<Profile>,
}
  claim @profiles.size == @files.size

// The total weight of the files for which a question's right answer is yes, and for which it's
// either.
pub data Share { yes: F64 = 0.0, either: F64 = 0.0 }

type Numbering { numbers: Map<Clue, u32> = Map() }

// Returns the clues' numbers, sorted and without repeats.
fn Numbering.numbers_of(edit self, clues: [Clue]) -> List<u32> {
  var numbers = List<u32>()
  for clue in clues {
    numbers.push(@numbers.get_or_insert(clue, u32(@numbers.size)))
  }

  numbers.sort()
  numbers.dedup()
  numbers
}

fn Numbering.profile_of(edit self, file: File, day_clues: [Clue]) -> Profile {
  if file.names is [only] {
    return Profile { always: @numbers_of(clues.of_path(only) + day_clues) }
  }

  var name_counts = Map<u32, Int>()
  for name in file.names {
    for number in @numbers_of(clues.of_path(name) + day_clues) { name_counts.increment(number) }
  }

  var profile = Profile { always: [] }
  for number, count in name_counts {
    if count == file.names.size {
      profile.always.push(number)
    } else {
      profile.sometimes.push(number)
    }
  }

  profile
}

// She may or may not say that "pdf" is a word in "scores.pdf", or "sheet" in "scoresheet". That's
// no reason to ask about such a word, so this waits until all the clues have their numbers.
fn allow_possible_words(lexicon: Lexicon, files: [File], edit profiles: List<Profile>) {
  var by_folder = Map<Text, List<u32>>()
  for file in files {
    for path in file.names {
      (folder, _) = path.cut_last('/')
      _ = by_folder.get_or_insert_by(folder, () => lexicon.seen_in(folder).keys())
    }
  }

  profiles.parallel_each((file, edit profile) => {
    for path in files[file].names {
      (folder, _) = path.cut_last('/')
      profile.allow(by_folder[folder])
      profile.allow(lexicon.seen_in(path[folder.size..]).keys())
    }

    profile.sometimes.sort()
    profile.sometimes.dedup()
  })
}

fn Profile.allow(edit self, numbers: [u32]) {
  for number in numbers {
    if not @always.has(number) { @sometimes.push(number) }
  }
}

pub fn Catalog.new(take files: List<File>, local: Zone, today: Date) -> Catalog {
  claim identical(result.files, old files)

  dates = files.map(file => local.to_local(file.saved).date)
  known_names = census.known_names(files)

  var diary = Diary()
  for file, name in known_names { diary.add(dates[file], name) }

  var numbering = Numbering {}, profiles = List<Profile>()
  for file, date in dates {
    day_clues = clues.of_day(date, today) + diary.clues_for(date, known_names[file])
    profiles.push(numbering.profile_of(files[file], day_clues))
  }

  numbered = (take numbering.numbers).keys()
  allow_possible_words(Lexicon(numbered), files, edit profiles)
  Catalog { files, clues: numbered, today, profiles }
}

// Returns a clue's number, and adds it if it's new, as one from a hint may be. No file plainly has
// a new clue, but a word may still lie inside a longer one.
pub fn Catalog.number_for(edit self, clue: Clue) -> Int {
  claim @clues == if (old @clues).has(clue) { old @clues } else { old @clues + [clue] }
  claim @clues.find(clue) == result

  // What was known before stays as it was.
  claim identical(@files, old @files)
  claim every known in 0..(old @clues).size {
    every file in 0..@files.size { @truth(known, file) == (old self).truth(known, file) }
  }

  if @clues.find(clue) is some(known) { return known }

  number = @clues.size
  @clues.push(clue)
  if clue is :word(word) | :number(word) {
    sought = Sought(word)
    files = @files[..]
    @profiles.parallel_each((file, edit profile) => {
      if files[file].names.any(path => sought.is_seen_in(path)) {
        profile.sometimes.push(u32(number))
      }
    })
  }

  number
}

// The right answer about one clue for one file, as the catalog has it.
pub spec fn Catalog.truth(self, clue: Int, file: Int) -> Truth {
  profile = @profiles.get(file) else return :no
  if any number in profile.always { number == clue } { return :yes }
  if any number in profile.sometimes { number == clue } { :either } else { :no }
}

// Returns the right answer about one clue, for each file.
pub fn Catalog.truths(self, clue: Int) -> List<Truth> {
  claim result.size == @files.size
  claim every file, truth in result { truth == @truth(clue, file) }

  number = u32(clue)
  @profiles.map(profile => {
    if profile.always.has(number) {
      Truth.yes
    } else if profile.sometimes.has(number) {
      :either
    } else {
      :no
    }
  })
}

// Returns how each clue divides the files, given a weight for each file.
pub fn Catalog.shares(self, weights: [F64]) -> List<Share> {
  var shares = List.filled(@clues.size, Share {})
  for file, profile in @profiles {
    for clue in profile.always { shares[clue].yes += weights[file] }
    for clue in profile.sometimes { shares[clue].either += weights[file] }
  }

  shares
}
