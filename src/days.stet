// What else she saved on the same day as a file.
import time { Date }
import ./clues { Clue }
import ./names { Kind }

// `landmark` is the name of the day's most memorable file.
type Day { kinds: Map<Kind, Int> = Map(), landmark: Text, landmark_score: Int }

// `file_counts` includes the files that she doesn't know of, and `days` doesn't.
pub type Diary { days: Map<Date, Day> = Map(), file_counts: Map<Date, Int> = Map() }

pub fn Diary.new() -> Diary { Diary {} }

// Notes that a file was saved on `date`. Its `known_path` is none if she doesn't know of it.
pub fn Diary.add(edit self, date: Date, known_path: Str?) {
  @file_counts.increment(date)
  path = known_path else return
  parts = names.parts_of(path)
  name = path[parts.folder.size..].trim_prefix("/")
  score = memorability(parts)

  edit day = @days.get_or_insert_by(date, () => Day { landmark: name, landmark_score: score })
  if parts.kind() is some(kind) { day.kinds.increment(kind) }
  if score > day.landmark_score {
    day.landmark = name
    day.landmark_score = score
  }
}

// Returns the clues for a file of `date`. `own_path` is the path that it was added by, so that it
// isn't taken for its own companion.
pub fn Diary.clues_for(self, date: Date, own_path: Str?) -> List<Clue> {
  day = @days.get(date) else return []
  own_kind = if own_path is some(path) { names.parts_of(path).kind() } else { none }

  var found = List<Clue>()
  for kind, count in day.kinds {
    if count > 1 or kind != own_kind { found.push(:same_day_kind(kind)) }
  }

  if @file_counts[date] > 1 { found.push(:same_day_as(day.landmark, date)) }
  found
}

// "Picnic rota.ods" is easier to place than "IMG_4711.jpg", and both are easier than "cache.db".
fn memorability(parts: names.Parts) -> Int {
  if parts.kind() is none { return 0 }
  1 + names.words_in(parts.stem).count(word => word.size > 3 and not word[0].is_digit())
}
