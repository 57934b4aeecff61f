import cli
import io
import settings
import system
import zone
import ./census
import ./conversation { say }
import ./hints
import ./ranking { Ranking }
import ./search { Search }
import ./survey { Survey, Surveyor }
import ./wording

// Searching never changes her files.
claim never uses files except [files.read]

// The ranking is only told what she has just typed, about the question that she was just asked.
claim before Search.hear(_, question, answer) {
  last wording.parse_reply returned some(:answer(typed))
    and typed == answer
    and last Search.next_question returned some(asked)
    and asked == question
}

// Or else it's told one of the hints that have just been read.
claim before Search.remember(_, hint) { last hints.read_all returned some(read) and read.has(hint) }

claim before hints.read_all(text, _) {
  last wording.parse_reply returned some(:remember(typed)) and typed == text
}

// Or else she has just turned down the whole list.
claim before Search.turn_down(_, _, _) { last wording.parse_reply returned some(:none_of_these) }

claim never uses Ranking.hear except [Search.hear, Search.remember, Search.turn_down]

// An answer is only taken back when she has just asked for that, or a hint or a no replaces it.
claim before Search.take_back(_, number) {
  last wording.parse_reply returned some(:undo(typed)) and (typed is none or typed == number)
}

claim never uses Ranking.take_back except [Search.take_back, Search.remember, Search.turn_down]

// Finds a half-remembered file by asking questions about it. It searches each FOLDER, or else your
// home folder.
data Options { folders: List<cli.File> }

Options is cli.Cli { folders as "FOLDER" }

const found_code: u8 = 0
const not_found_code: u8 = 1
const trouble_code: u8 = 2

fn survey_folders(folders: [cli.File]) -> Survey {
  // Each FOLDER is handed to the surveyor, which searches it or reports it.
  claim if succeeds {
    every folder in folders {
      any Surveyor.search(_, root) returned _ { root == folder.path() }
    }
  }

  var surveyor = Surveyor()
  for folder in folders { surveyor.search(folder.path()) }
  if folders.is_empty() {
    surveyor.search(settings.path("HOME") else fail settings.invalid("HOME", wording.no_home))
  }

  surveyor.finish()
}

fn run(options: Options) -> u8 {
  local = zone.local(system.time_zone())
  say(wording.surveying)
  surveyed = survey_folders(options.folders)
  say(wording.file_count(census.count(surveyed.files)))
  if not surveyed.gaps.is_empty() { say(wording.all_gaps(surveyed.gaps)) }
  if surveyed.files.is_empty() {
    return if surveyed.gaps.is_empty() { not_found_code } else { trouble_code }
  }

  say("\n{wording.help}")
  sighting = conversation.hold(surveyed, local) else return not_found_code
  say(wording.found(sighting))
  found_code
}

fn main() -> u8 {
  options = cli.read<Options>("findit") catch e { return cli.report(e) }
  run(options) catch e { io.report(trouble_code, wording.trouble("{e}")) }
}
