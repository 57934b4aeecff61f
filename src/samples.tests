// Made-up files for the other modules' tests.
import random
import time { Date }
import zone { Zone }
import ./catalog { Catalog }
import ./census { File }

pub const today = Date { year: 2027, month: 1, day: 8 }

// Each line is a time in UTC and the file's names, as in "2026-07-14T12:00 /a.ods /b.ods".
pub fn files_of(lines: [Str]) -> List<File> {
  lines.map(line => {
    words = line.words().list()
    saved = time.parse("{words[0]}:00Z") else panic("a sample begins with a time")
    File { names: words[1..].map(name => "{name}"), saved }
  })
}

pub fn catalog_of(lines: [Str]) -> Catalog { Catalog(files_of(lines), Zone.new_utc(), today) }

// A home folder with files from six years, which is the same on every call.
pub fn home(size: Size) -> Catalog {
  folders =
    "club club/league club/cup family family/holidays garden house taxes work".words().list()
  words =
    "scores fixtures minutes budget letter plan list notes rota picnic bill map".words().list()
  endings = "ods xlsx odt pdf jpg jpg png txt mp3".words().list()

  var rng = random.new(1), lines = List<Text>()
  for _ in 0..size {
    day = Date.from_day_number(today.day_number() - rng.below(2200))
    folder = folders[rng.below(folders.size)]
    name = "{words[rng.below(words.size)]}-{words[rng.below(words.size)]}"
    lines.push("{day}T12:00 /home/{folder}/{name}.{endings[rng.below(endings.size)]}")
  }

  catalog_of(lines.map(line => line[..]))
}
