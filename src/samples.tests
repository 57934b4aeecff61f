// Made-up files for the other modules' tests.
import time { Date }
import zone { Zone }
import ./catalog { Catalog }
import ./survey { File, Identity }

pub const today = Date { year: 2027, month: 1, day: 8 }

// Each line is a time in UTC and the file's names, as in "2026-07-14T12:00 /a.ods /b.ods".
pub fn files_of(lines: [Str]) -> List<File> {
  List.filled_by(lines.size, inode => {
    words = lines[inode].words().list()
    saved = time.parse("{words[0]}:00Z") else panic("a sample begins with a time")
    File { identity: Identity { device: 1, inode }, names: words[1..].map(name => "{name}"), saved }
  })
}

pub fn catalog_of(lines: [Str]) -> Catalog { Catalog(files_of(lines), Zone.new_utc(), today) }
