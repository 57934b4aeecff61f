// Finds, among the words and numbers that can be asked about, those that she might see in a path.
import text_search
import unicode
import ./clues { Clue }
import ./names

// She may see "sheet" in scoresheet and 2026 in 20260714, but not "art" in party.
const min_inner_length = 4

// `number` is the clue's, in the catalog.
data Entry { spelling: Text, number: u32 }

pub type Lexicon {
  // The clues that only count as a whole word, by their spelling.
  whole: Map<Text, List<u32>> = Map(),
  // Those that count anywhere, by their first four bytes. Each list is sorted by spelling. There
  // may be a million, which is too many to look for one by one.
  inner: Map<u32, List<Entry>> = Map(),
}

pub fn Lexicon.new(clues: [Clue]) -> Lexicon {
  var lexicon = Lexicon {}
  for number, clue in clues {
    if clue is :word(word) | :number(word) { lexicon.add(word, u32(number)) }
  }

  for _, edit entries in lexicon.inner { entries.sort_by(entry => entry.spelling[..]) }
  lexicon
}

fn Lexicon.add(edit self, word: Str, number: u32) {
  spelling = spelling_of(word)
  if length_of(word) >= min_inner_length and spelling.be32(0) is some(start) {
    @inner.get_or_insert(start, []).push(Entry { spelling, number })
  } else {
    @whole.get_or_insert(spelling, []).push(number)
  }
}

// Returns the numbers of the clues that she might see in `text`.
pub fn Lexicon.seen_in(self, text: Str) -> Set<u32> {
  var seen = Set<u32>()
  spelling = spelling_of(text)
  for at in 0..spelling.size {
    start = spelling.be32(at) else break
    if @inner.get(start) is some(entries) { add_prefixes(edit seen, entries, spelling.bytes[at..]) }
  }

  for word in names.possible_words_in(text) {
    if @whole.get(spelling_of(word)) is some(numbers) { seen.extend(numbers) }
  }

  seen
}

// Adds each entry that `text` begins with, longest first. Any that's still to be found is a prefix
// of the last entry that doesn't sort after `text`, too.
fn add_prefixes(edit seen: Set<u32>, entries: [Entry], text: [u8]) {
  var end = entries.size, size = text.size
  loop {
    end = entries[..end].partition_point(entry => entry.spelling.bytes <= text[..size]) - 1
    nearest = entries.get(end) else return
    size = text[..size].common_prefix(nearest.spelling).size

    // If it has been seen before, so have its prefixes.
    if size == nearest.spelling.size and not seen.add(nearest.number) { return }
  }
}

// One word or number to look for. That's much quicker than finding all that a path has.
pub type Sought { spelling: Text, is_inner: Bool }

pub fn Sought.new(word: Str) -> Sought {
  Sought { spelling: spelling_of(word), is_inner: length_of(word) >= min_inner_length }
}

// Whether she might see it in `path`, by the same rules as `Lexicon.seen_in`.
pub fn Sought.is_seen_in(self, path: Str) -> Bool {
  // Most paths can be ruled out whole, which is quicker if there are no accents to remove.
  if path.is_ascii() and not spelling_of(path).contains(@spelling) { return false }

  path.split('/').any(name => {
    spelling_of(name).contains(@spelling)
      and (@is_inner or names.possible_words_in(name).any(word => spelling_of(word) == @spelling))
  })
}

// Returns `text` without its capitals and accents, which she may overlook.
fn spelling_of(text: Str) -> Text {
  if text.is_ascii() { return text.lower_ascii() }
  text_search.fold(unicode.nfc(unicode.lower(text)))
}

fn length_of(word: Str) -> Int {
  word.char_list().count(c => unicode.is_letter(c) or c.is_digit())
}
