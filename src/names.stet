// What a person could remember of a path: its words, its ending and the kind of file.
import system
import unicode

pub table Kind | article: Str | noun: Str       | endings: Str {
  spreadsheet  | "a"          | "spreadsheet"   | "csv fods gnumeric numbers ods ots sxc tsv xls xlsb xlsm xlsx xlt xltx"
  document     | "a"          | "text document" | "abw doc docm docx dotx fodt md odt ott pages rtf sxw tex txt wpd"
  pdf          | "a"          | "PDF"           | "pdf"
  slides       | "a"          | "slide show"    | "fodp odp otp pps ppsx ppt pptm pptx"
  picture      | "a"          | "picture"       | "avif bmp dng gif heic jpeg jpg png psd svg tif tiff webp xcf"
  sound        | "a"          | "sound file"    | "aac flac m4a mid mp3 ogg opus wav wma"
  video        | "a"          | "video"         | "avi m4v mkv mov mp4 mpeg mpg webm wmv"
  archive      | "a"          | "zipped folder" | "7z bz2 gz rar tar tgz xz zip zst"
  book         | "an"         | "e-book"        | "azw3 djvu epub mobi"
  mail         | "an"         | "e-mail"        | "eml mbox msg"
  web_page     | "a"          | "web page"      | "htm html mhtml"
  code         | "a"          | "piece of code" | "c cc cpp css go h java js pl py rb rs sh sql stet ts"
}

const kinds_by_ending: Map<Text, Kind> = index_endings()

fn index_endings() -> Map<Text, Kind> {
  var kinds = Map<Text, Kind>()
  for kind in Kind.all {
    for ending in kind.endings.words() { kinds[ending] = kind }
  }

  kinds
}

// A path's parts. The `ending` is in lower case, and has no dot.
pub data Parts { folder: Str, stem: Str, ending: Text? }

pub fn Parts.kind(self) -> Kind? { kinds_by_ending.get(try @ending) }

pub fn parts_of(path: Str) -> Parts {
  (folder, name) = if path.cut_last('/') is (above, some(last)) {
    (above, last)
  } else {
    ("", path)
  }

  if name.cut_last('.') is (stem, some(ending)) and not stem.is_empty() and is_ending(ending) {
    return Parts { folder, stem, ending: ending.lower_ascii() }
  }

  Parts { folder, stem: name, ending: none }
}

// In "round 1.2" and "Mrs. Lee", what follows the dot is just more of the name.
fn is_ending(text: Str) -> Bool {
  text.bytes.all(c => c.is_letter() or c.is_digit()) and text.bytes.any(c => c.is_letter())
}

// Whether a file manager would leave the file out, because it or a folder above it begins with a
// dot.
pub fn is_hidden(path: Str) -> Bool { path.contains("/.") }

// Spells out, as \xNN, each byte that would upset a terminal or isn't UTF-8. Different names stay
// different.
pub fn printable(name: Str) -> Text {
  var text = ""
  for c in name.chars {
    if c.is_unsafe_to_print() {
      for byte in system.raw_name_bytes("{c}") { text.add("\\x{byte.hex(2)}") }
    } else if c == '\\' {
      text.add("\\\\")
    } else {
      text.push_char(c)
    }
  }

  text
}

type CharClass = capital | letter | digit | separator

fn class_of(c: Char, before: CharClass) -> CharClass {
  if c.is_digit() { return :digit }
  if unicode.is_upper(c) { return :capital }
  if unicode.is_letter(c) or (before is :letter and is_mark(c)) { :letter } else { :separator }
}

// An accent or a vowel sign that's a character of its own, or the invisible end of an emoji. It
// goes with what it follows, so it never begins a word, and after a capital it isn't a small
// letter.
fn is_mark(c: Char) -> Bool { unicode.category(c).label.starts_with("M") }

table continues_word(before: CharClass, after: CharClass) -> Bool {
  :capital | :capital or :letter => true
  :letter  | :letter             => true
  :digit   | :digit              => true
  _        | _                   => false
}

// Returns the words and numbers in `text`, in lower case. "ClubScores_2026" has three.
pub fn words_in(text: Str) -> List<Text> {
  var words = List<Text>(), start = 0, class = CharClass.separator
  for (at, c) in unicode.char_indices(text) {
    if class is :capital and is_mark(c) { continue }
    next = class_of(c, class)
    if not continues_word(class, next) {
      if memorable(text[start..at], class) is some(word) { words.push(word) }
      start = at
    }

    class = next
  }

  if memorable(text[start..], class) is some(word) { words.push(word) }
  words
}

// Returns `text` as `words_in` would give it, if it's just one word or number, in any capitals.
pub fn as_word(text: Str) -> Text? {
  if text.bytes.all(c => c.is_digit()) { return memorable(text, :digit) }

  chars = text.char_list()
  is_one_run = not is_mark(chars[0]) and chars.all(c => class_of(c, :letter) is :capital | :letter)
  if is_one_run { memorable(text, :letter) } else { none }
}

// Returns every word and number that she might see in `text`, since capitals can be read in several
// ways. "McDonald" may be one word, and "AGMMinutes" two.
pub fn possible_words_in(text: Str) -> List<Text> {
  var words = List<Text>()
  var edges: List<Int> = [0]  // where a word may begin or end, in this run of letters or of digits
  var class = CharClass.separator, class_at = 0, earlier = CharClass.separator
  for (at, c) in unicode.char_indices("{text}/") {
    if class is :capital and is_mark(c) { continue }
    next = class_of(c, class)
    match (earlier, class, next) {
      (:capital, :capital, :letter) => edges.extend([class_at, at])
      (_, :letter, :capital) => edges.push(at)
      _ if continues_word(class, next) => {}
      else => {
        edges.push(at)
        add_words_between(edit words, text, edges, class)
        edges.clear()
        edges.push(at)
      }
    }

    (earlier, class, class_at) = (class, next, at)
  }

  words
}

// Without a limit, a name such as "aBaBaB…" would take time in the cube of its length.
const max_word_parts = 8

fn add_words_between(edit words: List<Text>, text: Str, edges: [Int], class: CharClass) {
  for first, start in edges {
    for end in edges[first + 1..].first_items(max_word_parts) {
      if memorable(text[start..end], class) is some(word) { words.push(word) }
    }
  }
}

// Nobody remembers a lone letter or a number longer than a year, or whether 7 was written as 07.
fn memorable(run: Str, class: CharClass) -> Text? {
  match class {
    :separator => none
    :digit => if run.size <= 4 { "{try run.to_int()}" } else { none }
    :capital | :letter if run.size < 2 => none
    :capital | :letter if run.is_ascii() => run.lower_ascii()
    :capital | :letter => {
      word = unicode.nfc(unicode.lower(run))
      if word.char_count() == 1 and word.char_list().all(c => unicode.is_lower(c)) { return none }
      word
    }
  }
}
