import ./samples { catalog_of }
import ./scorekeeper { Scorekeeper, Sketch }

fn Catalog.number_of(self, clue: Clue) -> Int {
  @clues.find(clue) else panic("no file has this clue")
}

fn Catalog.about(self, clue: Clue) -> List<Truth> { @truths(@number_of(clue)) }

test "knows the right answer for each file" {
  catalog = catalog_of(["2026-07-14T12:00 /club/scores.ods", "2025-01-02T12:00 /club/club.jpg"])
  expect catalog.about(:kind(:spreadsheet)) == [:yes, :no]
  expect catalog.about(:season(:winter)) == [:no, :yes]
  expect catalog.about(:word("club")) == [:yes, :yes]

  // A word that's in a path twice counts once.
  expect catalog.shares([1.0, 0.5])[catalog.number_of(:word("club"))] == Share { yes: 1.5 }
}

test "either answer is right where a file's names disagree" {
  catalog = catalog_of(["2026-07-14T12:00 /club/scores.ods /backup/scores.ods"])
  expect catalog.about(:word("scores")) == [:yes]
  expect catalog.about(:season(:summer)) == [:yes]
  expect catalog.about(:word("backup")) == [:either]
  expect catalog.shares([1.0])[catalog.number_of(:word("backup"))] == Share { either: 1.0 }
}

test "dates are in her time zone" {
  tokyo = zone.parse_posix("JST-9") else panic("it's a valid rule")
  catalog = Catalog(samples.files_of(["2026-08-31T16:00 /a"]), tokyo, samples.today)
  expect catalog.about(:season(:autumn)) == [:yes]
}

test "knows what else was saved that day, apart from the file itself" {
  catalog = catalog_of([
    "2026-07-14T09:00 /scores.ods /copy.ods",
    "2026-07-14T10:00 /IMG_1.jpg",
    "2026-07-14T11:00 /club/picnic-rota.jpg",
    "2026-07-15T10:00 /alone.jpg",
  ])

  expect catalog.about(:same_day_kind(:picture)) == [:yes, :yes, :yes, :no]
  expect catalog.about(:same_day_kind(:spreadsheet)) == [:no, :yes, :yes, :no]

  landmarks = catalog.clues.filter(clue => clue is :same_day_as(_, _))
  expect landmarks.map(clue => clue.question(samples.today))
    == [`Did you save it on the same day as "picnic-rota.jpg" (14 July 2026)?`]
  expect catalog.about(landmarks[0]) == [:yes, :yes, :yes, :no]
}

test "a hidden file is no companion, unless all are hidden" {
  mixed = catalog_of(["2026-07-14T09:00 /a.ods", "2026-07-14T10:00 /.cache/b.png"])
  expect not mixed.clues.has(:same_day_kind(:picture))
  expect mixed.about(:same_day_kind(:spreadsheet)) == [:no, :yes]

  hidden = catalog_of(["2026-07-14T09:00 /.old/a.ods", "2026-07-14T10:00 /.old/b.png"])
  expect hidden.about(:same_day_kind(:picture)) == [:yes, :no]
}

test "a file was saved on the same day as itself, even if its only companion is hidden" {
  catalog = catalog_of(["2026-07-14T09:00 /a.ods", "2026-07-14T10:00 /.cache/b.png"])
  expect catalog.about(:same_day_as("a.ods", Date { year: 2026, month: 7, day: 14 }))
    == [:yes, :yes]
}

test "either answer is right about a word that's only the file's ending" {
  catalog = catalog_of([
    "2026-07-14T12:00 /PDF/list.txt",
    "2026-07-14T12:00 /PDF/rules.pdf",
    "2026-07-14T12:00 /club/rota.PDF",
    "2026-07-14T12:00 /club/scores.ods",
  ])

  expect catalog.about(:word("pdf")) == [:yes, :yes, :either, :no]
  expect not catalog.clues.has(:word("ods"))
}

test "a yes about a word that's plain to see in a file's name doesn't count against it" {
  (name, word) =
    each(("McDonald.ods", "mcdonald"), ("AGMMinutes.ods", "minutes"), ("scores.July2026", "july"))
  catalog = catalog_of(["2026-07-14T12:00 /{name}", "2026-07-14T12:00 /{word}"])
  expect catalog.about(:word(word))[0] is not :no
}

test "a yes about a word that follows an emoji doesn't count against the file" {
  catalog = catalog_of(["2026-07-14T12:00 /❤\u{fe0f}mum.jpg", "2026-07-14T12:00 /mum"])
  expect catalog.about(:word("mum")) == [:yes, :yes]
}

test "a clue that no file has can be added, once" {
  var catalog = catalog_of([
    "2026-07-14T12:00 /scoresheet.ods",
    "2026-07-14T12:00 /party.jpg /underscored/20260714.jpg",
    "2026-07-14T12:00 /Été.pdf",
  ])

  (clue, truths) = each(
    (Clue.word("score"), [Truth.either, :either, :no]),
    (:word("art"), [:no, :no, :no]),
    (:word("ods"), [:either, :no, :no]),
    (:word("ete"), [:no, :no, :either]),
    (:number("2026"), [:no, :either, :no]),
    (:kind(:video), [:no, :no, :no]),
    (:last_season(:winter), [:no, :no, :no]),
  )

  before = copy catalog
  expect catalog.number_for(clue) == before.clues.size
  expect catalog.number_for(clue) == before.clues.size
  expect catalog.about(clue) == truths
  for known in before.clues { expect catalog.about(known) == before.about(known) }
}

table Word | lower: Str | title: Str | upper: Str {
  mc       | "mc"       | "Mc"       | "MC"
  agm      | "agm"      | "Agm"      | "AGM"
  scores   | "scores"   | "Scores"   | "SCORES"
  summer   | "été"      | "Été"      | "ÉTÉ"
}

type Style = lower | title | upper
data Piece { word: Word, style: Style }

fn Piece.spelling(self) -> Str {
  match @style {
    :lower => @word.lower
    :title => @word.title
    :upper => @word.upper
  }
}

// Whether she can see where one piece ends and the one numbered `at` begins.
fn is_seam_visible(pieces: [Piece], at: Int) -> Bool {
  if at == 0 or at == pieces.size { return true }
  (pieces[at - 1].style, pieces[at].style) is not (:lower | :title, :lower) | (:upper, :upper)
}

test "however words are joined by capitals, a yes about any that she can make out is right" (
  pieces: [Piece; 3],
) {
  joined = pieces.map(piece => piece.spelling()).join("")
  path = each("/{joined}/a", "/{joined}.ods", "/a.{joined}", "/a /b/2{joined}2")
  start = each(0..3)
  end = each(start + 1..=3)
  word = pieces[start..end].map(piece => piece.word.lower).join("")

  catalog = catalog_of(["2026-07-14T12:00 {path}", "2026-07-14T12:00 /{word}/ore"])
  if word.char_count() >= 4 or (is_seam_visible(pieces, start) and is_seam_visible(pieces, end)) {
    expect catalog.about(:word(word))[0] is not :no
  }

  expect catalog.about(:word("ore"))[0] is :no
}

// There are few letters, so that drawn words often lie inside each other.
table Letter | lower: Str | upper: Str | composed: Str | bare: Str {
  e          | "e"        | "E"        | "e"           | "e"
  zhe        | "ж"        | "Ж"        | "ж"           | "ж"
  acute      | "é"        | "É"        | "é"           | "e"
  grave      | "e\u{300}" | "E\u{300}" | "è"           | "e"
}

// A word of 2 to 8 letters.
data Run { letters: [Letter; 8], length: u8, style: Style }

fn Run.used(self) -> [Letter] { @letters[..2 + @length % 7] }

fn Run.text(self) -> Text {
  var text = ""
  for at, letter in @used() {
    is_capital = @style is :upper or (@style is :title and at == 0)
    text.add(if is_capital { letter.upper } else { letter.lower })
  }

  text
}

fn Run.word(self) -> Text { @used().map(letter => letter.composed).join("") }

fn Run.bare(self) -> Text { @used().map(letter => letter.bare).join("") }

// What she may say of a path that has this word, when she's asked about `asked`.
fn Run.answer_about(self, asked: Run) -> Truth {
  if @word() == asked.word() { return :yes }
  if @bare() == asked.bare() { return :either }
  if asked.used().size >= 4 and @bare().contains(asked.bare()) { :either } else { :no }
}

test "a word is in a drawn path just where she could see it" (paths: [(Run, Run, Run); 12]) {
  catalog = catalog_of(
    paths
      .map(((folder, first, second)) => {
        "2026-07-14T12:00 /{folder.text()}/{first.text()}_{second.text()}.ods"
      })
      .map(line => line[..])
  )

  runs = paths.map(((folder, first, second)) => [folder, first, second])
  words = runs.flat_map(three => three.map(run => clues.of_word(run.word())))
  expect Set.of(catalog.clues.filter(clue => clue is :word(_) | :number(_))) == Set.of(words)

  for three in runs {
    for asked in three {
      expected = runs.map(own => {
        answers = own.map(run => run.answer_about(asked))
        if answers.has(:yes) { Truth.yes } else if answers.has(:either) { :either } else { :no }
      })

      expect (asked.word(), catalog.about(clues.of_word(asked.word()))) == (asked.word(), expected)
    }
  }
}

test "a word that she brings up is in a drawn path just where she could see it" (
  runs: [Run; 12],
  hinted: [Run; 6],
) {
  (before, after) = each(("/", "/a.ods"), ("/a/2", ".ods"))
  lines = runs.map(run => "2026-07-14T12:00 {before}{run.text()}{after}")
  var catalog = catalog_of(lines.map(line => line[..]))
  for asked in hinted {
    number = catalog.number_for(:word(asked.word()))
    expect catalog.truths(number) == runs.map(run => run.answer_about(asked))
  }
}

// A run of 1 to 10 digits, each of them 0 or 2.
data Digits { are_zeros: [Bool; 10], length: u8 }

fn Digits.text(self) -> Text {
  @are_zeros[..1 + @length % 10].map(is_zero => if is_zero { "0" } else { "2" }).join("")
}

fn Digits.answer_about(self, asked: Int) -> Truth {
  if @text().size <= 4 and @text().to_int() == asked { return :yes }
  if 1000 <= asked <= 9999 and @text().contains("{asked}") { :either } else { :no }
}

test "a number is in a drawn path just where she could see it" (runs: [Digits; 16]) {
  (before, after) = each(("/", "/a.ods"), ("/IMG", "x.jpg"), ("/a.v", "x"), ("/a.", ""))
  lines = runs.map(run => "2026-07-14T12:00 {before}{run.text()}{after}")
  numbers = [0, 2, 20, 22, 200, 202, 220, 222, 2000, 2002, 2020, 2022, 2200, 2202, 2220, 2222]
  others = "2026-07-14T12:00 /{numbers.map(number => "{number}").join("/")}"
  catalog = catalog_of((lines + [others]).map(line => line[..]))
  expect catalog.clues.count(clue => clue is :number(_)) == numbers.size

  for asked in numbers {
    // A number that's part of an ending never needs a yes.
    expected = runs
      .map(run => run.answer_about(asked))
      .map(truth => if before == "/a.v" and truth is :yes { Truth.either } else { truth })
    expect (asked, catalog.about(:number("{asked}"))) == (asked, expected + [Truth.yes])
  }
}

// The files are saved just after her midnight, which is the day before in UTC.
fn catalog_in_tokyo(keeper: Scorekeeper) -> Catalog {
  tokyo = zone.parse_posix("JST-9") else panic("it's a valid rule")
  files = keeper.files.map(file => File {
    names: file.names.map(name => name.path()),
    saved: file.day.start_of_day() - 9h,
  })

  Catalog(files, tokyo, keeper.today)
}

test "in a drawn tree, each question's right answers are those that its words call for" (
  sketches: List<Sketch>,
  days_from_today: u16,
) {
  today = Date.from_day_number(samples.today.day_number() + days_from_today)
  keeper = Scorekeeper(sketches, today)
  catalog = catalog_in_tokyo(keeper)
  weights = List.filled_by(keeper.files.size, file => F64(file + 1))
  shares = catalog.shares(weights)

  var questions = Set<Text>()
  for number, clue in catalog.clues {
    question = clue.question(today)
    expect questions.add(question)

    answers = List.filled_by(keeper.files.size, file => keeper.answer(question, file))
    expect (question, catalog.truths(number)) == (question, answers)

    var share = Share {}
    for file, answer in answers {
      if answer is :yes { share.yes += weights[file] }
      if answer is :either { share.either += weights[file] }
    }

    expect shares[number] == share
  }
}
