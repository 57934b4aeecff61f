import ./samples { catalog_of }

// Asks as the program does when every file is still on the disk.
fn Search.ask(edit self) -> Question? {
  candidate = @ranking.order().first_where(file => not @asked.has(:is_it(file)))
  @next_question(candidate, missing: Set(), linked: Set())
}

fn Search.is_true(self, question: Question, wanted: Int) -> Bool {
  match question {
    :about(clue) => @catalog.truths(clue)[wanted] is :yes
    :is_it(file) => file == wanted
  }
}

// Returns how many answers it takes until the wanted file is among the five that she's shown. Her
// first answer is number 0, and she gets the one numbered `wrong` wrong.
fn answers_needed(catalog: Catalog, wanted: Int, wrong: Int?) -> Int {
  var search = Search(catalog), answers = 0
  while not search.ranking.order().first_items(5).has(wanted) {
    question = search.ask() else panic("it gave up")
    search.hear(
      question,
      if search.is_true(question, wanted) != (answers == wrong) { :yes } else { :no },
    )
    answers += 1
  }

  answers
}

const eight_files: [Str; 8] = [
  "2026-07-01T12:00 /club/a.jpg",
  "2026-07-02T12:00 /club/b.ods",
  "2026-07-03T12:00 /club/c.ods",
  "2026-07-04T12:00 /club/d.ods",
  "2026-07-05T12:00 /e.ods",
  "2026-07-06T12:00 /f.ods",
  "2026-07-07T12:00 /g.ods",
  "2026-07-08T12:00 /h.ods",
]

test "asks what divides the files most evenly" {
  var search = Search(catalog_of(eight_files))
  expect search.ask() is some(:about(clue)) and search.catalog.clues[clue] == :word("club")
}

test "missing files don't sway the choice" {
  var search = Search(catalog_of(eight_files))
  expect search.next_question(none, missing: Set.of([4, 5, 6, 7]), linked: Set())
      is some(:about(clue))
    and search.catalog.clues[clue].topic() == :kind
}

test "never asks about last summer, even if nothing else divides the files as well" {
  days = ["2026-06-01", "2026-08-01", "2025-07-01", "2026-01-01"]
  var search = Search(catalog_of(days.map(day => "{day}T12:00 /a").map(line => line[..])))
  expect search.catalog.clues.has(:last_season(:summer))
  while search.ask() is some(question) {
    if question is :about(clue) { expect search.catalog.clues[clue] is not :last_season(_) }
  }
}

test "turns to another topic when she doesn't know" {
  var search = Search(samples.home(200)), topics = Set<Topic>()
  for _ in 0..3 {
    some(:about(clue)) = search.ask() else panic("it's too early for an offer")
    expect topics.add(search.catalog.clues[clue].topic())
    search.hear(:about(clue), :dont_know)
  }
}

test "a hidden file starts behind, unless it has a visible name too" {
  search = Search(catalog_of(["2026-07-02T12:00 /.cache/a", "2026-07-01T12:00 /.b /b"]))
  expect search.ranking.order() == [1, 0]
}

test "a file in the trash comes first after three right answers" {
  catalog = catalog_of(["2026-07-02T12:00 /club/a.jpg", "2025-01-01T12:00 /.trash/b.ods"])
  var search = Search(catalog)
  for clue in [clues.Clue.ending("ods"), :month(1), :word("trash")] {
    expect search.ranking.order() == [0, 1]
    search.hear(:about(catalog.clues.find(clue) else panic("the file has this clue")), :yes)
  }

  expect search.ranking.order() == [1, 0]
}

test "whatever she answers, each file is offered once and no question is repeated" (
  answers: List<Answer>,
) {
  var search = Search(samples.home(12)), asked = List<Question>()
  while search.ask() is some(question) {
    expect not asked.has(question)
    before = search.ranking.order()
    answer = answers.get(asked.size) else :no
    search.hear(question, answer)
    if answer is :dont_know { expect search.ranking.order() == before }
    asked.push(question)
  }

  expect asked.count(question => question is :is_it(_)) == 12
}

test "a file that she turned down by mistake returns to the top" {
  var search = Search(catalog_of(["2026-07-02T12:00 /a.ods", "2026-07-01T12:00 /b.jpg"]))
  expect search.ask() == :is_it(0)
  search.hear(:is_it(0), :no)
  expect search.ranking.order() == [1, 0]

  while search.ask() is some(question) {
    search.hear(question, if search.is_true(question, 0) { :yes } else { :no })
  }

  expect search.ranking.order() == [0, 1]
}

test "finds any of 300 files quickly, even after a wrong answer" {
  catalog = samples.home(300)
  for wanted in 0..300 {
    expect answers_needed(catalog, wanted, none) <= 10
    expect answers_needed(catalog, wanted, wanted % 6) <= 20
  }
}

test "whichever answer is the wrong one, no file ends up ahead of hers" {
  catalog = samples.home(12)
  (wanted, wrong) = (each(0..12), each(0..20))
  var search = Search(catalog), answers = 0
  while search.ask() is some(question) {
    is_yes = search.is_true(question, wanted) != (answers == wrong)
    search.hear(question, if is_yes { :yes } else { :no })
    answers += 1
  }

  expect answers > wrong and search.ranking.order()[0] == wanted
}

// She answers a new question, or takes back the answer that's so many numbers before the latest.
type Step = answer(Answer) | take_back(u8)

test "a search in which she takes answers back is the one in which she didn't know them" (
  steps: List<Step>,
) {
  var search = Search(samples.home(12)), said = List<Heard>()
  for step in steps {
    match step {
      :answer(answer) => {
        question = search.ask() else continue
        expect said.all(heard => heard.question != question)
        search.hear(question, answer)
        said.push(Heard { number: search.last_number, question, answer })
      }
      :take_back(distance) => {
        number = search.last_number - distance % 8
        at = said.find_where(heard => heard.number == number and heard.answer is not :dont_know)
        expect search.take_back(number) == at.map(found => said[found])
        if at is some(found) { said[found].answer = :dont_know }
      }
    }

    var direct = Search(search.catalog)
    for heard in said { direct.hear(heard.question, heard.answer) }
    expect search.ranking.doubts == direct.ranking.doubts and search.recalls == direct.recalls
  }
}

test "a hint counts as its answer would, and just once, whatever she said before" (
  earlier: List<Answer>,
  is_yes: Bool,
) {
  catalog = catalog_of(eight_files)
  clue = each(clues.Clue.kind(:picture), :word("club"))
  question = Question.about(catalog.clues.find(clue) else panic("a file has this clue"))
  answer = if is_yes { Answer.yes } else { :no }

  var search = Search(catalog)
  for at, said in earlier {
    if at == 0 {
      search.hear(question, said)
    } else if said is :dont_know {
      _ = search.take_back(search.last_number)
    } else {
      _ = search.remember(Hint { clue, answer: said })
    }
  }

  expect search.remember(Hint { clue, answer }) is some(heard) and search.counted == [heard]

  var direct = Search(catalog)
  direct.hear(question, answer)
  expect search.ranking.doubts == direct.ranking.doubts and search.recalls == direct.recalls
}

test "turning a file down counts as a no to its offer, and just once" {
  catalog = catalog_of(eight_files)
  (file, times) = (each(0..8), each(1..4))
  var search = Search(catalog)
  for number in 1..=times {
    expect search.turn_down(file, Set.of([file]))
      == Heard { number, question: :is_it(file), answer: :no }
  }

  var direct = Search(catalog)
  direct.hear(:is_it(file), :no)
  expect search.ranking.doubts == direct.ranking.doubts and search.counted.size == 1
}

test "a file that she turned down isn't offered, even if she takes that back" {
  var search = Search(catalog_of(eight_files)), offered = List<Int>()
  heard = search.turn_down(2, Set.of([2]))
  if each(true, false) { expect search.take_back(heard.number) == heard }
  while search.ask() is some(question) {
    if question is :is_it(file) { offered.push(file) }
  }

  expect offered == [0, 1, 3, 4, 5, 6, 7]
}

test "turning a file down changes no other file's doubt, whatever she said of it before" {
  var search = Search(catalog_of(eight_files))
  (earlier, doubts) = each(
    (Answer.yes, [5, 0, 5, 5, 5, 5, 5, 5]),
    (Answer.no, [0, 5, 0, 0, 0, 0, 0, 0]),
    (Answer.dont_know, [0, 5, 0, 0, 0, 0, 0, 0]),
  )
  search.hear(:is_it(1), earlier)
  heard = search.turn_down(1, Set.of([1]))
  expect search.ranking.doubts == doubts and search.counted == [heard]
  expect heard.answer == if earlier is :yes { Answer.yes } else { :no }
}
