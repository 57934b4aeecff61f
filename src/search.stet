// Chooses each question, and keeps what the answers have shown.
import ./catalog { Catalog, Share }
import ./census { File }
import ./clues { Topic }
import ./hints { Hint }
import ./ranking { Answer, Penalty, Ranking, Truth }

// Each holds a number from the catalog.
pub type Question = about(clue: Int) | is_it(file: Int)

// A yes or a no. She knows it by its `number`.
pub data Heard { number: Int, question: Question, answer: Answer, is_hint: Bool = false }

// Turning a file down is an answer like any other, so it may be the mistaken one.
const offer_penalty: Penalty = 5

// Hidden files are mostly programs' caches, and can outnumber her own by hundreds to one.
const hidden_doubt = 8

// A question that promises fewer bits than this doesn't divide the files at all.
const negligible_bits = 1e-9

// The clues on a topic that she has replied to, and how many of them she knew.
type Recall { replied: Set<Int> = Set(), known: Int = 0 }

pub type Search {
  pub readonly catalog: Catalog,
  pub readonly ranking: Ranking,
  pub readonly asked: Set<Question> = Set(),
  pub readonly counted: List<Heard> = [],  // each yes and no that still counts, oldest first
  pub readonly last_number: Int = 0,
  recalls: Map<Topic, Recall> = Map(),
}
  // Every file that was surveyed is in the ranking.
  claim @ranking.doubts.size == @catalog.files.size

  // The ranking depends on the answers that still count, and on nothing else that she has said. So
  // one that's taken back leaves no more trace than a "don't know".
  claim every file, doubt in @ranking.doubts {
    doubt
      == first_doubt(@catalog.files[file]) + @counted.sum(heard => setback(@catalog, file, heard))
  }

  // No question has two answers that count, however often she repeats herself.
  claim every at, heard in @counted {
    every earlier in @counted[..at] { earlier.question != heard.question }
  }

  claim every heard in @counted { heard.answer is not :dont_know }
  claim every heard in @counted {
    if heard.question is :about(clue) { 0 <= clue < @catalog.clues.size }
  }

  // No two answers have the same number, even if one has been taken back.
  claim every at, heard in @counted {
    heard.number <= @last_number
      and every earlier in @counted[..at] { earlier.number < heard.number }
  }

  claim every method { @last_number >= old @last_number }
  claim every method except [hear, remember, turn_down, take_back, record, forget] {
    @counted == old @counted
  }

pub fn Search.new(take catalog: Catalog) -> Search {
  // No file starts so far behind that three right answers, of 3 points each, can't make it up.
  claim every doubt in result.ranking.doubts { 0 <= doubt < 3 * 3 }
  claim identical(result.catalog, old catalog)

  doubts = catalog.files.map(file => first_doubt(file))
  Search { catalog, ranking: Ranking(doubts) }
}

fn first_doubt(file: File) -> Int {
  if file.visible_name() is none { hidden_doubt } else { 0 }
}

pub spec fn Search.has_no_about(self, file: Int) -> Bool {
  any heard in @counted { heard.question == :is_it(file) and heard.answer is :no }
}

// Whether noes to files, of 5 points each, are all that lies between two rankings.
pub spec fn Search.differs_by_noes(self, earlier: Search) -> Bool {
  @ranking.doubts.size == earlier.ranking.doubts.size and every file, doubt in @ranking.doubts {
    doubt - (if @has_no_about(file) { 5 } else { 0 })
      == earlier.ranking.doubts[file] - if earlier.has_no_about(file) { 5 } else { 0 }
  }
}

// Returns the files that have a no that counts.
pub fn Search.turned_down(self) -> Set<Int> {
  claim every file: Int { result.has(file) == @has_no_about(file) }

  var files = Set<Int>()
  for heard in @counted {
    if (heard.question, heard.answer) is (:is_it(file), :no) { _ = files.add(file) }
  }

  files
}

// Returns the ranking, given the files that are now `linked` to one that she has turned down. They
// share its no, but only while they're linked, so that isn't kept.
pub fn Search.ranking_with(self, linked: Set<Int>) -> Ranking {
  // A file is set back by one no, even if it has one of its own as well.
  claim result.doubts.size == @ranking.doubts.size
  claim every file, doubt in result.doubts {
    doubt
      == @ranking.doubts[file] + if linked.has(file) and not @has_no_about(file) { 5 } else { 0 }
  }

  var doubts = @ranking.doubts
  for file in linked.difference(@turned_down()) { doubts[file] += offer_penalty }
  Ranking(doubts)
}

// Returns the question to ask now, and never returns it again. It offers no file but `candidate`,
// which the caller has just seen on the disk. Files that are `missing` don't sway the choice.
pub fn Search.next_question(
  edit self,
  candidate: Int?,
  missing: Set<Int>,
  linked: Set<Int>,
) -> Question? {
  claim if result is some(question) { not (old @asked).has(question) and @asked.has(question) }
  claim @asked.has_all(old @asked)
  claim if result is some(:is_it(file)) { candidate == file }
  claim identical(@ranking, old @ranking)

  // It never asks about "last summer", or what a hint that still counts has settled.
  claim if result is some(:about(clue)) {
    @catalog.clues[clue] is not :last_season(_)
      and every heard in @counted { not @is_settled_by(heard, clue) }
  }

  // It doesn't give up while there's a file to offer.
  claim if candidate is some(file) and not (old @asked).has(:is_it(file)) { result is not none }

  var weights = @ranking_with(linked).weights()
  for file in missing { weights[file] = 0.0 }

  question = try @best_question(candidate, weights)
  @asked.add(question)
  question
}

spec fn is_wrong_about(catalog: Catalog, file: Int, question: Question, answer: Answer) -> Bool {
  match question {
    :about(clue) => (answer, catalog.truth(clue, file)) is (:yes, :no) | (:no, :yes)
    :is_it(offered) => if file == offered { answer is :no } else { answer is :yes }
  }
}

spec fn setback(catalog: Catalog, file: Int, heard: Heard) -> Int {
  if not is_wrong_about(catalog, file, heard.question, heard.answer) { return 0 }
  match heard.question {
    :about(clue) => catalog.clues.get(clue)?.topic().penalty else 0
    :is_it(_) => offer_penalty
  }
}

pub fn Search.hear(edit self, question: Question, answer: Answer) {
  proved require every heard in @counted { heard.question != question }

  claim @counted
    == old @counted
      + if answer is :dont_know { [] } else { [Heard { number: @last_number, question, answer }] }
  claim @last_number == old @last_number + if answer is :dont_know { 0 } else { 1 }
  claim if answer is :dont_know { identical(@ranking, old @ranking) }
  claim identical(@asked, old @asked)

  // No answer rules a file out, not even turning it down.
  claim @ranking.doubts.size == (old @ranking).doubts.size
  claim every file, doubt in @ranking.doubts { doubt <= (old @ranking).doubts[file] + 5 }

  // It sets back just the files that it's wrong about, each by at least 3 points.
  claim every file, doubt in @ranking.doubts {
    if is_wrong_about(@catalog, file, question, answer) {
      doubt >= (old @ranking).doubts[file] + 3
    } else {
      doubt == (old @ranking).doubts[file]
    }
  }

  @record(question, answer, is_hint: false)
}

// Counts a hint in place of any earlier answer to its question, which is then never asked. Returns
// none, and counts nothing, if it goes against every file.
pub fn Search.remember(edit self, hint: Hint) -> Heard? {
  claim @catalog.clues.find(hint.clue) is some(clue)
    and (result is none) == every file in 0..@catalog.files.size {
      is_wrong_about(@catalog, file, :about(clue), hint.answer)
    }

  claim if result is some(heard) {
    @catalog.clues.find(hint.clue) is some(clue)
      and heard == Heard {
        number: @last_number,
        question: :about(clue),
        answer: hint.answer,
        is_hint: true,
      }
      and @last_number == old @last_number + 1
      and @asked.has(heard.question)
      and @counted == (old @counted).filter(earlier => earlier.question != heard.question) + [heard]
  } else {
    @counted == old @counted and identical(@ranking, old @ranking) and identical(@asked, old @asked)
  }

  // A hint costs a file no more than one wrong answer does, and nothing if it's right about it.
  claim @ranking.doubts.size == (old @ranking).doubts.size
  claim every file, doubt in @ranking.doubts { doubt <= (old @ranking).doubts[file] + 5 }
  claim if result is some(heard) {
    every file, doubt in @ranking.doubts {
      doubt <= (old @ranking).doubts[file] + setback(@catalog, file, heard)
    }
  }

  question = Question.about(@catalog.number_for(hint.clue))
  truths = truths_of(@catalog, question)
  if truths.all(truth => ranking.contradicts(hint.answer, truth)) { return none }

  if @counted.find_where(heard => heard.question == question) is some(at) { _ = @forget(at) }
  _ = @asked.add(question)
  @record(question, hint.answer, is_hint: true)
  @counted.last()
}

fn Heard.is_about(self, files: Set<Int>) -> Bool { @question is :is_it(file) and files.has(file) }

// Counts a no to a file in place of any earlier noes to its `twins`, which are all the files that
// it's one with, including itself. The file is then never offered. A yes that counts is kept
// instead, since the other files' doubts depend on it. Returns the one that counts.
pub fn Search.turn_down(edit self, file: Int, twins: Set<Int>) -> Heard {
  require twins.has(file)

  claim result.is_about(twins) and @asked.has(:is_it(file)) and @counted.has(result)
  claim @asked.has_all(old @asked)
  claim if any earlier in old @counted { earlier.is_about(twins) and earlier.answer is :yes } {
    result.answer is :yes and @counted == old @counted
  } else {
    result == Heard { number: old @last_number + 1, question: :is_it(file), answer: :no }
      and @counted == (old @counted).filter(earlier => not earlier.is_about(twins)) + [result]
  }

  // A file's doubt only changes as it gains or loses its own no.
  claim @differs_by_noes(old self)

  offer = Question.is_it(file)
  _ = @asked.add(offer)
  if @counted.first_where(heard => heard.is_about(twins) and heard.answer is :yes) is some(yes) {
    return yes
  }

  while @counted.find_where(heard => heard.is_about(twins)) is some(at) {
    invariant @differs_by_noes(old self)
    invariant every heard in @counted { (old @counted).has(heard) }
    invariant @counted.filter(heard => not heard.is_about(twins))
      == (old @counted).filter(heard => not heard.is_about(twins))

    _ = @forget(at)
  }

  @record(offer, :no, is_hint: false)
  @counted[@counted.size - 1]
}

fn Search.record(edit self, question: Question, answer: Answer, is_hint: Bool) {
  proved require every heard in @counted { heard.question != question }

  @ranking.hear(answer, truths_of(@catalog, question), penalty_of(@catalog, question))
  if answer is not :dont_know {
    @last_number += 1
    @counted.push(Heard { number: @last_number, question, answer, is_hint })
  }

  if question is :about(clue) {
    edit recall = @recalls.get_or_insert(@catalog.clues[clue].topic(), Recall {})
    _ = recall.replied.add(clue)
    if answer is not :dont_know { recall.known += 1 }
  }
}

// Turns the answer with this number into a "don't know", and returns what it was.
pub fn Search.take_back(edit self, number: Int) -> Heard? {
  claim @counted == (old @counted).filter(heard => heard.number != number)
  claim if result is some(heard) { (old @counted).has(heard) and heard.number == number }
  claim (result is none) == every heard in old @counted { heard.number != number }
  claim identical(@asked, old @asked)

  @forget(try @counted.find_where(heard => heard.number == number))
}

fn Search.forget(edit self, at: Int) -> Heard {
  heard = @counted.remove(at)
  question = heard.question
  @ranking.take_back(heard.answer, truths_of(@catalog, question), penalty_of(@catalog, question))
  if question is :about(clue) { @recalls[@catalog.clues[clue].topic()].known -= 1 }
  heard
}

// Returns the right answer to a question, for each file.
fn truths_of(catalog: Catalog, question: Question) -> List<Truth> {
  match question {
    :about(clue) => catalog.truths(clue)
    :is_it(file) =>
      List.filled_by(catalog.files.size, each => if each == file { Truth.yes } else { :no })
  }
}

fn penalty_of(catalog: Catalog, question: Question) -> Penalty {
  match question {
    :about(clue) => catalog.clues[clue].topic().penalty
    :is_it(_) => offer_penalty
  }
}

fn Search.best_question(self, candidate: Int?, weights: [F64]) -> Question? {
  claim if result is some(:about(clue)) { @may_ask(clue) }

  total = weights.sum()
  var best: Question? = none, most_bits = negligible_bits
  if candidate is some(file) and not @asked.has(:is_it(file)) {
    if @is_favorite(file, weights) { return :is_it(file) }
    best = :is_it(file)
    most_bits = max(most_bits, expected_bits(Share { yes: weights[file] }, total, offer_penalty))
  }

  for clue, share in @catalog.shares(weights) {
    topic = @catalog.clues[clue].topic()
    bits = expected_bits(share, total, topic.penalty) * @chance_of_knowing(topic)
    if bits > most_bits and @may_ask(clue) {
      best = :about(clue)
      most_bits = bits
    }
  }

  best
}

fn Search.may_ask(self, clue: Int) -> Bool {
  not @asked.has(:about(clue))
    and not @catalog.clues[clue].is_only_a_hint()
    and not @counted.any(heard => @is_settled_by(heard, clue))
}

// One false memory mustn't count against her file again in other words.
fn Search.is_settled_by(self, heard: Heard, clue: Int) -> Bool {
  heard.is_hint
    and heard.question is :about(hinted)
    and Hint { clue: @catalog.clues[hinted], answer: heard.answer }.settles(
      @catalog.clues[clue],
      @catalog.today,
    )
}

// Whether a file is as likely as all the others that haven't been offered, put together.
fn Search.is_favorite(self, file: Int, weights: [F64]) -> Bool {
  var rivals = 0.0
  for other, weight in weights {
    if other != file and not @asked.has(:is_it(other)) { rivals += weight }
  }

  weights[file] >= rivals
}

// Each "don't know" steers later questions away from its topic.
fn Search.chance_of_knowing(self, topic: Topic) -> F64 {
  recall = @recalls.get(topic) else return 1.0
  F64(recall.known + 1) / F64(recall.replied.size + 1)
}

// Returns how much an answer is expected to tell about which file is hers, which is their mutual
// information. It's highest for a question that splits the weight evenly and is seldom got wrong.
fn expected_bits(share: Share, total: F64, penalty: Penalty) -> F64 {
  if total == 0.0 { return 0.0 }

  mistake = 1.0 / F64(1 + (1 << penalty))
  yes = share.yes / total
  either = share.either / total
  no = 1.0 - yes - either
  says_yes = yes * (1.0 - mistake) + no * mistake + either / 2.0
  entropy(says_yes) - (yes + no) * entropy(mistake) - either
}

// The bits in the toss of a coin with this chance of heads.
fn entropy(heads: F64) -> F64 { -heads * heads.log2() - (1.0 - heads) * (1.0 - heads).log2() }
