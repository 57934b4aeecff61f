// Shows the leading files and asks a question, until she finds her file or gives up.
import io
import system
import time { Date }
import zone { Zone }
import ./catalog { Catalog }
import ./census
import ./hints { Hint }
import ./lookout { Lookout, Sighting }
import ./ranking { Answer }
import ./search { Heard, Question, Search }
import ./survey { Gap, Survey }
import ./wording

const leader_count = 5
const more_count = 10

// A question that she has been shown, and hasn't answered. A yes to an offer may be her one
// mistake, so it waits to be repeated. It counts for nothing meanwhile, and ends with the turn.
type OpenQuestion = about(clue: Int) | offer(Sighting) | yes_waits(Sighting)

fn OpenQuestion.question(self) -> Question {
  match self {
    :about(clue) => :about(clue)
    :offer(offered) | :yes_waits(offered) => :is_it(offered.file)
  }
}

// Where the latest question stands. Once it's `closed`, a new one is due.
type Prompt = closed | open(OpenQuestion) | none_left

fn Prompt.question(self) -> Question? {
  if self is :open(open) { open.question() } else { none }
}

type Conversation {
  search: Search,
  gaps: List<Gap>,
  local: Zone,
  today: Date,
  lookout: Lookout = Lookout(),
  listed: List<Sighting> = [],  // what the numbers on her screen stand for
  prompt: Prompt = :closed,
  as_shown: Map<Question, Text> = Map(),  // each question as she last saw it
}
  // Only giving an answer or a hint, or taking one back, changes the ranking, and no question is
  // ever forgotten.
  claim every method except [hear, turn_down_list, take_back, remember] {
    identical(@search.ranking, (old @search).ranking)
  }

  claim every method except [remember] { identical(@search.catalog, (old @search).catalog) }

  claim every method { @search.asked.has_all((old @search).asked) }
  claim every method {
    identical(@search.catalog.files, (old @search).catalog.files)
  }
  claim if @prompt.question() is some(question) { @search.asked.has(question) }

  // A question that she has answered, even by a hint, is neither open nor still to be asked.
  claim every heard in @search.counted {
    @search.asked.has(heard.question) and @prompt.question() != heard.question
  }

// What one list is made from. `order` has every file, likeliest first. It allows for the `linked`
// files, which are those near the top that have become one with a file that has a no.
data Standings { order: List<Int>, linked: Set<Int> }

// A reply that may change the search, or that ends it.
type Outcome =
  | answered(Question, Answer)
  | none_of_these
  | hints(List<Hint>)
  | undo(number: Int?)
  | found(Sighting)
  | gave_up

// Returns her file, if she finds it. Each turn begins with a list and a question, and lasts until a
// reply changes the search. Every such change is made from here.
pub fn hold(take survey: Survey, take local: Zone) -> Sighting? {
  // However long it goes on, the search is never told to forget a question, so none comes twice.
  claim before Search.next_question(search, _, _, _) {
    every Search.next_question(_, _, _, _) returned earlier {
      if earlier is some(question) { search.asked.has(question) }
    }
  }

  // Every list is chosen from all the files that were surveyed.
  claim before Lookout.leaders(_, files, _, _, _) { identical(files, survey.files[..]) }

  // Each answer counts before the next turn or reply, and none counts twice.
  claim before Conversation.begin_turn(_) { has_heard_every_answer() }
  claim before Conversation.read_reply(_) { has_heard_every_answer() }
  claim before Search.hear(_, question, _) {
    every Search.hear(_, earlier, _) returned _ { earlier != question }
  }

  // `none` and `undo` end the turn, and with it a yes that waits.
  claim before Conversation.read_reply(_) {
    after Conversation.turn_down_list(_) returned _ { Conversation.begin_turn returned true }
      and after Conversation.take_back(_, _) returned _ { Conversation.begin_turn returned true }
  }

  // The file that she's given was there at the last look.
  claim if succeeds and result is some(sighting) {
    last Lookout.check returned seen and identical(seen, some(sighting))
  }

  today = local.to_local(Clock.now()).date
  search = Search(Catalog(take survey.files, local, today))
  var conversation = Conversation { search, gaps: take survey.gaps, local, today }
  loop {
    invariant has_heard_every_answer()
    invariant knows_every_question(conversation.search)
    invariant conversation.prompt.is_latest_and_unanswered()

    if not conversation.begin_turn() { return none }
    loop {
      invariant has_heard_every_answer()
      invariant knows_every_question(conversation.search)
      invariant conversation.prompt.is_latest_and_unanswered()

      outcome = conversation.read_reply() else continue
      match outcome {
        :answered(question, answer) => conversation.hear(question, answer)
        :none_of_these => conversation.turn_down_list()
        :hints(given) => if not conversation.remember(given) { continue }
        :undo(number) => conversation.take_back(number)
        :found(sighting) => return sighting
        :gave_up => return none
      }

      break  // The search has changed, so the turn is over.
    }
  }
}

// Whether the search knows of every question that has been chosen or answered so far.
spec fn knows_every_question(search: Search) -> Bool {
  (every Search.hear(_, heard, _) returned _ { search.asked.has(heard) })
    and every Search.next_question(_, _, _, _) returned chosen {
      if chosen is some(question) { search.asked.has(question) }
    }
}

// Whether a question that's still open is the latest one, and hasn't been answered.
spec fn Prompt.is_latest_and_unanswered(self) -> Bool {
  if @question() is some(question) {
    last Search.next_question returned some(asked)
      and asked == question
      and every Search.hear(_, heard, _) returned _ { heard != question }
  }
}

spec fn has_heard_every_answer() -> Bool {
  every Conversation.read_reply(_) returned outcome {
    if outcome is some(:answered(question, answer)) {
      any Search.hear(_, about, heard) returned _ { about == question and heard == answer }
    }
  }
}

pub fn say(text: Str) { io.write_stdout("{text}\n") }

// No file is kept from her, whatever she has answered.
spec fn Conversation.has_every_file(self, order: [Int]) -> Bool {
  is_permutation(order, range_list(0, @search.catalog.files.size))
}

// Whether the list has just been made, and every file had its chance.
spec fn Conversation.has_new_list(self) -> Bool {
  any Lookout.leaders(_, _, order, _, except) returned leaders {
    @has_every_file(order) and except.is_empty() and identical(leaders, @listed)
  }
}

// Shows a new list, and then a question. Returns false if there's no file left to list.
fn Conversation.begin_turn(edit self) -> Bool {
  // No turn begins with a yes that waits.
  claim if succeeds and result { @prompt is not :open(:yes_waits(_)) }

  // The open question is a new one, or else it was left open and none has been chosen since.
  claim if succeeds and @prompt.question() is some(question) {
    (Search.next_question never called and (old @prompt).question() == question)
      or (last Search.next_question returned some(asked)
        and asked == question
        and not (old @search).asked.has(question))
  }

  claim every Search.next_question(_, _, _, _) returned chosen {
    if chosen is some(question) { @search.asked.has(question) }
  }

  claim before Search.next_question(search, _, _, _) {
    Search.next_question never called and search.asked.has_all((old @search).asked)
  }

  claim before Lookout.leaders(_, files, _, _, _) {
    identical(files, (old @search).catalog.files[..])
  }

  // No offer is shown, even as a reminder, unless the latest look at the disk found its file.
  claim before Conversation.show_question(_, open, _) {
    if open is :offer(offered) | :yes_waits(offered) {
      last Lookout.check(_, _, checked) returned some(seen)
        and checked == offered.file
        and identical(offered, seen)
    }
  }

  // Each question or reminder follows a new list.
  claim before Conversation.ask(conversation, _) { conversation.has_new_list() }
  claim before Conversation.remind(conversation, _) { conversation.has_new_list() }

  @lookout.look_for_missing(@search.catalog.files)
  standings = @look_and_rank(leader_count)
  @listed = @lookout.leaders(@search.catalog.files, standings.order, leader_count)
  if @listed.is_empty() {
    say("\n{wording.all_gone}")
    return false
  }

  say("\n{wording.list_heading}")
  @show_entries(0, standings.linked)
  left_out = census.count_among(@search.catalog.files, @lookout.missing)
  if wording.missing_note(left_out) is some(note) { say(note) }
  if wording.gap_reminder(@gaps) is some(reminder) { say(reminder) }

  match @prompt {
    :closed => @ask(standings)
    :open(open) => if not @remind(open) { @ask(standings) }
    :none_left => say("\n{wording.no_questions_left}")
  }

  true
}

// Looks at the disk, and ranks the files for a list of up to `count`. A no is about the file, so it
// sets back any other that has become one with it.
fn Conversation.look_and_rank(edit self, count: Int) -> Standings {
  claim @has_every_file(result.order)

  order = @search.ranking.order()
  linked = @lookout.look_for_linked(@search.catalog.files, @search.turned_down(), order, count)
  if linked.is_empty() { return Standings { order, linked } }
  Standings { order: @search.ranking_with(linked).order(), linked }
}

fn Conversation.show_entries(self, first: Int, linked: Set<Int>) {
  turned_down = @search.turned_down().union(linked)
  for at in first..@listed.size {
    say(wording.entry(at + 1, @listed[at], @local, turned_down.has(@listed[at].file)))
  }
}

fn Conversation.show_answers(self) {
  if @search.counted.is_empty() { say(wording.no_answers) }
  for heard in @search.counted { @show_answer(heard) }
}

fn Conversation.show_answer(self, heard: Heard) {
  say(wording.counted(heard.number, @as_shown[heard.question], heard.answer))
}

fn Conversation.ask(edit self, standings: Standings) {
  proved require @has_every_file(standings.order)

  // She's asked just the question that was chosen, which is a new one.
  claim if succeeds {
    last Search.next_question returned chosen and @prompt.question() == chosen
  }

  claim if succeeds { @prompt is not :open(:yes_waits(_)) }
  claim if succeeds and @prompt.question() is some(question) {
    not (old @search).asked.has(question) and @search.asked.has(question)
  }

  // A file is only offered if the latest look at the disk found it.
  claim if succeeds and @prompt.question() is some(:is_it(file)) {
    last Lookout.check(_, _, checked) returned some(_) and checked == file
  }

  claim every Search.next_question(_, _, _, _) returned chosen {
    if chosen is some(question) { @search.asked.has(question) }
  }

  // The choice allows for every file that's known to have gone.
  claim every Search.next_question(_, _, missing, _) returned _ {
    identical(missing, @lookout.missing)
  }

  candidate = @lookout.first_untracked(@search.catalog.files, standings.order)
  question = @search.next_question(candidate?.file, @lookout.missing, standings.linked)
  @prompt = match (question, candidate) {
    (some(:about(clue)), _) => :open(:about(clue))
    (some(:is_it(_)), some(offered)) => :open(:offer(offered))
    else => :none_left
  }

  prove @prompt.question() == question
  if @prompt is :open(:offer(offered)) { @lookout.track(offered) }
  if @prompt is :open(open) {
    @show_question(open, is_reminder: false)
  } else {
    say("\n{wording.no_questions_left}")
  }
}

// Shows the open question again, which cancels a yes that waits. Returns false, and shows nothing,
// if it offers a file that has gone.
fn Conversation.remind(edit self, open: OpenQuestion) -> Bool {
  proved require @prompt.question() == open.question()

  claim if succeeds { @prompt.question() == open.question() }
  claim if succeeds and result { @prompt is not :open(:yes_waits(_)) }

  current: OpenQuestion = match open {
    :about(clue) => :about(clue)
    :offer(offered) | :yes_waits(offered) => :offer(@look_again(offered) else return false)
  }

  @prompt = :open(current)
  @show_question(current, is_reminder: true)
  true
}

// Returns the file as it is now, under the name that she saw if that's still there.
fn Conversation.look_again(edit self, shown: Sighting) -> Sighting? {
  @lookout.check(@search.catalog.files, shown.file, shown.names[0])
}

fn Conversation.show_question(edit self, open: OpenQuestion, is_reminder: Bool) {
  text = match open {
    :about(clue) => @search.catalog.clues[clue].question(@today)
    :offer(offered) | :yes_waits(offered) => wording.offer(offered)
  }

  say("\n{if is_reminder { wording.still_open(text) } else { text }}")
  @as_shown[open.question()] = text
}

// Reads one line of input. If that asks for no change to the search, it's dealt with here, and the
// result is none.
fn Conversation.read_reply(edit self) -> Outcome? {
  claim if succeeds and result is some(:answered(about, answer)) {
    last wording.parse_reply returned some(:answer(typed))
      and typed == answer
      and @prompt.question() == about
  }

  claim if succeeds and result is some(:undo(number)) {
    last wording.parse_reply returned some(:undo(typed)) and typed == number
  }

  claim if succeeds and result is some(:none_of_these) {
    last wording.parse_reply returned some(:none_of_these)
  }

  claim if succeeds and result is some(:hints(given)) {
    last hints.read_all returned some(read) and read == given
  }

  claim @prompt.question() == (old @prompt).question()

  io.write_stdout(wording.prompt)
  line = io.read_stdin_line(system.no_limit) else {
    say("")
    if @prompt is :open(:yes_waits(offered)) and @confirm(offered) is some(current) {
      return :found(current)
    }

    return :gave_up
  }

  match wording.parse_reply(line) {
    some(:answer(answer)) => {
      if @prompt is :open(open) { return @answer_or_wait(open, answer) }
      say(wording.nothing_to_answer)
    }
    some(:pick(place)) if 1 <= place <= @listed.size => return :found(try @pick(@listed[place - 1]))
    some(:pick(_)) => say(wording.not_in_list(@listed.size))
    some(:none_of_these) => return :none_of_these
    some(:remember(text)) => {
      if hints.read_all(text, @today) is some(given) { return :hints(given) }
      say(wording.hint_forms)
    }
    some(:answers) => @show_answers()
    some(:undo(number)) if @can_take_back(number) => return :undo(number)
    some(:undo(number)) => say(wording.nothing_to_take_back(number))
    some(:more) => @list_more()
    some(:folders) => say(wording.all_gaps(@gaps))
    some(:quit) => return :gave_up
    none => say(wording.help)
  }

  none
}

// Her first yes to an offer starts to wait, and her second ends the search. If the file has gone,
// either is an answer like any other.
fn Conversation.answer_or_wait(edit self, open: OpenQuestion, answer: Answer) -> Outcome? {
  proved require @prompt.question() == open.question()

  match (open, answer) {
    (:offer(offered), :yes) => if @confirm(offered) is not none {
      @prompt = :open(:yes_waits(offered))
      say(wording.make_sure)
      return none
    }
    (:yes_waits(offered), :yes) => if @confirm(offered) is some(current) { return :found(current) }
    else => {}
  }

  :answered(open.question(), answer)
}

// Choosing another file cancels a yes that waits, even if that file turns out to have gone.
fn Conversation.pick(edit self, chosen: Sighting) -> Sighting? {
  if @prompt is :open(:yes_waits(offered)) and offered.file != chosen.file {
    @prompt = :open(:offer(offered))
  }

  @confirm(chosen)
}

// The file may have gone while she was thinking.
fn Conversation.confirm(edit self, chosen: Sighting) -> Sighting? {
  current = @look_again(chosen)
  if current is none { say(wording.just_gone) }
  current
}

// Adds to the end of the list, so that the numbers on her screen keep their meaning.
fn Conversation.list_more(edit self) {
  // Every file that isn't listed yet has its chance.
  claim any Lookout.leaders(_, _, rest, _, _) returned added {
    identical(@listed[(old @listed).size..], added[..])
      and every file in 0..@search.catalog.files.size {
        rest.has(file) or any shown in old @listed { shown.file == file }
      }
  }

  claim identical(@listed[..(old @listed).size], (old @listed)[..])

  // No file is added twice, or is what one of the listed files has just been seen to be.
  claim any Lookout.current_identities(_, _, numbers) returned current {
    numbers == (old @listed).map(sighting => sighting.file)
      and every a in (old @listed).size..@listed.size {
        not current.has(@listed[a].identity)
          and every b in (old @listed).size..a { @listed[a].identity != @listed[b].identity }
      }
  }

  first = @listed.size
  standings = @look_and_rank(first + more_count)
  shown = @listed.map(sighting => sighting.file)
  identities = @lookout.current_identities(@search.catalog.files, shown)
  skipped = Set.of(shown)
  rest = standings.order.filter(file => not skipped.has(file))
  @listed.append(@lookout.leaders(@search.catalog.files, rest, more_count, except: identities))
  if @listed.size == first {
    say(wording.no_more_files)
  } else {
    @show_entries(first, standings.linked)
  }
}

fn Conversation.hear(edit self, question: Question, answer: Answer) {
  proved require @prompt.question() == question

  claim if answer is :dont_know { identical(@search.ranking, (old @search).ranking) }
  claim every Search.hear(_, heard, _) returned _ { heard == question and @search.asked.has(heard) }
  claim any Search.hear(_, about, heard) returned _ { about == question and heard == answer }

  @search.hear(question, answer)
  @prompt = :closed
}

spec fn Conversation.is_about(self, heard: Heard, file: Int) -> Bool {
  heard.question is :is_it(offered) and @lookout.are_one(file, offered)
}

// Whether a yes counts about a file, under any name, or else just one no, and it won't be offered.
spec fn Conversation.is_answered(self, file: Int) -> Bool {
  @search.asked.has(:is_it(file))
    and @prompt.question() != Question.is_it(file)
    and any heard in @search.counted {
      @is_about(heard, file)
        and (heard.answer is :yes or every other in @search.counted {
          if @is_about(other, file) { other == heard }
        })
    }
}

// Says no to each listed file, as if it had been offered.
fn Conversation.turn_down_list(edit self) {
  // Only a listed file gains a no, and a no is only dropped if it was to a listed file, by some
  // name. No other doubt changes.
  claim @search.differs_by_noes(old @search)
  claim every file: Int {
    if @search.has_no_about(file) and not (old @search).has_no_about(file) {
      any shown in old @listed { shown.file == file }
    }
  }

  claim every file: Int {
    if (old @search).has_no_about(file) and not @search.has_no_about(file) {
      any shown in old @listed { @lookout.are_one(shown.file, file) }
    }
  }

  // Each listed file has its answer, and is neither on offer nor still to be offered.
  claim if succeeds {
    every shown in old @listed { @is_answered(shown.file) }
  }

  // No question but an offer is dropped.
  claim identical(@prompt, old @prompt)
    or ((old @prompt).question() is some(:is_it(_)) and @prompt is :closed)

  twins = @lookout.look_for_twins(@search.catalog.files, @listed)
  for at, shown in @listed {
    invariant every done in @listed[..at] { @is_answered(done.file) }

    if @prompt.question() is some(:is_it(file)) and twins[at].has(file) { @prompt = :closed }
    spec earlier = self
    heard = @search.turn_down(shown.file, twins[at])
    prove @is_answered(shown.file)
    prove every done in @listed[..at] { @is_answered(done.file) } by {
      prove earlier.is_answered(done.file)
    }

    if heard.answer is :yes {
      say(wording.yes_still_counts(heard.number, @as_shown[heard.question]))
    } else {
      @as_shown[heard.question] = wording.offer(shown)
      @show_answer(heard)
    }
  }
}

// Returns whether any hint counted. If so, the open question is dropped.
fn Conversation.remember(edit self, given: [Hint]) -> Bool {
  claim if succeeds {
    if result {
      @prompt is :closed
    } else {
      identical(@prompt, old @prompt) and identical(@search.ranking, (old @search).ranking)
    }
  }

  var has_counted = false
  for hint in given {
    question = hint.clue.question(@today)
    heard = @search.remember(hint) else {
      say(wording.no_file_fits(question, hint.answer))
      continue
    }

    has_counted = true
    @prompt = :closed
    @as_shown[heard.question] = question
    @show_answer(heard)
  }

  has_counted
}

fn Conversation.can_take_back(self, number: Int?) -> Bool {
  if number is none {
    return @prompt is :open(:yes_waits(_)) or not @search.counted.is_empty()
  }

  @search.counted.any(heard => heard.number == number)
}

fn Conversation.take_back(edit self, number: Int?) {
  // It takes back just the answer that she named, or else the latest, and leaves the open question
  // open.
  spec counted = (old @search).counted
  claim if succeeds {
    if number is some(named) {
      @search.counted == counted.filter(heard => heard.number != named)
    } else if old @prompt is :open(:yes_waits(_)) {
      @search.counted == counted
    } else {
      not counted.is_empty() and @search.counted == counted[..counted.size - 1]
    }
  }

  claim identical(@prompt, old @prompt) or (old @prompt is :none_left and @prompt is :closed)

  // A yes that waits hasn't been counted, so ending the turn is enough to take it back.
  (question, answer) = if number is none and @prompt is :open(:yes_waits(offered)) {
    (Question.is_it(offered.file), Answer.yes)
  } else {
    chosen = number else @search.counted[@search.counted.size - 1].number
    heard = @search.take_back(chosen) else panic("there's an answer to take back")
    if heard.is_hint and @prompt is :none_left { @prompt = :closed }  // It may have freed some.
    (heard.question, heard.answer)
  }

  say(wording.taken_back(@as_shown[question], answer))
}
