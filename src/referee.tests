// Follows a conversation, and says what each screen must show. It's a model of the rules in
// NOTES.md, so it mustn't call the program's own code.
import time { Date }
import ./ranking { Answer }
import ./scorekeeper { Name, Recollection, Scorekeeper, between, spoken }

pub const make_sure = "Open it to be sure. Then type yes to finish, or no to go on looking.\n> "
pub const no_questions_left = "I have no questions left. Type a file's number, more or quit."

// What a name leads to now. An inode that has been freed may be used again, by a later `save`.
data Contents { inode: Int, day: Date, save: Int = 0 }

// A file as it is now, with the name that she sees first.
data Entry { file: Int, contents: Contents, names: List<Name> }

// A yes or a no that still counts.
data Said {
  number: Int,
  question: Text,
  answer: Answer,
  on_offer: Int? = none,
  is_hint: Bool = false,
}

fn Said.text(self) -> Text {
  "{@question} (you said {if @answer is :yes { "yes" } else { "no" }})"
}

fn Said.line(self) -> Text { "Answer {@number}: {@text()}\n" }

pub type Referee {
  keeper: Scorekeeper,
  disk: Map<Name, Contents>,
  stored_away: Map<Name, Contents> = Map(),
  listed: List<Entry> = [],
  asked: Set<Text> = Set(),
  offered: List<Entry> = [],
  last_seen: Map<Int, Contents> = Map(),  // for each file that was offered or turned down
  accepted: Set<Int> = Set(),
  question: Text? = none,
  said: List<Said> = [],
  pub readonly last_number: Int = 0,
  pub readonly save_count: Int = 0,
}

// Of two files from one day, the earlier in the keeper's list has to be the newer.
pub fn Referee.new(take keeper: Scorekeeper, inodes: [Int]) -> Referee {
  var disk = Map<Name, Contents>()
  for at, file in keeper.files {
    for name in file.names { disk[name] = Contents { inode: inodes[at], day: file.day } }
  }

  Referee { keeper, disk }
}

pub fn Referee.is_there(self, name: Name) -> Bool { @disk.has(name) }

pub fn Referee.move_away(edit self, name: Name) {
  @stored_away[name] = @disk.swap_remove(name) else panic("it isn't there")
}

pub fn Referee.put_back(edit self, name: Name) { @disk[name] = @stored_away[name] }

pub fn Referee.save_again(edit self, name: Name, inode: Int) {
  @save_count += 1
  @disk[name] = Contents { inode, day: @keeper.today, save: @save_count }
}

pub fn Referee.link(edit self, name: Name, to: Name) { @disk[name] = @disk[to] }

fn Referee.entry(self, file: Int, chosen: Name? = none) -> Entry? {
  var present = @keeper.files[file].names.filter(name => @disk.has(name))
  present.sort_by(name => name.folder is :trash)
  present.sort_by(name => chosen != name)
  contents = @disk[try present.first()]
  Entry { file, contents, names: present.filter(name => @disk[name] == contents) }
}

// A file that has gone is known by what it last was.
fn Referee.contents(self, file: Int) -> Contents? {
  @entry(file)?.contents else @last_seen.get(file)
}

fn Referee.are_one(self, a: Int, b: Int) -> Bool {
  a == b or (@contents(a) is some(contents) and @contents(b) == contents)
}

fn Referee.look_again(edit self) {
  for file in @last_seen.keys() {
    if @entry(file) is some(entry) { @last_seen[file] = entry.contents }
  }
}

fn Referee.is_about(self, said: Said, file: Int, answer: Answer) -> Bool {
  said.answer == answer and said.on_offer is some(offered) and @are_one(offered, file)
}

// A no is about the file, under any name.
fn Referee.is_turned_down(self, file: Int) -> Bool { @said.any(said => @is_about(said, file, :no)) }

fn Referee.is_wrong_about(self, said: Said, file: Int) -> Bool {
  if said.on_offer is some(offered) { return (file == offered) != (said.answer is :yes) }
  (said.answer, @keeper.answer(said.question, file)) is (:yes, :no) | (:no, :yes)
}

// The ranking is worked out afresh, from just the answers that still count.
fn Referee.order(self) -> List<Int> {
  doubts = List.filled_by(@keeper.files.size, file => {
    others = @said.filter(said => said.on_offer is none or said.answer is :yes)
    others.filter(said => @is_wrong_about(said, file)).sum(said => points(said.question))
      + (if @is_turned_down(file) { 5 } else { 0 })
      + if @keeper.files[file].is_hidden() { 8 } else { 0 }
  })

  List
    .filled_by(doubts.size, file => file)
    .sorted_by(file => (doubts[file], -@keeper.files[file].day.day_number(), file))
}

// Adds up to `count` files to the list, and returns their lines.
fn Referee.extend_list(edit self, count: Int) -> List<Text> {
  @look_again()

  var lines = List<Text>()
  for file in @order() {
    entry = @entry(file) else continue
    is_listed = @listed.any(other => @entry(other.file)?.contents == entry.contents)
    if is_listed or lines.size == count { continue }

    var notes = "saved {spoken(entry.contents.day)}"
    if entry.names.size > 1 { notes.add(", 1 other name") }
    if @is_turned_down(file) { notes.add(", you said no") }

    lines.push("  {@listed.size + 1}. {entry.names[0].path()} ({notes})")
    @listed.push(entry)
  }

  lines
}

// Checks what's shown after an answer. Returns false if that ends the search.
pub fn Referee.check_turn(edit self, screen: Str, is_still_open: Bool = false) -> Bool {
  @listed = []
  list = @extend_list(5)
  if list.is_empty() {
    expect screen.ends_with("All the files have gone, or can't be reached any more.\n")
    return false
  }

  lines = screen.lines()
  expect lines.filter(line => line.contains(" (saved ")).map(line => "{line}") == list

  // It has to know of the files that would have been listed if they hadn't gone.
  order = @order()
  last = if list.size < 5 {
    order.size
  } else {
    order.find(@listed[4].file) else panic("it's listed")
  }

  known_gone = order[..last].filter(file => @entry(file) is none)
  left_out = lines.filter_map(line => (try line.strip_prefix("Left out: ")).cut(' ').0.to_int())
  expect known_gone.size <= left_out.sum() <= order.count(file => @entry(file) is none)

  if is_still_open and @reminder() is some(reminder) {
    expect lines[lines.size - 2] == reminder
  } else {
    @check_question(lines[lines.size - 2], order.filter(file => not known_gone.has(file)))
  }

  true
}

// Checks what's shown after `undo`. Returns false if that ends the search.
pub fn Referee.check_undo(edit self, screen: Str, number: Int? = none) -> Bool {
  if number is none and @stop_waiting() {
    expect screen.starts_with("Taken back: {@question else ""} (you said yes)\n")
    return @check_turn(screen, is_still_open: true)
  }

  at = @said.find_last_where(said => number is none or said.number == number) else {
    named = if number is some(typed) { " {typed}" } else { "" }
    expect screen == "There's no answer{named} to take back.\n> "
    return true
  }

  said = @said.remove(at)
  _ = @stop_waiting()
  expect screen.starts_with("Taken back: {said.text()}\n")
  @check_turn(screen, is_still_open: @has_question() or not said.is_hint)
}

// Cancels a yes that waits to be repeated, and returns whether there was one.
fn Referee.stop_waiting(edit self) -> Bool {
  @is_offering() and @accepted.swap_remove(@offered[@offered.size - 1].file)
}

// Checks what's shown after `remember`. Returns false if that ends the search.
pub fn Referee.check_hints(edit self, screen: Str, hints: [(Recollection, Bool)]) -> Bool {
  var lines = "", has_counted = false
  for (hint, is_yes) in hints {
    answer = if is_yes { Answer.yes } else { :no }
    said = Said { number: @last_number + 1, question: hint.question(), answer, is_hint: true }
    if @order().all(file => @is_wrong_about(said, file)) {
      lines.add("No file fits: {said.text()}\n")
      continue
    }

    has_counted = true
    lines.add(said.line())
    @last_number += 1
    _ = @asked.add(said.question)
    @said.retain(earlier => earlier.question != said.question)
    @said.push(said)
  }

  if not has_counted {
    expect screen == "{lines}> "
    return true
  }

  expect screen.starts_with("{lines}\n") and screen.count("Most likely:") <= 1
  @check_turn(screen)
}

// Checks what's shown after `none`. Returns false if that ends the search.
pub fn Referee.check_none(edit self, screen: Str) -> Bool {
  _ = @stop_waiting()
  for entry in @listed { _ = @last_seen.get_or_insert(entry.file, entry.contents) }
  @look_again()
  is_offer_answered = @is_offering()
    and @offered.last() is some(offer)
    and @listed.any(entry => @are_one(entry.file, offer.file))

  var lines = ""
  for entry in @listed {
    if @said.first_where(said => @is_about(said, entry.file, :yes)) is some(yes) {
      lines.add("Answer {yes.number} still counts: {yes.text()}\n")
      continue
    }

    @last_number += 1
    question = "Is it {entry.names[0].path()}?"
    said = Said { number: @last_number, question, answer: :no, on_offer: entry.file }
    lines.add(said.line())
    @said = @said.filter(earlier => not @is_about(earlier, entry.file, :no))
    @said.push(said)
  }

  expect screen.starts_with("{lines}\n") and screen.count("Most likely:") <= 1
  @check_turn(screen, is_still_open: not is_offer_answered)
}

pub fn Referee.check_answers(self, screen: Str) {
  lines = @said.map(said => said.line()).join("")
  expect screen == "{if lines.is_empty() { "No answers count at present.\n" } else { lines }}> "
}

// Returns the line that follows the list after `undo` or `none`, or none if a new question is due.
fn Referee.reminder(edit self) -> Text? {
  if @is_offering() {
    last = @offered.size - 1
    @offered[last] = try @entry(@offered[last].file, @offered[last].names[0])
    @question = "Is it {@offered[last].names[0].path()}?"
  }

  if @question is some(question) { "Still open: {question}" } else { no_questions_left }
}

fn Referee.check_question(edit self, question: Str, contenders: [Int]) {
  offered_now = @last_seen.values()
  unoffered =
    @order().filter_map(file => @entry(file)).filter(entry => not offered_now.has(entry.contents))
  if question.starts_with("I have no questions left") {
    expect unoffered.is_empty()
    @question = none
    return
  }

  expect @asked.add(question)
  @question = question
  if @is_offering() {
    expect unoffered.first() is some(best) and question == "Is it {best.names[0].path()}?"
    @offered.push(unoffered[0])
    @last_seen[unoffered[0].file] = unoffered[0].contents
  } else {
    answers = contenders.map(file => @keeper.answer(question, file))
    expect answers.any(answer => answer != answers[0])
    expect not @said.any(said => {
      said.is_hint
        and scorekeeper.follows(question, said.question, said.answer is :yes, @keeper.today)
    })
  }
}

pub fn Referee.has_question(self) -> Bool { @question is not none }

pub fn Referee.is_offering(self) -> Bool { @question is some(text) and text.starts_with("Is it /") }

pub fn Referee.place_for(self, choice: Int) -> Int { 1 + choice % @listed.size }

pub fn Referee.listed_name(self, place: Int) -> Name { @listed[place - 1].names[0] }

pub fn Referee.name_on_offer(self) -> Name? {
  if @is_offering() { @offered[@offered.size - 1].names[0] } else { none }
}

pub fn Referee.check_more(edit self, screen: Str) {
  lines = @extend_list(10)
  expect screen
    == "{if lines.is_empty() { "There are no more files." } else { lines.join("\n") }}\n> "
}

// Returns how the search has to end if she picks this number, or none if it has to go on.
pub fn Referee.ending_for_pick(self, place: Int) -> Text? { @ending(try @listed.get(place - 1)) }

// The same, if she says yes and stands by it.
pub fn Referee.ending_for_yes(self) -> Text? {
  if @is_offering() { @ending(@offered[@offered.size - 1]) } else { none }
}

// The same, if her input ends. She only gets a file if her last word on the matter was yes to it.
pub fn Referee.ending_for_silence(self) -> Text? {
  if @accepted.has(try @offered.last()?.file) { @ending_for_yes() } else { none }
}

// Notes a pick that doesn't end the search.
pub fn Referee.pick(edit self, place: Int) {
  if @listed.get(place - 1) is some(entry) and entry.file != @offered.last()?.file {
    _ = @stop_waiting()
  }
}

// Notes a yes to the offer, and returns whether it's her first.
pub fn Referee.accept(edit self) -> Bool { @accepted.add(@offered[@offered.size - 1].file) }

fn Referee.ending(self, chosen: Entry) -> Text? {
  paths = (try @entry(chosen.file, chosen.names[0])).names.map(name => name.path())
  "Found it: {paths.join("\nAlso named: ")}\n"
}

pub fn Referee.hear(edit self, answer: Answer) {
  question = @question else panic("nothing was asked")
  if answer is :dont_know { return }

  on_offer = if @is_offering() { @offered.last()?.file } else { none }
  @last_number += 1
  @said.push(Said { number: @last_number, question, answer, on_offer })
}

fn points(question: Str) -> Int {
  if question.starts_with("Is it ") { return 5 }
  is_hazy = ["end in", "the number", "the month of", "same day", "that day"].any(
    words => question.contains(words)
  )
  if is_hazy { 3 } else { 4 }
}
