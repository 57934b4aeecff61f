// Drawn conversations, in which the referee checks every screen while her files change.
import file_details
import io
import system
import time
import server/scenarios { HostProcess, main_host, start_command }
import ../main { with_machine }
import ../ranking { Answer }
import ../referee { Referee, make_sure }
import ../scorekeeper { Name, Recollection, Scorekeeper, Sketch }
import ./screen { end_input, reply, screen }

// What she types, or what happens to her files meanwhile. A u8 chooses one of their names.
type Step =
  | answer(Answer)
  | answers(Answer, Answer, Answer)
  | remember(first: (Recollection, Bool), second: (Recollection, Bool)?)
  | none_of_these
  | look_over
  | undo
  | undo_earlier(distance: u8)
  | move_offer_and_undo
  | more
  | aside(is_folders: Bool)
  | pick(u8)
  | yes_then_move_and_pick(u8)
  | move_away_or_back(u8)
  | save_again(u8)
  | link(u8, to: u8)
  | link_to_listed(u8, place: u8, is_old_name_moved: Bool)

fn path_of(name: Name) -> Path { system.any_path(name.path()) }

fn inode_of(name: Name) -> Int {
  metadata = file_details.metadata(path_of(name), follow: false) else panic("it has gone")
  metadata.inode
}

fn plant(keeper: Scorekeeper) {
  for folder in scorekeeper.Folder.all { io.make_folders(system.any_path(folder.path)) }
  for at, file in keeper.files {
    path = path_of(file.names[0])
    io.save(path, "")
    saved = system.FileTime.of(file.day.start_of_day() + 8h - 1s * at)
    file_details.set_times(path, saved, saved)
    for other in file.names[1..] { file_details.make_hard_link(path, path_of(other)) }
  }
}

// Makes a change both to the disk and to the referee's picture of it.
fn change_files(edit referee: Referee, names: [Name], step: Step) {
  match step {
    :move_away_or_back(choice) => {
      name = names[choice % names.size]
      away: Path = "/away{choice % names.size}"
      if referee.is_there(name) {
        io.rename(path_of(name), away)
        referee.move_away(name)
      } else {
        io.rename(away, path_of(name))
        referee.put_back(name)
      }
    }
    :save_again(choice) if referee.is_there(names[choice % names.size]) => {
      name = names[choice % names.size]
      io.save(path_of(name), "new")
      referee.save_again(name, inode_of(name))

      // As on a real disk, each save has a time of its own.
      saved = system.FileTime.of(Clock.now() + 1s * referee.save_count)
      file_details.set_times(path_of(name), saved, saved)
    }
    :link(choice, other) => {
      (name, to) = (names[choice % names.size], names[other % names.size])
      if name == to or not referee.is_there(name) or not referee.is_there(to) { return }
      io.remove(path_of(name))
      file_details.make_hard_link(path_of(to), path_of(name))
      referee.link(name, to)
    }
    :link_to_listed(choice, place, is_old_name_moved) => {
      listed = u8(
        names.find(referee.listed_name(referee.place_for(place)))
          else panic("it's one of their names")
      )
      change_files(edit referee, names, :link(choice, listed))
      if is_old_name_moved {
        change_files(edit referee, names, :move_away_or_back(listed))
      }
    }
    else => {}
  }
}

// Returns false if the search has ended. She holds back the second yes to an offer, which would end
// it.
fn give_answer(findit: HostProcess, edit referee: Referee, answer: Answer) -> Bool {
  if answer is :yes and referee.ending_for_yes() is not none {
    if referee.accept() { expect reply(findit, "yes") == make_sure }
    return true
  }

  text = reply(findit, match answer {
    :yes => "yes"
    :no => "no"
    :dont_know => "?"
  })

  if not referee.has_question() {
    expect text == "Type a file's number, more or quit.\n> "
    return true
  }

  referee.hear(answer)
  is_going_on = referee.check_turn(text)
  expect text.contains("\nNot searched: /ann/locked\n") == is_going_on
  is_going_on
}

// She holds back a pick that would end the search.
fn pick_in_vain(findit: HostProcess, edit referee: Referee, place: Int) {
  if referee.ending_for_pick(place) is not none { return }
  expect not reply(findit, "{place}").contains("Found it")
  referee.pick(place)
}

// If there's no `last_pick`, her input ends.
fn converse(keeper: Scorekeeper, steps: [Step], last_pick: Int?) {
  main_host().run_function(() => {
    plant(keeper)
    file_details.make_folder("/ann/locked", 0)
  })

  inodes = main_host().run_function(() => keeper.files.map(file => inode_of(file.names[0])))
  var referee = Referee(keeper, inodes)
  names = keeper.files.flat_map(file => file.names)
  findit = start_command("/ann")
  expect referee.check_turn(screen(findit))

  for step in steps {
    match step {
      :answer(answer) => if not give_answer(findit, edit referee, answer) { return }
      :answers(a, b, c) => for answer in [a, b, c] {
        if not give_answer(findit, edit referee, answer) { return }
      }
      :undo => if not referee.check_undo(reply(findit, "undo")) { return }
      :undo_earlier(distance) => {
        number = referee.last_number - distance % 6
        if not referee.check_undo(reply(findit, "undo {number}"), number) { return }
      }
      :remember(first, second) => {
        given: List<(Recollection, Bool)> = if second is some(other) {
          [first, other]
        } else {
          [first]
        }

        typed = given.map(((hint, is_yes)) => "{if is_yes { "" } else { "not " }}{hint.text}")
        if not referee.check_hints(reply(findit, "r {typed.join(", ")}"), given) { return }
      }
      :none_of_these => if not referee.check_none(reply(findit, "none")) { return }
      :look_over => referee.check_answers(reply(findit, "answers"))
      :move_offer_and_undo => {
        if referee.name_on_offer() is some(name) and names.find(name) is some(at) {
          main_host()
            .run_function(() => change_files(edit referee, names, :move_away_or_back(u8(at))))
        }

        if not referee.check_undo(reply(findit, "undo")) { return }
      }
      :more => referee.check_more(reply(findit, "more"))
      :aside(is_folders) =>
        expect reply(findit, if is_folders { "folders" } else { "" }).ends_with("\n> ")
      :pick(place) => pick_in_vain(findit, edit referee, place)
      :yes_then_move_and_pick(choice) => {
        if not give_answer(findit, edit referee, :yes) { return }
        place = referee.place_for(choice)
        at = names.find(referee.listed_name(place)) else panic("it's one of their names")
        main_host()
          .run_function(() => change_files(edit referee, names, :move_away_or_back(u8(at))))
        pick_in_vain(findit, edit referee, place)
      }
      else => main_host().run_function(() => change_files(edit referee, names, step))
    }
  }

  referee.check_answers(reply(findit, "answers"))
  place = last_pick else {
    ending = referee.ending_for_silence()
    text = end_input(findit).replace("That file has just gone, or can't be reached any more.\n", "")
    expect text == "\n{ending else ""}" and findit.exit_code() == if ending is none { 1 } else { 0 }
    return
  }

  (last_words, ending) = if referee.ending_for_yes() is some(found) and place == 0 {
    expect give_answer(findit, edit referee, :yes)
    ("yes", found)
  } else if referee.ending_for_pick(place) is some(found) {
    ("{place}", found)
  } else {
    ("quit", "")
  }

  expect reply(findit, last_words) == ending
  expect findit.exit_code() == if ending.is_empty() { 1 } else { 0 }
}

test "every screen of a drawn conversation is as the rules say" (
  sketches: [Sketch; 18],
  file_count: u8,
  steps: [Step; 32],
  last_pick: u8?,
) with scenarios {
  with_machine(["TZ=UTC"], () => {
    keeper = Scorekeeper(sketches[..1 + file_count % 18], time.date(Clock.now()))
    converse(keeper, steps, last_pick.map(place => place % 8))
  })
}

// A long conversation seldom ends while a yes waits, so these begin at an offer and are short.
test "she's only given a file if her last word was for that one" (steps: [Step; 2]) with scenarios {
  with_machine(["TZ=UTC"], () => {
    sketches = [scorekeeper.Stem.ground, :letter].map(stem => {
      Sketch { name: Name { folder: :home, stem, ending: :ods }, other_name: none, age: :today }
    })

    keeper = Scorekeeper(sketches, time.date(Clock.now()))
    converse(keeper, [Step.answer(:yes)] + steps, none)
  })
}
