# Help Me Find It

`findit` is a Linux program that finds a file whose name and place you've forgotten. It surveys your folders, and asks about the kind of file, when you saved it, the words in its path and what else you saved that day. Each question is the one that best divides the likely files, and a wrong answer only sets your file back a little. It never changes a file.

## Try it
Run these commands from this folder. They build the program, make six empty files, and search those.

    stet build -o out/findit
    mkdir -p /tmp/findit-demo/club /tmp/findit-demo/family
    touch -d 2025-11-30 /tmp/findit-demo/family/budget.ods
    touch -d 2025-08-20 /tmp/findit-demo/family/beach.jpg
    touch -d 2025-07-14 /tmp/findit-demo/club/scores.ods
    touch -d 2025-06-01 /tmp/findit-demo/club/picnic.jpg
    touch -d 2025-03-02 /tmp/findit-demo/club/rota.ods
    touch -d 2024-01-05 /tmp/findit-demo/family/letter.odt
    out/findit /tmp/findit-demo

It prints some help, the five likeliest files and a question. Suppose that you want the club's scores. Type `yes`, and then `2` when you see them in the new list:

    Is it a spreadsheet?
    > yes

    Most likely:
      1. /tmp/findit-demo/family/budget.ods (saved 30 November 2025)
      2. /tmp/findit-demo/club/scores.ods (saved 14 July 2025)
      3. /tmp/findit-demo/club/rota.ods (saved 2 March 2025)
      4. /tmp/findit-demo/family/beach.jpg (saved 20 August 2025)
      5. /tmp/findit-demo/club/picnic.jpg (saved 1 June 2025)

    Is it /tmp/findit-demo/family/budget.ods?
    > 2
    Found it: /tmp/findit-demo/club/scores.ods

## Everyday use
Run `out/findit` by itself to search your home folder, or `out/findit FOLDER...` to search the folders that you name. After each answer it shows the leading files, and any folders that it couldn't search. You can give any of these replies at any prompt.

| Type | Or | To |
|-|-|-|
| `yes`, `no` | `y`, `n` | answer the question |
| `don't know` | `?`, `d`, `not sure` | skip the question |
| a number | | pick that file from the list, which ends the search |
| `more` | `m` | list ten more files |
| `none` | `none of these` | say no to every file in the list |
| `remember HINT, HINT, …` | `r HINT, HINT, …` | say what you remember, without waiting to be asked |
| `answers` | `a` | list the answers that still count, with their numbers |
| `undo` | `u` | take back your latest yes, no or hint, and again to go further back |
| `undo N` | `u N` | take back just answer number N |
| `folders` | `f` | list every folder that wasn't searched, and why |
| `quit` | `q`, Ctrl-D | give up |

If you say yes to a file, the program waits while you open it. Say yes again (or press Ctrl-D) to finish, or no to go on looking. A file that you say no to is set back and marked, but you can still pick it.

`none` is a no to each listed file, including those that `more` added. Each no has its own number, and `undo` takes them back one at a time. Those files aren't offered afterwards, but if you overlooked yours, `more` still reaches it.

An answer that you take back counts as "don't know", and its question isn't asked again.

The program exits with 0 if you found your file, with 1 if you didn't, and with 2 for trouble, such as having no files because a folder couldn't be read.

### Hints
If you already remember something, say so. With the six files above, this puts scores.ods first:

    > remember a sheet, July
    Answer 1: Is it a spreadsheet? (you said yes)
    Answer 2: Did you last save it in the month of July? (you said yes)

Capitals and a leading "a", "an" or "in" are ignored, and a hint takes the first of these readings that it can.

| A hint can be | Such as |
|-|-|
| a kind, as the questions name it, or `sheet`, `document` or `photo` | `a PDF`, `a slide show` |
| a season, a month, or a year from 1970 to this one | `in summer`, `July`, `2025`, `this year`, `last year` |
| a span | `past week`, `past month`, `past three years`, `past ten years` |
| the latest such season that has ended | `last summer` |
| one word or number in the path, which double quotes force | `score`, `7`, `"summer"`, `"2025"` |

A hint is a yes to its question, or a no after `not`, and replaces any earlier answer to it. One that fits no file changes nothing, and if one can't be read, nothing on its line is taken. You aren't asked about a kind, an ending or a date that follows from a hint, unless you take the hint back. But a question about what else you saved that day can still repeat a hint's date.

### Words and numbers
If your file's path has the very word or number that you're asked about, the right answer is yes. You don't have to be exact, since neither answer counts against a file in these cases:
- The word is inside a longer one, whatever the capitals, and has four or more letters. So "sheet" is in scoresheet, but "art" isn't in party.
- The number is inside a longer run of digits, and is from 1000 to 9999. So 2026 is in 20260714, but 714 isn't.
- The path has the word with different accents, or none. So "cafe" is in café and in cafétéria, and "café" is in cafe.

You're only asked about words and numbers that stand by themselves in some path, but a hint needn't, so `score` fits scoresheet.ods.

## Limits

### Files that are alike
- Files that differ only by one word each are offered one at a time. Among 300 such sheets, the last took 295 noes to reach the list. `remember` with one of its words is much quicker, and so are `more` and `none`.
- A file that you overlook can end up a long way down. Among 3,000 photos from one day, `none` moved the first to place 2,996. Use `answers` and `undo N` to take back its no, or start a new run.
- `none` can bring back the same list, if your earlier answers count as much against all the other files. Type `more` to see past it.

### Hints and words
- A question about what else you saved that day can repeat a hint's date, so one false memory can count twice. Answer `don't know` if you have only that memory to go on.
- Some right hints count against your file. A file whose ending is unknown or missing has no kind, so `a sheet`, like a yes to any kind, sets back scores.gsheet, scores.xlsx.bak and scores.ods~. `123` favors IMG_0123.JPG, but sets back DSC00123.JPG. `undo` takes such a hint back.
- A single letter, or a number of over four digits such as `00123`, can't be a hint.
- Most Chinese, Japanese and Korean words are too short to be seen inside a longer name. So `remember 成绩` fits no file, or counts against 足球成绩表.ods. Give the whole run of characters, or `undo` the hint.

### Links and mounts
- A file with several names is shown under just one, with a note such as "1 other name", even if your hint fits another. You only see the rest once you pick it. A new run on just the folder that you know shows the name that's there.
- A link to a folder isn't followed, and a mount with no storage, such as /proc, isn't entered. Each is reported as not searched, and you can name it as a FOLDER in a new run.
- The name of a link to a folder isn't a word in any path. If Club leads to data/x7, `remember club` doesn't fit the files there, but `remember data` does.
- A link that leads nowhere, as to a memory stick that's out, is reported as a folder that wasn't searched. But browsers and editors leave such links as locks, so one that's hidden, or in a hidden folder, isn't reported.

### Changes during the survey
- You can go on saving files, since the survey takes a second look at each folder that has changed. But an editor that takes over a twentieth of a second to save may have its spare copy counted as a file. If it keeps your file away for that long, and through both looks, the file is missed until a new run.
- A folder that's moved or removed before its turn is reported as not searched. But one that's moved unseen into a part that has already been searched may be missed until a new run.

### Changes after the survey
The survey is made just once, so a new run cures each of these.
- A file that's moved or renamed counts as gone. `more` passes over it in silence, and later lists only count it in `Left out:`, without naming it.
- A file that's saved again is listed with its new date, but questions and hints still go by the old one.
- If a file has hard links, and an editor puts a new file under one of its names, only the old copy may be listed. Nothing says that a name was left out.

### How long it takes
- Among 50,000 files whose names are made from 14 words, a search takes 15 to 30 answers, with one of them wrong. After three hints it takes up to about 12 more answers, or 26 if one hint is wrong. In a real tree of 43,000 system files, half of the searches took up to 30 answers, but one in ten took over 80.
- A million files took 6 to 9 seconds and 430 to 550 MB to survey from a warm cache on four cores, depending on their names. Each answer then took under a fifth of a second.
- Among those files, five hints took 0.2 to 0.8 seconds, or up to 1.8 if all were words that stand alone nowhere and every name was in Cyrillic. `none` took under a tenth of a second, or 0.6 seconds for a list of 2,000.
- Files that have gone are looked for again after each answer. That took 8 seconds when the whole million had gone, and it takes longer while a no counts.

## What's proved
Each file has points of *doubt*. The *ranking* puts the files with the least doubt first, and every list is made from it. In a list, a file that has become one with a file that you turned down gets 5 more points, unless it has a no of its own.

- **A wrong answer doesn't lose your file.** The ranking always has every surveyed file once, and none starts more than 8 points behind. An answer adds 3 to 5 points to each file that it's wrong about, even if you turn that very file down, and nothing to the others. So two right answers that favor your file over another make up for one wrong answer. There may be no such questions, though, and among many similar files yours can then be far down the list.
- **Only your answers change the ranking.** A file's doubt depends on just where it started and the answers that still count, each of them once. Those are your yeses and noes, your hints and `none`. A yes or a no is only applied to the latest question.
- **"Don't know" changes no file's doubt.**
- **An answer that's taken back leaves every file's doubt as "don't know" would have.** An answer only stops counting when you undo it, or when a hint or `none` replaces it. `undo N` takes back just answer N. Plain `undo` takes back the latest that counts, unless a yes to an offer is waiting.
- **A hint counts once, and costs no more than a wrong answer.** It replaces any earlier answer to its question. It adds at most 5 points to a file, and nothing if it's right about that file. It's refused just when it's wrong about every surveyed file, and then the ranking and the answers stay as they were.
- **You aren't asked what a hint has answered,** or what it's known to settle while it counts. Working out what it settles is only tested. It never settles a question about what else you saved that day, even one that names a date.
- **`none` sets back just the listed files.** Each is left with exactly one no, of 5 points, under all the names that it's known to have, unless a yes to it counts. No other file gains or loses a no, no doubt changes in any other way, and they all stay in the ranking. None of them stays on offer, no question but an offer is dropped, and a yes that waits is cancelled. That you can pick an overlooked file from a later list is only tested.
- **No question or offer is chosen twice in a run,** even if you take answers back. That different questions read differently is only tested.
- **A file is looked for before it's shown.** The list is made anew before each question or reminder, from files that were just found on the disk. A file is only offered, or given to you at the end, if the latest look found it. That the one you're given is the one you chose is only tested.
- **A file is listed once.** A new list never has two names for one file (the same device and inode), and `more` adds no other name for a listed file. Whatever you've answered, a list only stops short when every other file has gone or is listed.
- **The program never changes a file.** The compiler checks that it can only read from the disk.

These rules share some gaps:
- **Reading your reply, and acting on it, are only tested.** It's proved that nothing is counted or taken back unless your latest reply was read that way. It isn't proved that every answer, hint, `none` or `undo` is acted on, or that `undo` acts just once.
- **Which files an answer is wrong about is only tested,** apart from how many days "the past week", month, three years and ten years cover.
- **What's printed is only tested.** That includes the order of a list, and that the listed files and the answers that count are the ones on your screen.
- **Looking at the disk is only tested,** both in the survey and later. It's proved only that every FOLDER is handed to the survey, and that the choice of question is told which files have gone.
- **Finding the files that have become one during the search is only tested,** and so is using those extra 5 points in each list, and offering such a file once.
- **The rules are about runs that don't crash.** Indexes and arithmetic that the compiler can't prove safe are checked at run time.

## What's only tested
- **The survey, and naming each folder that wasn't searched.** It's compared with a model on drawn trees that have links, a locked folder, several FOLDERs and a failing disk. Mounts are only tried on a simulated disk, where a bind mount is two folders with one identity. test/run.sh tries odd names, very deep folders and unreadable ones on a real disk. As root it needs `setpriv` for the last, and is reported as skipped without it.
- **Changes during the survey.** On a simulated disk, a folder is moved or replaced at each of the survey's looks in turn, and three kinds of editor save files at drawn moments (src/survey.tests). test/meddle.py saves files and renames a folder during a survey of a real disk.
- **Which files an answer is wrong about.** On drawn trees, each question's right answers are compared with those of a model that reads only the question's words (src/scorekeeper.tests). Words inside words, numbers inside numbers and accents have drawn paths of their own (src/catalog.tests).
- **What a hint settles.** Each pair of a hint and a question about dates is compared with a model that tries every day of 18 years, for three choices of today. Kinds and endings have examples (src/hints.tests).
- **What's on the screen.** In drawn conversations, while hints are given, lists are turned down, answers are taken back and files are moved, saved again and linked, a model checks each list, each offer, the numbered answers and the ending, and that each question is new, divides the files and follows from no hint (src/referee.tests).
- **Taking back a yes to an offer.** On one small tree, every file can still be picked after either answer to any question. Short drawn conversations check what Ctrl-D gives you after a yes (src/scenes/).
- **The questions narrow things down.** test/play.py finds files among 50,000, with and without hints, and with one answer or hint wrong. It reads inside words as a person does.
- **Hints and `none` are quick.** test/million.py times five hints at once, and `none` to 5 and 55 files, among a million.

## Working on it
`stet test` runs the tests, and `stet prove` proves the claims. A change has to pass `stet prove --thorough` and `stet test --thorough --scripts`, and `stet release -o out/findit` makes a build to ship. NOTES.md has the rules that must always hold, and the finer ones that this page leaves out.

Start reading at src/main.stet, which makes the survey (src/survey.stet) and then holds the conversation (src/conversation.stet). Most modules have their tests beside them. The tests of the whole program are in src/scenes/, with a file for each part of the conversation, and the scripts in test/ try it on a real disk.
