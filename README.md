# Help Me Find It

`findit` finds a half-remembered file on Linux. It surveys your folders, and asks about the kind of file, when you saved it, the words in its path and what else you saved that day. Each question is the one that best divides the likely files, and a wrong answer only sets your file back a little.

    stet release -o out/findit    # builds it
    out/findit                    # searches your home folder
    out/findit src test           # searches the folders that you name

After each answer it shows the leading files, and the folders that it couldn't search:

    Is it a spreadsheet?
    > yes

    Most likely:
      1. /home/ann/family/budget.ods (saved 30 November 2025)
      2. /home/ann/club/league/scores.ods (saved 14 July 2025)
      3. /home/ann/family/beach.jpg (saved 20 August 2025)
      4. /home/ann/club/picnic.jpg (saved 14 July 2025)
      5. /home/ann/club/league/fixtures.odt (saved 2 March 2025)
    Not searched: /home/ann/locked

    Is it /home/ann/family/budget.ods?
    > 2
    Found it: /home/ann/club/league/scores.ods

| Type | To |
|-|-|
| `yes` or `y`, `no` or `n` | answer |
| `?` or `don't know` | skip the question |
| `none` or `none of these` | say no to every file in the list |
| `remember HINT, HINT, …` or `r …` | say what you remember, without waiting to be asked |
| `answers` or `a` | list the answers that still count, with their numbers |
| `undo` or `u` | take back your latest yes, no or hint, and again to go further back |
| `undo N` or `u N` | take back just answer number N |
| a number | pick that file from the list |
| `more` | list ten more files |
| `folders` | list every folder that wasn't searched, and why |
| `quit` or Ctrl-D | give up |

If you say yes to a file, it waits while you open it. Say yes again (or Ctrl-D) to finish, or no to go on looking. Picking another listed file cancels that yes, even if that file has gone.

A no is about the file. If files are linked during the search, as by a tool that merges duplicates, they're listed once, and a no to either sets that file back once.

`none` is a no to each listed file, including those that `more` added, as if you had been offered it. Each no has its own number, and `undo` takes them back one at a time. Those files aren't offered afterwards, but they stay in the ranking, so if you overlooked yours, `more` still reaches it. The open question stays open, unless it offered one of them.

An answer that you take back counts as "don't know", and its question isn't asked again. You get a new list, and the question that was open stays open.

You can give hints at any prompt:

    > remember a sheet, last summer
    Answer 1: Is it a spreadsheet? (you said yes)
    Answer 2: Did you last save it last summer (June to August 2026)? (you said yes)

Capitals and a leading "a", "an" or "in" are ignored, and a hint takes the first of these readings that it can:

| A hint can be | Such as |
|-|-|
| a kind, as the questions name it, or `sheet`, `document` or `photo` | `a PDF`, `a slide show` |
| a season, a month, or a year from 1970 to this one | `in summer`, `July`, `2025`, `this year`, `last year` |
| a span | `past week`, `past month`, `past three years`, `past ten years` |
| the latest such season that has ended | `last summer` |
| one word or number in the path, which double quotes force | `score`, `7`, `"summer"`, `"2025"` |

A hint is a yes to its question, or a no after `not`, and replaces any earlier answer to it. One that fits no file changes nothing, and if one can't be read, nothing on its line is taken. Once a hint counts, the open question is dropped for a new one. So that one false memory doesn't count twice, you aren't asked about a kind, an ending or a date that follows from a hint, unless you take the hint back. But a question about what else you saved that day can still repeat a hint's date.

If a path has the very word or number that you're asked about, the right answer is yes. Neither answer counts against a file whose path only has it:
- inside a longer word, whatever the capitals, if it has four or more letters. So "sheet" is in scoresheet, but "art" isn't in party.
- inside a longer run of digits, if it's from 1000 to 9999. So 2026 is in 20260714, but 714 isn't.
- with different accents, or none. So "cafe" is in café and in cafétéria, and "café" is in cafe.

You're only asked about words and numbers that stand by themselves in some path, but a hint needn't, so `score` fits scoresheet.ods. A single letter or a number of over four digits can't be a hint.

You can go on saving files during the survey, which takes a second look at each folder that has changed. An editor that takes over a twentieth of a second to save may have its spare copy counted as a file. If it keeps your file away for that long, and through both looks, the file is missed.

A folder that's moved or removed during the survey, before its turn, is reported as not searched. But one that's moved unseen into a part that has already been searched may be missed.

A link that leads nowhere, as to a memory stick that's out, is reported as a folder that wasn't searched. But browsers and editors leave such links as locks, so one that's hidden, or in a hidden folder, isn't reported.

It exits with 0 if you found your file, with 1 if you didn't, and with 2 for trouble, such as having no files because a folder couldn't be read. A million files took 6 to 9 seconds and 430 to 550 MB to survey from a warm cache on four cores, depending on their names, and each answer then took under a fifth of a second. Five hints took 0.2 to 0.8 seconds, or up to 1.8 if all were words that stand alone nowhere and every name was in Cyrillic. `none` took under a tenth of a second, or 0.6 seconds for a list of 2,000. Files that have gone are looked for again after each answer, which took 8 seconds when the whole million had, and takes longer while a no counts.

## What's proved
Each file has points of *doubt*. The *ranking* puts the files with the least doubt first, and every list is made from it. In a list, a file that has become one with a file that you turned down gets 5 more points, unless it has a no of its own.

- **A wrong answer doesn't lose your file.** The ranking always has every surveyed file once, and none starts more than 8 points behind. An answer adds 3 to 5 points to each file that it's wrong about, even if you turn that very file down, and nothing to the others. So two right answers that favor your file over another make up for one wrong answer. There may be no such questions, though, and among many similar files yours can then be far down the list.
- **Only your answers change the ranking.** A file's doubt depends on just where it started and the answers that still count, each of them once. Those are your yeses and noes, your hints and `none`. A yes or a no is only applied to the latest question.
- **"Don't know" changes no file's doubt.**
- **An answer that's taken back leaves every file's doubt as "don't know" would have.** An answer only stops counting when you undo it, or when a hint or `none` replaces it. `undo N` takes back just answer N. Plain `undo` takes back the latest that counts, unless a yes to an offer is waiting.
- **A hint counts once, and costs no more than a wrong answer.** It replaces any earlier answer to its question. It adds at most 5 points to a file, and nothing if it's right about that file. It's refused just when it's wrong about every surveyed file, and then the ranking and the answers stay as they were.
- **You aren't asked what a hint has answered,** or what it's known to settle while it counts. Working out what it settles is only tested. It never settles a question about what else you saved that day, even one that names a date.
- **`none` sets back just the listed files.** Each is left with exactly one no, of 5 points, under all the names that it's known to have, unless a yes to it counts. No other file gains or loses a no, no doubt changes in any other way, and they all stay in the ranking. None of them stays on offer, no question but an offer is dropped, and a yes that waits is cancelled. That you can pick an overlooked file from a later list is only tested.
- **No question or offer is chosen twice in a run,** even if you take answers back. That different questions read differently is only tested.
- **A file is looked for before it's shown.** The list is made anew before each question or reminder, from files that were just found on the disk. A file is only offered, or given to you at the end, if the latest look found it. That the one you're given is the one you chose is only tested.
- **A file is listed once.** A new list never has two names for one file (the same device and inode), and `more` adds no other name for a listed file. Whatever you've answered, a list only stops short when every other file has gone or is listed.
- **The program never changes a file.** The compiler checks that it can only read from the disk.

These rules share some gaps:
- **Reading your reply, and acting on it, are only tested.** It's proved that nothing is counted or taken back unless your latest reply was read that way. It isn't proved that every answer, hint, `none` or `undo` is acted on, or that `undo` acts just once.
- **Which files an answer is wrong about is only tested,** apart from how many days "the past week", month, three years and ten years cover.
- **What's printed is only tested.** That includes the order of a list, and that the listed files and the answers that count are the ones on your screen.
- **Looking at the disk is only tested,** both in the survey and later. It's proved only that every FOLDER is handed to the survey, and that the choice of question is told which files have gone.
- **Finding the files that have become one during the search is only tested,** and so is using those extra 5 points in each list, and offering such a file once.
- **The rules are about runs that don't crash.** Indexes and arithmetic that the compiler can't prove safe are checked at run time.

## What's only tested
- **The survey, and naming each folder that wasn't searched.** It's compared with a model on drawn trees that have links, a locked folder, several FOLDERs and a failing disk. Mounts are only tried on a simulated disk, where a bind mount is two folders with one identity. test/run.sh tries odd names, very deep folders and unreadable ones on a real disk. As root it needs `setpriv` for the last, and is reported as skipped without it.
- **Changes during the survey.** On a simulated disk, a folder is moved or replaced at each of the survey's looks in turn, and three kinds of editor save files at drawn moments (src/survey.tests). test/meddle.py saves files and renames a folder during a survey of a real disk.
- **Which files an answer is wrong about.** On drawn trees, each question's right answers are compared with those of a model that reads only the question's words (src/scorekeeper.tests). Words inside words, numbers inside numbers and accents have drawn paths of their own (src/catalog.tests).
- **What a hint settles.** Each pair of a hint and a question about dates is compared with a model that tries every day of 18 years, for three choices of today. Kinds and endings have examples (src/hints.tests).
- **What's on the screen.** In drawn conversations, while hints are given, lists are turned down, answers are taken back and files are moved, saved again and linked, a model checks each list, each offer, the numbered answers and the ending, and that each question is new, divides the files and follows from no hint (src/referee.tests).
- **Taking back a yes to an offer.** On one small tree, every file can still be picked after either answer to any question. Short drawn conversations check what Ctrl-D gives you after a yes (src/main.tests).
- **The questions narrow things down.** test/play.py finds files among 50,000 in 15 to 30 answers, with one of them wrong. It reads inside words as a person does. After three hints it takes up to about 12 more answers, or 26 if one hint is wrong.
- **Hints and `none` are quick.** test/million.py times five hints at once, and `none` to 5 and 55 files, among a million.
