# Help Me Find It

`findit` finds a half-remembered file on Linux. It surveys your folders, and asks about the kind of file, when you saved it, the words in its path and what else you saved that day. Each question is the one that best divides the likely files, and a wrong answer only sets your file back a little.

    stet release -o out/findit    # builds it
    out/findit                    # searches your home folder
    out/findit src test           # searches the folders that you name

After each answer it shows the leading files, and the folders that it couldn't search:

    Is it a spreadsheet?
    > yes

    Most likely:
      1. /home/ann/family/budget.ods (saved 30 November 2025)
      2. /home/ann/club/league/scores.ods (saved 14 July 2025)
      3. /home/ann/family/beach.jpg (saved 20 August 2025)
      4. /home/ann/club/picnic.jpg (saved 14 July 2025)
      5. /home/ann/club/league/fixtures.odt (saved 2 March 2025)
    Not searched: /home/ann/locked

    Is it /home/ann/family/budget.ods?
    > 2
    Found it: /home/ann/club/league/scores.ods

| Type | To |
|-|-|
| `yes` or `y`, `no` or `n` | answer |
| `?` or `don't know` | skip the question |
| a number | pick that file from the list |
| `more` | list ten more files |
| `folders` | list every folder that wasn't searched, and why |
| `quit` or Ctrl-D | give up |

If you say yes to a file, it waits while you open it. Say yes again (or Ctrl-D) to finish, or no to go on looking.

It exits with 0 if you found your file, with 1 if you didn't, and with 2 for trouble, such as having no files because a folder couldn't be read. A million files took about 6 seconds and 350 MB to survey from a warm cache, and each answer then took under a tenth of a second. Files that have gone are looked for again after each answer, which took 8 seconds when the whole million had.

## What's proved
- **A wrong answer doesn't lose your file.** The ranking always has every surveyed file once, in order of doubt. An answer adds 3 to 5 points of doubt to each file that it's wrong about, even if you turn that very file down, and none to the others. Each answer counts exactly once. So after one wrong answer, your file regains its ground on another once two right answers tell them apart. That there are such questions isn't guaranteed. No file starts more than 8 points behind. The proof takes each file's right answers from the catalog. Working those out is only tested, apart from how many days "the past week", month, three years and ten years cover.
- **"Don't know" changes no file's doubt.** Nothing but an answer changes the ranking, and it's only given the answer that was just read, about the question that was just chosen. Reading your words as yes, no or don't know is only tested.
- **No question is chosen twice in a run,** and that includes an offer. That different questions read differently is only tested, and so is offering two files once after they've been linked.
- **A file is looked for before it's shown.** The list is made anew before each question, and each listed file was found as its part of the list was made. A file is only offered, or given to you at the end, if the latest look found it. The look itself is only tested, and so is giving you the very file that you chose.
- **A file is listed once.** No two of the leading files have the same device and inode, and `more` adds none that a listed file has at that moment. The search for files to list is given every surveyed file, whatever you've answered, and only stops short when all the others have gone or are listed. That it keeps the ranking's order, and what's printed, are only tested.
- **Files that are known to have gone are passed to the choice of question.** That it then ignores them is only tested.
- **Every FOLDER is handed to the survey.** What the survey does with it is only tested.
- **The program can only read from the disk,** and never changes a file. The compiler checks this.

These are about runs that don't crash. Indexes and arithmetic that the compiler can't prove safe are checked at run time.

## What's only tested
- **The survey, and naming each folder that wasn't searched.** It's compared with a model on drawn trees that have links, a locked folder, several FOLDERs and a failing disk. Mounts are only tried on a simulated disk, where a bind mount is two folders with one identity. test/run.sh tries odd names, very deep folders and unreadable ones on a real disk. As root it needs `setpriv` for the last, and is reported as skipped without it.
- **Which files an answer is wrong about.** On drawn trees, each question's right answers are compared with those of a model that reads only the question's words (src/scorekeeper.tests).
- **What's on the screen.** In drawn conversations, while files are moved, saved again and linked, a model checks each list, each offer and the ending, and that each question is new and divides the files (src/referee.tests).
- **Taking back a yes to an offer.** On one small tree, every file can still be picked after either answer to any question (src/main.tests).
- **The questions narrow things down.** test/play.py finds files among 50,000 in about 20 answers, with one of them wrong.
