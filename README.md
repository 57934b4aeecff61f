# Help Me Find It

`findit` finds a half-remembered file on Linux. It surveys your folders, and asks about the kind of file, when you saved it, the words in its path and what else you saved that day. Each question is the one that best divides the likely files, and a wrong answer only sets your file back a little.

    stet release -o out/findit    # builds it
    out/findit                    # searches your home folder
    out/findit src test           # searches the folders that you name

After each answer it shows the leading files, and the folders that it couldn't search:

    Is it a spreadsheet?
    > yes

    Most likely:
      1. /home/ann/family/budget.ods (saved 30 November 2025)
      2. /home/ann/club/league/scores.ods (saved 14 July 2025)
      3. /home/ann/family/beach.jpg (saved 20 August 2025)
      4. /home/ann/club/picnic.jpg (saved 14 July 2025)
      5. /home/ann/club/league/fixtures.odt (saved 2 March 2025)
    Not searched: /home/ann/locked

    Is it /home/ann/family/budget.ods?
    > 2
    Found it: /home/ann/club/league/scores.ods

| Type | To |
|-|-|
| `yes` or `y`, `no` or `n` | answer |
| `?` or `don't know` | skip the question |
| a number | pick that file from the list |
| `more` | list ten more files |
| `folders` | list every folder that wasn't searched, and why |
| `quit` or Ctrl-D | give up |

It exits with 0 if you found your file, with 1 if you didn't, and with 2 for trouble, such as having no files because a folder couldn't be read. A million files took about 7 seconds and 400 MB to survey from a warm cache, and each answer then took a twentieth of a second.

## What's proved
- An answer adds at most 5 points of doubt to a file, even if you turn that very file down. The ranking always has every file once, in order of doubt.
- An answer adds at least 3 points to each file that it's wrong about, and none to the others, so two right answers outweigh one wrong one. Working out which files it's wrong about is only tested.
- "Don't know" changes no file's doubt.
- The search never chooses the same question twice, or offers the same file twice. That different questions read differently is only tested.
- No two of the leading files have the same device and inode, and each was looked for as the list was made. The look itself is only tested.
- The program can only read from the disk, and never changes a file. The compiler checks this.

## What's only tested
- The survey: links, mounts, odd names, very deep folders, and naming each folder that can't be read. Failing disks are tested in a simulation.
- A file is checked again before it's offered, and when you pick it.
- The questions narrow things down. test/play.py finds files among 50,000 in about 20 answers, with one of them wrong.
- The conversation, which joins the proved parts together.
