# Reviews

## 9 January 2027, after `none` was added
One small bug was found.

### What was tried
All on the built program.
- 1,500 random conversations (about 100,000 replies) with hints, `none`, `more` and `undo N`, while files were moved, put back, saved again and linked. There was no crash, no repeated question, no file twice in a list, and no offer of a name that had gone or been turned down.
- About 80 hints against names with accents, ligatures, mixed capitals and other scripts and digits. All kept to the written rules.
- FOLDERs that overlap, are a file, aren't UTF-8, or go through a link and `..`. A tree 3,000 folders deep, and an overlong path that isn't UTF-8. Ten forms of TZ, and file dates from before the year 0 to after 9999.
- A terminal, with a resize, a stop and a continue, and Ctrl-D after a yes.
- A million names, 62,500 of them hard links to one file. The survey took 4.4 seconds, and no reply took over 0.4.

Real mounts weren't tried.

### Bugs
**1. A file that she has turned down can lead the list under another name, with no "you said no".** It takes two files being linked during the search, as by a tool that merges duplicates. The last closing note mentioned it, but README.md and NOTES.md didn't.

- Input: one folder has a.ods to g.ods, saved on one day, newest first. Start `findit` on it, which lists a to e. In another shell, run `ln -f a.ods f.ods`. Type `none`.
- Right answer: g.ods comes first, and the file that's now both a.ods and f.ods is set back and marked "you said no". NOTES.md says that files that are linked during the search "are listed and offered as one from then on", and the ticket says that each listed file gets a no and is marked.
- What it did: it printed `Answer 1: Is it …/a.ods? (you said no)`, and then listed that same file first, as `1. …/f.ods (saved 14 July 2026)`. Even after `more`, a.ods wasn't in the list, and picking 1 gave f.ods with no `Also named:`. A second `none`, in place of picking, left two noes to the one file in `answers` (1 and 6), against rule 10.
- A plain no does it too. With a.ods, b.ods and c.ods, run `ln -f a.ods b.ods` while a.ods is on offer, and type `no`. b.ods then leads the list, unmarked.

### For the owner to decide
Each of these was seen, and looks deliberate, but could hurt a user.
1. **A link to an unplugged disk isn't mentioned.** With `club -> /media/ann/STICK/club` and no stick, `folders` says `Every folder was searched.` She may conclude that her sheet is lost. The tests expect this of a link that leads nowhere, though NOTES.md says that "a link that can't be followed is reported".
2. **An overlooked file can be a long way down.** With 3,000 photos from one day, named IMG_20260714_100000.jpg and so on, `none` moves the first from place 1 to place 2,996. No question tells them apart and it's never offered, so it took 300 `more`s to see it again, unless she thinks of `undo`.
3. **Most Chinese, Japanese and Korean words are too short to be seen inside a name,** since those names often have no spaces and the limit is four letters. `remember 成绩` counts against 足球成绩表.ods if there's also a 成绩.ods, and otherwise says `No file fits`. 점수 in 점수표, スコア in スコア表 and "cup" in 足球cup aren't seen either.
4. **Saving a hard-linked file during the search can leave only its old copy.** backup/scores.ods and club/scores.ods are one file, and an editor then puts a new file at club/scores.ods. From then on only backup/scores.ods can be listed or picked, and nothing says that a name was left out.
5. **A same-day question can repeat a hint.** After `remember last summer`, it asks `Did you save it on the same day as "c.ods" (14 July 2025)?`, so one false memory can count twice. The ticket for hints allows that, but rule 12 and README.md's "a date that follows from a hint" promise more.

## 9 January 2027, a second look
Five bugs were found. The first three need the disk to change during the survey itself, and the first two lose her file with no warning. The last two are slight.

### What was tried
All on the built program, and away from what the first review tried.
- Saving files and renaming a folder while the survey runs, and the gaps that NOTES.md names.
- 200 games on a real tree of 43,000 system files, with right answers but for one slip. Half had the file listed within 30 answers, and no question was repeated. For the slowest, see point 2 below.
- 37,000 names that between them hold every assigned Unicode character, every stray byte and the escapes for those. Each was listed once, read differently from the rest, and had no control character on the screen.
- 300 dates in each of about 600 time zones. All agreed with Python's. `TZ=localtime` is refused, with a message.
- An empty, relative or non-UTF-8 HOME, and a pipe or `-` as FOLDER. Input that's closed, non-blocking, a folder or its own output. A full output disk, and only 32 open files. Real mounts, but only the device folder's.
- 300,000 long base64 or Chinese names in one folder, 100,000 links to a folder, and 30 hard-linked backups of 20,000 files. The slowest survey took 10 seconds, and no reply took over 0.5.

### Bugs
Bugs 1 to 3 start from this tree, on ext4. The empty folders only make the survey last about half a second. A real one can last for many seconds.

    mkdir -p home/admin home/music home/sport
    (cd home/music; seq 100000 | xargs mkdir)
    touch home/admin/budget.txt home/sport/scores.csv

**1. If two files are saved during the survey, one can be lost for the whole search.** `sed -i` saves by putting a new file under the old name, as many editors and sync programs do. Here the new scores.csv gets the inode that budget.txt had.

- Input: `(sleep 0.2; sed -i s/a/b/ home/admin/budget.txt home/sport/scores.csv) & findit home`. Type `more`, `folders` and `r scores, a sheet`.
- Right answer: both files are listed, with scores.csv first after the hints. Each name had a file all along, and they were never linked. NOTES.md says that "a file that has been saved again is still there, even where the editor put a new file under the old name".
- What it did, in 15 runs of 15, here and on a like tree: it counted one file too few (`I found 1 file.`), and listed only budget.txt. It said `There are no more files.` and `Every folder was searched.`, with no `Left out:`. It took both hints as fitting, and still listed only budget.txt, so scores.csv couldn't be picked. The same `sed` after the survey does no harm.

**2. A folder that's renamed during the survey is neither searched nor reported.**

- Input: `(sleep 0.2; mv home/sport home/sports) & findit home`. Type `folders` and `r scores`.
- Right answer: scores.csv is found, or the folder is named as not searched. SPEC.md says that it "says which folders it couldn't search", and rule 6 is "I'm told about every folder that wasn't searched". NOTES.md only excuses a move after the survey, and that one brings `Left out:`.
- What it did, in 10 runs of 10, here and on a like tree: `I found 1 file.`, `Every folder was searched.`, and `No file fits:` for "scores". Renaming the folder back doesn't help.

**3. A file with a link to it counts as two if it's saved during the survey, so a no doesn't set it back.** This looks like the first review's bug, but takes only one save, and nothing is linked during the search.

- Input: `ln -s budget.txt home/admin/latest.txt`, and then `(sleep 0.2; sed -i s/a/b/ home/admin/budget.txt) & findit home`. Type `none`.
- Right answer: `I found 2 files.`, and after `none` both are marked "you said no". A link is another name for its file, and a file "appears once however many names it has".
- What it did: `I found 3 files.` It listed latest.txt, with no "1 other name". After the no to that, it listed the same file first as budget.txt, unmarked.

**4. After she picks another file, Ctrl-D can still give her the one that she had said yes to.**

- Input: a.ods to g.ods, saved on one day, newest first. Say `yes` to the offer of a.ods. Remove c.ods in another shell. Type `3`, which prints `That file has just gone`, and then Ctrl-D.
- Right answer: it exits with 1 and finds nothing, since her last word was that c.ods is hers. NOTES.md says of a waiting yes that "if she gives another answer instead, only that one counts". That takes a pick to be an answer, which the notes don't spell out.
- What it did: `Found it: …/a.ods`, and it exited with 0.

**5. `not`, `in` and `an` can count as words without quotes.**

- Input: the files "knot not in an.ods" and b.ods. Type `r not not`, `r a in` or `r in an`.
- Right answer: the forms are printed, and nothing is taken. NOTES.md says that "those four only count as words in quotes".
- What it did: each counted, as in `Answer 1: Is the word "not" in its name, … (you said no)`.

### For the owner to decide
Each of these was seen, and looks deliberate, but could hurt a user.
1. **She may never be shown the name that she knows.** archive/0041.dat and club/scores.ods are one file. It's offered, and listed even after `remember scores`, only as `archive/0041.dat`, with "1 other name" in the list. The other name only shows once she has picked it, so she may well say no to her own file.
2. **Files that differ only by one word each are offered one at a time.** With 300 such sheets from one day, the last took 295 noes to reach the list. In the real tree, one game in ten took over 80 answers, and one file took 446 with no slip. Nothing then suggests `remember`, `more` or `none`. README.md's "15 to 30 answers" is for names made from 14 words.
3. **A file that's moved during the search is never named, and `more` passes over it in silence.** With a.ods to g.ods, after `mv g.ods z.ods`, `more` lists f.ods and then says `There are no more files.` Only the next answer brings `Left out: 1 file`, which doesn't say which, or that a new run would find it.
4. **The name of a linked folder isn't a word.** With `Club -> data/x7`, both in the FOLDER, `remember club` says `No file fits`, though she always opens her sheet through Club.
5. **Some right hints count against her file.** `a sheet` sets back scores.gsheet, scores.xlsx.bak and scores.ods~. `123` favors IMG_0123.JPG but sets back DSC00123.JPG, and `00123` can't be read.
6. **A file that's saved during the search shows one date and is ranked by another.** After old.ods, from 2025, is saved again, `past week` says `No file fits`, and `2025` puts it first, as "saved 9 January 2027".
