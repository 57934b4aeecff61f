# Reviews

## 9 January 2027, after `none` was added
One small bug was found.

### What was tried
All on the built program.
- 1,500 random conversations (about 100,000 replies) with hints, `none`, `more` and `undo N`, while files were moved, put back, saved again and linked. There was no crash, no repeated question, no file twice in a list, and no offer of a name that had gone or been turned down.
- About 80 hints against names with accents, ligatures, mixed capitals and other scripts and digits. All kept to the written rules.
- FOLDERs that overlap, are a file, aren't UTF-8, or go through a link and `..`. A tree 3,000 folders deep, and an overlong path that isn't UTF-8. Ten forms of TZ, and file dates from before the year 0 to after 9999.
- A terminal, with a resize, a stop and a continue, and Ctrl-D after a yes.
- A million names, 62,500 of them hard links to one file. The survey took 4.4 seconds, and no reply took over 0.4.

Real mounts weren't tried.

### Bugs
**1. A file that she has turned down can lead the list under another name, with no "you said no".** It takes two files being linked during the search, as by a tool that merges duplicates. The last closing note mentioned it, but README.md and NOTES.md didn't.

- Input: one folder has a.ods to g.ods, saved on one day, newest first. Start `findit` on it, which lists a to e. In another shell, run `ln -f a.ods f.ods`. Type `none`.
- Right answer: g.ods comes first, and the file that's now both a.ods and f.ods is set back and marked "you said no". NOTES.md says that files that are linked during the search "are listed and offered as one from then on", and the ticket says that each listed file gets a no and is marked.
- What it did: it printed `Answer 1: Is it …/a.ods? (you said no)`, and then listed that same file first, as `1. …/f.ods (saved 14 July 2026)`. Even after `more`, a.ods wasn't in the list, and picking 1 gave f.ods with no `Also named:`. A second `none`, in place of picking, left two noes to the one file in `answers` (1 and 6), against rule 10.
- A plain no does it too. With a.ods, b.ods and c.ods, run `ln -f a.ods b.ods` while a.ods is on offer, and type `no`. b.ods then leads the list, unmarked.

### For the owner to decide
Each of these was seen, and looks deliberate, but could hurt a user.
1. **A link to an unplugged disk isn't mentioned.** With `club -> /media/ann/STICK/club` and no stick, `folders` says `Every folder was searched.` She may conclude that her sheet is lost. The tests expect this of a link that leads nowhere, though NOTES.md says that "a link that can't be followed is reported".
2. **An overlooked file can be a long way down.** With 3,000 photos from one day, named IMG_20260714_100000.jpg and so on, `none` moves the first from place 1 to place 2,996. No question tells them apart and it's never offered, so it took 300 `more`s to see it again, unless she thinks of `undo`.
3. **Most Chinese, Japanese and Korean words are too short to be seen inside a name,** since those names often have no spaces and the limit is four letters. `remember 成绩` counts against 足球成绩表.ods if there's also a 成绩.ods, and otherwise says `No file fits`. 점수 in 점수표, スコア in スコア表 and "cup" in 足球cup aren't seen either.
4. **Saving a hard-linked file during the search can leave only its old copy.** backup/scores.ods and club/scores.ods are one file, and an editor then puts a new file at club/scores.ods. From then on only backup/scores.ods can be listed or picked, and nothing says that a name was left out.
5. **A same-day question can repeat a hint.** After `remember last summer`, it asks `Did you save it on the same day as "c.ods" (14 July 2025)?`, so one false memory can count twice. The ticket for hints allows that, but rule 12 and README.md's "a date that follows from a hint" promise more.
