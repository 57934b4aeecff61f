# Notes

## Open questions about the spec
None.

## Rules that must always hold
1. One wrong answer never loses my file. It stays in the ranking, and right answers bring it back up.
2. If I say that I don't know, the ranking stays as it was.
3. I'm never asked the same question twice, even if I take answers back.
4. I'm never offered a file that has gone, even if I take answers back.
5. A file is listed once, however many names it has.
6. I'm told about every folder that wasn't searched, within README.md's limits.
7. Searching never changes my files.
8. Once I take an answer back, the ranking is exactly as if I had said that I don't know.
9. If I can see the word or the year in my file's path, within README.md's limits, saying yes never sets my file back.
10. The ranking comes from just the answers that `answers` shows, and each counts once, however often I say it.
11. A wrong hint costs my file no more than one wrong answer, and never loses it.
12. I'm never asked what one of my hints settles, except that a question about what else I saved that day can repeat a hint's date.
13. If I overlook my file and type `none`, I can still reach it in the list and pick it.
14. `none` changes no doubt but that of the files that I was shown.
15. Saving my files during the survey never loses one, or makes two of one, within README.md's limits.
16. A no sets my file back once, whichever of its names I'm shown.

## Other rules that a user would notice
- A file's date is when it was last modified, in the local time zone. An unknown TZ is refused.
- Seasons are the northern ones, and each question names their months.
- The past week, month, three years and ten years reach back 7, 31, 1,096 and 3,653 days, the longest that each can be. A file that's dated in the future is in none of them.
- An answer adds doubt to each file that it's wrong about: 5 points for a kind or an offer, 4 for a word, a season, "last summer", a year or "the past week" and the like, and 3 for the rest.
- Files with equal doubt are listed newest first.
- Hidden files, and those in hidden folders such as the trash, are searched but start 8 points behind, which is about two answers. They don't count as "what else was saved that day", unless all the files are hidden. There, a file with several names goes by its first visible one.
- The words of a path include those of the folders above the one that was searched. Single letters and numbers of over four digits aren't asked about. In a script with no capitals, such as Chinese, one character counts as a word.
- A word ends at anything that isn't a letter, and where a capital follows a small letter. An accent or another mark goes with the character before it. Where a word that's asked about is only in a file's ending ("pdf" in scores.pdf), or takes another reading of its capitals ("mcdonald" in McDonald, "minutes" in AGMMinutes), neither answer counts against the file.
- A word of four or more letters may lie anywhere in a run of letters, even across a capital or in the ending. Accents and vowel signs don't count toward the four. A shorter word that differs by its accents has to be whole ("ete" in été).
- The accents that are overlooked are the Latin, Greek and Cyrillic ones, and the vowel marks of Arabic and Hebrew. Letters such as ø, ł, æ and ß also read as o, l, ae and ss, and a year may be in Arabic or Indian digits. Marks that spell another letter, as in й, が or a Hindi vowel sign, have to match.
- A file whose ending is unknown or missing has no kind, so a "yes" to any kind counts against it.
- A hard link or a link to a file is another name for it. Where a file's names disagree about a question, neither answer counts against it.
- A link to a folder isn't followed, and a mount with no storage, such as /proc, isn't entered. Each is reported as not searched, unless its folder was searched anyway, and can be named as a FOLDER.
- Files go by their real paths, even if the FOLDER is a link. So a link to a folder adds no words, and if it leads into a hidden folder, the files there count as hidden.
- The folders that weren't searched are all named after the survey, and the first three again after every list.
- A folder that the survey has seen, and that has gone when its turn comes, is reported under the name that was seen, as `it was moved or removed during the survey`. That holds even if something else has taken its name. If it went with a folder above it, that one is reported in its place. A file that goes reports no folder.
- A bind mount is searched as well as its source, and gives its files another name. A folder that seems to be inside itself is reported as not searched.
- A link that can't be followed is reported as a folder that wasn't searched, since it may lead to one. That includes a loop of links, and a link whose own path has over 4,095 bytes.
- A link that leads nowhere is reported as `it's a link to TARGET, which isn't there`, with TARGET as the link spells it. A FOLDER that's such a link is reported even if it's hidden.
- Each "don't know" makes further questions on that topic less likely.
- A file is offered once it's as likely as all the others that haven't been offered, or when no question would tell more.
- A "no" to an offer may be her mistake. The file isn't offered again, but it stays in the ranking and can be picked by its number.
- Picking a number ends the search at once, unless that file has gone.
- A "yes" to an offer only ends the search once she repeats it, or her input ends. If she gives another answer instead, only that one counts. Until then it has no number, and `answers` doesn't show it. A hint that counts, `none`, or an `undo N` that succeeds, cancels it. So does picking another listed file, even one that has gone, which counts no answer and leaves the offer open. A number outside the list cancels nothing.
- `none` is a no to each listed file, in the list's order, even one that has gone since. Each prints `Answer N: Is it PATH? (you said no)`, with the name that the list showed. Those files aren't offered afterwards, even if the no is taken back.
- If a listed file already has noes, under any name, `none` replaces them with one that has the next number, so the file is set back no further. If two listed files have been linked since the list was shown, each gets its line, and the second no replaces the first.
- `none` doesn't replace a yes that counts for a listed file, under any name. There's only such a yes if the file had gone when she said it. `Answer N still counts: Is it PATH? (you said yes)` is printed in place of that file's no, and she can take it back by `undo N`.
- One new list follows `none`. If the open question offered one of those files, even one that has been linked to it, a new question is asked. Otherwise what follows the list is as after `undo`.
- `remember` takes its hints from left to right. Each prints `Answer N: QUESTION (you said yes)`, or no, and replaces any earlier answer to its question. One that goes against every surveyed file, even those that are hidden or gone, prints `No file fits:` in place of `Answer N:`, and changes nothing.
- If a hint can't be read, or is empty, the forms are printed and nothing on that line is taken. A hint may begin with one `not`, and then one "a", "an" or "in". What follows is the hint itself, even if it's one of those, so `not not` is a no to the word "not", and `a in` is a yes to the word "in". `not` or `in` alone can't be read. Quotes may be curly. A word has nothing but letters and their marks, so `mum's` and `v2` can't be read.
- A hint is about a day that has come. So in January, `this year` also settles the season, every month and "the past month", though a file with a wrong date could be from next July. A question about a future year is still asked, unless the hint rules that year out.
- A season has ended once its last day is over. So on 31 August, `last summer` is the year before's.
- If any hint counted, one new list and a new question follow. The question that was open is dropped for good, even an offer, and doesn't sway the choice of topics. If none counted, it stays open.
- A hint sways the choice of topics as an answer does, once for each question. It also replaces a "don't know".
- Once a hint has counted, its own question is never asked. While it counts, neither is a question about kind, ending, season, month, year or span whose answer follows from that hint alone, whatever files there are. Words and numbers settle nothing else, and nor do plain answers.
- Each yes or no that counts, however it was given, gets the next number from 1, and no number is used again. `answers` prints those that still count, oldest first, or `No answers count at present.`
- `undo N` takes back just that answer, and otherwise acts as `undo` does. With no such answer, it prints `There's no answer N to take back.` and changes nothing.
- `undo` takes back one answer or hint, and passes over any "don't know". The answer that it takes back is one too from then on, even for the choice of topics, and one that it had replaced doesn't come back. A file that it turned down loses its "you said no", unless it has another no.
- `undo` prints `Taken back: QUESTION (you said no)` or `(you said yes)`, with the question as she last saw it, and then a new list. With nothing to take back, it says so and changes nothing.
- After that list, the open question follows as `Still open: QUESTION`, which isn't a repeat. If it offered a file that has gone, a new question is asked instead, and that file isn't offered again. If the file has only lost the name that she saw, the reminder gives another of its names. If no questions were left, it says so again, unless taking back a hint has freed one, which is then asked.
- While a yes to an offer waits to be repeated, a plain `undo` takes back just that yes, and the offer stays open.
- A file that has been saved again is still there, even where the editor put a new file under the old name.
- Files that become one during the search, by being linked, are listed and offered as one for as long as they're linked, under the name that ranks best. A no to either, from before or after, sets that file back once and marks it. If it has two noes, both stay in `answers`, and it's marked until both are taken back.
- If the name that she turned down has gone, the no stays with the file's other names until it's saved again.
- If a file's names come to lead to different files, it goes with its first visible name, or else its first. When she picks it or says yes, she gets the name that she was shown, if that's still there.
- A file that's saved during the survey may have its date from before or after the save.
- Before it ends, the survey lists each folder that has changed again, and searches any new folder in it. A file that has gone from such a folder isn't counted, even in `Left out:`, but is listed if it comes back.
- The survey is made once. A file that's moved or renamed after it counts as gone, until it's back under a name that it had. A question about what else was saved that day may still mention it.
- A reply that isn't understood, or is blank, brings the help and leaves the question open.
- In a name, control characters and bytes that aren't UTF-8 are shown as `\xNN`, and a backslash is doubled.
