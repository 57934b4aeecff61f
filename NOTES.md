# Notes

## Open questions about the spec
None.

## Rules that must always hold
1. One wrong answer never loses my file. It stays in the ranking, and right answers bring it back up.
2. If I say that I don't know, the ranking stays as it was.
3. I'm never asked the same question twice, even if I take answers back.
4. I'm never offered a file that has gone, even if I take answers back.
5. A file is listed once, however many names it has.
6. I'm told about every folder that wasn't searched, within README.md's limits.
7. Searching never changes my files.
8. Once I take an answer back, the ranking is exactly as if I had said that I don't know.
9. If I can see the word or the year in my file's path, within README.md's limits, saying yes never sets my file back.
10. The ranking comes from just the answers that `answers` shows, and each counts once, however often I say it.
11. A wrong hint costs my file no more than one wrong answer, and never loses it.
12. I'm never asked what one of my hints settles, except that a question about what else I saved that day can repeat a hint's date.
13. If I overlook my file and type `none`, I can still reach it in the list and pick it.
14. `none` changes no doubt but that of the files that I was shown.
15. Saving my files during the survey never loses one, or makes two of one, within README.md's limits.
16. A no sets my file back once, whichever of its names I'm shown.

## Other rules that a user would notice

### Dates
- A file's date is when it was last modified, in the local time zone. An unknown TZ is refused. A file that's saved during the survey may have its date from before or after the save.
- Seasons are the northern ones, and each question names their months. A season has ended once its last day is over, so on 31 August, `last summer` is the year before's.
- The past week, month, three years and ten years reach back 7, 31, 1,096 and 3,653 days, the longest that each can be. A file that's dated in the future is in none of them.

### Words
- The words of a path include those of the folders above the one that was searched. Single letters and numbers of over four digits aren't asked about. In a script with no capitals, such as Chinese, one character counts as a word.
- A word ends at anything that isn't a letter, and where a capital follows a small letter. An accent or another mark goes with the character before it. Where a word that's asked about is only in a file's ending ("pdf" in scores.pdf), or takes another reading of its capitals ("mcdonald" in McDonald, "minutes" in AGMMinutes), neither answer counts against the file.
- A word of four or more letters may lie anywhere in a run of letters, even across a capital or in the ending. Accents and vowel signs don't count toward the four. A shorter word that differs by its accents has to be whole ("ete" in été).
- The accents that are overlooked are the Latin, Greek and Cyrillic ones, and the vowel marks of Arabic and Hebrew. Letters such as ø, ł, æ and ß also read as o, l, ae and ss, and a year may be in Arabic or Indian digits. Marks that spell another letter, as in й, が or a Hindi vowel sign, have to match.

### The ranking and the questions
- A wrong answer adds 5 points of doubt for a kind or an offer, 4 for a word, a season, "last summer", a year or "the past week" and the like, and 3 for the rest. Files with equal doubt are listed newest first.
- Hidden files, and those in hidden folders such as the trash, are searched but start 8 points behind. They don't count as "what else was saved that day", unless all the files are hidden. There, a file with several names goes by its first visible one.
- Each "don't know" makes further questions on that topic less likely, and so does an answer that's taken back. A hint sways the topics as an answer does, once for each question, and replaces a "don't know". A question that's dropped doesn't sway them.
- A file is offered once it's as likely as all the others that haven't been offered, or when no question would tell more. It's never offered after that, or after `none` has covered it, even if the no is taken back.

### Replies
- A reply that isn't understood, or is blank, brings the help and leaves the question open.
- Each yes or no that counts, however it was given, gets the next number from 1, and no number is used again. `answers` prints them oldest first, as `Answer N: QUESTION (you said yes)` or no, or else `No answers count at present.` Hints and `none` print the same line for each answer that they give.
- A pick or a yes only finds a file that's still there. Otherwise she's told that it has gone, and a yes then counts like any other answer.
- A yes that waits to be repeated has no number, and `answers` doesn't show it. Plain `undo` takes back just that yes. It's cancelled only by that, another answer, a hint that counts, `none`, an `undo N` that succeeds, or a pick of another listed file. If that file has gone, no answer counts and the offer stays open.
- `undo` passes over any "don't know", and prints `Taken back: QUESTION (you said no)` or yes, with the question as she last saw it. An answer that it had replaced doesn't come back. With nothing to take back, or no answer N, it says so and changes nothing.
- `none` goes in the list's order and by the names that the list showed, even for a file that has gone since. Its no replaces any that the file already has, under any name, even one from earlier in the same list. But a yes that counts is kept, and `Answer N still counts: Is it PATH? (you said yes)` is printed in place of the no.
- `undo` and `none` each bring one new list, and then `Still open: QUESTION`, which isn't a repeat. An offer that has lost its name is shown under another. A new question is asked instead if the offered file has gone, or `none` has covered it under any name. If no questions were left, it says so again, unless taking back a hint has freed one.

### Hints
- A hint may begin with one `not`, and then one "a", "an" or "in". What follows is the hint itself, even if it's one of those, so `not not` is a no to the word "not", and `a in` is a yes to the word "in". Quotes may be curly.
- A hint that's empty, or is only `not` or `in`, can't be read. Nor can `mum's` or `v2`, since a word has nothing but letters and their marks. The forms of a hint are then printed.
- Hints are taken from left to right. One that goes against every surveyed file, even those that are hidden or gone, prints `No file fits:` in place of `Answer N:`. If any counted, one new list follows, and the open question is dropped for good, even an offer. Otherwise it stays open.
- Once a hint has counted, its own question is never asked. Only a hint about a kind or a date settles other questions, and then just those whose answer follows from that hint alone, whatever files there are.
- A hint is about a day that has come. So in January, `this year` also settles the season, every month and "the past month", though a file with a wrong date could be from next July. A question about a future year is still asked, unless the hint rules that year out.

### Files and their names
- A hard link or a link to a file is another name for it. Where a file's names disagree about a question, neither answer counts against it.
- Files go by their real paths, even if the FOLDER is a link. So if that leads into a hidden folder, the files there count as hidden.
- A file that has been saved again is still there, even where the editor put a new file under the old name. If a file's names come to lead to different files, it goes with its first visible name, or else its first. When she picks it or says yes, she gets the name that she was shown, if that's still there.
- Files that become one during the search are listed and offered under the name that ranks best, for as long as they're linked. The file is marked "you said no" while a no to any of them counts, from before or after. If it has two, both stay in `answers`. If the name that she turned down has gone, the no stays with the other names until the file is saved again.
- A file that has gone since the survey is listed again once it's back under a name that it had. A question about what else was saved that day may mention it meanwhile.
- In a name, control characters and bytes that aren't UTF-8 are shown as `\xNN`, and a backslash is doubled.

### The survey
- The folders that weren't searched are all named after the survey, and the first three again after every list.
- A link to a folder, or a mount with no storage, isn't reported if its folder was searched anyway. A bind mount is searched as well as its source, and gives its files another name. A folder that seems to be inside itself is reported as not searched.
- A link that can't be followed is reported as a folder that wasn't searched, since it may lead to one. That includes a loop of links, and a link whose own path has over 4,095 bytes. One that leads nowhere is reported as `it's a link to TARGET, which isn't there`, with TARGET as the link spells it, and as a FOLDER it's reported even if it's hidden.
- A folder that has gone when its turn comes is reported under the name that was seen, as `it was moved or removed during the survey`, even if something else has taken that name. If it went with a folder above it, that one is reported in its place.
- The second look at a folder that has changed also searches any new folder in it. A file that has gone from such a folder isn't reported or counted, even in `Left out:`, but is listed if it comes back.
