# Notes

## Open questions about the spec
- **Can "no" to "Is it this file?" be the mistaken answer?** Taken as yes. The file isn't offered again, since no question is repeated, but it stays in the ranking and can be picked by its number. If no question tells it from many others, it drops behind them all: among 300 photos of one day, it takes 295 more offers to come back, or 30 `more`s. A command to take back an answer would avoid that.
- **Can picking a number be the mistaken answer?** Taken as no, since it's her own choice and answers no question. It ends the search at once.
- **When does it say which folders it couldn't search?** All of them after the survey, and the first few again after every answer.
- **Is a file "still there" once it has been saved again?** Taken as yes, even where the editor put a new file under the old name.
- **Is "sheet" a word in scoresheet, 2026 a number in 20260714, or "cafe" a word in café?** Taken as no, so a "yes" counts against the file like a mistake. Allowing both answers would also excuse "art" in party, and make each question tell less.
- **What kind is a file whose ending is unknown or missing, such as scores.fods?** Taken as none, so a "yes" to "Is it a spreadsheet?" counts against it. Allowing both answers would keep every cache file in the running. Reading the files would make the survey slower.
- **Does a link to a folder give its files another name?** Taken as no: they go by their real paths, even if the link is the FOLDER. So the link's own words don't count, and if it leads into a hidden folder, her files there rank no higher than caches do. The alternative is to go by both paths.
- **Should it follow a file that's moved during the search?** Taken as no, since that needs another survey. The file is counted as left out.

## Rules that must always hold
1. One wrong answer never loses my file. It stays in the ranking, and right answers bring it back up.
2. If I say that I don't know, the ranking stays as it was.
3. I'm never asked the same question twice.
4. I'm never offered a file that has gone.
5. A file is listed once, however many names it has.
6. I'm told about every folder that wasn't searched.
7. Searching never changes my files.

## Other rules that a user would notice
- A file's date is when it was last modified, in the local time zone. An unknown TZ is refused.
- Seasons are the northern ones, and each question names their months.
- The past week, month, three years and ten years reach back 7, 31, 1,096 and 3,653 days, the longest that each can be. A file that's dated in the future is in none of them.
- An answer adds doubt to each file that it's wrong about: 5 points for a kind or an offer, 4 for a word, a season, a year or "the past week" and the like, and 3 for the rest.
- Files with equal doubt are listed newest first.
- Hidden files, and those in hidden folders such as the trash, are searched but start 8 points behind, which is about two answers. They don't count as "what else was saved that day", unless all the files are hidden. There, a file with several names goes by its first visible one.
- The words of a path include those of the folders above the one that was searched. Single letters and numbers of over four digits aren't asked about. In a script with no capitals, such as Chinese, one character counts as a word.
- A word ends at anything that isn't a letter, and where a capital follows a small letter. Where a word that's asked about is only in a file's ending ("pdf" in scores.pdf), or takes another reading of its capitals ("mcdonald" in McDonald, "minutes" in AGMMinutes), neither answer counts against the file. Such a reading joins at most eight parts.
- A hard link or a link to a file is another name for it. Where a file's names disagree about a question, neither answer counts against it.
- A link to a folder isn't followed, and a mount with no storage, such as /proc, isn't entered. Each is reported as not searched, unless its folder was searched anyway, and can be named as a FOLDER.
- A bind mount is searched as well as its source, and gives its files another name. A folder that seems to be inside itself is reported as not searched.
- A link that can't be followed is reported as a folder that wasn't searched, since it may lead to one. That includes a loop of links, and a link whose own path has over 4,095 bytes.
- Each "don't know" makes further questions on that topic less likely.
- A file is offered once it's as likely as all the others that haven't been offered, or when no question would tell more.
- A "yes" to an offer only ends the search once she repeats it, or her input ends. If she gives another answer instead, only that one counts.
- Files that become one during the search, by being linked, are listed and offered as one from then on. If a file's names come to lead to different files, it goes with its first visible name, or else its first. When she picks it or says yes, she gets the name that she was shown, if that's still there.
- The survey is made once. A file that's moved or renamed after it counts as gone, until it's back under a name that it had. A question about what else was saved that day may still mention it.
- A reply that isn't understood, or is blank, brings the help and leaves the question open.
- In a name, control characters and bytes that aren't UTF-8 are shown as `\xNN`, and a backslash is doubled.
