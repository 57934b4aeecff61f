# Notes

## Open questions about the spec
- **Can "no" to "Is it this file?" be the mistaken answer?** Taken as yes. The file isn't offered again, since no question is repeated, but it stays in the list and can be picked by its number.
- **When does it say which folders it couldn't search?** All of them after the survey, and the first few again after every answer.
- **Is a file "still there" once it has been saved again?** Taken as yes, even where the editor put a new file under the old name.

## Rules that must always hold
1. One wrong answer never loses my file. It stays in the ranking, and right answers bring it back up.
2. If I say that I don't know, the ranking stays as it was.
3. I'm never asked the same question twice.
4. I'm never offered a file that has gone.
5. A file is listed once, however many names it has.
6. I'm told about every folder that wasn't searched.
7. Searching never changes my files.
