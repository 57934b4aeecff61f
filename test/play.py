#!/usr/bin/env python3
"""Plays the scorekeeper against the built program, $PROGRAM, in a home folder of 50,000 files.

She answers from the words of each question alone, and reads names as a person does. She gets one
answer wrong in each game, and plays it once leaving that answer and once taking it back. Then
she plays each twice more, beginning with three hints: first with all of them right, and then with
the wrong year.
"""
import calendar
import datetime
import os
import random
import re
import subprocess

FILE_COUNT = 50_000
GAMES = 12
MOST_ANSWERS = 40  # Halving 50,000 files takes 16 answers when none can be wrong.

KINDS = {"ods": "spreadsheet", "xlsx": "spreadsheet", "odt": "text document", "pdf": "PDF",
         "jpg": "picture", "png": "picture", "mp3": "sound file"}
SPANS = {"week": 7, "month": 31, "three years": 1096, "ten years": 3653}
SEASONS = {"winter": (12, 1, 2), "spring": (3, 4, 5), "summer": (6, 7, 8), "autumn": (9, 10, 11)}
FOLDERS = "club league cup family holidays garden house taxes work school choir archive".split()
WORDS = "scores fixtures minutes budget letter plan list notes rota picnic bill map cafe café".split()
TODAY = datetime.datetime.now(datetime.timezone.utc).date()


def make_home(rng):
    """Returns the day on which each file was saved, by its path."""
    days = {}
    while len(days) < FILE_COUNT:
        folder = os.path.join(os.getcwd(), "home", *rng.sample(FOLDERS, rng.randint(1, 3)))
        words = rng.choice([" ", " ", ""]).join(rng.sample(WORDS, 2))
        year = rng.randint(2023, 2026)
        number = rng.choice([rng.randint(1, 30), year, f"{year}07{rng.randint(10, 31)}"])
        name = f"{words} {number}.{rng.choice(list(KINDS))}"
        path = os.path.join(folder, name)
        days[path] = TODAY - datetime.timedelta(rng.randint(1, 5000))
        os.makedirs(folder, exist_ok=True)
        open(path, "w").close()
        noon = calendar.timegm(days[path].timetuple()) + 12 * 3600
        os.utime(path, (noon, noon))
    return days


def can_see(word, stem):
    word, stem = word.replace("é", "e"), stem.replace("é", "e")
    return word in (stem if len(word) >= 4 else re.split("[/ ]", stem))


def is_true(question, path, days):
    day = days[path]
    stem, ending = path.rsplit(".", 1)
    companions = (other for other in days if days[other] == day and other != path)
    for pattern, test in [
        (r"Is it (/.*)\?", lambda offered: offered == path),
        (r"Is it an? (.*)\?", lambda kind: KINDS[ending] == kind),
        (r"Does its name end in \.(.*)\?", lambda asked: asked == ending),
        (r'Is the (?:word|number) "?(\w+)', lambda word: can_see(word, stem)),
        (r"Did you last save it in (\w+) \(", lambda season: day.month in SEASONS[season]),
        (r"Did you last save it in the month of (\w+)", lambda month: f"{day:%B}" == month),
        (r"Did you last save it .*(\d{4})", lambda year: day.year == int(year)),
        (r"Have you saved it within the past (.*)\?", lambda span: (TODAY - day).days <= SPANS[span]),
        (r"Did you save it on the same day as .*\((.*)\)", lambda date: f"{day:%-d %B %Y}" == date),
        (r"Besides this file, did you save an? (.*) that day",
         lambda kind: any(KINDS[other.rsplit(".", 1)[1]] == kind for other in companions)),
    ]:
        if match := re.match(pattern, question):
            return test(match[1])
    raise AssertionError(f"she doesn't understand: {question}")


def hints_for(path, year):
    folder, name = os.path.split(path)
    return f"a {KINDS[name.rsplit('.', 1)[1]]}, in {year}, {os.path.basename(folder)}"


def play(path, days, wrong=None, will_undo=False, hints=None):
    """Returns how many answers it took for her file to come first."""
    with subprocess.Popen([os.environ["PROGRAM"], "home"], stdin=subprocess.PIPE, text=True,
                          stdout=subprocess.PIPE, env={**os.environ, "TZ": "UTC"}) as program:
        asked, leader, still_open = [], None, None
        for line in program.stdout:
            if match := re.match(r"  1\. (.*) \(saved", line):
                leader = match[1]
            if not line.endswith("?\n"):
                continue
            if leader == path:
                assert program.communicate("1\n")[0].endswith(f"Found it: {path}\n")
                assert program.returncode == 0
                return len(asked)

            if hints:
                print("remember", hints, file=program.stdin, flush=True)
                for number in 1, 2, 3:
                    assert f"Answer {number}: " in program.stdout.readline()
                hints = None
                continue
            if will_undo and len(asked) == wrong + 1:
                print("undo", file=program.stdin, flush=True)
                assert program.stdout.readline().startswith(f"> Taken back: {asked[wrong][:-1]} (you")
                will_undo, still_open = False, line
                continue
            if still_open:
                assert line == f"Still open: {still_open}"
                line, still_open = still_open, None

            assert line not in asked, f"asked twice: {line}"
            assert len(asked) < MOST_ANSWERS, f"no sign of {path} after {asked}"
            right = is_true(line, path, days)
            answers = [right != (len(asked) == wrong)]
            if answers[0] and line.startswith("Is it /"):
                answers.append(right)  # She opens it, and sees whether it's hers.
            for answer in answers:
                print("yes" if answer else "no", file=program.stdin, flush=True)
            asked.append(line)
    raise AssertionError(f"the program gave up on {path}")


rng = random.Random(1)
days = make_home(rng)
wanted = rng.sample(list(days), GAMES)
for will_undo in False, True:
    print("answers:", [play(path, days, game, will_undo) for game, path in enumerate(wanted)])
for slip in 0, 1:
    hints = [hints_for(path, days[path].year - slip) for path in wanted]
    print("after hints:", [play(path, days, hints=given) for path, given in zip(wanted, hints)])
