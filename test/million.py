#!/usr/bin/env python3
"""Times five hints, and then `none`, against the built program, $PROGRAM, among a million files.

Each should take about a second where the survey takes six. Machines differ, so they're measured
against the survey.
"""
import os
import random
import string
import subprocess
import time

FILE_COUNT = 1_000_000
FILES_PER_FOLDER = 20
MOST_SHARE_OF_SURVEY = 1 / 3

LINES = [
    "a sheet, last summer, club, not July, past ten years",
    # These stand alone in no path, so each has to be looked for in all of them.
    "score, heet, minut, xlsx, zzzzzzzzzz",
    "ods, jpg, od, jp, zq",
]


def make_files(top):
    rng = random.Random(1)
    words = ["".join(rng.choices(string.ascii_lowercase, k=rng.randint(6, 9))) for _ in range(30_000)]
    words += ["scoresheet", "club", "minutes"]
    for number in range(FILE_COUNT):
        if number % FILES_PER_FOLDER == 0:
            folder = os.path.join(top, *rng.sample(words, rng.randint(1, 4)))
            os.makedirs(folder, exist_ok=True)
        ending = rng.choice(["ods", "xlsx", "odt", "pdf", "jpg"])
        path = f"{folder}/{rng.choice(words).title()} {rng.choice(words)} {number}.{ending}"
        open(path, "w").close()
        saved = time.time() - rng.uniform(0, 12 * 365 * 24 * 3600)
        os.utime(path, (saved, saved))


def read_screen(program):
    screen = b""
    while not screen.endswith(b"\n> "):
        chunk = program.stdout.read1()
        assert chunk, f"the program ended after: {screen}"
        screen += chunk
    return screen.decode()


def timed_reply(program, line):
    start = time.monotonic()
    program.stdin.write(f"{line}\n".encode())
    program.stdin.flush()
    return read_screen(program), time.monotonic() - start


make_files("home")
start = time.monotonic()
with subprocess.Popen([os.environ["PROGRAM"], "home"], stdin=subprocess.PIPE,
                      stdout=subprocess.PIPE) as program:
    assert f"I found {FILE_COUNT} files" in read_screen(program).replace(",", "")
    survey_seconds = time.monotonic() - start
    print(f"{survey_seconds:.2f} s: the survey")
    for line in LINES:
        screen, seconds = timed_reply(program, f"remember {line}")
        print(f"{seconds:.2f} s: {line}")
        assert screen.count("(you said ") == 5 and "Most likely:" in screen
        assert seconds < survey_seconds * MOST_SHARE_OF_SURVEY
    for mores in 0, 5:
        for _ in range(mores):
            timed_reply(program, "more")
        screen, seconds = timed_reply(program, "none")
        listed = 5 + 10 * mores
        print(f"{seconds:.2f} s: none, to {listed} files")
        assert screen.count("? (you said no)") == listed and "Most likely:" in screen
        assert seconds < survey_seconds * MOST_SHARE_OF_SURVEY
    program.communicate(b"quit\n")
