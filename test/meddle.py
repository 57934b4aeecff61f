#!/usr/bin/env python3
"""Changes a real disk while the built program, $PROGRAM, is surveying it.

The empty folders in home/music make the survey last, so that each change comes after the turn of
home/admin and before that of home/sport.
"""
import os
import signal
import subprocess
import time

HOME = os.path.realpath("home")


def start():
    return subprocess.Popen([os.environ["PROGRAM"], "home"], stdin=subprocess.PIPE,
                            stdout=subprocess.PIPE, text=True)


def is_in_music(program):
    handles = f"/proc/{program.pid}/fd"
    try:
        return any(os.readlink(f"{handles}/{each}").startswith(f"{HOME}/music")
                   for each in os.listdir(handles))
    except FileNotFoundError:
        return False  # It hadn't quite stopped, and has closed that one.


def run(change, replies):
    """Holds the survey still in home/music while `change` runs. Returns all that was printed."""
    with start() as program:
        try:
            while True:
                assert program.poll() is None and time.monotonic() < deadline, "it was never caught"
                program.send_signal(signal.SIGSTOP)
                if is_in_music(program):
                    break
                program.send_signal(signal.SIGCONT)
                time.sleep(0.001)
            subprocess.run(change, shell=True, check=True)
        finally:
            program.send_signal(signal.SIGCONT)
        screen, _ = program.communicate(replies)
    return screen, program.returncode


def listed(screen):
    return [line for line in screen.splitlines() if " (saved " in line]


for folder in ["admin", "sport"] + [f"music/{number}" for number in range(100_000)]:
    os.makedirs(f"home/{folder}")
subprocess.run("touch home/admin/budget.txt home/sport/scores.csv", shell=True, check=True)
deadline = time.monotonic() + 300

screen, code = run("sed -i s/a/b/ home/admin/budget.txt home/sport/scores.csv",
                   "r scores, a sheet\n1\n")
assert "I found 2 files." in screen and len(listed(screen)) == 4, screen
assert "other name" not in screen, screen
assert screen.endswith(f"Found it: {HOME}/sport/scores.csv\n") and code == 0, screen

screen, _ = run("mv home/sport home/sports", "folders\n")
assert screen.count(f"{HOME}/sport: it was moved or removed during the survey\n") == 2, screen
assert f"Not searched: {HOME}/sport\n" in screen and f"{HOME}/sports/scores.csv" in screen, screen
os.rename("home/sports", "home/sport")

os.symlink("budget.txt", "home/admin/latest.txt")
screen, _ = run("sed -i s/a/b/ home/admin/budget.txt", "none\n")
assert "I found 2 files." in screen and screen.count("? (you said no)") == 2, screen
assert [line.endswith("you said no)") for line in listed(screen)] == [False, False, True, True], screen
assert all(("1 other name" in line) == ("budget.txt" in line) for line in listed(screen)), screen
