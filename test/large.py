#!/usr/bin/env python3
"""Searches histories of 200,000 jobs in the built program, $PROGRAM, and checks its numbers."""
import contextlib
import datetime
import fcntl
import os
import pty
import re
import select
import struct
import subprocess
import termios
import time

# Each truck has 100 episodes, in which a filter fails and then a hose is fitted. The last hose on
# each truck hasn't been driven on.
with open("jobs.csv", "w") as file:
    file.write("date,truck,make,model,odometer,symptoms,codes,repairs\n")
    for episode in range(100):
        year, odometer = 1925 + episode, episode * 20_000
        for truck in range(1000):
            vehicle = f"T{truck},Volvo,FH{truck % 20}"
            file.write(f"{year}-01-01,{vehicle},{odometer},loses power on route {truck},,filter\n")
            file.write(f"{year}-01-09,{vehicle},{odometer + 900},low power,P0299,hose\n")


def write_yard_truck(name, step, complaint):
    """Writes one truck that hardly moves, so each repair has many earlier visits within reach."""
    with open(name, "w") as file:
        file.write("job,date,truck,make,model,odometer,symptoms,codes,repairs\n")
        for job in range(200_000):
            date = datetime.date(1400, 1, 1) + datetime.timedelta(job)
            file.write(f"J{job},{date},T1,DAF,XF,{job * step},{complaint(job)},,battery\n")


def press(keyboard, keys, *expected):
    """Types the keys, and waits until all of the texts have been drawn."""
    start, output = time.monotonic(), b""
    os.write(keyboard, keys)
    while True:
        drawn = re.sub(rb"(\x1b\[[0-9;?]*[A-Za-z]|\s)+", b" ", output)
        if all(text in drawn for text in expected):
            return print(f"{keys}: {time.monotonic() - start:.2f} s")
        assert select.select([keyboard], [], [], 60)[0], (expected, drawn[-2000:])
        output += os.read(keyboard, 65536)


@contextlib.contextmanager
def running(*arguments):
    """Starts the program, gives its keyboard, and checks that it then quits."""
    keyboard, terminal = pty.openpty()
    fcntl.ioctl(terminal, termios.TIOCSWINSZ, struct.pack("4H", 24, 80, 0, 0))
    program = subprocess.Popen([os.environ["PROGRAM"], *arguments], stdin=terminal, stdout=terminal)
    os.close(terminal)
    try:
        press(keyboard, b"", b"Symptoms")
        yield keyboard
        os.write(keyboard, b"q")
        try:
            while select.select([keyboard], [], [], 60)[0] and os.read(keyboard, 65536):
                pass
        except OSError:
            pass  # The program has closed the terminal.
        assert program.wait(60) == 0
    finally:
        program.kill()


with running("jobs.csv") as keyboard:
    rows = b"hose 99,000 0 1,000 100,000", b"filter 0 100,000 0 100,000"
    press(keyboard, b"keeps losing power\r", *rows)
    press(keyboard, b"\r", b"99,000 held, 0 failed, 1,000 undecided", b"undecided, not seen since")
    press(keyboard, b"\x1b[F", b"1925-01-09")

# The period leaves out the filter of its first year, and the hose of its last.
with running("jobs.csv", "--from", "1950-01-09", "--to", "2000-01-01") as keyboard:
    rows = b"hose 50,000 0 0 50,000", b"filter 0 50,000 0 50,000", b"in 51,000 episodes"
    press(keyboard, b"\x1b[200~losing power\x1b[201~\r", *rows)
    press(keyboard, b"\r", b"50,000 held, 0 failed, 0 undecided", b"1999-01-09")

# Of these 500 lines, many share a word with each other and with the history, and one is long.
with open("words.txt", "w") as file:
    file.write("fault: loses power; " + "; ".join(f"gutless g{n}x" for n in range(20)) + "\n")
    file.write("phrase: on route\npart: boost hose; hose\nroutine: filter\n")
    for n in range(124):
        file.write(f"fault: low f{n}x; power f{n}y; loses power f{n}z\n")
        file.write(f"phrase: loses p{n}x; low power p{n}y\npart: a{n}; b{n}\nroutine: r{n}\n")

with running("jobs.csv", "--glossary", "words.txt") as keyboard:
    rows = b"boost hose 99,000 0 1,000 100,000", b"100,000 attempts in 100,000 episodes"
    press(keyboard, b"\x1b[200~gutless g7x\x1b[201~\r", *rows)
    press(keyboard, b"\r", b"Routine: filter")

# Each hose is followed by a broken wiper, whose codes have the same remarks and another FMI.
with open("remarks.csv", "w") as file:
    file.write("date,truck,make,model,odometer,symptoms,codes,repairs\n")
    codes = '"SPN 102, Intake Manifold #1 Pressure, FMI {}, OC 1; no other codes"'.format
    for truck in range(100_000):
        file.write(f"2026-01-01,T{truck},DAF,XF,0,P0299 fault; lacked power,{codes(18)},hose\n")
        file.write(f"2026-01-09,T{truck},DAF,XF,10000,wiper fault,{codes(3)},wiper\n")

with running("remarks.csv") as keyboard:
    rows = b"hose 100,000 0 0 100,000", b"100,000 attempts in 100,000 episodes"
    press(keyboard, b"\x1b[200~SPN 102/18,or losing power\x1b[201~\r", *rows)

write_yard_truck("stuck.csv", 0, lambda job: "no start")
with running("stuck.csv") as keyboard:
    press(keyboard, b"no start\r", b"battery 0 199,999 1 200,000")

write_yard_truck("creeping.csv", 1, lambda job: f"noise n{job}x")
with running("creeping.csv") as keyboard:
    press(keyboard, b"n7x\r", b"battery 1 0 0 1")
