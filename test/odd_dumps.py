#!/usr/bin/env python3
"""Checks that the time for a dump grows in step with its size, however odd the dump is."""
import os
import subprocess

# Each dump takes well under a second, and minutes if every part of it is read again for each other.
SECONDS = 20
os.mkdir("configs")
with open("ids", "w") as file:
    file.write("AB-1\nNX-1001\n")


def check(odd):
    with open("configs/r1", "w") as file:
        file.write(f"set interfaces e9 description AB-1\n{odd}\n")
    for options in [[], ["--near-misses"]]:
        command = [os.environ["PROGRAM"], "configs", "ids", "-o", "links.csv", *options]
        try:
            run = subprocess.run(command, capture_output=True, text=True, check=True, timeout=SECONDS)
        except subprocess.TimeoutExpired:
            raise SystemExit(f"too slow: {odd[:40]!r} ... {odd[-20:]!r} {options}")
        assert run.stdout.startswith("single       AB-1: r1 e9\n"), (odd[:40], run.stdout)


check("banner motd\nx\n" * 200_000)
check("/* **\n" * 1_000_000)
check("interfaces { e0 {" + "a;" * 200_000 + " " * 400_000)

# Each thing that the parsers look for, over and over, in each place where they look for it.
LINES = ["", " a", "a", "! a", "!", "exit", "interface e1", "set interfaces e1 a", "interfaces {",
         "a {", "}", "/* a */", "/* **", "*/ /*", "a; /* **", "banner motd a", "banner motd ^C a",
         "banner motd\na", "banner motd\nEOF a", 'message "\\"', " --More-- a", "interface e1 a",
         "interface e1\na", "banner motd ^C\ninterface e1", "hostname a", " description nx 1001",
         "--More--", "---(more 1", "\x1b[K", "\0"]
PIECES = ["a;", "{", "}", "/**/", "/* ", '"', '\\"', "# ", "motd ", "\x1b[K ", "\b",
          " description nx 1001;", "\0", "\r ", "\x1b[1", "--More--\x1b[K", "--More--a\b"]
for above in ["", "interface e0\n", "interfaces {\n e0 {\n"]:
    for line in LINES:
        check(above + f"{line}\n" * 200_000)
    for piece in PIECES:
        check(above + " --More-- " + piece * 200_000 + " " * 400_000)
        check(above + "banner " + piece * 200_000 + " " * 400_000)
