#!/usr/bin/env python3
"""Runs --near-misses on a large network whose IDs are all mistyped, and on huge descriptions."""
import os
import random
import subprocess
import time

# Each run takes a few seconds at most, and minutes if each stretch is compared with each other.
SECONDS = 30
rng = random.Random(1)


def run_on(folder, *options):
    command = [os.environ["PROGRAM"], folder, "ids", "-o", "links.csv", "--near-misses", *options]
    return subprocess.run(command, capture_output=True, encoding="utf-8", check=True, timeout=SECONDS)


def check(title, dumps, ids, problems, counts):
    os.mkdir(title)
    for name, text in dumps.items():
        with open(f"{title}/{name}", "w", encoding="utf-8") as file:
            file.write(text)
    with open("ids", "w") as file:
        file.write("\n".join(ids))

    started = time.monotonic()
    run = run_on(title)
    print(f"{title}: {time.monotonic() - started:.2f} s")
    assert run.stderr == "", run.stderr
    printed, rows = run.stdout.split("\n\n")
    assert printed.splitlines() == problems, title
    assert [int(row.split()[-1]) for row in rows.splitlines()[-2:]] == counts, title
    return printed, rows


LAYOUTS = [
    ("", "interface {0}\n description {1}\n mtu 9000\n!\n", ""),
    ("", "interface {0}\ndescription {1}\nmtu 9000\n!\n", ""),
    ("", "interface {0} description {1}\ninterface {0} mtu 9000\n", ""),
    ("", 'set interfaces {0} description "{1}"\nset interfaces {0} mtu 9000\n', ""),
    ("interfaces {\n", '  {0} {{\n    description "{1}";\n    mtu 9000;\n  }}\n', "}\n"),
]
SLIPS = [str.lower, lambda id: id.replace("..", " "), lambda id: id.replace("0", "O") + "/A",
         lambda id: "CID-" + id.replace("1", "l")]

# 200,000 interfaces, each with a slip in one of 50,000 IDs.
ids = [f"DHEC.{number}..ATI" for number in rng.sample(range(100_000, 1_000_000), 50_000)]
near = {id: [] for id in ids}
dumps = {}
for device in range(2000):
    name = f"r{device:04}"
    above, block, below = LAYOUTS[device % len(LAYOUTS)]
    blocks = []
    for port in range(100):
        id = rng.choice(ids)
        typed = rng.choice(SLIPS)(id)
        blocks.append(block.format(f"ge-0/0/{port}", f"WAN to site {port}, {typed} (10 Gb/s)"))
        near[id].append(f'near miss    {id}: {name} ge-0/0/{port} has "{typed}"')
    dumps[name] = above + "".join(blocks) + below

problems = [line for id in ids for line in [f"never found  {id}"] + near[id]]
sizes = [len(lines) for lines in near.values() if lines]
printed, rows = check("network", dumps, ids, problems, [len(sizes), sizes.count(2)])

# Its report, of 250,000 lines, is saved just as it was printed.
assert run_on("network", "--report", "report.txt").stdout == rows
with open("report.txt", "rb") as file:
    assert file.read() == f"{printed}\n\n{rows}".encode()


def check_description(title, text, ids, quotes, found=()):
    """Fills a megabyte with the text, as one description. `quotes` has each ID's near miss."""
    dump = f"interface e0\n description {text * (1_000_000 // len(text) + 1)}\n"
    problems = [f"single       {id}: r1 e0" for id in found]
    for id in ids:
        problems.append(f"never found  {id}")
        if id in quotes:
            problems.append(f'near miss    {id}: r1 e0 has "{quotes[id]}"')
    check(title, {"r1": dump}, [*found, *ids], problems, [len(quotes), 0])


check_description("every_id", " ".join(ids).lower() + " ", ids, {id: id.lower() for id in ids})
check_description("mentions", "AB-3004 nx1001 ", ["AB-300-4", "NX-1001"], {"NX-1001": "nx1001"},
                  found=["AB-3004"])
check_description("run_on", "nx-1001-", ["NX-1001"], {"NX-1001": "nx-1001-nx-1001-nx-1001-nx-"})
check_description("keywords", "description ", ["NX-1001"], {})
gap = "nx" + " ." * 500_000 + "1001"
check_description("gap", gap, ["NX-1001"], {"NX-1001": gap})

# Every stretch spells an ID and lies within the next, or else begins inside a word.
nested = ["1" * size for size in range(5, 205)]
check_description("nested", "l ", nested, {nested[-1]: " ".join("l" * 204)})
check_description("one_word", "l", nested, {})

# Thousands of IDs have one spelling.
alike = ["".join(c + "." * (bits >> at & 1) for at, c in enumerate("ABCDEFGHJKMNPQ")) + "R"
         for bits in range(2**14)]
check_description("alike", "abcdefghjkmnpqr ", alike, dict.fromkeys(alike, "abcdefghjkmnpqr"))
