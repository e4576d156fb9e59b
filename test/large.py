#!/usr/bin/env python3
"""Plants circuit IDs in a large network, and checks the whole output against what was planted."""
import collections
import csv
import os
import random
import subprocess
import time

DEVICES, PORTS, IDS = 900, 100, 20_000
rng = random.Random(1)

# Many IDs begin with others: CKT-1, CKT-1.2, CKT-1/A, CKT-10 and so on.
ids = [f"CKT-{n}{suffix}" for n in range(IDS // 4) for suffix in ("", ".2", "/A", "-B")]
rng.shuffle(ids)
interfaces = [(f"r{d:03}.cfg", f"ge-0/0/{p}") for d in range(DEVICES) for p in range(PORTS)]
carriers = {id: sorted(rng.sample(range(len(interfaces)), rng.choice([0, 1, 2, 2, 2, 3, 5])))
            for id in ids}
planted = collections.defaultdict(list)
for id in ids:
    for index in carriers[id]:
        planted[index].append(id)


def description(index):
    near_miss = rng.choice(["x{}", "9/{}", "old-{}"]).format(rng.choice(ids))
    return " ".join([near_miss, f"CKT-{rng.randrange(IDS)}x"] + [f"[{id}]" for id in planted[index]])


def dump(device):
    ports = [(interfaces[i][1], description(i)) for i in range(device * PORTS, (device + 1) * PORTS)]
    outside = rng.choice(ids)
    if device % 5 == 0:
        filler = " switchport trunk allowed vlan add 10,20,30\n" * 12
        blocks = [f"interface {name}\n description {text}\n{filler}!\n" for name, text in ports]
        return "".join(blocks) + f"router bgp 1\n neighbor 10.0.0.1 description {outside}\n"
    if device % 5 == 1:
        filler = "    unit 0 {\n" + "      address 10.0.0.1/30;\n" * 12 + "    }\n"
        blocks = [f'  {name} {{\n    description "{text}";\n{filler}  }}\n' for name, text in ports]
        return "interfaces {\n" + "".join(blocks) + f"}}\nsnmp {{\n  location {outside};\n}}\n"
    if device % 5 == 2:
        filler = "switchport trunk allowed vlan add 10,20,30\n" * 12
        blocks = [f"interface {name}\ndescription {text}\n{filler}" for name, text in ports]
        return "".join(blocks) + f"!\nsnmp-server location {outside}\n"
    if device % 5 == 3:
        lines = [f"interface {name} {setting}\n" for name, text in ports
                 for setting in [f"description {text}", f"service-policy {text}"] + ["mtu 9000"] * 11]
        return "".join(lines) + f"snmp-server location {outside}\n!\n"
    lines = [f'set interfaces {name} description "{text}"\n' for name, text in ports]
    return "".join(lines) + f"set snmp location {outside}\n"


os.mkdir("configs")
for device in range(DEVICES):
    with open(f"configs/r{device:03}.cfg", "w") as file:
        file.write(dump(device))
with open("ids", "w") as file:
    file.write("\n".join(ids))

started = time.monotonic()
run = subprocess.run([os.environ["PROGRAM"], "configs", "ids", "-o", "links.csv"],
                     capture_output=True, text=True, check=True)
print(f"{time.monotonic() - started:.2f} s")
assert run.stderr == "", run.stderr


def labels(indexes):
    return ", ".join(" ".join(interfaces[index]) for index in indexes)


links = [[id, *interfaces[at[0]], *interfaces[at[1]]] for id, at in carriers.items() if len(at) == 2]
with open("links.csv") as file:
    assert list(csv.reader(file))[1:] == links

flagged = [f"flagged      {id}: {labels(at)}" for id, at in carriers.items() if len(at) > 2]
single = [f"single       {id}: {labels(at)}" for id, at in carriers.items() if len(at) == 1]
never_found = [f"never found  {id}" for id, at in carriers.items() if not at]
several = [f"several IDs  {labels([index])}: {', '.join(found)}"
           for index, found in sorted(planted.items()) if len(found) > 1]
problems, counts = run.stdout.split("\n\n")
assert problems.splitlines() == flagged + single + never_found + several
assert [int(line.split()[-1]) for line in counts.splitlines()] == [
    len(group) for group in (interfaces, ids, links, flagged, single, never_found, several)]
