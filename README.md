# Circuit ID Link Mapper

In an inherited network, the only record of which port connects to which may be the carrier's circuit ID, typed into the interfaces' descriptions. `circuit-links` recovers that map. You give it a folder of device configuration dumps and the carrier's inventory of IDs, and it pairs the two interfaces that share an ID into a link. It saves the links as a CSV table, and prints the problems that are left to clean up.

## Running it
From the top of this project, build the tool and run it on the example. The build takes about half a minute.

    stet build -o tmp/circuit-links
    tmp/circuit-links example/configs example/inventory.csv --column "Circuit ID" -o tmp/links.csv

The run prints a line for each problem, in an order that suits a `diff` with the last run, and then the counts:

    flagged      NX-2040: bergen-r1.conf ge-0/0/1, bergen-r1.conf ge-0/0/2, oslo-r1.cfg GigabitEthernet0/2
    single       NX-10012: oslo-r1.cfg GigabitEthernet0/2
    never found  NX-100
    several IDs  oslo-r1.cfg GigabitEthernet0/2: NX-10012, NX-2040

    Interfaces searched                      5
    IDs in the inventory                     4
      linked                                 1
      flagged (on more than two interfaces)  1
      single (on only one)                   1
      never found                            1
    Interfaces with several IDs              1

It saves this table in tmp/links.csv:

    circuit_id,device_a,interface_a,device_b,interface_b
    NX-1001,bergen-r1.conf,ge-0/0/0,oslo-r1.cfg,GigabitEthernet0/1

An ID on more than two interfaces is flagged, and makes no link. A file that may have been misread usually gets a warning on standard error, and [Limits](#limits) gives the exceptions.

The tool exits with 0 even if there are warnings, or problems to clean up, with 2 for a wrong command line or input that it can't read, and with 3 if it can't write its output. An inventory with no IDs, or a folder with no interfaces, is likely a failed export, so it's refused with 2 as well, and the last table stays.

## Input
- **The inventory** has an ID on each line. With `--column NAME`, it's a CSV table whose first row names the columns. An entry with no letter or digit of any script, such as `-` or `?`, is skipped as a blank one is. `N/A` and `TBD` are still IDs, and are searched for.
- **The folder** has a file for each device, and may have subfolders. It can mix Cisco-style `interface NAME` blocks, including IOS XR's `formal` layout, with Junos, in braces or as `set` commands. A file gets a warning if it has no such blocks, or if its braces don't match.
- **An ID is found** anywhere in an interface's block, in the same case, if the characters on either side of it aren't letters, digits, dashes or slashes.

A dump that was captured from a terminal may have a pager's prompt at the start of some lines. These are ignored if they're erased or alone on a line, and otherwise the file gets a warning:
- `--More--`
- `---- More ----`
- `<--- More --->`
- `---(more)---`, and `---(more 45%)---` with any percentage
- `-- MORE --, next page: Space, next line: Enter, quit: Control-C`

Spaces that come after the last erasing code are the line's own indentation, as they are on the screen.

## Saving the report
`--report FILE` saves the report, to compare with the next run's, and prints just the counts:

    tmp/circuit-links example/configs example/inventory.csv --column "Circuit ID" -o tmp/links.csv --report tmp/report.txt

FILE gets exactly what's printed without the option, including any near misses. Warnings still go to standard error, and aren't in it.
- A file that's already there is replaced, whole or not at all. If the run is refused, or the table can't be saved, the last report stays.
- The table is saved first. If the report then can't be saved, the new table stays, no counts are printed, and the run says why and exits with 3.
- Like the table, FILE can't be the inventory, be in the folder of dumps, or go by way of a symbolic link that's in it. Nor can it be the table's file. That's refused with 2, and nothing is saved.

## Near misses
People type IDs by hand. `--near-misses` says which descriptions have a single or never found ID typed another way. Below the ID's problem line, it adds a line for each such interface, and it ends the counts with two more rows:

    never found  NX-1001
    near miss    NX-1001: bergen.cfg Gi0/3 has "nx 1001"
    near miss    NX-1001: oslo.cfg Gi0/1 has "CID-NX-1001"
    …
    IDs with near misses                     1
      with two ends if corrected             1

A text spells an ID if both have the same letters and digits in the same order. All other characters are ignored, and so is the case of ASCII letters. `O` counts as `0`, and `I` and `L` as `1`. The last row counts the IDs whose found and near-miss interfaces come to exactly two. A near miss makes no link, and the rest of the output is the same without the option.

## Limits
The tool gives no warning of these limits, unless one is mentioned. It has only been tried on dumps that were made for its tests, and not on exports from real devices. [NOTES.md](NOTES.md) has the finer rules.

### Reading a dump
- **Unindented blocks.** In a dump that indents no block, each runs up to the first `exit`, separator (`!` or `#` without words) or `interface` line. A nested section's `exit` ends it too, so IDs below that are missed. If an indented line or the dump's end comes first, the block has only its own line. If nothing separates it from the comments, banners or device-wide settings below it, their IDs count for it. In any other dump, and below a `formal` line, unindented lines count only if `exit` closes them.
- **Text that's read as settings.** A macro, an `aaa` banner, or a banner whose delimiter is a letter or a digit can quote an interface, which is then taken for a real one.
- **Damaged banners.** A banner that lost its closing delimiter runs on to the next one that ends a line, and so can a one-line ASA banner that begins with a symbol. The interfaces in between are missed. The file gets a warning if a banner has a Cisco-style `interface` line, even a banner that's sound. There's none for Junos's interfaces that are hidden in this way.
- **A stray `/*`.** If it begins a line above a Cisco-style dump's first interface, it hides everything up to `*/`.
- **Damaged captures.** A wrapped or cut line, a log message or a stray character can lose an end of a link, or make a false one. So can a pager's prompt that isn't listed above, so turn paging off if you can.
- **Encodings.** A file that mixes UTF-16 with other text is misread, and so is UTF-16 with no byte-order mark. File names in Latin-1 are garbled in the table and the report.

### Telling devices and ports apart
- **A backup is a second device,** and can be linked to its original. Two files with the same hostname get a warning, but not if `switchname` or a Junos `set groups` command gives the name.
- **Several devices in one file are read as one,** so their ports of the same name are one interface. The file gets a warning if its unindented `hostname` or `sysname` lines, outside banners, give two different names. There's none if the devices have the same name, or give theirs on an indented line or by Junos's `host-name`.
- **Ports are known only by their names.** A range such as `range Gi0/1 - 4` is one end. A port under two spellings, such as `Gi0/1` and `GigabitEthernet0/1`, is two, which can be linked.
- **A setting on an `interface` line** is told from the name only if the name is one word with a digit, and the setting begins with an ASCII letter. So `interface ethernet 1/1 mtu 9000` is all name, and isn't the same interface as `ethernet 1/1`.

### Finding IDs
- **A numeric ID can match a VLAN or an address,** as `1001` does in `encapsulation dot1Q 1001`.
- **An ID that touches Chinese text is missed,** as in `电路NX-1001`, since those characters are letters.
- **A tab-separated inventory with one named heading and a bad row is read as one column.** It isn't refused, so its IDs are whole lines, which are never found.

### Finding near misses
- **No other slip counts,** since a wrong, missing or swapped digit may be another circuit. Nor does an ID that has a letter or digit directly beside it, as in `CIDNX-1001`. Outside ASCII, case matters, and lookalikes such as a Cyrillic `О` are other letters.
- **Only descriptions are searched.** That's the text after the first word `description` on a line of a block, up to the end of the line, or of the statement in Junos's braces. So `port-name` and `Description` lines aren't searched, and an ID that's split over two lines is missed.
- **Some IDs get none:** those with fewer than five letters and digits, and those that are linked or flagged. So a link's mistyped third end isn't shown.
- **Text that's part of another ID doesn't count,** if it lies within a found ID, or within a longer stretch that spells one.
- **A near miss may be chance.** The description `vlan 100, 123 users` spells the ID `100123`, so read the quote before you correct it. Only an interface's first near miss of each ID is quoted.
- **It takes about twice as long** as a run without it, and more memory. 200,000 interfaces and 50,000 IDs take a few seconds, and a description of a megabyte takes under one. That grows if hundreds of IDs are spelled inside one another, as `11111` and `111111` are.

### Saving
- **A linked dump's target can be replaced if you name it directly.** If `configs/z.cfg` is a symbolic link to `../store/z.cfg`, then `-o configs/z.cfg` is refused, but `-o store/z.cfg` isn't. No run reads that file, since links are skipped.
- **A link that's changed during a run** isn't noticed, if that comes between the check of an output's path and the save.

## What's proved, and what's tested
The way from interface blocks to the table and the report is proved. Splitting a dump into those blocks is almost all only tested. So if a dump is misread, a link can be wrong though every proof holds.

### Proved for every input
- **No ID is found by mistake.** A found ID is in the inventory, and is in that interface's block with no ASCII letter, digit, dash or slash beside it.
- **No ID is missed** that has other ASCII characters, or the block's edges, on both sides. The exception is a prefix inside a longer ID, as `AB-1` is in `AB-1.2`, which never counts. This supposes that the search library reports every occurrence, which is only tested.
- **Every ID gets exactly one status,** by how many interfaces have it. A link joins two interfaces that differ in file or name, and a flagged ID is in no link.
- **The table and the report leave nothing out.** Each link has one row. Each other ID has one problem line, as does each interface with several IDs. The seven usual counts are right.
- **A near miss is real.** It quotes its own interface's block, and part of the quote spells an ID that's single or never found. Near misses only add to the report, given the same blocks.
- **Every dump is read, and no other file** but the inventory. Hidden files and links don't count as dumps.
- **No file is written but `--out` and `--report`,** and the table comes first. The saved report is the text that would have been printed, given the same search results.
- **A refused run saves nothing.** Nor is anything saved unless the inventory has an ID and the folder has an interface.

### Checked on every run
- An ID that the search library reports really is in the text, or else the run stops. The first proof above rests on this.
- Neither output would change an input or land among the dumps, and the report wouldn't replace the table. It's proved that these checks come before each save, but the checks themselves are only tested.

### Only tested
- **Reading the input.** That covers listing the folder, which files are hidden, decoding text, CSV inventories, prompts, banners, Junos, and each block's name and end. Generated networks are written out in every layout, and the output is compared with what was put in them.
- **The rest of the search.** Plain, slow models check that no occurrence or near miss is overlooked, and how characters outside ASCII are treated. Tests also cover where the descriptions are, which letters look alike, and which IDs would have two ends if corrected.
- **What you see.** That covers warnings, exit codes, the table's quoting, the interfaces and IDs that a problem line lists, and that good input is accepted.
- **The options.** Generated networks are run with and without `--near-misses` and `--report`, which must change nothing else.
- **Saving.** Each file holds its text, and is saved whole or not at all, even if the power fails.
- **Speed.** A network of 900 devices, 90,000 interfaces and 20,000 IDs takes under a second. Damaged dumps of several megabytes take seconds at most.

`stet prove` checks the proofs, and `stet test --scripts` runs the tests. `stet prove src/main.stet --list-claims` gives the exact words of all that's proved, including some smaller rules that aren't listed here.
