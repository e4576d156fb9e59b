# Circuit ID Link Mapper

`circuit-links` finds a carrier's circuit IDs in a folder of device configuration dumps, and pairs the two interfaces that share an ID into a link. It saves the links as CSV, and prints the problems and their counts.

    stet release -o out/circuit-links    # builds it
    out/circuit-links example/configs example/inventory.csv --column "Circuit ID" -o out/links.csv

That prints a line for each problem, in an order that suits a `diff` with the last run:

    flagged      NX-2040: bergen-r1.conf ge-0/0/1, bergen-r1.conf ge-0/0/2, oslo-r1.cfg GigabitEthernet0/2
    single       NX-10012: oslo-r1.cfg GigabitEthernet0/2
    never found  NX-100
    several IDs  oslo-r1.cfg GigabitEthernet0/2: NX-10012, NX-2040

    Interfaces searched                      5
    IDs in the inventory                     4
      linked                                 1
      flagged (on more than two interfaces)  1
      single (on only one)                   1
      never found                            1
    Interfaces with several IDs              1

And out/links.csv holds:

    circuit_id,device_a,interface_a,device_b,interface_b
    NX-1001,bergen-r1.conf,ge-0/0/0,oslo-r1.cfg,GigabitEthernet0/1

It exits with 0 even if there are warnings, or problems to clean up, with 2 for a wrong command line or input that it can't read, and with 3 if it can't write its output. An inventory with no IDs, or a folder with no interfaces, is likely a failed export, so it's refused with 2 as well, and the last table stays.

## Saving the report
`--report FILE` saves the report, to compare with the next run's, and prints just the counts:

    out/circuit-links example/configs example/inventory.csv --column "Circuit ID" -o out/links.csv --report out/report.txt

FILE gets exactly what's printed without the option, including any near misses. Warnings still go to standard error, and aren't in it.
- A file that's already there is replaced, whole or not at all. If the run is refused, or the table can't be saved, the last report stays.
- The table is saved first. If the report then can't be saved, the new table stays, no counts are printed, and the run says why and exits with 3.
- Like the table, FILE can't be the inventory, be in the folder of dumps, or go by way of a symbolic link that's in it. Nor can it be the table's file. That's refused with 2, and nothing is saved.

## Input
- **The inventory** has an ID on each line. With `--column NAME`, it's a CSV table whose first row names the columns. An entry with no letter or digit of any script, such as `-` or `?`, is skipped as a blank one is. `N/A` and `TBD` are still IDs, and are searched for.
- **The folder** has a file for each device, and may have subfolders. It can mix Cisco-style `interface NAME` blocks, including IOS XR's `formal` layout, with Junos, in braces or as `set` commands. A file gets a warning if it has no such blocks, or if its braces don't match.
- **An ID is found** anywhere in an interface's block, in the same case, if the characters on either side of it aren't letters, digits, dashes or slashes.

A dump that was captured from a terminal may have a pager's prompt at the start of some lines. These are ignored if they're erased or alone on a line, and otherwise the file gets a warning:
- `--More--`
- `---- More ----`
- `<--- More --->`
- `---(more)---`, and `---(more 45%)---` with any percentage
- `-- MORE --, next page: Space, next line: Enter, quit: Control-C`

Spaces that come after the last erasing code are the line's own indentation, as they are on the screen.

## Near misses
People type IDs by hand. `--near-misses` says which descriptions have a single or never found ID typed another way. Below the ID's problem line, it adds a line for each such interface, and it ends the counts with two more rows:

    never found  NX-1001
    near miss    NX-1001: bergen.cfg Gi0/3 has "nx 1001"
    near miss    NX-1001: oslo.cfg Gi0/1 has "CID-NX-1001"
    …
    IDs with near misses                     1
      with two ends if corrected             1

A text spells an ID if both have the same letters and digits in the same order. All other characters are ignored, and so is the case of ASCII letters. `O` counts as `0`, and `I` and `L` as `1`. The last row counts the IDs whose found and near-miss interfaces come to exactly two. A near miss makes no link, and the rest of the output is the same without the option.

## Limits
These get no warning unless one is mentioned. The tool has only been tried on dumps that were written for its tests, and not on exports from real devices.

### Reading a dump
- **Unindented blocks.** In a dump that indents no block, each runs up to the first `exit`, separator (`!` or `#` without words) or `interface` line. A nested section's `exit` ends it too, so IDs below that are missed. If an indented line or the dump's end comes first, the block has only its own line. If nothing separates it from the comments, banners or device-wide settings below it, their IDs count for it. In any other dump, and below a `formal` line, unindented lines count only if `exit` closes them.
- **Text that's read as settings.** A macro, an `aaa` banner, or a banner whose delimiter is a letter or a digit can quote an interface, which is then taken for a real one.
- **Damaged banners.** A banner that lost its closing delimiter runs on to the next one that ends a line, and so can a one-line ASA banner that begins with a symbol. The interfaces in between are missed. The file gets a warning if a banner has a Cisco-style `interface` line, even a banner that's sound. There's none for Junos's interfaces that are hidden in this way.
- **A stray `/*`.** If it begins a line above a Cisco-style dump's first interface, it hides everything up to `*/`.
- **Damaged captures.** A wrapped or cut line, a log message or a stray character can lose an end of a link, or make a false one. So can a pager's prompt that isn't listed above, so turn paging off if you can.
- **Encodings.** A file that mixes UTF-16 with other text is misread, and so is UTF-16 with no byte-order mark. File names in Latin-1 are garbled in the table and the report.

### Telling devices and ports apart
- **A backup is a second device,** and can be linked to its original. Two files with the same hostname get a warning, but not if `switchname` or a Junos `set groups` command gives the name.
- **Several devices in one file are read as one,** so their ports of the same name are one interface. The file gets a warning if its unindented `hostname` or `sysname` lines, outside banners, give two different names. There's none if the devices have the same name, or give theirs on an indented line or by Junos's `host-name`.
- **Ports are known only by their names.** A range such as `range Gi0/1 - 4` is one end. A port under two spellings, such as `Gi0/1` and `GigabitEthernet0/1`, is two, which can be linked.
- **A setting on an `interface` line** is told from the name only if the name is one word with a digit, and the setting begins with an ASCII letter. So `interface ethernet 1/1 mtu 9000` is all name, and isn't the same interface as `ethernet 1/1`.

### Finding IDs
- **A numeric ID can match a VLAN or an address,** as `1001` does in `encapsulation dot1Q 1001`.
- **An ID that touches Chinese text is missed,** as in `电路NX-1001`, since those characters are letters.
- **A tab-separated inventory with one named heading and a bad row is read as one column.** It isn't refused, so its IDs are whole lines, which are never found.

### Finding near misses
- **No other slip counts,** since a wrong, missing or swapped digit may be another circuit. Nor does an ID that has a letter or digit directly beside it, as in `CIDNX-1001`. Outside ASCII, case matters, and lookalikes such as a Cyrillic `О` are other letters.
- **Only descriptions are searched.** That's the text after the first word `description` on a line of a block, up to the end of the line, or of the statement in Junos's braces. So `port-name` and `Description` lines aren't searched, and an ID that's split over two lines is missed.
- **Some IDs get none:** those with fewer than five letters and digits, and those that are linked or flagged. So a link's mistyped third end isn't shown.
- **Text that's part of another ID doesn't count,** if it lies within a found ID, or within a longer stretch that spells one.
- **A near miss may be chance.** The description `vlan 100, 123 users` spells the ID `100123`, so read the quote before you correct it. Only an interface's first near miss of each ID is quoted.
- **It takes about twice as long** as a run without it, and more memory. 200,000 interfaces and 50,000 IDs take a few seconds, and a description of a megabyte takes under one. That grows if hundreds of IDs are spelled inside one another, as `11111` and `111111` are.

### Saving
- **A linked dump's target can be replaced if you name it directly.** If `configs/z.cfg` is a symbolic link to `../store/z.cfg`, then `-o configs/z.cfg` is refused, but `-o store/z.cfg` isn't. No run reads that file, since links are skipped.
- **A link that's changed during a run** isn't noticed, if that comes between the check of an output's path and the save.

[NOTES.md](NOTES.md) has the finer rules, for the input and for near misses.

## What's proved, and what's tested
The proofs cover the way from interface blocks to the table and the report. Splitting a dump into those blocks is almost all only tested, and for Junos entirely so. If a dump is misread, a link can be wrong though every rule below holds. It's also only tested that a run accepts good input and finishes.

Proved:
- **The inventory.** Every ID has a letter or a digit, whether it comes from a list or a table. A plain list's IDs are just its lines that have one, without the spaces around them.
- **Cisco-style blocks.** Each line that's taken for an `interface` line begins a block, and no line is in two blocks.
- **No false matches.** An ID that's found in a block is in the inventory, and is somewhere in that block with no ASCII letter, digit, dash or slash next to it.
- **No missed matches.** An ID is found if on each side it has the block's edge, or an ASCII character that isn't a letter, digit, dash or slash. The one exception is a prefix: inside such a mention of `AB-1.2`, the ID `AB-1` never counts. Both rules suppose that the search library reports every occurrence, which is only tested.
- **Which interface gets an ID.** Every regular file in the folder's listing is read, unless it's hidden or is the inventory. Each of its blocks becomes an interface of that device, and has just the IDs that are found in that block.
- **Statuses.** Every inventory ID gets exactly one: never found if it's on no interface, single on one, linked on two, and flagged on more. The status names just those interfaces. So a link joins exactly two distinct interfaces, and a flagged ID is in no link. Interfaces are distinct if their files or their names differ, so a port in two copies of a dump counts twice.
- **The table.** The CSV writer is given the header, then a row for each linked ID with its two ends, and nothing else.
- **The report.** Each ID that isn't linked has exactly one problem line, which begins with its status and the ID. Each interface with two or more IDs has one too, which names it. Apart from near misses there are no other problem lines, and no name can break a line in two. Each count is beside its own label.
- **Near misses.** Each one quotes text from a description in its own interface's block, and some of that text spells its ID. That ID is never found, or is single on another interface. Finding where the descriptions are, and which letters count as alike, are only tested.
- **What `--near-misses` adds.** Given the same blocks, it changes no interface's IDs and no row of the table. The report keeps every problem line and count, in order. It gains only a line for each near miss, below its ID's line, and two rows of counts.
- **The run.** A run that succeeds makes the table and the report from this inventory and this folder. It hands the table over to be saved, and without `--report` it prints the report. No file is written but `--out` and `--report`. It's only tested that no second table replaces that one, and that no second report is printed.
- **Saving the report.** Given the same IDs and near misses in each block, the text that's handed over to be saved is the one that's printed without `--report`. The table is saved first, then the report, and then the counts that the report ends with are printed. Nothing else goes to standard output, unless you named it as one of the files.
- **Refusals.** No table is saved unless the inventory has an ID and the folder has an interface. A run that refuses its input saves nothing, and prints no report. The exit code and the message are only tested.

Checked on every run:
- An ID that the search library reports really is in the text, or else the run stops. "No false matches" rests on this check.
- Neither `--out` nor `--report` leads to the inventory, into the folder of dumps or through a symbolic link that's in it, and `--report` doesn't lead to the table's file. It's proved that these checks come before each save, and the checks themselves are only tested. One test draws links inside and outside the folder.

Only tested:
- The rest of splitting a dump into blocks: Junos, banners, pager prompts, which lines are `interface` lines, where each block ends, what it's named, and joining the blocks that share a name. So it's only tested that a port that's declared on several lines is one interface, and can't be linked to itself. Mixes of Cisco-style lines are compared with a plain model. Drawn networks are written out in each layout, with comments, banners, annotations and pager prompts, and the whole output is compared with what was put in them. Each known prompt is also put before each line with drawn codes around it, and has to change nothing or get its warning.
- That the search reports every occurrence of every ID, and how neighbors outside ASCII are treated. Both are compared with a plain search on generated text.
- That no near miss is overlooked, which stretches don't count, how much is quoted, and which IDs would have two ends. These are compared with plain models, on generated text and on drawn networks in each layout.
- That `--near-misses` leaves the blocks, the warnings, the exit code and the lining up of the counts as they are. Drawn networks are run with it and without.
- That `--report` leaves the search, the table, the warnings and the exit code as they are, and that its file holds the report. Drawn networks are run with it and without, and so is one with a report of 250,000 lines.
- That the saved file holds the table, listing the folder, which files count as hidden, decoding their text, reading a CSV inventory, and the warnings.
- The table's quoting, the lining up of the counts, and the rest of each problem line: the interfaces after an ID, or the IDs after an interface.
- That the table and the report are each saved whole or not at all, even if the power fails.
- That damaged dumps of several megabytes, which repeat one odd line or mark, are read in seconds at most.
- A network of 900 devices, 90,000 interfaces and 20,000 IDs, whose whole output is checked. It takes under a second.
- Near misses on 200,000 interfaces with 50,000 IDs that are all mistyped, and in descriptions of a megabyte.

To list the claims, run `stet prove src/main.stet --list-claims`. Without the file name, those in the folders that have an entry in package.stet are marked "no program uses it". That mark comes from the entries and takes nothing from the proofs: the program does call that code, and `stet prove` fails if one of its claims is false.
