# Reviews

## 2027-01-07, of afd07a3
Tried on the built program:
- **Dumps:** pager prompts, banners, cut and wrapped lines, a dump twice, two devices in one file, UTF-16, odd file names, and 16 odd CSV inventories.
- **Saving:** `--out` and `--report` through links, `..`, pipes and redirects, with a size limit on files, with 100 kills at different moments, and with four runs at once. No report was left half written.
- **Random text:** 50,000 damaged dumps, with and without `--near-misses` and `--report`. Nothing panicked, and the options changed only what they should.
- **Size:** 400,000 interfaces and 100,000 IDs with near misses took 2.7 s. A stray binary file of 200 MB took 3.3 s and 950 MB.

Unreadable files weren't tried, since the review ran as root. All the dumps were written by hand, and none is a real device's export.

### Bugs, worst first
In each case the folder is `c`, the inventory `inv` has just `NX-1001`, and the command is `circuit-links c inv -o links.csv` unless another is given. `c/a.cfg` is:

    interface Gi0/1
     description NX-1001
    !

**1. Junos's pager prompt gives a wrong link, with no warning.** `c/b.cfg` is a copy of `c/a.cfg`, and `c/c.conf` was logged from a terminal without the codes that erase its prompt:

    set interfaces ge-0/0/0 mtu 9000
    ---(more)---set interfaces ge-0/0/1 description NX-1001

- Right: `NX-1001` is on three interfaces and is flagged, or at least c.conf gets a warning. README.md says that a file gets one "if it has a pager's prompt that isn't erased", and that Junos is read. NOTES.md names three other prompts, but `---(more)---` is the one that Junos prints.
- Got: the link `NX-1001,a.cfg,Gi0/1,b.cfg,Gi0/1`, no problem line, no warning, and exit code 0. With `--More--` in the prompt's place, there is a warning.
- In braces, `---(more 45%)---` in front of `unit 10 {` gives that unit's ID to its port, and links the port. In front of `ge-0/0/1 {`, it loses the port. HP's `-- MORE --, next page: Space, …` loses its line's ID too. None of these gets a warning.

**2. A banner whose delimiter is a letter or a digit is read as settings.** `c/b.cfg` is:

    banner motd Z
    interface Gi0/9
     description NX-1001
    Z
    interface Gi0/1
     shutdown
    !

- Right: `NX-1001` is single, on a.cfg, and b.cfg gets the warning about an interface line inside a banner. NOTES.md says that nothing in a banner is taken for a setting, and excepts no delimiter. That's the answer with `^C` as the delimiter.
- Got: the link `NX-1001,a.cfg,Gi0/1,b.cfg,Gi0/9`, to an interface that doesn't exist, with no warning. The same goes for `c`, for `1`, and for `!` with text after it on the first line. It should be rare, since it takes a banner that quotes a configuration.

**3. An output that's named inside the folder of dumps can overwrite a linked dump.** `store/z.cfg` is a dump, and `c/z.cfg` is a symbolic link to `../store/z.cfg`. Run `circuit-links c inv -o links.csv --report c/z.cfg`.
- Right: it's refused with 2, and nothing is saved. README.md and NOTES.md say that of a `--report` in the folder of dumps, "even by a link", and rule 7 says that a run never changes the dumps.
- Got: exit code 0, and the report replaces store/z.cfg. The only warning is that z.cfg was skipped as a link. `-o c/z.cfg` does the same with the table. It takes a mistyped command, and a dump that the run doesn't read.

### For the owner to decide
These follow SPEC.md, README.md or NOTES.md, or no rule covers them. Each was seen, and in each the run exits with 0 and gives no warning.

A third end is missed, so an ID that should be flagged is linked:
- It's in the last block of a dump that indents none, and the dump stops at `end` with no `exit` or `!`. An ID below a nested section's `exit` is missed too.
- It's on a Junos logical system's interface, or below a Junos login message that lost its closing quote.
- It's on the second half of a description that the terminal wrapped.
- It's in a file with two Junos devices, and both have it on a port of the same name.
- It's mistyped. `--near-misses` doesn't show it either, since the ID is linked.

A link is made that isn't there:
- A dump and its backup are linked to each other if the device's name is given by `switchname`, or by `set groups re0 system host-name`. With `hostname`, there's a warning.
- A Cisco-style dump is cut short inside `NX-10012`, and so mentions `NX-1001`. Only Junos's braces show that a dump was cut.
- With `AB-1` and `AB-1.2` in the inventory, `AB-1.2-old` is an end of `AB-1`. So is `NX-1001–2` of `NX-1001` in a Windows-1252 file, though not in UTF-8.
- The ID `1001` is found in `encapsulation dot1Q 1001`.
- In a dump that indents no block, an ID in `snmp-server location` counts for the interface above it.
- A port is linked to its own subinterface, if both have the ID. It's linked to itself by `interface ethernet 1/1 description NX-1001` and `interface ethernet 1/1 alias NX-1001`, despite rule 8.

## 2027-01-07, of 6d3abfd
A second look at the same code, where the review above didn't go. Tried on the built program:
- **Pagers:** the codes that erase a prompt, written by hand and captured from real `more` and `less` on six kinds of terminal. All twelve real captures were read correctly as they came.
- **Dumps and inventories:** about 100 small cases, with ranges, macros, Junos's annotations and groups, stray control characters, mixed encodings and placeholder IDs.
- **Files:** unreadable dumps, subfolders and inventories, read-only outputs, odd paths, and closed standard streams. No failure lost the last table or report. A dump was replaced, emptied or removed during 900 runs, and only removing it before the folder was listed went unremarked.
- **Size:** a million IDs took 3.9 s and 1.2 GB, or 8.1 s and 2 GB with near misses. 100,000 IDs in one block, one ID on 300,000 units, and 50,000 files each took under 2 s. None of 50,000 warnings was dropped, even with a slow reader.

None of the dumps is a real device's export, and the bugs' inputs were all written by hand.

### Bugs, worst first
The inventory, the command and `c/a.cfg` are those of the review above. The other dumps are given as strings for `printf`. In each case the run exits with 0 and gives no warning.

**1. A prompt that the tool knows can still lose its line, if it's erased with a NUL or a shift-in byte.** Telnet sends a lone CR as CR NUL. `c/b.cfg` is a copy of `c/a.cfg`, and `c/c.cfg` is:

    interface Gi0/1\n shutdown\n<--- More --->\r\0              \r\0 description NX-1001\n!\n

- Right: `NX-1001` is flagged, as it is without the two NULs. NOTES.md says that this prompt is ignored "with the codes that highlight and erase it". Failing that, c.cfg should get a warning.
- Got: the link `NX-1001,a.cfg,Gi0/1,b.cfg,Gi0/1`.
- The same happens with `\033[7m--More--\033[m\017\r\033[K` as the prompt. `\033[m\017` is what `tput sgr0` prints for `TERM=screen`.

**2. The spaces that blank out a prompt can give an ID to the interface above.** `c/b.cfg` has a highlighted prompt, and has lost its CRs, as after `tr -d '\r'`:

    interface Ethernet1/1\n  mtu 9216\n\n\033[7m--More--\033[m        interface Ethernet1/2\n  description NX-1001\n

- Right: the link ends on Ethernet1/2, as it does with a CR on each side of the eight spaces, or else b.cfg gets a warning. README.md promises one for "a pager's prompt that isn't erased", and there is one if the prompt isn't highlighted.
- Got: the link `NX-1001,a.cfg,Gi0/1,b.cfg,Ethernet1/1`, to the wrong port. Ethernet1/2 isn't counted at all.
- The same happens with `--More--\r        \033[8D` as the prompt and its spaces, though that one is fully erased.

**3. `/* … */` hides a Cisco-style dump's interfaces, if it opens above the first of them.** `c/b.cfg` is a copy of `c/a.cfg`, and `c/c.cfg` is:

    /* exported by backup\ninterface Gi0/1\n description NX-1001\n!\ninterface Gi0/2\n description /* spare */\n!\ninterface Gi0/3\n shutdown\n

- Right: `NX-1001` is flagged, and five interfaces are searched, as without the first `/* `. NOTES.md says: "In a Cisco-style dump, those marks are ordinary text."
- Got: the link `NX-1001,a.cfg,Gi0/1,b.cfg,Gi0/1`, and three interfaces. It should be rare, since it takes a line that begins with an unclosed `/*`, and a `*/` further down.

### For the owner to decide
These follow SPEC.md, README.md or NOTES.md, or no rule covers them. Each was seen, and in each the run exits with 0 and gives no warning.

An end is missed, so a link is lost, or an ID that should be flagged is linked:
- An unindented log message, such as `*Jan  7 10:00:01: %SYS-5-CONFIG_I: …`, was captured in the middle of a block, above the description.
- A stray space, form feed, NUL or `less`'s opening codes come before `interface`, or a space before Junos's `set`.
- The description is in a Junos group that the port takes by `apply-groups`.
- UTF-16 was appended to an ASCII dump, or the other way round. The second part isn't read.
- A UTF-8 description was cut in the middle of its last character. The line is then read as Latin-1, so the arrow in `NX-1001→Troms…` becomes a letter that joins on to the ID.
- The ID touches Chinese text, which has no spaces, as in `电路NX-1001`. `--near-misses` doesn't show it either.

A link is made that isn't there:
- The inventory has `-` for a circuit with no ID yet. It's taken for an ID, and links two interfaces whose descriptions have ` - `. `N/A` is searched for too.
- `interface range Gi0/1 - 4` and `interface Ethernet1-4` each count as one end, though they're four ports.
- One port is declared under two spellings, and so is linked to itself, despite rule 8: `Gi0/1` and `GigabitEthernet0/1`, `port-channel1` and `Port-channel1`, or `ge-0/0/0` and `ge-0/0/0.0`.
- An interface is quoted in a `macro name`, in an `aaa authentication banner`, or in a banner that's directly below `banner motd require-enter-key`. These are like bug 2 of the review above.

Others:
- An inventory that's all NULs, or is UTF-16 with no byte-order mark, isn't refused as a failed export. Its IDs are all never found, and the run saves a table with no links.
- Latin-1 file names are garbled. `bodø.cfg` and `bodå.cfg` stay two devices, but the report calls both `bod�.cfg`, and the table has private-use characters in their names.
