# Reviews

## 2027-01-07, of afd07a3
Tried on the built program:
- **Dumps:** pager prompts, banners, cut and wrapped lines, a dump twice, two devices in one file, UTF-16, odd file names, and 16 odd CSV inventories.
- **Saving:** `--out` and `--report` through links, `..`, pipes and redirects, with a size limit on files, with 100 kills at different moments, and with four runs at once. No report was left half written.
- **Random text:** 50,000 damaged dumps, with and without `--near-misses` and `--report`. Nothing panicked, and the options changed only what they should.
- **Size:** 400,000 interfaces and 100,000 IDs with near misses took 2.7 s. A stray binary file of 200 MB took 3.3 s and 950 MB.

Unreadable files weren't tried, since the review ran as root. All the dumps were written by hand, and none is a real device's export.

### Bugs, worst first
In each case the folder is `c`, the inventory `inv` has just `NX-1001`, and the command is `circuit-links c inv -o links.csv` unless another is given. `c/a.cfg` is:

    interface Gi0/1
     description NX-1001
    !

**1. Junos's pager prompt gives a wrong link, with no warning.** `c/b.cfg` is a copy of `c/a.cfg`, and `c/c.conf` was logged from a terminal without the codes that erase its prompt:

    set interfaces ge-0/0/0 mtu 9000
    ---(more)---set interfaces ge-0/0/1 description NX-1001

- Right: `NX-1001` is on three interfaces and is flagged, or at least c.conf gets a warning. README.md says that a file gets one "if it has a pager's prompt that isn't erased", and that Junos is read. NOTES.md names three other prompts, but `---(more)---` is the one that Junos prints.
- Got: the link `NX-1001,a.cfg,Gi0/1,b.cfg,Gi0/1`, no problem line, no warning, and exit code 0. With `--More--` in the prompt's place, there is a warning.
- In braces, `---(more 45%)---` in front of `unit 10 {` gives that unit's ID to its port, and links the port. In front of `ge-0/0/1 {`, it loses the port. HP's `-- MORE --, next page: Space, …` loses its line's ID too. None of these gets a warning.

**2. A banner whose delimiter is a letter or a digit is read as settings.** `c/b.cfg` is:

    banner motd Z
    interface Gi0/9
     description NX-1001
    Z
    interface Gi0/1
     shutdown
    !

- Right: `NX-1001` is single, on a.cfg, and b.cfg gets the warning about an interface line inside a banner. NOTES.md says that nothing in a banner is taken for a setting, and excepts no delimiter. That's the answer with `^C` as the delimiter.
- Got: the link `NX-1001,a.cfg,Gi0/1,b.cfg,Gi0/9`, to an interface that doesn't exist, with no warning. The same goes for `c`, for `1`, and for `!` with text after it on the first line. It should be rare, since it takes a banner that quotes a configuration.

**3. An output that's named inside the folder of dumps can overwrite a linked dump.** `store/z.cfg` is a dump, and `c/z.cfg` is a symbolic link to `../store/z.cfg`. Run `circuit-links c inv -o links.csv --report c/z.cfg`.
- Right: it's refused with 2, and nothing is saved. README.md and NOTES.md say that of a `--report` in the folder of dumps, "even by a link", and rule 7 says that a run never changes the dumps.
- Got: exit code 0, and the report replaces store/z.cfg. The only warning is that z.cfg was skipped as a link. `-o c/z.cfg` does the same with the table. It takes a mistyped command, and a dump that the run doesn't read.

### For the owner to decide
These follow SPEC.md, README.md or NOTES.md, or no rule covers them. Each was seen, and in each the run exits with 0 and gives no warning.

A third end is missed, so an ID that should be flagged is linked:
- It's in the last block of a dump that indents none, and the dump stops at `end` with no `exit` or `!`. An ID below a nested section's `exit` is missed too.
- It's on a Junos logical system's interface, or below a Junos login message that lost its closing quote.
- It's on the second half of a description that the terminal wrapped.
- It's in a file with two Junos devices, and both have it on a port of the same name.
- It's mistyped. `--near-misses` doesn't show it either, since the ID is linked.

A link is made that isn't there:
- A dump and its backup are linked to each other if the device's name is given by `switchname`, or by `set groups re0 system host-name`. With `hostname`, there's a warning.
- A Cisco-style dump is cut short inside `NX-10012`, and so mentions `NX-1001`. Only Junos's braces show that a dump was cut.
- With `AB-1` and `AB-1.2` in the inventory, `AB-1.2-old` is an end of `AB-1`. So is `NX-1001–2` of `NX-1001` in a Windows-1252 file, though not in UTF-8.
- The ID `1001` is found in `encapsulation dot1Q 1001`.
- In a dump that indents no block, an ID in `snmp-server location` counts for the interface above it.
- A port is linked to its own subinterface, if both have the ID. It's linked to itself by `interface ethernet 1/1 description NX-1001` and `interface ethernet 1/1 alias NX-1001`, despite rule 8.
