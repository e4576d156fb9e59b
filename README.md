# Circuit ID Link Mapper

`circuit-links` finds a carrier's circuit IDs in a folder of device configuration dumps, and pairs the two interfaces that share an ID into a link. It saves the links as CSV, and prints the problems and their counts.

    stet release -o out/circuit-links    # builds it
    out/circuit-links example/configs example/inventory.csv --column "Circuit ID" -o out/links.csv

That prints a line for each problem, in an order that suits a `diff` with the last run:

    flagged      NX-2040: bergen-r1.conf ge-0/0/1, bergen-r1.conf ge-0/0/2, oslo-r1.cfg GigabitEthernet0/2
    single       NX-10012: oslo-r1.cfg GigabitEthernet0/2
    never found  NX-100
    several IDs  oslo-r1.cfg GigabitEthernet0/2: NX-10012, NX-2040

    Interfaces searched                      5
    IDs in the inventory                     4
      linked                                 1
      flagged (on more than two interfaces)  1
      single (on only one)                   1
      never found                            1
    Interfaces with several IDs              1

And out/links.csv holds:

    circuit_id,device_a,interface_a,device_b,interface_b
    NX-1001,bergen-r1.conf,ge-0/0/0,oslo-r1.cfg,GigabitEthernet0/1

It exits with 0 even if there are problems to clean up, with 2 for a wrong command line or input that it can't read, and with 3 if it can't write its output.

## Input
- **The inventory** has an ID on each line. With `--column NAME`, it's a CSV table whose first row names the columns.
- **The folder** has a file for each device, and may have subfolders. It can mix Cisco-style `interface NAME` blocks with Junos, in braces or as `set` commands. A file with no such blocks gets a warning.
- **An ID is found** anywhere in an interface's block, in the same case, if the characters on either side of it aren't letters, digits, dashes or slashes.

[NOTES.md](NOTES.md) has the finer rules.

## What's proved, and what's tested
Proved:
- Given the IDs that were found on each interface, every inventory ID gets exactly one status. It's never found, single, linked or flagged as it's on none, one, two or more interfaces, and the status names just those interfaces.
- So a link joins exactly two distinct interfaces, and an ID that was found on more than two is in no link.
- The interfaces with several IDs are just those with two or more, and the four counts add up to the number of IDs.
- Of the places where the search saw an ID, none counts if it's next to an ASCII letter, digit, dash or slash. One that has other ASCII characters or the block's edge on both sides does count, unless a longer ID counts from the same place, and no prefix of it counts there.

Only tested:
- That the search sees every occurrence of every ID, and how neighbors outside ASCII are treated. Both are compared with a plain search on generated text.
- Reading the inventory, splitting the dumps into blocks, and writing the table and the report. The dumps in the tests were written by hand or generated, and aren't exports from real devices.
- That the table is saved whole or not at all, even if the power fails.
- A network of 900 devices, 90,000 interfaces and 20,000 IDs, whose whole output is checked. It takes under a second.

Checked on every run: the table isn't saved over the inventory or among the dumps, and no other file can be changed.
