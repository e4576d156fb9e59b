# Notes

## Rules that must always hold
1. An ID is found only where the characters on either side of it aren't letters, digits, dashes or slashes. It never matches inside a longer ID of which it is a prefix, and a mere prefix of an ID never counts as that ID.
2. Every other mention of an inventory ID in an interface's block is found, and is credited to that interface alone. No line of a dump is in two Cisco-style blocks.
3. Every link joins exactly two distinct interfaces, and both mention its ID. So no interface is linked to itself, however many lines declare it by the same name, and an ID seen on more than two is flagged and appears in no link.
4. Every ID in the inventory is reported exactly once: as linked, as single, as flagged or as never found. Each has a letter or a digit.
5. A dump where a known prompt begins a line is read as it would be without the prompt, or gets a warning.
6. A run reads no file but the dumps and the inventory, and never changes those. No output is saved in the folder of dumps, or through a link that's in it.
7. A refused run leaves the last table and the last report as they were.
8. A report is saved whole or not at all, only after its table, and never over it.
9. The report that `--report` saves is, byte for byte, what the same run prints without the option, and the counts that it prints are that report's.
10. `--near-misses` only adds its own lines and counts. The table, the rest of the report, the warnings and the exit code are the same without it.
11. Every near miss quotes text that is really in that interface's description, and some of that text spells the ID.

## Other rules

### The inventory
- Spaces around an ID are dropped, and an ID that's listed twice is one circuit.
- A table may be separated by commas, semicolons, tabs or bars, whichever gives its first row the named column, and `--column` ignores case. If several do, it's one that gives every row as many cells as the first, and a tab wins a tie. A table with one heading is read by commas.
- A row with more or fewer cells than the first, by the chosen separator, is refused. So is an ID with a line break in it.
- Without `--column`, there's a warning if the first ID has one of those separators.
- A file with no letter or digit has no IDs, even with `--column`. If the folder has no interfaces either, it's the inventory that's reported.

### Files and devices
- A file that begins with UTF-16's byte-order mark is read as that throughout, and any other as UTF-8. A line that isn't valid UTF-8 is read as Latin-1, and a byte-order mark at the start of any line is dropped.
- Hidden files and folders are skipped, and so is the inventory if it's in the folder. Symbolic links and special files are skipped with a warning. A dump that can't be read fails the run.
- Warnings about the folder's files come before its refusal. A file gets just one for its banners, and one for having several hostnames.
- A device is named by its file's path below the folder.
- For the warning about two files, a file's hostname is the first that `hostname`, `sysname`, `host-name` or `set system host-name` gives, even on an indented line. For the one about several devices in a file, the spaces around a name don't matter. Case matters for both.

### Pagers' prompts
- A known prompt is erased by a carriage return, a backspace, or an escape code that moves the cursor back or clears. Words after a prompt, as in `--More--(45%)`, are only erased by enough backspaces.
- Highlighting, NULs and shift codes make no difference, so a prompt that has only those and spaces before its line's text gets the warning. So does one whose line has another code left in its indentation.
- If any line begins with an escape code, its leading codes and the spaces between them are dropped.

### Blocks
- A Cisco-style block is an unindented `interface` line and the indented lines below it, and a separator ends it. An unindented `!` or `#` with words is a comment, which is in the block if more indented lines of the block follow.
- An ID in a comment counts inside a block, and not between blocks. In Junos, a `/* … */` on a line of its own belongs to the port or unit below it. From a Cisco-style dump's first `interface` line on, those marks are ordinary text.
- An interface that's declared twice by the same name has one block.
- The words `point-to-point`, `multipoint`, `l2transport` and `preconfigure` are never part of a name, and are left aside when it's told from a setting. A setting on an `interface` line is in that interface's block.
- A banner begins with `banner`, Huawei's `header`, or Junos's login `message` or `announcement`, and runs to the line that its delimiter ends, or Arista's `EOF`. Except in a `header`, `\"` doesn't close a quoted one. Nothing in it is taken for a setting, unless it's never closed, or its delimiter is a letter, a digit or a `!` with text after it.
- In Junos, only ports in the top-level `interfaces` count, even inactive ones, and not ranges, groups or logical systems. Only that section's braces have to match. A port's name has a digit, or is `irb`, `vlan` or `vme`. Unit 0 is part of its port, and any other unit is a subinterface, such as `ge-0/0/0.10`.

### Finding and linking IDs
- Letters, digits and dashes are those of any script, such as `é` and `–`. The only slash is `/`. A combining accent doesn't join on to an ID, and nor does a Windows-1252 dash or letter such as `Š`, whose byte is a control character in Latin-1.
- A dot, a space or an underscore ends an ID, but where an inventory ID is found, no prefix of it counts anywhere inside it. So the text `AB-1.2` mentions `AB-1` only if `AB-1.2` isn't in the inventory, and `101.101` mentions `101` only if `101.101` isn't. `AB-1.2-old` mentions `AB-1` either way.
- An ID can match at the end or in the middle of a longer one. With `77` and `AB.77` both in the inventory, the text `AB.77` mentions both.
- An ID that an interface mentions twice counts once. An interface with several IDs still takes part in each one's link.
- A subinterface is an interface of its own, and a link's ends can be on one device. So a port and its subinterface that both carry an ID are linked, if no other interface has it.

### Near misses
- The word `description` has a space, a tab or the line's edge on each side. It counts on any line of the block, even in a comment, so `! description nx 1001` has a description and `!description nx 1001` has none. Junos's statements that share a line count as a line each.
- In Junos's braces, a comment after a description's `;` isn't part of the description. One on a Cisco-style line or a `set` command is.
- A near miss is a stretch of one description that begins and ends with a letter or digit. A dash or a slash may be next to it.
- A found mention of any inventory ID is no near miss. With `AB-3004` and `AB-300-4` both listed, the text `AB-3004` is none, and `ab3004` is one for each.
- A longer stretch hides those within it, whatever its ID's status. With `NX-200` and `NX-200-2` both listed, `nx-200-2` is a near miss only of the second.
- A single ID gets no near miss on the interface where it's found.
- A quote is as it was typed, with the letters, digits, dashes and slashes that run on from it, up to 20 characters on each side. A character is a Unicode code point.
- The option's two counts are printed even when they're 0.

### The table and the report
- IDs are listed in the inventory's order, and interfaces by file name and then in the dump's order.
- In the table, a cell that a spreadsheet would run as a formula gets a `'` in front. In the report, control characters are replaced.
- A run with IDs and interfaces but no links succeeds, and replaces the table.

### Saving
- An output is judged by where its path leads. A hidden name in the folder of dumps is refused, and so is a link there that's hidden or leads nowhere. A path that only passes through the folder, as `c/../links.csv` does, is allowed.
- Both outputs follow any other symbolic link. They can go to a named pipe or a device, even the same one, which is written in order and so may get only a part. With `--report /dev/stdout`, the whole report is printed, and then the counts again.
- A fault that keeps the report's path from being checked isn't a refusal. It's reported after the table is saved, with 3.
- If the disk fails just as a file is replaced, the run exits with 3 though the new file may be in place.
- If the report is saved but the counts can't be printed, both files stay, and the run fails.
- The two files are replaced one after the other. So a run that's killed between them leaves the new table and the last report, and two runs at once may leave one's table and the other's report.
