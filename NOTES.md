# Notes

## Rules that must always hold
1. An ID is found only where the characters on either side of it aren't letters, digits, dashes or slashes.
2. An ID never matches inside a longer ID of which it is a prefix, and a mere prefix of an ID never counts as that ID.
3. Every other mention of an inventory ID in an interface's block is found, and is credited to that interface alone.
4. Every link joins exactly two distinct interfaces, and both mention its ID.
5. An ID seen on more than two interfaces is flagged, and appears in no link.
6. Every ID in the inventory is reported exactly once: as linked, as single, as flagged or as never found.
7. A run never changes the dumps that it reads, or the inventory.
8. No interface is linked to itself, however many lines declare it by the same name.
9. No line of a dump is credited to two Cisco-style interfaces.
10. A refused run leaves the last table and the last report as they were.
11. `--near-misses` only adds its own lines and counts. The table, the rest of the report, the warnings and the exit code are the same without it.
12. Every near miss quotes text that is really in that interface's description, and some of that text spells the ID.
13. The report that `--report` saves is, byte for byte, what the same run prints without the option.
14. The counts that `--report` prints are the ones in the saved report.
15. A report is saved whole or not at all, only after its table, and never over it.
16. No output is saved in the folder of dumps, or through a link that's in it.
17. A dump where a known prompt begins a line is read as it would be without the prompt, or gets a warning.
18. Every ID that's linked or reported has a letter or a digit.

## Other rules
- Letters, digits and dashes are those of any script, such as `é` and `–`. The only slash is `/`. A combining accent doesn't join on to an ID, and nor does a Windows-1252 dash or letter such as `Š`, whose byte is a control character in Latin-1.
- A dot, a space or an underscore ends an ID, but where an inventory ID is found, no prefix of it counts anywhere inside it. So the text `AB-1.2` mentions `AB-1` only if `AB-1.2` isn't in the inventory, and `101.101` mentions `101` only if `101.101` isn't. `AB-1.2-old` mentions `AB-1` either way.
- An ID can match at the end or in the middle of a longer one. With `77` and `AB.77` both in the inventory, the text `AB.77` mentions both.
- Case matters, so `ab-1` isn't `AB-1`.
- A subinterface is an interface of its own, and a link's ends can be on one device. So a port and its subinterface that both carry an ID are linked, if no other interface has it.
- An ID in a comment counts inside a block, and not between blocks. In Junos, a `/* … */` on a line of its own belongs to the port or unit below it.
- Spaces around an inventory ID are dropped, and an ID that's listed twice is one circuit.
- A CSV inventory may be separated by commas, semicolons, tabs or bars, whichever gives its first row the named column, and `--column` ignores case. If several do, it's one that gives every row as many cells as the first, and a tab wins a tie. A table with one heading is read by commas, even if a tab follows that heading in a tab-separated table with a bad row. A row with more or fewer cells than the first is refused, and so is an ID with a line break in it. Without `--column`, there's a warning if the first ID has one of those separators.
- If the inventory has no IDs and the folder no interfaces, it's the inventory that's reported. A file with no letter or digit has no IDs, even with `--column`. Warnings about the folder's files come before its refusal. A run with IDs and interfaces but no links succeeds.
- A file that begins with UTF-16's byte-order mark is read as that throughout, and any other as UTF-8. A line that isn't valid UTF-8 is read as Latin-1, and a byte-order mark at the start of any line is dropped.
- A known prompt is erased by a carriage return, a backspace, or an escape code that moves the cursor back or clears. Highlighting, NULs and shift codes make no difference, so a prompt that has only those and spaces before its line's text gets the warning. So does one whose line has another code left in its indentation. Words after a prompt, as in `--More--(45%)`, are only erased by enough backspaces.
- If a line begins with an escape code, its leading codes and the spaces between them are dropped, whether or not the dump has a prompt.
- A device is named by its file's path below the folder. Two files with the same hostname are two devices, and get a warning if `hostname`, `sysname`, `host-name` or `set system host-name` gives it. A file whose unindented `hostname` or `sysname` lines give two different names gets one warning, and the exit code stays the same. The spaces around a name don't matter, and its case does.
- Hidden files and folders are skipped, and so is the inventory if it's in the folder. Symbolic links and special files are skipped with a warning. A dump that can't be read fails the run, and the old table stays.
- An output path is refused with 2 if any symbolic link on its way is in the folder of dumps, even one that's hidden or leads nowhere. One that only passes through the folder, as `c/../links.csv` does, is allowed.
- A Cisco-style block is an unindented `interface` line and the indented lines below it. A separator, which is an unindented `!` or `#` without words, ends it. With words, that's a comment, and is in the block if more indented lines of the block follow.
- A block with no indented lines runs up to the first `exit`, separator or `interface` line, and has every line above that one, even a comment or a banner. If an indented line or the dump's end comes first, it has only its own line. In a dump where some block has an indented line, and below an `interface` line that has a setting after its name, unindented lines count only if `exit` is what ends them.
- A comment at the end of an unindented block is part of it. So in a dump that indents no block, a comment that's right above an `interface` line counts for the interface before, unless a separator or `exit` comes between. In an indented dump, it counts for neither.
- The words `point-to-point`, `multipoint`, `l2transport` and `preconfigure` are never part of a name. Leaving those aside, if the first word after `interface` has a digit and the next begins with an ASCII letter, the first is the name and the rest is a setting in its block, as in IOS XR's `formal` layout. Otherwise all the words are one name, such as `ethernet 1/1` or `range Gi0/1 - 4`.
- No setting follows a name of several words. So `interface ethernet 1/1 description K-1` is all name, and so is `interface Gi0/1 802.1x K-1`, whose setting doesn't begin with a letter. Two such lines for one port are two interfaces, which can be linked.
- A banner is a line that begins with `banner`, Huawei's `header`, or Junos's login `message` or `announcement`, and runs to the line that its delimiter ends, or Arista's `EOF`. Except in a `header`, `\"` doesn't close a quoted one. Nothing in it is taken for a setting, unless it's never closed, or its delimiter is a letter, a digit or a `!` with text after it. One that lost its closing delimiter runs to the next such delimiter, if that ends a line. A file gets one warning if any of its banners has a line that would declare a Cisco-style interface outside it, and the exit code stays the same.
- From a Cisco-style dump's first `interface` line on, `/*` and `*/` are ordinary text.
- In Junos, only ports in the top-level `interfaces` count, even inactive ones, and not ranges, groups or logical systems. A port's name has a digit, or is `irb`, `vlan` or `vme`. Unit 0 is part of its port, and any other unit is a subinterface, such as `ge-0/0/0.10`. If that section's braces don't match, as in a dump that was cut short, the file gets a warning.
- An interface that's declared twice in a dump, with the same spelling, is one interface, and an ID that it mentions twice counts once.
- An interface with several IDs still takes part in each one's link.
- IDs are listed in the inventory's order, and interfaces by file name and then in the dump's order.
- In the table, a cell that a spreadsheet would run as a formula gets a `'` in front. In the report, control characters are replaced.

### Near misses
- In Junos's braces, a comment after a description's `;` isn't part of the description. One on a Cisco-style line or a `set` command is.
- The word `description` is in lower case, with a space, a tab or the line's edge on each side. It counts on any line of the block, even in a comment, so `! description nx 1001` has a description and `!description nx 1001` has none. Junos's statements that share a line count as a line each.
- A near miss is a stretch of one description that spells an ID, begins and ends with a letter or digit, and has no letter or digit directly on either side. A dash or a slash may be next to it.
- A stretch doesn't count if it is, or lies within, a found mention of any inventory ID. With `AB-3004` and `AB-300-4` both listed, the text `AB-3004` is no near miss, and `ab3004` is one for each.
- Nor does it count if it lies within a longer such stretch for any inventory ID, whatever that ID's status. With `NX-200` and `NX-200-2` both listed, `nx-200-2` is a near miss only of the second.
- A single ID gets no near miss on the interface where it's found.
- Directly below an ID's problem line, there's a line for each interface that has a near miss of it. It quotes the first one in the block as it was typed, with the letters, digits, dashes and slashes that run on from it, up to 20 characters on each side. A character is a Unicode code point.
- With the option, its two counts are printed even when they're 0.

### Saving the report
- A `--report` that's the inventory, is in the folder of dumps or is the table's file is refused with 2, even by a link, and nothing is saved. A hidden name in that folder is refused too, for both options. Both options may name one pipe or device, such as `/dev/null`.
- Any other fault in the report's path, even one that keeps it from being checked, is reported after the table is saved, with 3.
- Like the table, the report follows a symbolic link, and can go to a named pipe or a device, which is written in order and so may get only a part. With `/dev/stdout`, the whole report is printed, and then the counts again.
- If the disk fails just as a file is replaced, the run exits with 3 though the new file may be in place.
- If the report is saved but the counts can't be printed, both files stay, and the run fails.
- The two files are replaced one after the other. So a run that's killed between them leaves the new table and the last report, and two runs at once may leave one's table and the other's report.
