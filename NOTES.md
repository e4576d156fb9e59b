# Notes

## Open questions
- **Should a dot, a space or an underscore end an ID that goes on?** SPEC.md says that only letters, digits, dashes and slashes join on to an ID, and also that an ID never matches inside a longer ID of which it is a prefix. With `AB-1` and `AB-1.2` both in the inventory, the first rule alone would find both in the text `AB-1.2`. We keep both rules: where two inventory IDs are found starting at the same place, only the longer counts. If `AB-1.2` isn't in the inventory, that text does mention `AB-1`.
- **Should an ID match at the end or in the middle of a longer one?** SPEC.md only rules out prefixes. So with `77` and `AB.77` both in the inventory, the text `AB.77` mentions both, and its interface is reported as having several IDs.
- **Does case matter?** SPEC.md doesn't say. We match exactly, so `ab-1` isn't `AB-1`.

## Rules that must always hold
1. An ID is found only where the characters on either side of it aren't letters, digits, dashes or slashes.
2. An ID never matches inside a longer ID of which it is a prefix, and a mere prefix of an ID never counts as that ID.
3. Every other mention of an inventory ID in an interface's block is found, and is credited to that interface alone.
4. Every link joins exactly two distinct interfaces, and both mention its ID.
5. An ID seen on more than two interfaces is flagged, and appears in no link.
6. Every ID in the inventory is reported exactly once: as linked, as single, as flagged or as never found.
7. A run never changes the dumps or the inventory.
