# Notes

## Rules that must always hold
The first nine are about inputs that aren't refused. With `--carries`, a state or the current listing
means its carried part, and under `drop-withdrawn` a mirror applies a withdrawal as a removal, and any
restoration as a publication of the checksum that the registry then had.

1. A faithful copy of any past state of the registry is never called broken.
2. A mirror that matches no past state is always called broken.
3. A file whose checksum never appeared in the journal is always flagged as foreign, carried or not.
4. No position explains more of the mirror's entries than the one that's reported.
5. Applying the repair list, as it's printed, gives exactly the registry's current listing. With
   `--up-to`, it gives the listing at SERIAL, less the files that rule 6 keeps out. A removed file
   stays only if the mirror has it just as it was at SERIAL.
6. The repair list never brings back a removed file or package, even one that was removed after SERIAL.
7. An event that the mirror applied is never called plainly missed, if the mirror applied some of the
   journal's events in order and did nothing else.
8. Nor is an event that such a mirror hasn't reached yet.
9. An event is always called plainly missed if one file shows that the mirror didn't apply it, and one
   shows that the mirror went past it. An entry that's foreign or outside the rules shows neither.
10. An input that's cut off in the middle of a line never gets a verdict or a repair list.
11. Nor does a journal with no events, whatever the listing holds.
12. Each repair with a character outside ASCII is also spelled out in the report, in ASCII alone.
13. An event that concerns no carried file is never missed or in doubt, and never ends a run.
14. A rules file with no rules never gets a verdict or a repair list.
15. Once the repairs up to a SERIAL are applied, every entry that the mirror has is one that the
    registry listed at SERIAL.
16. With the journal's last serial, the repairs are just those given without `--up-to`.
17. A SERIAL that's accepted changes nothing but the repairs, and the section on what was removed,
    replaced or withdrawn since.
18. A SERIAL that's above the journal's last, negative or not a number never gets a view.
19. Nor does an option that's given twice, even with the same value.
20. If the repairs up to a SERIAL leave the mirror with a file that the registry no longer lists, or
    lists with another checksum, the report names it.
21. The warnings of `--show repairs` never change its standard output or its exit code, even if they
    can't be written.

## Other rules
- An input with no final newline is called cut off, with its last line's number, whatever else is wrong
  with it. That includes an earlier bad line, and having only blanks or a byte-order mark.
- The journal is checked first, then the listing and then the rules. The message is about the first
  that's bad.
- A journal that withdraws or restores a file that isn't there, because it was removed or never
  published, is refused.
- Removing what isn't there, or repeating a withdrawal or a restoration, changes nothing.
- Publishing a file that's already there replaces it, and clears its withdrawn mark.
- A removed name may be published again, and the repair list then fetches the new publication.
- A mirror that drops withdrawn files from its listing is treated as lacking them, unless its rules say
  `drop-withdrawn`.
- A listing may repeat a line, but is refused if two lines disagree about a file. One bad or conflicting
  line stops the whole check, even if its checksum is unknown.
- A line that isn't UTF-8, or has a control character other than a tab, is refused. Blank lines are
  passed over, and so is a byte-order mark at an input's start. Invisible characters are allowed.
- Hex checksums are compared and printed in lower case, along with any prefix such as `SHA256:`. A
  checksum is hex if what follows its last colon, or all of it if it has none, is one or more hex
  digits. Other checksums, and all names, have to match exactly.
- Only the mirror's entries count toward the position, and files that it lacks just break ties. So one
  that stalled, and then fetched a new file, reads as having skipped all that lies between. One that
  skipped a large removal is placed before it, and the removal counts as lag.
- An entry that was never correct is foreign, even if a skip explains it. A mirror that skips a file's
  second publication and applies its withdrawal gets a foreign entry, and no skipped run.
- A file that the mirror has as it was both before and after its position counts as left wrong by a
  skip, and not as ahead. But on that file's evidence, the event is only listed as one that may have
  been skipped.
- Each file is judged by itself, so a skip that only shows by comparing the files of a removed package
  isn't called plainly missed.
- Repairs are listed with deletions first, and then by name.
- A backslash is ASCII, so it stays as it is in a repair that's spelled out.
- `drop-withdrawn` counts as a rule, so it may be the only one, and it may be repeated. The rules have no
  comments, and can't come from standard input.
- A rule matches something even if a later line always overrides it, or the file has since been removed.
- Under `drop-withdrawn`, an entry that's still marked after the registry restored it is mended by
  `restore`, like any other wrong mark.
- SERIAL is decimal digits, and may start with `+` or zeros, which the heading leaves out. Its form is
  checked before any input, and whether it's past the journal's end just after the journal.
- Under `--up-to`, a removed name that was published again still counts as removed, unless one of those
  publications has the checksum that it had at SERIAL. A checksum that was only replaced is fetched.
- Under `--up-to` and `drop-withdrawn`, a file that was withdrawn after SERIAL is fetched, since the
  registry didn't remove it.
- The warnings of `--show repairs` are written after the list, even if that was lost. Each section has a
  blank line before it, as in the report.
