# Notes

## Rules that must always hold
With `--carries`, a state or a listing of the registry means its carried part. Under `drop-withdrawn`, a
mirror applies a withdrawal as a removal, and any restoration as a publication of the checksum that the
registry then had.

1. These are always refused, and get no verdict, repair list or spans:
   - an input that's cut off in the middle of a line
   - a journal with no events, whatever the listing holds
   - a rules file with no rules
   - a SERIAL that's above the journal's last, negative or not a number
   - an option that's given twice, even with the same value

The rest are about inputs that aren't refused.

2. A mirror is called broken if, and only if, it isn't a faithful copy of any past or present state of
   the registry.
3. A file whose checksum never appeared in the journal is always flagged as foreign, carried or not.
4. No position explains more of the mirror's entries than the one that's reported.
5. If a mirror applied some of the journal's events in order and did nothing else, no event that it
   applied or hasn't reached yet is called plainly missed.
6. An event is always called plainly missed if one file shows that the mirror didn't apply it, and one
   shows that the mirror went past it. An entry that's foreign or outside the rules shows neither.
7. An event that concerns no carried file is never missed or in doubt, and never ends a run.
8. Applying the repair list, as it's printed, gives exactly the registry's listing at SERIAL, less the
   files that rule 9 keeps out. Without `--up-to`, SERIAL is the journal's last, so that's exactly the
   current listing.
9. The repair list never brings back a removed file or package, even one that was removed after SERIAL.
   Such a file stays only if the mirror has it just as it was at SERIAL.
10. If the repairs leave the mirror with a file that the registry no longer lists, or lists with another
    checksum, the report names it.
11. SERIAL decides only the repairs, and the section on what was removed, replaced or withdrawn since.
12. Each repair with a character outside ASCII is also spelled out in the report, in ASCII alone.
13. The warnings of `--show repairs` never affect its standard output or its exit code, even if they
    can't be written.

## Other rules
### Inputs
- The command line is checked first, including the form of SERIAL. Then come the journal, whether SERIAL
  is past its end, the listing and the rules. The message is about the first that's bad.
- An input with no final newline is called cut off, with its last line's number, whatever else is wrong
  with it. That includes an earlier bad line, and having only blanks or a byte-order mark.
- A line that isn't UTF-8, or has a control character other than a tab, is refused. Blank lines are
  passed over, and so is a byte-order mark at an input's start. Invisible characters are allowed.
- A listing may repeat a line, but is refused if two lines disagree about a file. One bad or conflicting
  line stops the whole check, even if its checksum is unknown or its file isn't carried.
- Hex checksums are compared and printed in lower case, along with any prefix such as `SHA256:`. A
  checksum is hex if what follows its last colon, or all of it if it has none, is one or more hex
  digits. Other checksums, and all names, have to match exactly.
- `drop-withdrawn` counts as a rule, so it may be the only one, and it may be repeated. The rules have no
  comments, and can't come from standard input.
- SERIAL is decimal digits, and may start with `+` or zeros, which the headings leave out.

### Events
- Removing what isn't there, or repeating a withdrawal or a restoration, changes nothing.
- Publishing a file that's already there replaces it, and clears its withdrawn mark.
- A removed name may be published again, and the repair list then fetches the new publication.

### Findings
- Only the mirror's entries count toward the position, and files that it lacks just break ties. So one
  that stalled, and then fetched a new file, reads as having skipped all that lies between. One that
  skipped a large removal is placed before it, and the removal counts as lag.
- An entry that was never correct is foreign, even if a skip explains it. A mirror that skips a file's
  second publication and applies its withdrawal gets a foreign entry, and no skipped run.
- A file that the mirror has as it was both before and after its position counts as left wrong by a
  skip, and not as ahead. But on that file's evidence, the event is only listed as one that may have
  been skipped.
- Each file is judged by itself, so a skip that only shows by comparing the files of a removed package
  isn't called plainly missed.
- A rule matches something even if a later line always overrides it, or the file has since been removed.

### Repairs
- Repairs are listed with deletions first, and then by name.
- A copy with the right checksum and the wrong mark gets `withdraw` or `restore`, and isn't fetched.
  That includes one that's still marked under `drop-withdrawn`, after the registry restored it.
- Under `--up-to` and `drop-withdrawn`, a file that was withdrawn after SERIAL is fetched, since the
  registry didn't remove it.
- A backslash isn't escaped in a repair that's spelled out, so two different repairs can look alike there.
- The warnings of `--show repairs` are written after the list, even if that was lost. Each section has a
  blank line before it, as in the report.
