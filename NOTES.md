# Notes

## Open questions
SPEC.md is a brief, so these were decided here. The owner may want them otherwise.

- **What do the two inputs look like?** No format is given, so both are lines of words, as README.md
  describes. A registry's own export has to be converted.
- **Is a withdrawn file still listed?** Here it is, with a mark, like a yanked release. A mirror that
  drops withdrawn files from its listing is reported as broken.
- **What does "explains the most" count?** The mirror's entries. Files that the mirror lacks only
  break ties. So a mirror that stalled, and then fetched one new file, reads as having skipped all
  that lies between. And one that skipped a large removal is placed before it, with what it applied
  afterwards read as ahead. The removal is named as plainly missed, but it and its files still count
  as lag. The position could instead be the one with the fewest wrong files, which would mend the first
  case, or be kept from falling before an event that was surely applied, which would mend the second.
- **Is an event blamed if a later one could have undone it?** Here it's listed apart from the runs, as
  one that may have been skipped, since the listing can't tell.
- **Can a removed name be published again?** Here it can, and the repair list then fetches the new
  publication. Nothing else brings a removed file back.
- **Is an empty listing merely behind?** Here it is, as a copy of the start, so it exits with 0. So does
  a download that failed into a pipe. It could be refused unless the journal is empty too.
- **Does the last line need its newline?** Here it doesn't, so a journal that's cut off in
  `remove-package left-pad` can have `left` deleted. Asking for one would catch most such cuts.
- **Should one bad line in a listing stop the check?** Here it does, with exit code 2 and no report, even
  if it's a second line for a file and has an unknown checksum. It could be flagged as foreign instead.
- **Is an entry foreign if a skip explains it?** Here it is, if it was never correct. A mirror that skips
  a file's second publication and applies its withdrawal gets a foreign entry, and no skipped run.
- **May a name have invisible characters?** Here it may, such as a zero-width space, and they're printed
  as they are. They could be refused or escaped.

## Rules that must always hold
1. A faithful copy of any past state of the registry is never called broken.
2. A mirror that matches no past state is always called broken.
3. A file whose checksum never appeared in the journal is always flagged as foreign.
4. No position explains more of the mirror's entries than the one that's reported.
5. Applying the repair list gives exactly the registry's current listing.
6. The repair list never brings back a removed file or package.
7. An event that the mirror applied is never called plainly missed, if the mirror applied some of the
   journal's events in order and did nothing else.
8. Nor is an event that such a mirror hasn't reached yet.
9. An event is always called plainly missed if one file shows that the mirror didn't apply it, and one
   shows that the mirror went past it. A foreign entry shows neither.

## Other rules
- A journal that withdraws or restores a file that isn't there, because it was removed or never
  published, is refused.
- Removing what isn't there, or repeating a withdrawal or a restoration, changes nothing.
- Publishing a file that's already there replaces it, and clears its withdrawn mark.
- A listing may repeat a line, but is refused if two lines disagree about a file.
- A line that isn't UTF-8, or has a control character other than a tab, is refused. Blank lines are
  passed over.
- Hex checksums are compared and printed in lower case, along with any prefix such as `SHA256:`. A
  checksum is hex if what follows its last colon, or all of it if it has none, is one or more hex
  digits. Other checksums, and all names, have to match exactly.
- A file that the mirror has as it was both before and after its position counts as left wrong by a
  skip, and not as ahead. But on that file's evidence, the event is only listed as one that may have
  been skipped.
- Each file is judged by itself, so a skip that only shows by comparing the files of a removed package
  isn't called plainly missed.
- Repairs are listed with deletions first, and then by name.
