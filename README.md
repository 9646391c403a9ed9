# mirrorcheck

Compares a package mirror's listing with the registry's journal. It finds how far the mirror has
caught up and what delay can't explain, and prints a repair list. It only reads the files it's given.

Build it with `stet build`, and run it:

    $ tmp/main example/journal.txt example/mirror.txt
    BROKEN: delay can't explain 3 files.
    Position: 110, which explains 4 of 6 entries.
    Lag: 2 events (111-112), which alone leaves 2 files out of date.

    Skipped runs of events:
      104-107 (4 events, 2 plainly missed)
        104 remove-package lef-pad
        107 publish parser 2.1 c2c1

    Files that those left wrong:
      lef-pad 1.0 bad0: correct at 103
      parser 2.1 is missing: correct at 0-106

    Foreign entries:
      zip 3.0 ffff: the journal never had this checksum

    Repairs:
      delete lef-pad 1.0
      withdraw left-pad 1.1
      fetch parser 2.1 c2c1
      fetch parser 2.3 c2c3
      fetch zip 3.0 d3d0

`--show repairs` prints the repair list alone, and `--show spans` the positions at which each of the
mirror's entries was correct. The listing may be `-`, for standard input. An option that's given twice
is refused, even with the same value.

`--show repairs` also writes two of the report's sections to standard error, unless they're empty: "Rules
that match nothing" and "Removed, replaced or withdrawn since". If they can't be written, the list and the
exit code are the same.

It exits with 0 if the mirror is current or merely behind, 1 if it's broken, 2 for bad input or
arguments, and 3 if its output was lost. Two million events and as many entries take 5 to 15 seconds
and 1.5 to 3 GB, depending on the listing's order and how much of it is wrong.

## Inputs
Both are lines of words, with no comments. The journal's serials are positive and rise, and may have
gaps. FILE is any name within its package, such as a version.

    SERIAL publish PACKAGE FILE CHECKSUM
    SERIAL withdraw PACKAGE FILE
    SERIAL restore PACKAGE FILE
    SERIAL remove PACKAGE FILE
    SERIAL remove-package PACKAGE

The listing has a line for each file, in any order. A withdrawn file stays listed, with a mark.

    PACKAGE FILE CHECKSUM [withdrawn]

**Use the whole journal, and export it after you take the listing.** Otherwise the files that it
leaves out look foreign, and the repair list deletes them.

Each line ends in LF or CRLF. An input whose last line doesn't is refused, since it may have been cut
off, and so is a journal with no events. Two kinds of damage can't be seen, so check that the export
and the download succeeded:

- **A cut that falls just after a newline** looks like a whole input. If it's in the journal, the
  repair list can delete good files.
- **An empty listing** is a copy of the start, so it's merely behind, and exits with 0. A failed
  download looks the same.

## A mirror that carries only part of the registry
`--carries RULES` names a file that says what the mirror leaves out on purpose, with these lines:

    include PACKAGE [FILE]
    exclude PACKAGE [FILE]
    drop-withdrawn

PACKAGE and FILE are patterns for a whole name. `*` matches any run of characters, even none, and every
other character matches only itself. No FILE means `*`. The last line that matches a file decides. If
none does, the file is carried, unless the first `include` or `exclude` line is an `include`.

`drop-withdrawn` may stand anywhere. It says that the mirror removes a file when it's withdrawn, and
treats any restoration as a publication of the checksum that the registry then had.

    $ cat example/carried.txt
    include left*
    include parser 2.*
    exclude parser 2.1
    include zpi
    drop-withdrawn
    $ tmp/main example/journal.txt example/mirror.txt --carries example/carried.txt
    BROKEN: delay can't explain 2 files.
    Position: 110, which explains 4 of 6 entries.
    Lag: 2 events (111-112), which alone leaves 2 files out of date.
    Carries: 4 of the registry's 7 files.

    Rules that match nothing:
      line 4: include zpi

    Foreign entries:
      zip 3.0 ffff: the journal never had this checksum

    Entries outside the rules:
      lef-pad 1.0 bad0: no line includes it

    Repairs:
      delete lef-pad 1.0
      delete left-pad 1.1
      delete zip 3.0
      fetch parser 2.3 c2c3

The mirror is compared with the carried part of each state. Positions, counts of events and the events
that are printed are still the whole journal's, and so is all of `--show spans`. RULES is read and
refused like the other inputs, and is also refused if it has no rules.

**Read the report before you apply the repairs,** since they delete whatever isn't carried. A misspelled
rule shows under "Rules that match nothing", which `--show repairs` writes to standard error. But no view
warns you if RULES was cut just after a newline.

On two million events, ten thousand rules that name their package exactly and twenty with `*` in it can
double the time, and add up to 1 GB. A rule with `*` in its package is tried on every file, so
thousands of those are slow. So are thousands for one large package whose FILE patterns all share their
start, their end and their longest piece between stars.

## A mirror that holds releases back
`--up-to SERIAL` aims the repairs at the registry's listing as it stood after that serial, or with
`--carries` at its carried part. A mirror that has got further is taken back: later files are deleted,
and marks and checksums return to what they were.

    $ tmp/main example/journal.txt example/mirror.txt --up-to 108 --show repairs
    delete lef-pad 1.0
    delete parser 2.2
    delete zip 3.0
    fetch parser 2.1 c2c1

    Removed, replaced or withdrawn since 108:
      left-pad 1.1 a1a1: now withdrawn

That warning goes to standard error. In the report it comes before the repairs, which are headed
`Repairs up to 108:`. All the rest, including the verdict, the lag and the exit code, is still about the
whole journal.

SERIAL is a whole number, 0 or more. If no event has it, it means the last event before it, or the start.
One above the journal's last is refused, since the journal may be stale.

**A file that the registry removed after SERIAL is never brought back,** unless it was published again
with the same checksum. It isn't fetched, and a copy with the wrong checksum or mark is deleted. Here
lef-pad 1.0 was listed at 103, and removed at 104:

    $ tmp/main example/journal.txt - --up-to 103 < /dev/null
    BEHIND: the mirror is a faithful copy of a past state.
    Position: 0, which explains 0 of 0 entries.
    Lag: 12 events (101-112), which alone leaves 7 files out of date.

    Removed, replaced or withdrawn since 103:
      lef-pad 1.0 bad0: removed, so the repairs leave it out

    Repairs up to 103:
      fetch left-pad 1.0 a1a0
      fetch parser 2.0 c2c0

But a mirror that still has such a file, just as it was at SERIAL, keeps it. So `--up-to` holds removals
back too, and it undoes the registry's later corrections.

**"Removed, replaced or withdrawn since" names those files,** even if there are no repairs. It compares
each entry that was listed at SERIAL, and carried then, with the registry's whole current listing. A line
has the entry as it was at SERIAL, and the first of these reasons that applies:

- `removed, but the mirror keeps it`: the mirror goes on serving it, and it could be malware.
- `removed, so the repairs leave it out`: the mirror won't have the file at all.
- `replaced by CHECKSUM`: the registry now has that checksum, and the mirror will have the old one.
- `now withdrawn`: it wasn't at SERIAL, so the mirror will serve it with no mark.

An entry that was only restored, or was changed and changed back, has no line.

## Reading the report
- **The position** is the serial after which the most of the mirror's entries were correct, or 0 for
  the start. A tie goes to the one at which the mirror lacks the fewest files, and then to the latest.
- **Lag** is the events after the position.
- **A plainly missed event** is one that the mirror went past without applying. It would have some
  file otherwise if it had applied the event, and it has an entry that took a later one. Any that come
  after the position are listed apart. They're counted in the lag, but waiting won't mend them.
- **An event that may have been skipped** had the last word, up to the position, on a file's checksum,
  mark or presence, and the mirror has something else. But the mirror may not have reached it, or may
  have applied it along with a later event that undid it.
- **A skipped run** goes from one plainly missed event to another, and ends at an event that looks
  applied. It never takes in all the events that could have given the mirror one of its entries. It's
  still a guess at the gap, since events that later ones undid may leave no trace. The real gap may be
  wider, or be several, and one gap may show as several runs.
- **An entry that's ahead** only became correct after the position.
- **A foreign entry** was never correct: its checksum is unknown or another file's, or it's marked
  withdrawn and never was.
- **An entry outside the rules** is one that the registry did list, but its file isn't carried, or it's
  marked withdrawn under `drop-withdrawn`. Like a foreign one, it shows nothing about skips.
- **A rule that matches nothing** matches no file that the journal ever published. It doesn't change the
  verdict.
- **The repairs** are `delete`, `withdraw`, `restore` and `fetch`, which replaces any copy that the
  mirror has, and ends in `withdrawn` if the file has to be marked. The names after `delete` may come
  from the mirror, so don't trust them as paths. Don't retype them either, since one can look just like
  a good file's.
- **Repairs with characters outside ASCII** are repeated just before the repairs, with each such
  character as its code point, as in `delete le\u{200b}ft 1.0`. That section is only for reading. Apply
  the repairs themselves, which keep the exact spelling, as every other line and view does.

## What's proved
These hold whenever the program finishes. They're about each step by itself: reading a line, judging
the mirror and planning the repairs. Handing each step the right journal and position, and printing its
answer, are only tested. Two definitions are taken on trust: what the registry listed at each position
(`entry_at` in src/journal.stet), and what a repair does to a mirror (`repaired` in src/repairs.stet).

- No view is made if the bytes that were read from any input end in the middle of a line, if the
  journal has no events, or if RULES has no rules.
- A line that isn't blank is refused, or adds just the entry or event that it spells. It never replaces
  an earlier one. A well-formed line is accepted if its serial rises, or its file is new to the listing.
- Two checksums match only if they're spelled the same, or are both hex and differ only in case.
- Once its lines are read, a journal is refused just if it has no events, or withdraws or restores a
  file that isn't there.
- A faithful copy of a past state is called behind, or current if the present state is the same.
  Anything else is called broken.
- A file whose checksum never appeared in the journal is flagged as foreign.
- An entry's spans cover exactly the positions at which it was correct. They're in order, and none
  touches the next.
- No position explains more entries than the one that's chosen, and its count is right. Ties are broken
  as described above, and the earliest position that's given is the first that fits as well.
- The flagged files are exactly those that are wrong at that position. Each is flagged once, with its
  own entry and spans. It's foreign if it was never correct, left wrong by a skip if it was correct
  before the position, and otherwise ahead.
- An event is called plainly missed only if one file shows that the mirror didn't apply it, and one
  shows that the mirror applied a later event. Neither file is foreign. That missed events are found at
  all is only tested.
- That rule supposes a mirror that applies events in order, may skip any, and passes over a withdrawal
  or restoration of a file that it lacks. One that loses, changes or fetches a file by itself can look
  as if it missed an event.
- Without `--up-to`, applying the repair list gives exactly the registry's current listing. It names no
  file twice, and none that was already right. If a file or its package was removed, and the file wasn't
  published again, the only repair for it is `delete`.
- A repair that's spelled out is in ASCII alone. That the right ones are, with the right code points,
  is only tested.

With `--carries`, the mirror is judged against a journal of the carried part. The rules above on the
verdict, the choice of position, missed events and repairs are then about that journal. These are proved
too:

- A line of RULES that isn't blank is refused, or adds just the rule that it spells.
- A name matches a pattern just if it's the pattern's text with any bytes in place of each `*`.
- A file is left out just if the last line that matches it is an `exclude`, or none matches and the
  first is an `include`. The index that makes this quick never misses a line.
- The rules that are said to match nothing are just those that match no publication.
- At each position, the carried journal lists exactly the carried part of what the registry did.
- A faithful copy of the carried part of a past state is called behind, or current if the present one's
  is the same. Anything else is called broken.
- The flagged files are exactly those that differ from the carried part at the position. One is called
  foreign just if the registry never listed its entry, so an unknown checksum always is, whatever the
  rules say. It's called outside the rules just if its entry was listed and isn't carried.
- Without `--up-to`, applying the repair list gives exactly the carried part of the current listing, and
  the only repair for a file that stays removed is `delete`.

With `--up-to`, whether or not there are rules:

- SERIAL stands for the last event that isn't after it, or the start. It's past the journal's end just
  if it's above the last serial.
- With the last serial, the repairs give exactly the current listing, or its carried part.
- Once the repairs are applied, every entry that the mirror has is one that the registry listed at SERIAL.
- The mirror then has exactly that listing, or its carried part, with one exception. A file is left out
  if it was removed after SERIAL and not published again with the same checksum, unless the mirror
  already has it with the checksum and mark that it had at SERIAL.
- The list names no file twice, and none that was already as at SERIAL.
- A file that stays removed is never fetched, withdrawn or restored. It isn't always deleted: a copy
  that's just as it was at SERIAL stays on the mirror.
- The entries that are named as removed, replaced or withdrawn are just those that were listed and
  carried at SERIAL, and have one of the reasons above. Each is named once, with its first reason.
- If the repairs leave the mirror with a file that the registry no longer lists, or lists with another
  checksum, it's one of those. So is one that's left unmarked, though it's now withdrawn.
- Of the entries that were listed and carried at SERIAL, those that are said to be left out are just
  those that the mirror lacks after the repairs.

The runtime enforces that only the two operands and RULES are read, by the limits in package.stet.

## What's only tested
- Splitting the inputs into lines and passing each one on, and refusing an input whose read fails.
  Also that a whole input is never called cut off.
- The printed text, including the serials that stand for positions, and the exit codes.
- That every skip which a single file shows is called plainly missed, and that skipping a whole run
  could leave each file as the mirror has it. The model finds both by trying every choice of events.
- Which events are in doubt, and which look applied and so end a run. Those are compared with a model
  of the same rule. Runs are checked against the real gap only for a mirror with one gap, whose position
  is taken to be the journal's end. There the gap gives at most one run, inside it.
- The lag's counts, the reason given for a foreign entry, the order of lines, and that a wrong mark is
  mended without a fetch.
- With `--carries`: that a good rule is never refused, the rules' line numbers, and the counts of files
  and of entries explained. Also a flagged file's entry and spans, whether it's ahead or left wrong by a
  skip, and which reason is given if it's outside the rules. And that an event which concerns no carried
  file plays no part in the skips.
- With `--up-to`: reading SERIAL and passing it on to the repairs and to the section on what was removed,
  replaced or withdrawn, that it changes nothing else, and that the last serial prints the same repairs
  as no option does.
- That an option that's given twice is refused.
- What `--show repairs` writes to standard error, and that a failure to write it changes nothing else.
- That the program doesn't crash. Indexes and sums that aren't proved safe are checked as it runs.

src/model.tests compares all three views with a slow model, on generated journals with gaps in their
serials, with and without rules and `--up-to`. Its mirrors are damaged at random, or skip any choice of
events and stop anywhere. src/pattern.tests tries every short pattern on every short name.
src/report.tests draws names of any characters, and reads back the repairs that are spelled out.
test/large.sh runs the built program on half a million events, and on up to 50,000 rules.
