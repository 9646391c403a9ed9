# mirrorcheck

mirrorcheck is for the operator of a package registry who hears that a mirror is serving the wrong
files. Every mirror lags a little, so a difference from the registry doesn't show that anything is wrong.
This command compares the mirror's listing with the registry's journal, and tells you whether the mirror
is current, merely behind or broken. It says how far the mirror has caught up and what delay can't
explain, and prints a list of repairs. It only reads the files that it's given, and repairs nothing itself.

## Checking a mirror
Build the program, and give it the journal and then the listing:

    $ stet build
    $ tmp/main example/journal.txt example/mirror.txt
    BROKEN: delay can't explain 3 files.
    Position: 110, which explains 4 of 6 entries.
    Lag: 2 events (111-112), which alone leaves 2 files out of date.

    Skipped runs of events:
      104-107 (4 events, 2 plainly missed)
        104 remove-package lef-pad
        107 publish parser 2.1 c2c1

    Files that those left wrong:
      lef-pad 1.0 bad0: correct at 103
      parser 2.1 is missing: correct at 0-106

    Foreign entries:
      zip 3.0 ffff: the journal never had this checksum

    Repairs:
      delete lef-pad 1.0
      withdraw left-pad 1.1
      fetch parser 2.1 c2c1
      fetch parser 2.3 c2c3
      fetch zip 3.0 d3d0

This mirror has got as far as serial 110, and is two events behind, which is harmless. But it missed two
earlier events, so it still serves a removed package and lacks a release. It also has a file with a
checksum that the registry never published.

The listing may be `-`, for standard input. There are three options, and each may be given only once.

- `--show repairs` prints the repair list alone, and `--show spans` prints the positions at which each of
  the mirror's entries was correct. The default is `--show report`.
- `--carries RULES` is for [a mirror that carries only part of the registry](#a-mirror-that-carries-only-part-of-the-registry).
- `--up-to SERIAL` is for [a mirror that holds releases back](#a-mirror-that-holds-releases-back).

The command exits with 0 if the mirror is current or merely behind, 1 if it's broken, 2 for bad input or
arguments, and 3 if its output was lost. Two million events and as many entries take 5 to 15 seconds
and 1.5 to 3 GB, depending on the listing's order and how much of it is wrong.

## Inputs
Both inputs are lines of words, with no comments. The journal has a line for each event. Its serials are
positive and rise, and may have gaps. FILE is any name within its package, such as a version.

    SERIAL publish PACKAGE FILE CHECKSUM
    SERIAL withdraw PACKAGE FILE
    SERIAL restore PACKAGE FILE
    SERIAL remove PACKAGE FILE
    SERIAL remove-package PACKAGE

The listing has a line for each file, in any order. A withdrawn file stays listed, with a mark.

    PACKAGE FILE CHECKSUM [withdrawn]

Each line ends in LF or CRLF. An input whose last line doesn't is refused, since it may have been cut
off. A journal is also refused if it has no events, or if it withdraws or restores a file that was
removed or never published. NOTES.md has the finer rules.

### What the program can't detect
It has to trust its inputs in these ways, so check that the export and the download succeeded.

- **The journal has to be whole and fresh, so export it after you take the listing.** Otherwise the files
  that it leaves out look foreign, and the repairs delete them. A journal that's stale, or has lost a
  removal, can also make the repairs fetch a removed package.
- **The listing has to be of one moment.** One that's taken during a sync can show some packages before
  an event and others after a later one, which can make a healthy mirror BROKEN.
- **An input that's cut just after a newline** looks whole.
- **An empty listing** is a copy of the start, so it's merely behind, and exits with 0. A failed
  download looks the same.

## Reading the report
- **The position** is the serial after which the most of the mirror's entries were correct, or 0 for
  the start. A tie goes to the one at which the mirror lacks the fewest files, and then to the latest.
- **Lag** is the events after the position.
- **A plainly missed event** is one that the mirror went past without applying. It would have some
  file otherwise if it had applied the event, and it has an entry that took a later one. Any that come
  after the position are listed apart. They're counted in the lag, but waiting won't mend them.
- **An event that may have been skipped** had the last word, up to the position, on a file's checksum,
  mark or presence, and the mirror has something else. But the mirror may not have reached it, or may
  have applied it along with a later event that undid it.
- **A skipped run** goes from one plainly missed event to another, and ends at an event that looks
  applied. It never takes in all the events that could have given the mirror one of its entries. It's
  still a guess at the gap, since events that later ones undid may leave no trace. The real gap may be
  wider, or be several, and one gap may show as several runs.
- **An entry that's ahead** only became correct after the position.
- **A foreign entry** was never correct: its checksum is unknown or another file's, or it's marked
  withdrawn and never was.
- **The repairs** are `delete`, `withdraw`, `restore` and `fetch`, which replaces any copy that the
  mirror has, and ends in `withdrawn` if the file has to be marked. The names after `delete` may come
  from the mirror, so don't trust them as paths. Don't retype them either, since one can look just like
  a good file's.
- **Repairs with characters outside ASCII** are repeated just before the repairs, with each such
  character as its code point, as in `delete le\u{200b}ft 1.0`. That section is only for reading. Apply
  the repairs themselves, which keep the exact spelling, as every other line and view does.

## A mirror that carries only part of the registry
`--carries RULES` names a file that says what the mirror leaves out on purpose, with these lines:

    include PACKAGE [FILE]
    exclude PACKAGE [FILE]
    drop-withdrawn

PACKAGE and FILE are patterns for a whole name. `*` matches any run of characters, even none, and every
other character matches only itself. No FILE means `*`. The last line that matches a file decides. If
none does, the file is carried, unless the first `include` or `exclude` line is an `include`.

`drop-withdrawn` may stand anywhere. It says that the mirror removes a file when it's withdrawn, and
treats any restoration as a publication of the checksum that the registry then had. Without that line,
such a mirror is taken to lack the files that it dropped.

    $ cat example/carried.txt
    include left*
    include parser 2.*
    exclude parser 2.1
    include zpi
    drop-withdrawn
    $ tmp/main example/journal.txt example/mirror.txt --carries example/carried.txt
    BROKEN: delay can't explain 2 files.
    Position: 110, which explains 4 of 6 entries.
    Lag: 2 events (111-112), which alone leaves 2 files out of date.
    Carries: 4 of the registry's 7 files.

    Rules that match nothing:
      line 4: include zpi

    Foreign entries:
      zip 3.0 ffff: the journal never had this checksum

    Entries outside the rules:
      lef-pad 1.0 bad0: no line includes it

    Repairs:
      delete lef-pad 1.0
      delete left-pad 1.1
      delete zip 3.0
      fetch parser 2.3 c2c3

The mirror is compared with the carried part of each state. Positions, counts of events and the events
that are printed are still the whole journal's, and so is all of `--show spans`. RULES is read and
refused like the other inputs, and is also refused if it has no rules.

The report can have two more sections:

- **An entry outside the rules** is one that the registry did list, but its file isn't carried, or it's
  marked withdrawn under `drop-withdrawn`. Like a foreign one, it shows nothing about skips.
- **A rule that matches nothing** matches no file that the journal ever published, so it may be
  misspelled. It doesn't change the verdict.

**Read the report before you apply the repairs,** since they delete whatever isn't carried. Nothing warns
you if RULES was cut just after a newline.

On two million events, ten thousand rules that name their package exactly and twenty with `*` in it can
double the time, and add up to 1 GB. A rule with `*` in its package is tried on every file, so
thousands of those are slow. So are thousands for one large package whose FILE patterns all share their
start, their end and their longest piece between stars.

## A mirror that holds releases back
`--up-to SERIAL` aims the repairs at the registry's listing as it stood after that serial, or with
`--carries` at its carried part. A mirror that has got further is taken back: later files are deleted,
and marks and checksums return to what they were. The repairs are headed `Repairs up to SERIAL:`. The
verdict, the position, the lag, the skips and the exit code are still about the whole journal.

SERIAL is a whole number, 0 or more. If no event has it, it means the last event before it, or the start.
One above the journal's last is refused, since the journal may be stale.

**A file that the registry removed after SERIAL is never brought back,** unless it was published again
with the same checksum. It isn't fetched, and a copy with the wrong checksum or mark is deleted. Here
lef-pad 1.0 was listed at 103, and removed at 104:

    $ tmp/main example/journal.txt - --up-to 103 < /dev/null
    BEHIND: the mirror is a faithful copy of a past state.
    Position: 0, which explains 0 of 0 entries.
    Lag: 12 events (101-112), which alone leaves 7 files out of date.

    Removed, replaced or withdrawn since 103:
      lef-pad 1.0 bad0: removed, so the repairs leave it out

    Repairs up to 103:
      fetch left-pad 1.0 a1a0
      fetch parser 2.0 c2c0

But a mirror that still has such a file, just as it was at SERIAL, keeps it. So `--up-to` holds removals
back too, and it undoes the registry's later corrections.

**"Removed, replaced or withdrawn since" names those files,** even if there are no repairs. It compares
each entry that was listed at SERIAL, and carried then, with the registry's whole current listing. A line
has the entry as it was at SERIAL, and the first of these reasons that applies:

- `removed, but the mirror keeps it`: the mirror goes on serving it, and it could be malware.
- `removed, so the repairs leave it out`: the mirror won't have the file at all.
- `replaced by CHECKSUM`: the registry now has that checksum, and the mirror will have the old one.
- `now withdrawn`: it wasn't at SERIAL, so the mirror will serve it with no mark.

An entry that was only restored, or was changed and changed back, has no line.

## Warnings that come with the repair list
Both of those options can make the repairs risky. So `--show repairs` also writes two of the report's
sections to standard error, unless they're empty: "Rules that match nothing" and "Removed, replaced or
withdrawn since". If they can't be written, the list and the exit code are the same. Here the first four
lines are the list, and the rest is the warning:

    $ tmp/main example/journal.txt example/mirror.txt --up-to 108 --show repairs
    delete lef-pad 1.0
    delete parser 2.2
    delete zip 3.0
    fetch parser 2.1 c2c1

    Removed, replaced or withdrawn since 108:
      left-pad 1.1 a1a1: now withdrawn

## What's proved
`stet prove` shows that these hold for every input, whenever the program finishes. They're about each
step by itself: reading a line, judging the mirror and planning the repairs. Handing each step the right
journal and position, and printing its answer, are only tested. The proofs take a few definitions on
trust, above all what the registry listed at each position (`entry_at` in src/journal.stet), what stays
removed (src/removal.stet) and what a repair does to a mirror (`repaired` in src/repairs.stet).

With `--carries`, a state or a listing of the registry means its carried part, unless it's called whole.

### Reading the inputs
- No view is made if the bytes that were read from any input end in the middle of a line, if the
  journal has no events, or if RULES has no rules.
- A line that isn't blank is refused, or adds just the event, entry or rule that it spells. It never
  replaces an earlier one. A well-formed event is accepted if its serial rises, and a well-formed entry
  if its file is new to the listing.
- Once its lines are read, a journal is refused just if it has no events, or withdraws or restores a
  file that isn't there.
- Two checksums match only if they're spelled the same, or are both hex and differ only in case.
- SERIAL stands for the last event that isn't after it, or the start. It's past the journal's end just
  if it's above the last serial.

The runtime also enforces that only the two operands and RULES are read, by the limits in package.stet.

### Deciding what's carried
- A name matches a pattern just if it's the pattern's text with any bytes in place of each `*`.
- A file is left out just if the last line that matches it is an `exclude`, or none matches and the
  first is an `include`. The index that makes this quick never misses a line.
- The rules that are said to match nothing are just those that match no publication.
- The mirror is judged against a journal of the carried part. At each position, that lists exactly the
  carried part of what the whole registry did.

### Judging the mirror
- A faithful copy of a past state is called behind, or current if the present state is the same.
  Anything else is called broken.
- No position explains more entries than the one that's chosen. Ties are broken as described above, and
  the earliest position that's given is the first that fits as well.
- The flagged files are exactly those that are wrong at that position. One is called foreign just if the
  whole registry never listed its entry, so a checksum that never appeared in the journal always is. It's
  called outside the rules just if its entry was listed and isn't carried.
- Without `--carries`, the count of entries explained is right, and each file is flagged once, with its
  own entry and spans. Unless it's foreign, it's left wrong by a skip if it was correct before the
  position, and is otherwise ahead.
- An entry's spans cover exactly the positions at which it was correct. They're in order, and none
  touches the next.
- An event is called plainly missed only if one file shows that the mirror didn't apply it, and one
  shows that the mirror applied a later event. Neither file is foreign. This supposes a mirror that
  applies events in order, may skip any, and passes over a withdrawal or restoration of a file that it
  lacks. One that loses, changes or fetches a file by itself can look as if it missed an event.

### The repairs
Without `--up-to`, SERIAL here means the journal's last.

- Applying the list gives exactly the registry's listing at SERIAL, with one exception. A file is left out
  if it was removed after SERIAL and not published again with the same checksum, unless the mirror already
  has it just as it was at SERIAL. So with the last serial, the list gives exactly the current listing.
- If a file or its package was removed, and the file wasn't published again, the only repair that it can
  get is `delete`.
- The list names no file twice, and none that was already as at SERIAL.
- A repair that's spelled out is in ASCII alone.
- The entries that are named as removed, replaced or withdrawn are just those that were listed at SERIAL,
  and have one of the reasons above. Each is named once, with its first reason. One is said to be left out
  just if the mirror lacks its file after the repairs.
- If the repairs leave the mirror with a file that the whole registry no longer lists, or lists with
  another checksum, it's one of those entries. So is one that's left unmarked, though it's now withdrawn.

## What's only tested
`stet test --scripts` runs the tests. These parts of the program have tests, and no proof:

- It splits the inputs into lines and passes each one on, with its number. It refuses an input whose read
  fails, never calls a whole input cut off, and never refuses a good rule.
- It reads SERIAL, and uses it only for the repairs and for the section on what was removed, replaced or
  withdrawn. It refuses an option that's given twice.
- Every skip that a single file shows is called plainly missed, and skipping a whole run could leave each
  file as the mirror has it. A slow model finds both by trying every choice of events. An event that
  concerns no carried file plays no part in the skips.
- It decides which events are in doubt, and which look applied and so end a run. Those are compared with a
  model of the same rule. Runs are checked against the real gap only for a mirror with one gap, whose
  position is taken to be the journal's end. There the gap gives at most one run, inside it.
- It counts the lag and the carried files, and says why an entry is foreign or outside the rules. With
  `--carries`, the count of entries explained and the details of each flagged file are only tested too.
- It mends a wrong mark without a fetch, and spells out the right repairs with the right code points.
- It prints the right text in the right order, including the serials that stand for positions, and exits
  with the right code. It writes the warnings to standard error, and carries on if it can't.
- It doesn't crash. Indexes and sums that aren't proved safe are checked as it runs.

The tests in src/command/ run the whole command on a simulated machine. Those in src/model/ compare all
three views with the slow model, on generated journals, with and without rules and `--up-to`. Their
mirrors are damaged at random, or skip any choice of events and stop anywhere. src/pattern.tests tries
every short pattern on every short name, and src/report.tests reads back the repairs that are spelled out,
for names of any characters. test/large.sh runs the built program on half a million events, and on up to
50,000 rules.
