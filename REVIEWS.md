# Reviews

## 2027-01-08, of 5d936cb
**No bug found.**

### What was tried
All of it ran on the built program.

- 20,000 random journals and mirrors, against a model written for this review, with and without
  `--carries` and `--up-to`. It compared the verdict, the position, the lag's count of files, the number
  of foreign entries, and what the printed repairs leave. It also checked that no applied or unreached
  event is called missed, and that `--up-to` changes only the repairs. The inputs had reused names,
  gaps in serials, CRLF, repeated lines, and names such as `withdrawn`, `*` and `é`.
- Odd SERIALs (`-0`, `++5`, `1e2`, empty, too large, the largest, one before the first event), swapped
  and doubled inputs, links, pipes, closed streams, a full disk, and each view piped back in.
- Two million events with long file names: 10 to 14 s and about 2 GB, with or without `--up-to`. With
  10,020 rules, 14 to 24 s and up to 3 GB.

### For the owner to decide
None of these breaks a written rule, but each could hurt a user. In the inputs, `/` ends a line.

1. **`--up-to` leaves a removed package on the mirror, and doesn't name it.** Take the journal
   `1 publish bad 1 aa / 2 publish ok 1 bb / 3 remove-package bad`, a mirror with both files, and
   `--up-to 2`. It's BEHIND, with no repairs and exit code 0. So a mirror that's held back a week serves
   removed malware for that week. This is the open question in NOTES.md.
2. **`--up-to` undoes the registry's corrections.** With `1 publish p 1 bad0 / 2 withdraw p 1 /
   3 publish p 1 aa`, the mirror `p 1 aa` and `--up-to 1`, the repair is `fetch p 1 bad0`, with no mark.
   A later withdrawal is likewise undone by `restore`. The ticket asks for both. Should the report warn?
3. **`--up-to` doesn't say when it leaves a fetch out.** With `1 publish p 1 aa / 2 remove p 1 /
   3 publish p 1 bb`, the mirror `p 1 bb` and `--up-to 1`, the only repair is `delete p 1`. The mirror
   ends with no `p 1`, though the registry lists one both at SERIAL and now.
4. **A second `--carries` silently replaces the first.** With `include p` in one file and `include q` in
   the next, a good copy of both packages is BROKEN, and gets `delete p 1`. The last `--up-to` wins too.
   README.md doesn't say so. Should a repeated option be refused?
5. **`--show repairs` deletes good files with no warning if an input is incomplete or misspelled.** Seen
   with a journal that lacks its start, one that's cut just after a newline, and `include qq` for
   `include q`. README.md warns of all three. The last could be told on standard error.
6. **An empty listing passes, with exit code 0,** as the owner has settled. One more way to get it is
   `cat journal | tmp/main /dev/stdin -`, where the journal uses up the stream.
7. **A mirror's own names reach the repair list as they are.** The entries `../../etc passwd ff` and
   `-rf * ff` give `delete ../../etc passwd` and `delete -rf *`. README.md warns of it, but a script that
   applies the list has to guard itself.
8. **Two different repairs can be spelled out alike.** The entries `café é ff` and `caf\u{e9} é ff`, with a
   real backslash, both show as `delete caf\u{e9} \u{e9}`. The repairs themselves are right.

The slow rules that README.md names were timed too, on the same two million events. 2,000 rules with
`*` in the package took 27 s, and 10,000 for one package that share their longest piece took 33 s.

## 2027-01-08, second review, of 0eca541
**No bug found.** The code is the same as above, so this looks where that review didn't.

### What was tried
All of it ran on the built program.

- The sections on skips, on 40,000 random journals of up to 70 events, half of them with rules. A model
  written for this review worked out all that a mirror could hold for each file. The plainly missed events
  were exactly the model's, no run took in every source of an entry, and all printed spans were right.
  Each file left wrong had a missed or doubtful event, and the reverse. Mixing in events about a
  package that isn't carried changed no skip and no repair.
- Reading: a pipe that stalls for 35 s, a named pipe whose writer comes late, a non-blocking one, and
  TERM, INT and HUP in mid-read, none of which gave a verdict on part of an input. Also 22 odd paths for
  each input, options in any place, folders, UTF-16, gzip, stray CRs and NULs, and inputs joined by `cat`.
- Size: eight million events (32 s, 6 GB), a million separate skips (8 s), files that are published again
  20,000 times after the SERIAL of `--up-to`, and a bad checksum at the end of a 4.6 GB listing.

### For the owner to decide
None of these breaks a written rule. The numbers go on from above, and `/` ends a line.

9. **An incomplete journal brings a removed package back.** Take `1 publish p 1 aa / 2 publish bad 1 bb /
   3 remove-package bad` and the good mirror `p 1 aa`. If the export stops after line 2, the repair is
   `fetch bad 1 bb`, with exit code 0. A removal that's lost from the middle also gives that fetch, and so
   does a misspelled `remove-package Bad`. README.md warns only that such a journal can delete good files.
10. **One odd event stops every check, for good.** `1 publish p 1 aa / 2 remove p 1 / 3 withdraw p 1` is
    refused with exit code 2. So is a journal in which someone published a name with U+200F in it, even if
    that package was removed and isn't carried. The operator has to edit each export from then on.
11. **A mirror can hide its foreign files behind one bad line.** With `1 publish p 1 aa / 2 publish q 1 bb`,
    the listing `p 1 aa / p 1 ff / q 1 ee` gets only an error about line 2, and exit code 2. Neither unknown
    checksum is flagged, and a script that alerts on exit code 1 stays quiet.
12. **A listing that's taken during a sync makes a healthy mirror BROKEN.** With `1 publish a 1 aa /
    2 publish a 2 bb / 3 publish z 1 cc`, list package `a` at serial 1 and `z` at 3, which gives
    `a 1 aa / z 1 cc`. Event 2 is called plainly missed. README.md doesn't say that the listing has to be of
    one moment.
13. **A skipped removal can put the blame on the good file.** Take `1 publish bad 1 aa / 2 publish bad 2 bb /
    3 remove-package bad / 4 publish ok 1 cc`, and a mirror with all three files. The one file that "delay
    can't explain" is `ok 1`, and the two removed files count as lag. Event 3 is listed as plainly missed,
    and the repairs are right.
14. **A one-word comment after a rule becomes its FILE pattern.** `include p #ours` carries none of `p`, so
    the repairs delete it all. As in point 5, only the report warns, under "Rules that match nothing".

Thirty rules such as `exclude big *ww*`, each with a middle of another length, took 47 s on a package of
two million files. The same rules with `*` for the package took 12 s. README.md expects only thousands of
rules to be slow, but a real package is unlikely to be that large.
