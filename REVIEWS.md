# Reviews

## 2027-01-08, of 5d936cb
**No bug found.**

### What was tried
All of it ran on the built program.

- 20,000 random journals and mirrors, against a model written for this review, with and without
  `--carries` and `--up-to`. It compared the verdict, the position, the lag's count of files, the number
  of foreign entries, and what the printed repairs leave. It also checked that no applied or unreached
  event is called missed, and that `--up-to` changes only the repairs. The inputs had reused names,
  gaps in serials, CRLF, repeated lines, and names such as `withdrawn`, `*` and `é`.
- Odd SERIALs (`-0`, `++5`, `1e2`, empty, too large, the largest, one before the first event), swapped
  and doubled inputs, links, pipes, closed streams, a full disk, and each view piped back in.
- Two million events with long file names: 10 to 14 s and about 2 GB, with or without `--up-to`. With
  10,020 rules, 14 to 24 s and up to 3 GB.

### For the owner to decide
None of these breaks a written rule, but each could hurt a user. In the inputs, `/` ends a line.

1. **`--up-to` leaves a removed package on the mirror, and doesn't name it.** Take the journal
   `1 publish bad 1 aa / 2 publish ok 1 bb / 3 remove-package bad`, a mirror with both files, and
   `--up-to 2`. It's BEHIND, with no repairs and exit code 0. So a mirror that's held back a week serves
   removed malware for that week. This is the open question in NOTES.md.
2. **`--up-to` undoes the registry's corrections.** With `1 publish p 1 bad0 / 2 withdraw p 1 /
   3 publish p 1 aa`, the mirror `p 1 aa` and `--up-to 1`, the repair is `fetch p 1 bad0`, with no mark.
   A later withdrawal is likewise undone by `restore`. The ticket asks for both. Should the report warn?
3. **`--up-to` doesn't say when it leaves a fetch out.** With `1 publish p 1 aa / 2 remove p 1 /
   3 publish p 1 bb`, the mirror `p 1 bb` and `--up-to 1`, the only repair is `delete p 1`. The mirror
   ends with no `p 1`, though the registry lists one both at SERIAL and now.
4. **A second `--carries` silently replaces the first.** With `include p` in one file and `include q` in
   the next, a good copy of both packages is BROKEN, and gets `delete p 1`. The last `--up-to` wins too.
   README.md doesn't say so. Should a repeated option be refused?
5. **`--show repairs` deletes good files with no warning if an input is incomplete or misspelled.** Seen
   with a journal that lacks its start, one that's cut just after a newline, and `include qq` for
   `include q`. README.md warns of all three. The last could be told on standard error.
6. **An empty listing passes, with exit code 0,** as the owner has settled. One more way to get it is
   `cat journal | tmp/main /dev/stdin -`, where the journal uses up the stream.
7. **A mirror's own names reach the repair list as they are.** The entries `../../etc passwd ff` and
   `-rf * ff` give `delete ../../etc passwd` and `delete -rf *`. README.md warns of it, but a script that
   applies the list has to guard itself.
8. **Two different repairs can be spelled out alike.** The entries `café é ff` and `caf\u{e9} é ff`, with a
   real backslash, both show as `delete caf\u{e9} \u{e9}`. The repairs themselves are right.

The slow rules that README.md names were timed too, on the same two million events. 2,000 rules with
`*` in the package took 27 s, and 10,000 for one package that share their longest piece took 33 s.
