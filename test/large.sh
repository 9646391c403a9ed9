#!/bin/sh
# Runs the built program, $PROGRAM, on large inputs, in shapes that would make a quadratic step show.
set -eu

# Prints the report on the files journal and mirror, and checks its exit code. Options may follow.
check() {
  expected=$1
  shift
  code=0
  timeout 120 "$PROGRAM" journal mirror "$@" > out || code=$?
  [ "$code" = "$expected" ] || { echo "expected exit code $expected, but got $code"; exit 1; }
}

expect_line() {
  grep -qxF -- "$1" out || { echo "expected '$1', but got: $(head out)"; exit 1; }
}

expect_count() {
  [ "$(grep -c -- "$2" out)" = "$1" ] || { echo "expected $1 lines that match '$2'"; exit 1; }
}

# Half a million files. The mirror skipped ten, has one bad checksum and is 1,000 events behind.
awk 'BEGIN {
  for (i = 1; i <= 500000; i++) {
    file = sprintf("p%d %d", i % 50000, i)
    printf "%d publish %s %064d\n", i, file, i > "journal"
    if (i <= 499000 && (i < 5000 || i > 5009)) printf "%s %064d\n", file, (i == 77 ? 0 : i) > "mirror"
  }
}'
check 1
expect_line "BROKEN: delay can't explain 11 files."
expect_line 'Lag: 1,000 events (499001-500000), which alone leaves 1,000 files out of date.'
expect_line '  5000-5009 (10 events, 10 plainly missed)'

# Taken halfway back, it has 249,000 files to delete, and the same eleven to fetch.
check 1 --up-to 250000
expect_line 'Lag: 1,000 events (499001-500000), which alone leaves 1,000 files out of date.'
expect_line 'Repairs up to 250000:'
expect_count 249000 '^  delete '
expect_count 11 '^  fetch '

# Applies the repair list with other tools, and checks the mirror again.
"$PROGRAM" journal mirror --show repairs > repairs || [ $? = 1 ]
awk 'NR == FNR { sums[$2 " " $3] = $4; next }
  !(($1 " " $2) in sums) { print }
  END { for (file in sums) print file, sums[file] }' repairs mirror > repaired
mv repaired mirror
check 0
expect_line 'CURRENT: the mirror matches the registry.'

# A mirror with one package in five, by ten thousand exact rules and twenty with stars.
awk 'BEGIN {
  for (i = 0; i < 50000; i += 5) print "include p" i
  for (i = 1; i <= 20; i++) print "exclude *-x" i "*"
}' > rules
awk '$1 % 5 == 0 { print $3, $4, $5 }' journal > mirror
check 0 --carries rules
expect_line 'CURRENT: the mirror matches the registry.'
expect_line "Carries: 100,000 of the registry's 500,000 files."
expect_line '  line 10020: exclude *-x20*'

# All the rules name one large package, and its files by their whole names, starts, ends or middles.
awk 'BEGIN {
  split("v%d.zip v%d.* *v%d.zip *v%d.*", shapes)
  for (i = 1; i <= 500000; i++) {
    print i, "publish big", "v" i ".zip", "aa" > "journal"
    print "big", "v" i ".zip", "aa" > "mirror"
    if (i % 10 == 0) print "exclude big", sprintf(shapes[i / 10 % 4 + 1], i) > "rules"
  }
}'
check 1 --carries rules
expect_line "BROKEN: delay can't explain 50,000 files."
expect_line '  big v500000.zip aa: excluded by line 50000'

# That package is then removed. Held back, the mirror keeps all that it carries, and each is named.
echo '500001 remove-package big' >> journal
check 1 --carries rules --up-to 500000 --show repairs 2> warnings
expect_count 50000 .
mv warnings out
expect_count 450000 ': removed, but the mirror keeps it$'

# One file that's withdrawn and restored again and again, and one package that keeps being removed.
awk 'BEGIN {
  print ++n, "publish flap 1 aa"
  for (i = 1; i <= 100000; i++) {
    print ++n, "withdraw flap 1"
    print ++n, "restore flap 1"
    print ++n, "publish spam", i, "bb"
    print ++n, "remove-package spam"
  }
}' > journal
echo 'flap 1 aa' > mirror
check 0
expect_line 'CURRENT: the mirror matches the registry.'

echo drop-withdrawn > rules
check 0 --carries rules
expect_line 'CURRENT: the mirror matches the registry.'
expect_line "Carries: 1 of the registry's 1 file."

# At serial 4 both files were listed. One has only been withdrawn since, and the other was removed.
: > mirror
check 0 --carries rules --up-to 4 --show repairs
expect_line 'fetch flap 1 aa'
expect_count 1 .

# The mirror kept all of those files, so each one shows that every later removal was missed.
awk '$2 == "publish" { print $3, $4, $5 }' journal > mirror
check 1
expect_line '    5 remove-package spam'
expect_line '    399997 remove-package spam'

# Every entry is foreign, and has a checksum that many files share.
awk 'BEGIN { for (i = 1; i <= 100000; i++) print "other", i, "bb" }' > mirror
check 1
expect_line '  other 100000 bb: this checksum belongs to spam 1'

# The mirror kept 50,000 removed files. They're published again after its position, so each removal
# is in doubt.
awk 'BEGIN {
  for (i = 1; i <= 50000; i++) print ++n, "publish back", i, "aa"
  for (i = 1; i <= 50000; i++) print ++n, "remove back", i
  for (i = 1; i <= 50001; i++) print ++n, "publish brief", i, "bb"
  print ++n, "remove-package brief"
  for (i = 1; i <= 50000; i++) print ++n, "publish back", i, "aa"
}' > journal
awk '$2 == "publish" && $1 <= 150001 { print $3, $4, $5 }' journal > mirror
check 1
expect_line "BROKEN: delay can't explain 50,000 files."
expect_line 'Events that may have been skipped:'
expect_line '  100000 remove back 50000'

# Every repair has a character outside ASCII. Then the same listing is cut off, in a pipe.
awk 'BEGIN { for (i = 1; i <= 500000; i++) print "caf\303\251", i, "aa" }' > mirror
check 1
expect_line '  delete caf\u{e9} 500000'
[ "$(grep -cF 'delete caf\u{e9} ' out)" = 500000 ] || { echo "a repair isn't spelled out"; exit 1; }

code=0
{ cat mirror; printf 'back 1 a'; } | "$PROGRAM" journal - > out 2>&1 || code=$?
[ "$code" = 2 ] || { echo "expected exit code 2, but got $code"; exit 1; }
expect_line \
  'mirrorcheck: standard input:500001: the last line has no newline, so the input may have been cut off'
