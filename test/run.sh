#!/bin/sh
# Runs the built program, $PROGRAM, on large and extreme scenarios. It starts in an empty folder.
set -eu

fail() {
  echo "$1"
  head -n 4000 out
  exit 1
}

# Usage: sweep BUDGET ROUNDS [OPTIONS]. Checks what every run has to do, and leaves each round's
# numbers in the file rows.
sweep() {
  budget=$1
  rounds=$2
  shift 2
  "$PROGRAM" --budget "$budget" --rounds "$rounds" "$@" > out || fail "it failed with: $*"
  [ "$(tail -n 1 out)" = "No live piece was discarded." ] || fail "wrong ending with: $*"
  grep '^[0-9]' out | tr -d , > rows
  [ "$(wc -l < rows)" -eq "$rounds" ] || fail "expected $rounds rounds with: $*"
  awk -v budget="$budget" '$3 > budget { exit 1 }' rows || fail "over budget with: $*"
}

# Six million pieces, at six bits for each marked one. A filter should leave about 1 in 18.
sweep 3700000 8 --submissions 1000000 --activity 0 --faults 0
awk 'NR == 2 || NR == 3 { if ($5 * 15 > before) exit 1 } { before = $5 } END { if (before) exit 1 }' \
  rows || fail "the garbage didn't shrink to nothing"

# A year on a thin link cleans every node. A node began with what round 1 discarded or left on it.
sweep 2000 365 --activity 0 --faults 0 --by-node
awk 'END { exit !($5 < 2500) }' rows || fail "a year at 2K left too much garbage"
tr -d , < out | awk '
  $1 == "node" { if (!($2 in began)) began[$2] = $5 + $6; left[$2] = $6 }
  END { for (node = 0; node < 8; node++) if (!began[node] || left[node] * 100 > began[node] * 3) exit 1 }
' || fail "a node kept more than 3% of its garbage"

sweep 10000 365
awk 'END { exit !($5 < 125000) }' rows || fail "a busy year at 10K left too much garbage"

# This budget is too small for any node to get a whole filter.
sweep 1000 100 --activity 0 --faults 0 --by-node
tr -d , < out | awk '
  $1 == "node" { discarded[$2] += $5 }
  END { for (node = 0; node < 8; node++) if (!discarded[node]) exit 1 }
' || fail "a node discarded nothing"

# Busy residents, many faults, and clocks that are as wrong as they may be, with whole filters
# and then with partial ones.
sweep 500000 6 --activity 50000 --withdrawn 60 --faults 50 --clock-error 6h
sweep 5000 6 --activity 50000 --withdrawn 60 --faults 50 --clock-error 6h

# Many nodes, and room for only some of their messages.
sweep 100000 3 --nodes 50000

# The smallest filter, no filter, and the largest budget.
sweep 50 3 --nodes 1
sweep 0 3
sweep 72057594037927936 2

# The shortest and the longest rounds, and many of them.
sweep 200000 3 --interval 1us --clock-error 0s
sweep 200000 2 --interval 40000000h --clock-error 10000000h
sweep 100 5000 --nodes 2 --submissions 0 --activity 1

# A million events over ten days. Each draft uploads a file, attaches one from long before, gets
# another upload, and is then withdrawn, unless it's one of the third that are published.
awk 'BEGIN {
  for (i = 0; i < 250000; i++) {
    time = i * 3456 "ms"
    print time, "upload", "draft" i, "plan" i, i % 8, i % 5, i % 3
    print time, "attach", "draft" i, "plan" int(i / 2)
    print time, "upload", "draft" i, "photo" i, i % 7, 7
    print time, (i % 3 ? "withdraw" : "publish"), "draft" i
  }
}' > history
began=$(date +%s)
sweep 200000 8 --history history --list
[ $(($(date +%s) - began)) -lt 60 ] || fail "a million events took a minute"
grep -qx 'Not played: 100,000 events after the last round.' out || fail "the tenth day was played"

# The listing accounts for every discard, the garbage, and all 1,125,000 pieces of nine days.
discarded=$(grep -c '^  discarded: ' out)
again=$(grep -c '^  uploaded again: ' out)
left=$(grep -c '^Left: ' out)
awk -v discarded="$discarded" -v again="$again" -v left="$left" '
  { sum += $4 }
  END { exit !(sum == discarded && $5 == left && $2 + $5 == 1125000 - discarded + again) }
' rows || fail "the listing doesn't add up to the table"

# Without the listing, and from a pipe, the rest of the report is the same.
grep -v -e '^  discarded: ' -e '^  uploaded again: ' -e '^Left: ' out > unlisted
cat history | "$PROGRAM" --history - | cmp -s - unlisted || fail "--list changed the report"

# A million events, nearly all of which withdraw or reopen one draft of two files. It's withdrawn
# for all of round 1, and reopened half a million times in round 2.
awk 'BEGIN {
  print "0s upload ann plan 0 1\n0s upload ann map 2\n0s attach ann plan"
  for (i = 0; i < 500000; i++) {
    print (i ? 172800000 + i * 100 : 0) "ms withdraw ann"
    print 172800000 + i * 100 "ms reopen ann"
  }
}' > history
began=$(date +%s)
sweep 200000 3 --history history --faults 0 --list
[ $(($(date +%s) - began)) -lt 60 ] || fail "reopening a draft took a minute"
[ "$(awk '{ printf "%s/%s ", $2, $4 }' rows)" = "0/3 3/0 3/0 " ] || fail "wrong live/discarded"
[ "$(grep -c '^  uploaded again: ' out)" -eq 3 ] || fail "each piece should come back once"

# A name that isn't UTF-8 is listed as it was written.
printf '0s upload a caf\351 0\n0s withdraw a\n' | "$PROGRAM" --history - --rounds 0 --list > out
[ "$(sed -n 6p out)" = "$(printf 'Left: caf\351 piece 1, node 0')" ] || fail "a name was changed"
