#!/bin/sh
# Tries the built program, $PROGRAM, on long runs and real pipes. It starts in an empty folder.
set -e

# Runs a command, saves what it prints in the files out and err, and checks its exit code.
expect_exit() {
  expected_code=$1
  shift
  code=0
  "$@" > out 2> err || code=$?
  if [ "$code" != "$expected_code" ]; then
    echo "$*: expected exit code $expected_code, but got $code: $(cat err)"
    exit 1
  fi
}

expect_text() {
  grep -qF -- "$2" "$1" || { echo "expected '$2' in $1, but got: $(cat "$1")"; exit 1; }
}

# This counts through three bytes, and then halts.
echo '41 14 00  42 14 00  44 20 14 00  00' > count.hex
expect_exit 0 "$PROGRAM" run count.hex
expect_text err 'halted at 0A after 33,686,017 instructions'

# An endless program's output arrives while it runs.
[ "$(echo '86 79 01 10 02' | "$PROGRAM" run - | head -c 3)" = yyy ]

# Output that can't be written has its own exit code, even if the program halts.
echo '86 79 01 00' > short.hex
expect_exit 3 sh -c '"$0" run short.hex > /dev/full' "$PROGRAM"
expect_text err 'the output is incomplete'

# A decoder with each row repeated 500 times, which is some 50,000 rows, has the same map.
"$PROGRAM" rows | awk '/^[01x]/ { for (i = 1; i < 500; i++) print } { print }' > large.rows
expect_exit 0 "$PROGRAM" --decoder large.rows catalog
expect_text out '24 duplicates, 134 hybrids, 20 hangs'
expect_exit 0 "$PROGRAM" --decoder large.rows map
"$PROGRAM" map | diff - out

# A full memory comes back from its disassembly, under that decoder too.
for first in 0 1; do
  awk -v first=$first 'BEGIN { for (i = 0; i < 256; i++) printf "%02X\n", (first + i) % 256 }' > all.hex
  "$PROGRAM" --decoder large.rows disasm all.hex > all.s
  expect_exit 0 "$PROGRAM" --decoder large.rows asm all.s
  sed 's/#.*//' out | tr -s ' ' '\n' | diff - all.hex
done

# So does a memory that's full of jumps, each into the middle of the next.
awk 'BEGIN { for (i = 0; i < 256; i += 2) printf "11\n%02X\n", (i + 3) % 256 }' > jumps.hex
"$PROGRAM" disasm jumps.hex > jumps.s
[ "$(grep -c '^at_..:$' jumps.s)" = 128 ]
expect_text jumps.s 'JZ at_00+01     # FE  11 01'
expect_exit 0 "$PROGRAM" asm jumps.s
sed 's/#.*//' out | tr -s ' ' '\n' | diff - jumps.hex

# After a HALT, each jump gets a warning in place of its label.
sed '1s/11/00/; 2s/03/00/' jumps.hex > halted.hex
expect_exit 0 "$PROGRAM" disasm halted.hex
[ "$(grep -c '^JZ .. ' out)" = 127 ]
[ "$(grep -c 'no path reaches the jump' err)" = 127 ]

# A source may have any number of labels and names, but an endless program is refused.
awk 'BEGIN {
  for (i = 0; i < 128; i++) print "at" i ": GO" i " at" i "+01"
  for (i = 0; i < 50000; i++) print "to" i ": name 10 GO" i " n"
}' > large.s
expect_exit 0 "$PROGRAM" asm large.s
expect_text out '10 FF   # FE  at127: GO127 at127+01'
expect_exit 2 sh -c 'yes NOP | "$0" asm -' "$PROGRAM"
expect_text err 'line 257 of the source'
expect_exit 2 sh -c 'yes NOP | tr "\n" "\r" | "$0" asm -' "$PROGRAM"
expect_text err 'line 257 of the source'

expect_exit 0 "$PROGRAM" --help
expect_text out usage
