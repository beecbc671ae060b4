#!/bin/sh
# Checks an oratorio's worth of music, 2,000 measures in eight parts, against 200 singers.
set -eu

awk 'BEGIN {
  print "name,section,lowest,highest,available"
  for (n = 0; n < 200; n++)
    printf "Singer %d,Section %d,%s4,%s5,yes\n", n, n % 4,
      substr("CDEFG", n % 5 + 1, 1), substr("EFG", n % 3 + 1, 1)
}' > roster

# The two parts of each section overlap from the first measure to the last.
awk 'function note() { return substr("C4D4E4F4G4A4B4C5D5E5F5G5", 2 * (++count * 7 % 11) + 1, 2) }
BEGIN {
  for (s = 0; s < 4; s++)
    printf "part U%d: Section %d, treble\npart L%d: Section %d, treble\n", s, s, s, s
  for (m = 1; m <= 2000; m++) {
    print "measure " m
    for (s = 0; s < 4; s++) {
      print "U" s ": C5:1/2", note(), note(), note(), "C5:1/2" (m < 2000 ? "~" : "")
      print "L" s ":", note(), note(), note(), "[" note(), "G5?]"
    }
  }
}' > score

"$PROGRAM" score roster --min-voices 5 --assign > out
tail -n 1 out | grep -q '^PASS'

# Each section has 50 singers, so it can never split in two with 26 on each note.
code=0
"$PROGRAM" score roster --min-voices 26 > out || code=$?
[ "$code" = 1 ]
tail -n 1 out | grep -q '^FAIL: .* in 2,000 measures'

# A held note is short in every 50th measure, and has first call on the singers in all the others.
awk 'BEGIN {
  print "part L: Section 0, treble\npart H: Section 0, treble"
  for (m = 1; m <= 2000; m++) {
    print "measure " m
    print "L:", (m % 50 == 1 ? "[E5 D5 C5]:2" : "C5 [B4 " substr("DEFG", m % 4 + 1, 1) "4?]")
    print "H: A4:2" (m % 50 ? "~" : "")
  }
}' > score

code=0
"$PROGRAM" score roster --min-voices 20 --assign > out || code=$?
[ "$code" = 1 ]
[ "$(grep -c ' 10 of 20 .* shared with H A4, L B4$' out)" = 1960 ]
[ "$(grep -c 'left open' out)" = 0 ]
