#!/bin/sh
# Checks 2,000 measures against 200 singers of whom 50 help, in at most ten seconds for each run.
set -eu
ulimit -t 10

# There are only 14 tenors. 25 altos help them, and 25 sopranos can fill in for the altos.
awk 'BEGIN {
  print "name,section,lowest,highest,available,helps"
  for (n = 0; n < 200; n++) {
    low = substr("CDE", n % 3 + 1, 1); high = substr("GAB", n % 3 + 1, 1)
    if (n < 90) print "Singer " n ",Soprano," low "4," high "5,yes," (n < 25 ? "Alto" : "")
    else if (n < 126) print "Singer " n ",Alto," low "3," high "4,yes," (n < 115 ? "Tenor" : "")
    else if (n < 140) print "Singer " n ",Tenor," low "3," high "4,yes,"
    else print "Singer " n ",Bass," low "2," high "3,yes,"
  }
}' > roster

# The altos' suspensions overlap the tenors' divisi from the first measure to the last.
awk 'function note(octave) { return substr("EFG", ++count * 7 % 11 % 3 + 1, 1) octave }
BEGIN {
  print "part S: Soprano, treble\npart A: Alto, treble\npart T: Tenor, treble8vb\npart B: Bass, bass"
  for (m = 1; m <= 2000; m++) {
    print "measure " m
    print "S:", note(5), note(5), note(5), "[" note(5), "B5?]"
    print "A: E4:1/2 [" note(4), "C4]:2", note(4), "E4:1/2" (m < 2000 ? "~" : "")
    print "T:", note(4), "[" note(5), "B4]:2 [" note(4), "C5?]"
    print "B:", note(3) ":2", note(2), note(3)
  }
}' > score

"$PROGRAM" score roster --min-voices 14 --assign > out
[ "$(tail -n 1 out)" = 'PASS: every required note has enough voices, 2,000 of them with help.' ]
[ "$(grep -c ' 0 alone, 14 with help$' out)" = 2000 ]
grep -q ' A .*(Soprano)' out
[ "$(grep -c 'left open' out)" = 0 ]

# The tenors and their helpers are 39, so their divisi can't have 20 on each note.
code=0
"$PROGRAM" score roster --min-voices 20 --assign > out || code=$?
[ "$code" = 1 ]
tail -n 1 out | grep -q '^FAIL: .* in 2,000 measures'

# The same singers give the same report when 150 of them are guests, from three rosters.
awk 'NR == 1 { for (n = 0; n < 4; n++) print > ("roster" n); next }
  { print > ("roster" int((NR - 2) / 50)) }' roster
code=0
"$PROGRAM" score roster0 --guests roster1 --guests roster2 --guests roster3 \
  --min-voices 20 --assign > with_guests || code=$?
[ "$code" = 1 ]
[ "$(grep -c '^Guests from roster[123]: 50 of 50 available\.$' with_guests)" = 3 ]
grep -v '^Guests from ' with_guests | cmp - out
