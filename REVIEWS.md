# Reviews

Bugs 1 to 4 below have since been fixed. So have two of the points for the owner: a roster's row that
begins with `//` or `#` is refused, and a name in two rosters is shown as one person.

## 2027-01-06, after guests were added (a35c6d8)

Two bugs, in the suggestions and the cautions. I found no wrong verdict or count, and no crash.

### What I tried
- 157,000 small random pieces, with clefs, ties, optional notes, helpers and up to three rosters,
  against a checker of my own, written from NOTES.md. Every count and verdict matched. No suggestion
  put a singer on two notes, or on an optional note when the required ones could use her.
- 235,000 tight pieces built from a known answer (bug 1), and repeats of one measure (bug 2).
- Odd names, quotes, separators, lengths, pitches, comments and options. Rosters that are empty, cut
  short, piped in, given twice or reached through a link.
- Eight parts, for 300 measures with up to 800 singers, and for 2,000 measures with 200.

### Bug 1: `--assign` names a helper in a passage that it can fill without help
```text
part S1: Soprano, treble
part S2: Soprano, treble
part S3: Soprano, treble
measure 1
S1: [F#4 E4?]:4
S2: Ab4 F4:2 E4
S3: F#4?:2 F#4:2
```
```csv
name,section,lowest,highest,available,helps
Ann,Soprano,Eb4,F#4,yes,
Bea,Soprano,E4,Ab4,yes,
Cat,Soprano,D4,F#4,yes,
Dee,Soprano,F4,Bb4,yes,
Fay,Alto,F3,D5,yes,Soprano
```
Run it with `--assign`.

**Right answer:** only sopranos. Dee can hold S1's F#4 and Cat its E4, while Bea sings S2 and Ann
sings S3. The program suggests just that if Fay's `helps` is blank. README.md says that it never
names a helper "in a passage that it can fill without help", and NOTES.md agrees.

**It printed:** `beat 1  S3  F#4  Fay (Alto)`.

About 2% of the tight pieces got a needless helper. 697 of those 5,455 were drawn with no optional
notes, so it happens to required notes too.

### Bug 2: a needless caution in nearly every measure
```sh
{
  printf 'part S1: Soprano, treble\npart S2: Soprano, treble\n'
  for n in $(seq 60); do
    tie='~'; [ $n = 60 ] && tie=
    printf 'measure %s\nS1: A4:1/2 Eb4 F5 D4 A4:1/2%s\nS2: Eb4:2 E5 Eb4\n' $n "$tie"
  done
} > score
```
```csv
name,section,lowest,highest,available
Ann,Soprano,Eb4,F5,yes
Bea,Soprano,E4,Ab5,yes
Cat,Soprano,C#4,E5,yes
Dee,Soprano,D4,E5,yes
Eve,Soprano,C#4,G5,yes
Flo,Soprano,D4,F5,yes
Gia,Soprano,D4,Eb5,yes
```
Run it with `--min-voices 3`.

**Right answer:** a PASS with no caution, or very few. Nobody has to trade: Ann, Cat and Dee sing
S2, and Eve, Flo and Gia sing S1, with Bea in place of Gia on each F5. NOTES.md allows a needless
caution only "now and then".

**It printed:** a PASS with 57 cautions in 60 measures, beginning with
`Measure 1   beat 3+1/2  S1  D4  found 2 of 3 without a trade`. Three measures of the same music get
none. This many is rare, but a director could turn the piece down for it.

### For the owner to decide
I tried each of these. They're within the rules as written, but could hurt.

- **One person can count twice if two rosters spell her differently,** which can give a wrong PASS.
  `Ann Lee` and `"Lee, Ann"` are two singers. So are `O'Neil` and `O´Neil`, `Işık` and `IŞIK`, and a
  name with a plain hyphen and with a no-break one.
- **Two different Anns in two choirs stop the run** (the open question in NOTES.md), so you have to
  edit a roster. If only one is available, the report can suggest Ann for a note and also say
  `unavailable: Ann` of it.
- **Music after `//` goes unchecked if anything else is in it.** With nobody who can sing C7,
  `S: C5 // C7 |` and `S: C5 // C7 (solo)` both pass. A `// clef=treble8va` is dropped too.
- **A stray quote can still swallow singers.** If one row's ignored last cell is `"solo`, and a later
  row's is `5'6"` or a ditto mark, the rows after the first, through that one, are lost with no
  message. That gave a FAIL for a piece that they could sing. Only the heading's counts show it.
- **A column called `help` is ignored with no message,** so nobody in that roster helps.
- **A piece passes even if nobody can hold a note to its end.** For `S: [A4~ C4] [A4 A5]`, with
  singers of C4 to C5 and G4 to A5, there's a PASS and a caution. If the A4 is optional, only
  `--assign` shows the trouble.
- **A caution may not name the held note.** For `S: [C#4 Eb4~] [E4 Eb4]`, with singers of C4 to Eb4
  and D4 to F#4, it names the C#4, though the trade is on the Eb4.
- **Very long, tight pieces are slow.** 2,000 measures for 200 singers at `--min-voices 24` take
  about 2 s, but 20 to 35 s if the parts overlap, or a note is held, from start to end.

## 2027-01-06, a second look (01b1903)

Two more bugs, both small and rare, in what `--assign` leaves open. Neither changes a verdict or a
count. Bugs 1 and 2 haven't been fixed, so these are numbered on from them.

### What I tried
- 60,000 small random pieces with helpers, against rules in NOTES.md that the first review doesn't
  mention: each row's reasons, which notes are left open (bugs 3 and 4), no helper in a free
  singer's place, and the same report with and without `--assign`. Only those two bugs showed.
- Changing one thing. In those pieces, adding helpers or one singer never brought a caution to a
  clean PASS. In 100,000 more, the optional notes never raised the number of cautions.
- Eight parts in uneven rhythms, for 100 to 2,000 measures and 32 to 400 singers, some over a drone.
- Guest files with a comma, `=`, a quote or bytes that aren't UTF-8 in their names. Rosters in
  Latin-1 or UTF-16, with a second header, or with a line break or an escape code in a name. Extreme
  pitches, lengths and minimums, and output to a full disk. I found no bug with any of those.

### Bug 3: a note is left open while a singer of its section is free for all of it
```text
part S1: Soprano, treble
part S2: Soprano, treble
part S3: Soprano, treble
measure 1
S1: C#4? Eb4? r:3
S2: D4:3 Eb4 C#4
S3: r:2 C4:3
```
```csv
name,section,lowest,highest,available
Ann,Soprano,C4,Eb4,yes
Bea,Soprano,C4,D4,yes
Cat,Soprano,C4,Eb4,yes
Dee,Soprano,C4,Eb4,yes
Eve,Soprano,C4,Eb4,yes
Fay,Soprano,C4,D4,yes
```
Run it with `--min-voices 3 --assign`.

**Right answer:** Bea, Eve and Fay on S1's C#4. The suggestions give Eve nothing on beat 1, and they
fill every required note. So none of the reasons in NOTES.md for leaving a note open applies.

**It printed:** `beat 1  S1  C#4  Bea, Fay (1 left open)`.

It happens to required notes too, which then get a caution:
```text
part S1: Soprano, treble
part S2: Soprano, treble
part A1: Alto, treble
part A2: Alto, treble
measure 1
S1: Eb4:4
S2: Eb4:2 C#4:2
A1: D4:3 Eb4
A2: C4:3 Eb4
```
```csv
name,section,lowest,highest,available,helps
Ann,Soprano,C#4,Eb4,yes,
Bea,Soprano,C4,Eb4,yes,
Cat,Soprano,C4,Eb4,yes,Alto
Dee,Soprano,C4,Eb4,yes,
Eve,Soprano,C4,Eb4,yes,
Fay,Alto,C4,Eb4,yes,
Gia,Alto,C4,Eb4,yes,
Hal,Alto,C4,Eb4,yes,
Ian,Alto,C4,D4,yes,Soprano
Joe,Alto,C4,D4,yes,Soprano
Kim,Alto,C4,Eb4,yes,
Lea,Alto,C4,Eb4,yes,Soprano
```
Run it with `--min-voices 3 --assign`.

**Right answer:** Fay, Joe and Lea on A2's C4, and no caution for it. Lea is an alto who has C4, and
the suggestions give her nothing until it ends. NOTES.md allows a needless caution now and then, but
here nobody else would have to move.

**It printed:** `beat 1  A2  C4   Fay, Joe (1 left open)`, and a caution for that note.

Three of the 60,000 pieces showed one form or the other.

### Bug 4: an optional note gets a singer who could take an open required note
```text
part S1: Soprano, treble
part S3: Soprano, treble
part A2: Alto, treble
part T2: Tenor, treble
measure 1
S1: r D4:2
S3: r E4 C4
A2: F4:3
T2: D4? r:2
```
```csv
name,section,lowest,highest,available,helps
Ann,Soprano,C4,Eb4,yes,
Bea,Soprano,C#4,F4,yes,Alto+Tenor
Dee,Soprano,D4,F4,yes,Alto
Eve,Soprano,C4,F4,yes,
Fay,Alto,D4,F4,yes,
```
Run it with `--min-voices 2 --assign`.

**Right answer:** if A2's required F4 is left open, so is T2's optional D4. They overlap, and Bea
could sing either. NOTES.md says that a note is "left open if it overlaps an open note of an earlier
group in another section, and some singer could sing either".

**It printed:** `beat 1  T2  D4  Bea (Soprano)`, right under `beat 1  A2  F4  nobody (1 left open)`.

Dee and Fay are free on that beat, so rule 5 holds. Six of the 60,000 pieces had singers on a note
that should have been left open.

### For the owner to decide
I tried each of these. They're within the rules as written, but could hurt.

- **A unison can fail a piece.** With `S1: C4` and `S2: C4`, six sopranos who all have C4 get a FAIL
  at `--min-voices 4`, though all six would be singing that pitch. README.md suggests several parts
  for a divisi, and doesn't warn of this.
- **A guest can make a FAIL look worse.** Take `S1: A5:4` and `S2: C4 D4 E4 F4` at `--min-voices 2`,
  with sopranos of C4 to A5 and C4 to C5. One note is short. Add a guest of G4 to A5, and four are,
  all of which were covered without her.
- **Optional notes can count as covered only because a required note changes singers midway.** For
  `S1: A4:2` and `S2: C4? A5?`, with singers of C4 to C5 and G4 to A5, there's a PASS with no table
  or caution. But whoever holds the A4, one optional note has nobody. Only `--assign` shows it.
- **One hard spot can blank the suggestions far from it.** With an optional drone tied through 40
  measures, one trade in measure 1 left an easy optional note with `nobody` in each of the other 39,
  though a singer was free for them all.
- **A drone can take minutes,** which is worse than the first review measured. With helpers and one
  required note held throughout, 400 measures for 400 singers at `--min-voices 40` took 140 s with
  `--assign`, and 3 s without. 2,000 measures for 200 singers at `--min-voices 18` hadn't finished
  after 200 s either way. I don't count it as a bug, since few real pieces hold a note so long.
- **A roster's row can't be commented out.** `// Bea,Soprano,C4,A5,yes` counts as an available
  singer called `// Bea`, though `//` is a comment in the score. `#Ann` counts too, even beside a
  guest roster's `Ann`. Each gave a PASS that needed that row.
