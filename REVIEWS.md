# Reviews

## 2027-01-06, after guests were added (a35c6d8)

Two bugs, in the suggestions and the cautions. I found no wrong verdict or count, and no crash.

### What I tried
- 157,000 small random pieces, with clefs, ties, optional notes, helpers and up to three rosters,
  against a checker of my own, written from NOTES.md. Every count and verdict matched. No suggestion
  put a singer on two notes, or on an optional note when the required ones could use her.
- 235,000 tight pieces built from a known answer (bug 1), and repeats of one measure (bug 2).
- Odd names, quotes, separators, lengths, pitches, comments and options. Rosters that are empty, cut
  short, piped in, given twice or reached through a link.
- Eight parts, for 300 measures with up to 800 singers, and for 2,000 measures with 200.

### Bug 1: `--assign` names a helper in a passage that it can fill without help
```text
part S1: Soprano, treble
part S2: Soprano, treble
part S3: Soprano, treble
measure 1
S1: [F#4 E4?]:4
S2: Ab4 F4:2 E4
S3: F#4?:2 F#4:2
```
```csv
name,section,lowest,highest,available,helps
Ann,Soprano,Eb4,F#4,yes,
Bea,Soprano,E4,Ab4,yes,
Cat,Soprano,D4,F#4,yes,
Dee,Soprano,F4,Bb4,yes,
Fay,Alto,F3,D5,yes,Soprano
```
Run it with `--assign`.

**Right answer:** only sopranos. Dee can hold S1's F#4 and Cat its E4, while Bea sings S2 and Ann
sings S3. The program suggests just that if Fay's `helps` is blank. README.md says that it never
names a helper "in a passage that it can fill without help", and NOTES.md agrees.

**It printed:** `beat 1  S3  F#4  Fay (Alto)`.

About 2% of the tight pieces got a needless helper. 697 of those 5,455 were drawn with no optional
notes, so it happens to required notes too.

### Bug 2: a needless caution in nearly every measure
```sh
{
  printf 'part S1: Soprano, treble\npart S2: Soprano, treble\n'
  for n in $(seq 60); do
    tie='~'; [ $n = 60 ] && tie=
    printf 'measure %s\nS1: A4:1/2 Eb4 F5 D4 A4:1/2%s\nS2: Eb4:2 E5 Eb4\n' $n "$tie"
  done
} > score
```
```csv
name,section,lowest,highest,available
Ann,Soprano,Eb4,F5,yes
Bea,Soprano,E4,Ab5,yes
Cat,Soprano,C#4,E5,yes
Dee,Soprano,D4,E5,yes
Eve,Soprano,C#4,G5,yes
Flo,Soprano,D4,F5,yes
Gia,Soprano,D4,Eb5,yes
```
Run it with `--min-voices 3`.

**Right answer:** a PASS with no caution, or very few. Nobody has to trade: Ann, Cat and Dee sing
S2, and Eve, Flo and Gia sing S1, with Bea in place of Gia on each F5. NOTES.md allows a needless
caution only "now and then".

**It printed:** a PASS with 57 cautions in 60 measures, beginning with
`Measure 1   beat 3+1/2  S1  D4  found 2 of 3 without a trade`. Three measures of the same music get
none. This many is rare, but a director could turn the piece down for it.

### For the owner to decide
I tried each of these. They're within the rules as written, but could hurt.

- **One person can count twice if two rosters spell her differently,** which can give a wrong PASS.
  `Ann Lee` and `"Lee, Ann"` are two singers. So are `O'Neil` and `O´Neil`, `Işık` and `IŞIK`, and a
  name with a plain hyphen and with a no-break one.
- **Two different Anns in two choirs stop the run** (the open question in NOTES.md), so you have to
  edit a roster. If only one is available, the report can suggest Ann for a note and also say
  `unavailable: Ann` of it.
- **Music after `//` goes unchecked if anything else is in it.** With nobody who can sing C7,
  `S: C5 // C7 |` and `S: C5 // C7 (solo)` both pass. A `// clef=treble8va` is dropped too.
- **A stray quote can still swallow singers.** If one row's ignored last cell is `"solo`, and a later
  row's is `5'6"` or a ditto mark, the rows after the first, through that one, are lost with no
  message. That gave a FAIL for a piece that they could sing. Only the heading's counts show it.
- **A column called `help` is ignored with no message,** so nobody in that roster helps.
- **A piece passes even if nobody can hold a note to its end.** For `S: [A4~ C4] [A4 A5]`, with
  singers of C4 to C5 and G4 to A5, there's a PASS and a caution. If the A4 is optional, only
  `--assign` shows the trouble.
- **A caution may not name the held note.** For `S: [C#4 Eb4~] [E4 Eb4]`, with singers of C4 to Eb4
  and D4 to F#4, it names the C#4, though the trade is on the Eb4.
- **Very long, tight pieces are slow.** 2,000 measures for 200 singers at `--min-voices 24` take
  about 2 s, but 20 to 35 s if the parts overlap, or a note is held, from start to end.
