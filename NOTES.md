# Notes

## Rules that must always hold
1. A singer's range is compared with the pitch that sounds, not the one that's written.
2. A singer counts toward a note only if she's available and comfortable on it, and is in its
   section or helps it.
3. No singer counts toward two notes at the same moment, or is suggested for both, whatever their
   sections, and however many rosters list her.
4. If any division of my singers, helpers and guests included, covers all the required notes, the
   piece passes, and otherwise it fails.
5. An optional note never fails a piece. At no moment does it have a singer whom the required notes
   of any section could use to come nearer the minimum, in the counts or in the suggestions. That
   is, the optional notes never lower the greatest number of voices that the required notes could
   have between them, counting up to the minimum on each, whether they're short or not.
6. Every required note that lacks the minimum is listed, under its measure.
7. Help never lowers a required note's count.
8. A piece that passes with my own singers never gets a FAIL because I've added guests.
9. Nobody is counted twice in the sections' totals, or is both singing and called unavailable.
10. No required note is left open while a singer of its section could take it and is free
    throughout.

## Other rules
These are the ones that neither SPEC.md nor README.md gives.

### Both files
- Lines end with LF or CR LF. Any other line break in the middle of a score's line is refused, and
  so is a bare CR in a roster, unless it's in a quoted cell.
- A score with no notes, or a roster with no singers, is refused.
- Singers' and sections' names ignore case, extra spaces and invisible characters, and take ‘, ’ and
  ʼ (U+2018, U+2019 and U+02BC) for a plain apostrophe. Parts' names and pitches don't. Names are
  printed as they were typed.

### The score
- Tied notes are one note, which is listed under the measure where it starts. Both ends of a tie are
  optional, or neither is.
- One divisi can't have the same pitch twice.
- Music after `//` is refused only on a line of music, and not on one that declares a part. Every
  `//` on the line counts, and so does `///`.
- A part's name can't begin with the word `title`.

### Rosters
- Cells may be separated by commas, semicolons, tabs or bars. Each of the five columns appears once,
  and `helps` at most once. Each row that isn't blank has as many cells as the header.
- Availability is for the whole piece: yes, y or true, or else no, n or false. A blank is refused.
- Under `helps`, a repeat or the singer's own section changes nothing. An empty name beside a `+` is
  refused, and a name of only spaces and invisible characters is empty.
- A ditto mark is refused in the header too, and whatever kind of space follows it. It's reported
  before any other fault in the roster.
- A row that begins with `//` or `#` is refused even if that cell is quoted, or has invisible
  characters before the mark. That's reported before the row's other faults.
- A name that's available in two rosters is refused under the later file's name, after that file's
  own faults and before the next file's. That goes for a file that's given twice, too. If the file
  repeats several names, the message has the one whose top note is lowest there, and then the first.

### Counting
- A note's count is the voices that it has for its whole length.
- In each step of the counting, when notes compete for singers, the one that starts first is
  covered, and then the one that's written first. A note that can't have the minimum gets only the
  singers who are left over, so it never spoils one that can. Those go to such notes in the same
  order.

### The report
- The heading points out any section that has notes but no singers, or singers but no notes. Neither
  is an input error, and the first has only its helpers. A name under `helps` that has no notes or
  singers is pointed out once, even if only an unavailable singer gives it.
- Those who "can help" a section are the available singers of other sections who name it, whatever
  their ranges.
- Control characters in a title or a guest roster's name are replaced in the heading.
- In a short note's row, "in range", "shared with" and "unavailable" take helpers into account.
  "Shared with" names the overlapping notes of its own kind, required or optional, that have a voice
  and that one of its singers could sing. An optional note's row also names every such required
  note, even one whose count is 0.
- A pass gives the number of notes that need help with commas from 1,000 on.

### Cautions and suggestions
- An optional note gets no caution, though `--assign` shows it as left open. `--assign` searches
  further than the plain report does, so it could clear a caution.
- Suggestions name no more singers than a note's count, and it's open if they name fewer. They go to
  covered required notes, then short ones, then optional ones.
- An open note holds up the notes of later groups in its passage, which is a run of one section's
  overlapping notes, and those of other sections that overlap it. A passage's optional notes are
  also held up if no way is found to keep back the singers whom the required notes could use. A note
  that's held up gets no helper, and nobody is moved for it. Like any open note, it still gets the
  singers of its own section who are free for its whole length. But an optional note gets nobody
  whom the required notes can't spare, or who could sing an open required note that overlaps it.
- Notes of two sections count as overlapping only if some singer could sing either. That goes for
  holding notes up, and for README.md's rule on overlapping notes that are filled without help.
- A helper may be named to avoid a trade, even on a note whose count needs no help. She may also be
  named for an optional note whose own singers are kept back for a required one.
