# Notes

## Rules that must always hold
1. A singer's range is compared with the pitch that sounds, not the one that's written.
2. A singer counts toward a note only if she's available and comfortable on it, and is in its
   section or helps it.
3. No singer counts toward two notes at the same moment, or is suggested for both, whatever their
   sections, and however many rosters list her.
4. If any division of my singers, helpers and guests included, covers all the required notes, the
   piece passes, and otherwise it fails.
5. An optional note never fails a piece. At no moment does it have a singer whom the required notes
   of any section could use to come nearer the minimum, in the counts or in the suggestions.
6. Every required note that lacks the minimum is listed, under its measure.
7. Help never lowers a required note's count.
8. A piece that passes with my own singers never gets a FAIL because I've added guests.
9. Nobody is counted twice in the sections' totals, or is both singing and called unavailable.
10. No required note is left open while a singer of its section could take it and is free
    throughout.

## Other rules
- Singers may trade places during a held note, even across sections, so a note is covered if it has
  enough voices at every moment that it sounds. A required note gets a caution wherever no way was
  found to keep the same singers on it. An optional note gets none, though `--assign` shows it as
  left open.
- A caution never fails a piece, and may now and then be needless. `--assign` searches further, so
  it could clear one.
- A singer may help even while her own section sings, and someone else may fill in for her there.
- Required notes are counted first with no help. Help then raises the short ones, and lowers none,
  not even a short note to cover another. Optional notes are counted last, with helpers from the
  start. The next rule holds in each of these three steps.
- When notes compete for singers, the one that starts first is covered, and then the one that's
  written first. A note that can't have the minimum gets only the singers who are left over, so it
  never spoils one that can. Leftover singers go to such notes in the same order.
- A note's count is the voices that it has for its whole length.
- At each moment, the required notes then sounding can have some greatest number of voices between
  them, counting up to the minimum on each, whether they're short or not. Optional notes may have
  only singers whose loss doesn't lower that number.
- In a short note's row, "in range", "shared with" and "unavailable" take helpers into account.
- After "shared with", a row names the overlapping notes of its own kind, required or optional, that
  have a voice and that one of its singers could sing. An optional note's row also names every such
  required note, even one whose count is 0.
- Tied notes are one note, which is listed under the measure where it starts. Both ends of a tie are
  optional, or neither is.
- Two parts of a section in unison are two notes, and each needs its own singers. One divisi can't
  have the same pitch twice.
- Singers' and sections' names ignore case, extra spaces and invisible characters, and take ‘, ’ and
  ʼ (U+2018, U+2019 and U+02BC) for a plain apostrophe. Parts' names and pitches don't. Names are
  printed as they were typed.
- Music after `//` is refused only on a line of music, and not on one that declares a part. Every
  `//` on the line counts, and so does `///`.
- A part's name can't begin with the word `title`.
- A section that has notes but no singers isn't an input error, and has only its helpers. The report
  points out any section that has notes but no singers, or singers but no notes.
- A section's line in the heading counts the available singers of other sections who name it,
  whatever their ranges. A name under `helps` that has neither notes nor singers is pointed out
  once, even if only an unavailable singer gives it.
- The table of notes that need help lists each required note whose count help raised, even one
  that's still short. A pass gives its number of rows, with commas from 1,000 on.
- Under `helps`, a repeat or the singer's own section changes nothing. An empty name beside a `+` is
  refused, and a name of only spaces and invisible characters is empty.
- A roster's cells may be separated by commas, semicolons, tabs or bars. Each of the five columns
  appears once, and `helps` at most once. Each row that isn't blank has as many cells as the header.
- A ditto mark is refused in the header too, and whatever kind of space follows it. It's reported
  before any other fault in the roster.
- A row that begins with `//` or `#` is refused even if that cell is quoted, or has invisible
  characters before the mark. That's reported before the row's other faults, except a ditto mark.
- Availability is for the whole piece: yes, y or true, or else no, n or false. A blank is refused.
- Lines end with LF or CR LF in both files. Any other line break in the middle of a score's line is
  refused, and so is a bare CR in the roster, unless it's in a quoted cell.
- A score with no notes, or a roster with no singers, is refused.
- A name that's available in two rosters is refused under the later file's name, after that file's
  own faults and before the next file's. That goes for a file that's given twice, too.
- Control characters in a guest roster's name are replaced in the heading, as they are in a title.
- Suggestions name no more singers than a note's count, and it's open if they name fewer. In a
  passage of overlapping notes, they go to covered required notes, then short ones, then optional
  ones. If one of those groups can't be filled with singers who stay on their notes, the later ones
  are held up. So are the optional notes, if no way is found to keep back the singers whom the
  required notes could use.
- A passage is one section's. A note is also held up if it overlaps an open note of an earlier group
  in another section, and some singer could sing either.
- A note that's held up gets no helper, and nobody is moved for it. Like any open note, it still gets
  the singers of its own section who are free for its whole length. But an optional note gets nobody
  whom the required notes can't spare, or who could sing an open required note that overlaps it.
- Suggestions never name a helper while a singer of the note's own section could take it and is free
  for its whole length. They name none where the overlapping notes, optional ones included, are all
  filled to the minimum when every `helps` cell is blank. Notes of two sections count as overlapping
  only if some singer could sing either. A helper may be named to avoid a trade, even on a note
  whose count needs no help.
- A singer who's kept back for a required note can't take an optional one, so a helper may be named
  for it.
