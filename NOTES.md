# Notes

## Open questions
- **May singers trade places during a held note?** The spec only forbids counting a singer twice at
  the same moment. So a note is covered if it has enough voices at every moment that it sounds, even
  if they aren't the same people throughout. A director would want to know of such a trade, so the
  report cautions her wherever it found no way to keep the same singers on each note. A caution
  doesn't fail the piece.
- **May a singer help another section?** The spec describes divisi as a section splitting, so no: an
  alto never counts toward a tenor note, even while the altos rest.

## Rules that must always hold
1. A singer's range is compared with the pitch that sounds, not the one that's written.
2. A singer counts toward a note only if she's available, in its section and comfortable on it.
3. No singer counts toward two notes at the same moment.
4. If any division of my singers covers all the required notes, the piece passes.
5. An optional note never fails a piece, and never takes a voice that a required note needs.
6. Every required note that lacks the minimum is listed, under its measure.
