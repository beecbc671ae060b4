// Suggests who sings each note, such that everyone stays on a note until it ends.
//
// Where notes overlap unevenly that's a hard scheduling problem, and this search can miss an
// answer. So it never decides whether a piece passes.
import ./coverage { Coverage, Minimum }
import ./division { able_singers, can_sing, divide }
import ./goal { Goal, Priority }
import ./help_search
import ./idle
import ./score { Score }
import ./section_search
import ./singers { Choir }

// Returns the indexes of each note's singers, who are at most as many as its voices. Notes of a
// lower priority than `down_to` get nobody.
pub fn suggest(
  piece: Score,
  choir: Choir,
  counts: Coverage,
  down_to: Priority = :optional,
) -> List<List<Size>> {
  require counts.voices.size == piece.notes.size

  // No required note is left open while a singer of its section is free to take it.
  claim every index, note in piece.notes {
    if not note.is_optional and (down_to != :covered or counts.voices[index] >= counts.minimum) {
      idle.wastes_nobody(result, index, piece, choir, counts.voices)
    }
  }

  goal = Goal { piece, choir, voices: counts.voices, minimum: counts.minimum }
  var assigned = piece.notes.map(_ => List<Size>()), linked = List<List<Size>>()
  unhelped = choir.without_help()
  for passage in passages(piece) {
    // A section that gives or gets help starts from the notes that it covers alone.
    is_linked = choir.has_helpers and choir.is_linked(piece.notes[passage[0]].section)
    own = Goal {
      ..goal,
      choir: unhelped,
      voices: if is_linked { counts.alone } else { counts.voices },
    }

    last: Priority = if is_linked { :covered } else { down_to }
    section_search.assign(edit assigned, [passage], own, last)
    if is_linked { linked.push(passage) }
  }

  if not linked.is_empty() {
    // At this point the covered notes get just what they would if nobody helped.
    covered_alone = piece.indexes().filter(index => counts.alone[index] == counts.minimum)
    idle.fill_gaps(edit assigned, covered_alone, goal)
    found_alone = assigned.map(singers => singers.size)
    help_search.complete(edit assigned, linked, goal, counts.alone, down_to)
    if down_to == :optional {
      undo_needless_help(edit assigned, found_alone, piece, choir, counts)
    }
  }

  idle.fill_gaps(edit assigned, goal.by_priority(piece.indexes(), down_to), goal)
  assigned
}

// Splits each section's notes wherever none is being held, since its singers can regroup there.
fn passages(piece: Score) -> List<List<Size>> {
  var found = List<List<Size>>()
  for _, indexes in piece.indexes().group_by(index => piece.notes[index].section.key) {
    var held_until = 0
    for index in indexes {
      if piece.notes[index].start >= held_until { found.push([]) }
      found[found.size - 1].push(index)
      held_until = max(held_until, piece.notes[index].end)
    }
  }

  found
}

// The search in ./help_search only moves a few singers, so it may borrow one for the sake of an
// optional note where the section could have regrouped. Wherever it has named a helper, this takes
// the suggestions that there'd be if nobody helped, so long as those fill every note.
fn undo_needless_help(
  edit assigned: List<List<Size>>,
  found_alone: [Int],
  piece: Score,
  choir: Choir,
  counts: Coverage,
) {
  unhelped = choir.without_help()
  var seen = Set<Size>()
  for first, note in piece.notes {
    if seen.has(first) { continue }
    if assigned[first].all(singer => choir.singers[singer].is_in(note.section)) { continue }
    indexes = entangled_with(first, piece, choir)
    seen.extend(indexes)

    // A search that fails is slow, so there's none if a note is known to fall short.
    required = indexes.filter(index => not piece.notes[index].is_optional)
    if required.any(index => found_alone[index] < counts.minimum) { continue }
    stretch = Score(none, indexes.map(index => piece.notes[index]))
    own = fill_completely(stretch, unhelped, counts.minimum) else continue
    for position, index in indexes { assigned[index] = own[position] }
  }
}

// Returns the suggestions for a choir in which nobody helps, if they give every note the minimum.
fn fill_completely(piece: Score, unhelped: Choir, minimum: Minimum) -> List<List<Size>>? {
  if minimum > unhelped.singers.size { return none }
  voices = piece.notes.map(_ => Size(minimum))
  for note in piece.notes {
    if divide(unhelped, piece.notes, piece.chord_at(note.start), voices) is none { return none }
  }

  alone = piece.notes.map(note => Size(if note.is_optional { 0 } else { minimum }))
  counts = Coverage { minimum, voices, alone, short_required: [], short_optional: [], helped: [] }
  assigned = suggest(piece, unhelped, counts)
  if assigned.all(singers => singers.size == minimum) { assigned } else { none }
}

// Returns a note, those that overlap it and share its section or a singer, theirs, and so on, in
// order. Who sings these makes no difference to any other note.
fn entangled_with(first: Size, piece: Score, choir: Choir) -> List<Size> {
  var found = Set.of([first]), unvisited: List<Size> = [first]
  while unvisited.pop() is some(index) {
    note = piece.notes[index]
    able = able_singers(choir, note)
    for other in piece.overlapping(note) {
      if found.has(other) { continue }
      rival = piece.notes[other]
      if rival.section.key == note.section.key
          or able.any(singer => can_sing(choir.singers[singer], rival)) {
        found.add(other)
        unvisited.push(other)
      }
    }
  }

  found.keys().sorted()
}
