// Words a piece's coverage for the director.
part rules/report

import printf
import unicode
import ./assignments
import ./beats { beats_text, ticks_per_beat }
import ./coverage { Coverage, Minimum, assess }
import ./division { able_singers, can_sing, could_sing_either }
import ./goal { Priority }
import ./roster { Roster }
import ./score { Note, Score }
import ./singers { Choir, Section, Singer }

// The choir includes the guests.
pub data Report { piece: Score, choir: Choir, guests: [Roster], coverage: Coverage }

pub fn Report.render(self, with_assignments: Bool) -> Text {
  claim has_table(result, "Required notes that lack voices", @piece, @coverage.short_required)
  claim has_table(result, "Optional notes that lack voices", @piece, @coverage.short_optional)
  claim has_table(result, "Required notes that need help", @piece, @coverage.helped)
  claim ends_with_verdict(result, @coverage.short_required.size, @coverage.helped.size)

  // The cautions are only about covered notes, which are much the quickest to assign.
  down_to: Priority = if with_assignments { :optional } else { :covered }
  assigned = assignments.suggest(@piece, @choir, @coverage, down_to)
  blocks = [
    @heading(),
    if with_assignments { @suggestions(assigned) } else { "" },
    @shortages("Required", @coverage.short_required),
    @shortages("Optional", @coverage.short_optional),
    @reliance_on_help(),
    @cautions(assigned),
    @verdict(),
  ]
  paragraphs(blocks)
}

// Puts a blank line between the blocks that aren't empty.
fn paragraphs(blocks: [Text]) -> Text {
  claim every block in blocks { result.contains(block) }
  claim if blocks.size > 1 and blocks[0] != "" and blocks[blocks.size - 1] != "" {
    result.ends_with("\n" + blocks[blocks.size - 1])
  }

  blocks.filter(block => not block.is_empty()).join("\n")
}

fn Report.heading(self) -> Text {
  var lines = List<Text>()
  if @piece.title is some(title) { lines.push(title) }
  lines.push("Each note needs {@coverage.minimum.with_noun("voice")}.")
  for roster in @guests {
    lines.push("Guests from {roster.file_name}: {turnout(roster.singers)}.")
  }

  // A section that's in only one of the files may be misspelled, so those are pointed out.
  var listed = Set<Text>()
  for note in @piece.notes {
    if listed.add(note.section.key) {
      lines.push(@attendance(note.section) + @helpers(note.section))
    }
  }

  for singer in @choir.singers {
    if listed.add(singer.section.key) {
      remark = ", but the score has no notes for this section"
      lines.push(@attendance(singer.section) + remark + @helpers(singer.section))
    }
  }

  for section in @choir.singers.flat_map(singer => singer.helps) {
    if listed.add(section.key) {
      lines.push("  {section.name}: named under helps, but has no notes or singers")
    }
  }

  lines.map(line => printf.replace_control_chars(line) + "\n").join("")
}

fn Report.attendance(self, section: Section) -> Text {
  members = @choir.singers.filter(singer => singer.section.key == section.key)
  if members.is_empty() {
    return "  {section.name}: the roster has nobody in this section"
  }

  "  {section.name}: {turnout(members)}"
}

fn turnout(singers: [Singer]) -> Text {
  "{singers.count(singer => singer.is_available)} of {singers.size} available"
}

fn Report.helpers(self, section: Section) -> Text {
  count = @choir.singers.count(singer => singer.is_available and singer.offers_help(section))
  if count == 0 { "" } else { "; {count} can help" }
}

// Lists some notes in a table, with `details` after each. It's empty if there are none.
fn Report.by_measure(self, title: Str, indexes: [Size], details: fn(Size) -> List<Text>) -> Text {
  claim if not indexes.is_empty() { is_table(result, title, @piece, indexes) }
  claim if indexes.is_empty() { result == "" }

  if indexes.is_empty() { return "" }
  var rows = List<List<Text>>(), measure: Size? = none
  for done, index in indexes {
    invariant lists(rows, @piece, indexes[..done])
    invariant if measure is some(number) { last_heading(rows) == "  Measure {number}" }

    note = @piece.notes[index]
    cells: List<Text> = [
      if measure == note.measure { "" } else { "  Measure {note.measure}" },
      "beat {beats_text(ticks_per_beat + note.offset)}",
      note.part_name,
      pitch_text(note),
    ]
    rows.push(cells + details(index))
    measure = note.measure
  }

  "{title}:\n{unicode.format_table(rows, [])}"
}

fn pitch_text(note: Note) -> Text {
  claim result.starts_with(note.sounding().spelling())

  sounding = note.sounding()
  if sounding == note.written { "{sounding}" } else { "{sounding} (written {note.written})" }
}

fn Report.shortages(self, kind: Str, indexes: [Size]) -> Text {
  claim indexes.is_empty() or is_table(result, kind + " notes that lack voices", @piece, indexes)

  @by_measure("{kind} notes that lack voices", indexes, index => @shortage(index))
}

fn Report.shortage(self, index: Size) -> List<Text> {
  note = @piece.notes[index]
  voices = @coverage.voices[index]
  in_range = able_singers(@choir, note)
  var reason = "{in_range.size} in range"
  if in_range.size > voices {
    reason += ", shared with {@rivals(index, in_range).join(", ")}"
  }

  absent = @choir.singers.filter(
    singer => not singer.is_available and can_sing(Singer { ..singer, is_available: true }, note)
  )
  if not absent.is_empty() { reason += "; unavailable: {names(absent)}" }

  ["{voices} of {@coverage.minimum}", reason]
}

// Names the other notes that have a call on these singers while a note sounds. A required note has
// one on an optional note's singers, whatever its own count is.
fn Report.rivals(self, index: Size, in_range: [Size]) -> List<Text> {
  note = @piece.notes[index]
  var found = List<Text>()
  for other in @piece.overlapping(note) {
    rival = @piece.notes[other]
    gives_way = if rival.is_optional == note.is_optional {
      @coverage.voices[other] == 0
    } else {
      rival.is_optional
    }

    if other != index and not gives_way and could_sing_either(@choir, in_range, rival) {
      found.push_unique("{rival.part_name} {rival.sounding()}")
    }
  }

  found
}

fn Report.reliance_on_help(self) -> Text {
  claim @coverage.helped.is_empty()
    or is_table(result, "Required notes that need help", @piece, @coverage.helped)

  @by_measure("Required notes that need help", @coverage.helped, index => [
    "{@coverage.alone[index]} alone, {@coverage.voices[index]} with help",
  ])
}

fn Report.suggestions(self, assigned: [List<Size>]) -> Text {
  @by_measure("Suggested singers", @piece.indexes(), index => {
    chosen = assigned[index].map(number => @choir.singers[number])
    section = @piece.notes[index].section
    labels = chosen.sorted_by(singer => singer.name[..]).map(singer => label(singer, section))
    var text = if chosen.is_empty() { "nobody" } else { labels.join(", ") }
    unplaced = @coverage.voices[index] - chosen.size
    if unplaced > 0 { text += " ({unplaced} left open)" }

    [text]
  })
}

fn label(singer: Singer, sings_with: Section) -> Text {
  if singer.is_in(sings_with) { singer.name } else { "{singer.name} ({singer.section.name})" }
}

fn Report.cautions(self, assigned: [List<Size>]) -> Text {
  minimum = @coverage.minimum
  doubtful = @piece.indexes().filter(
    index => not @piece.notes[index].is_optional
      and assigned[index].size < minimum <= @coverage.voices[index]
  )
  title = "Covered, but singers may have to trade places during a held note"
  @by_measure(title, doubtful, index => [
    "found {assigned[index].size} of {minimum} without a trade",
  ])
}

fn names(singers: [Singer]) -> Text { singers.map(singer => singer.name).sorted().join(", ") }

fn Report.verdict(self) -> Text {
  claim is_verdict(result, @coverage.short_required.size, @coverage.helped.size)

  if @coverage.passes() {
    helped = @coverage.helped.size
    if helped == 0 { return "PASS: every required note has enough voices.\n" }
    return "PASS: every required note has enough voices, {helped.with_commas()} of them with help.\n"
  }

  short = @coverage.short_required
  measures = Set.of(short.map(index => @piece.notes[index].measure))
  "FAIL: too few voices for {short.size.with_noun("required note")} in {measures.size.with_noun("measure")}.\n"
}
