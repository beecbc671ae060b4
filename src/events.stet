// Reads the music of one part in one measure, such as `C5 r:1/2 [E5 C5~ G5?]:1.5 clef=bass`.
part rules/events

import ./beats { parse_length, spells_length, ticks_per_beat }
import ./mistakes { mistake }
import ./pitch { Clef, WrittenPitch, parse_pitch }

pub data Notehead { written: WrittenPitch, is_optional: Bool, is_tied: Bool }

// A single note is a chord with one notehead, and a rest is a chord with none.
pub type Event = chord(heads: List<Notehead>, ticks: Size) | clef_change(Clef)

pub fn parse_events(music: Str) -> List<Event> {
  claim if succeeds {
    spells_music(music, result) and result.all(event => is_singable(event))
  }

  var events = List<Event>(), token = ""
  spec words = music.word_list()
  spec var done = 0
  for word in music.words() {
    invariant 0 <= done <= words.size and _rest.remaining() == words[done..]
    invariant tokens_of(words[..done]).open == token
    invariant spells_events(tokens_of(words[..done]).whole, events)

    spec done += 1
    token += word
    if token.starts_with("[") and not word.has(']') {
      token += " "
    } else {
      events.push(parse_event(token))
      token.clear()
    }
  }

  if not token.is_empty() { fail mistake("a [ isn't closed") }
  events
}

pub fn parse_clef(name: Str) -> Clef {
  claim if succeeds { name == result.name }

  Clef.from_name(name) else fail mistake(
    "\"{name}\" isn't a clef; use one of {Clef.all.map(clef => clef.name).join(", ")}"
  )
}

fn parse_event(token: Str) -> Event {
  claim if succeeds { spells_event(token, result) and is_singable(result) }

  if token.strip_prefix("clef=") is some(name) { return :clef_change(parse_clef(name)) }

  (untied, is_tied) = cut_mark(token, "~")
  (body, length) = untied.cut(':')
  ticks = if length is some(beats) { read_length(beats) } else { ticks_per_beat }
  if body == "r" {
    if is_tied { fail mistake("a rest can't be tied") }
    return :chord([], ticks)
  }

  inside = body.strip_prefix("[")?.strip_suffix("]") else body
  :chord(parse_noteheads(inside, is_tied), ticks)
}

fn read_length(beats: Str) -> Size {
  parse_length(beats) else fail mistake("\"{beats}\" isn't a length such as 2, 1.5 or 1/3")
}

fn parse_noteheads(text: Str, are_all_tied: Bool) -> List<Notehead> {
  claim if succeeds {
    spells_heads(text.word_list(), result, are_all_tied) and are_distinct(result)
  }

  var heads = List<Notehead>()
  spec words = text.word_list()
  for word in text.words() {
    invariant heads.size <= words.size and _rest.remaining() == words[heads.size..]

    (untied, is_tied) = cut_mark(word, "~")
    (name, is_optional) = cut_mark(untied, "?")
    written = parse_pitch(name) else fail mistake("\"{word}\" isn't a note such as C4, F#5 or Bb2")
    if heads.any(head => head.written.height() == written.height()) {
      fail mistake("a chord has the pitch {written} twice")
    }

    heads.push(Notehead { written, is_optional, is_tied: is_tied or are_all_tied })
  }

  if heads.is_empty() { fail mistake("a note is missing; write r for a rest") }
  heads
}

// Returns the text without `mark` at its end, and whether it was there.
fn cut_mark(text: Str, mark: Str) -> (Str, Bool) { (text.trim_suffix(mark), text.ends_with(mark)) }
