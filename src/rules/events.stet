// How the music of a line is spelled. Each word stands for something, so none can be skipped.
part of events

pub spec fn spells_music(music: [u8], events: [Event]) -> Bool {
  tokens = tokens_of(music.word_list())
  tokens.open.is_empty() and spells_events(tokens.whole, events)
}

// A token is one word, or all the words from a [ to its ].
spec data Tokens { whole: List<List<u8>>, open: List<u8> }

spec fn tokens_of(words: [List<u8>]) -> Tokens {
  word = words.last() else return Tokens { whole: [], open: [] }
  before = tokens_of(words[..words.size - 1])
  token = before.open + word
  if token.starts_with("[") and not word.has(']') {
    Tokens { whole: before.whole, open: token + " " }
  } else {
    Tokens { whole: before.whole + [token], open: [] }
  }
}

spec fn spells_events(tokens: [List<u8>], events: [Event]) -> Bool {
  tokens.size == events.size and every at, token in tokens { spells_event(token, events[at]) }
}

spec fn spells_event(token: [u8], event: Event) -> Bool {
  match event {
    :clef_change(clef) => token == "clef=" + clef.name
    :chord(heads, ticks) => spells_chord(token, heads, ticks)
  }
}

spec fn spells_chord(token: [u8], heads: [Notehead], ticks: Int) -> Bool {
  are_all_tied = token.ends_with("~")
  (body, length) = token[..token.size - Int(are_all_tied)].cut(':')
  is_bracketed = body.size >= 2 and body.starts_with("[") and body.ends_with("]")
  inside = if is_bracketed { body[1..body.size - 1] } else { body }
  (if length is some(beats) { spells_length(beats, ticks) } else { ticks == ticks_per_beat })
    and if body == "r" {
      heads.is_empty()
    } else {
      spells_heads(inside.word_list(), heads, are_all_tied)
    }
}

spec fn spells_heads(words: [List<u8>], heads: [Notehead], are_all_tied: Bool) -> Bool {
  words.size == heads.size
    and every at, word in words { spells_head(word, heads[at], are_all_tied) }
}

spec fn spells_head(word: [u8], head: Notehead, are_all_tied: Bool) -> Bool {
  untied = head.written.spelling() + if head.is_optional { "?" } else { "" }
  (word == untied and head.is_tied == are_all_tied) or (word == untied + "~" and head.is_tied)
}

// A chord takes some time, and has no pitch twice.
pub spec fn is_singable(event: Event) -> Bool {
  if event is :chord(heads, ticks) { ticks > 0 and are_distinct(heads) } else { true }
}

pub spec fn are_distinct(heads: [Notehead]) -> Bool {
  every later in 0..heads.size, earlier in 0..later {
    heads[earlier].written.height() != heads[later].written.height()
  }
}
