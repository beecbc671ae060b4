// The people of a choir.
import unicode
import ./pitch { Pitch }

// Two sections are the same if their keys are, so "Alto" in a score matches "alto" in a roster.
pub type Section { pub readonly name: Text, pub readonly key: Text }

pub fn Section.new(name: Str) -> Section { Section { name, key: name_key(name) } }

// Ignores case, extra spaces, the no-break spaces and invisible marks of pasted text, and which
// apostrophe a keyboard types.
pub fn name_key(name: Str) -> Text {
  visible = unicode.split_where(name, unicode.is_default_ignorable).join("")
  plain = unicode.split_where(unicode.name_key(visible), is_other_apostrophe).join("'")
  unicode.words(plain).join(" ")
}

fn is_other_apostrophe(char: Char) -> Bool { char is '\u{2018}' | '\u{2019}' | '\u{2bc}' }

pub data Singer {
  name: Text,
  section: Section,
  lowest: Pitch,
  highest: Pitch,
  is_available: Bool,
  helps: List<Section> = [],  // the other sections that she'll sing with
}

pub fn Singer.is_in(self, section: Section) -> Bool { @section.key == section.key }

pub fn Singer.offers_help(self, section: Section) -> Bool {
  @helps.any(each => each.key == section.key)
}

pub fn Singer.is_helper(self) -> Bool { @is_available and not @helps.is_empty() }

pub fn Singer.reaches(self, pitch: Pitch) -> Bool {
  @lowest.height() <= pitch.height() <= @highest.height()
}

// A singer's index and the heights of her range.
data Voice { singer: Size, lowest: Int, highest: Int }

pub fn sings_with(singer: Singer, key: Str) -> Bool {
  singer.is_available and (singer.section.key == key or singer.helps.any(each => each.key == key))
}

// Returns the available singers who are in a section or help it.
fn voices_for(singers: [Singer], key: Str) -> List<Voice> {
  claim every voice in result {
    voice.singer < singers.size
      and sings_with(singers[voice.singer], key)
      and voice.lowest == singers[voice.singer].lowest.height()
      and voice.highest == singers[voice.singer].highest.height()
  }

  claim every index, singer in singers {
    if sings_with(singer, key) {
      any voice in result { voice.singer == index }
    }
  }

  var voices = List<Voice>()
  for index, singer in singers {
    if sings_with(singer, key) {
      voices.push(Voice {
        singer: index,
        lowest: singer.lowest.height(),
        highest: singer.highest.height(),
      })
    }
  }

  voices
}

pub type Choir {
  pub readonly singers: List<Singer>,
  pub readonly has_helpers: Bool,
  by_section: Map<Text, List<Voice>>,  // saves most of the time that counting with helpers takes
}
  claim @has_helpers == @singers.any(singer => singer.is_helper())
  claim every key, voices in @by_section { voices == voices_for(@singers, key) }

  // The search for a division places those with the lowest top notes first.
  claim every later in 0..@singers.size, earlier in 0..later {
    @singers[earlier].highest.height() <= @singers[later].highest.height()
  }

pub fn Choir.new(singers: [Singer]) -> Choir {
  claim is_permutation(result.singers, singers)

  sorted = singers.sorted_by(singer => singer.highest.height())
  has_helpers = sorted.any(singer => singer.is_helper())
  var by_section = Map<Text, List<Voice>>()
  for section in sorted.flat_map(singer => singer.helps + [singer.section]) {
    if has_helpers and not by_section.has(section.key) {
      by_section[section.key] = voices_for(sorted, section.key)
    }
  }

  Choir { singers: sorted, has_helpers, by_section }
}

// Whether these are the same singers in the same order, and nobody who's available helps.
pub spec fn Choir.is_unhelped(self, whole: Choir) -> Bool {
  @singers.size == whole.singers.size and every index, singer in @singers {
    not singer.is_helper()
      and identical(singer, Singer { ..whole.singers[index], helps: singer.helps })
  }
}

pub fn Choir.without_help(self) -> Choir {
  claim result.is_unhelped(self) and not result.has_helpers
  claim @has_helpers or identical(result, self)

  if not @has_helpers { return self }
  singers = @singers.map(singer => Singer { ..singer, helps: [] })
  Choir { singers, has_helpers: false, by_section: Map() }
}

// Returns the indexes of the available singers who can take a section's note of this height.
pub fn Choir.able_at(self, section: Section, height: Int) -> List<Size> {
  claim every index in result { index < @singers.size }
  claim every index, singer in @singers {
    result.has(index)
      == (sings_with(singer, section.key)
        and singer.lowest.height() <= height <= singer.highest.height())
  }

  voices =
    @by_section.get(section.key) else return within(voices_for(@singers, section.key), height)
  within(voices, height)
}

fn within(voices: [Voice], height: Int) -> List<Size> {
  claim every index in result {
    any voice in voices {
      voice.singer == index and voice.lowest <= height <= voice.highest
    }
  }

  claim every voice in voices {
    if voice.lowest <= height <= voice.highest { result.has(voice.singer) }
  }

  var found = List<Size>()
  found.reserve(voices.size)
  for voice in voices {
    if voice.lowest <= height <= voice.highest { found.push(voice.singer) }
  }

  found
}

// Whether a section gives help or gets it.
pub fn Choir.is_linked(self, section: Section) -> Bool {
  @singers.any(
    singer => singer.is_helper() and (singer.is_in(section) or singer.offers_help(section))
  )
}
