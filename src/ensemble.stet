// Brings the singers of several rosters together.
import ./mistakes { mistake }
import ./roster { are_different_people }
import ./singers { Choir, Singer, name_key }

pub data Roster { file_name: Text, singers: List<Singer> }

pub type Ensemble {
  pub readonly singers: List<Singer>,
  available_in: Map<Text, Text>,  // the file that lists each available singer, by her name's key
}
  claim is_nobody_available_twice(@singers)
  claim every singer in @singers {
    if singer.is_available { @available_in.has(name_key(singer.name)) }
  }
  claim every key, _ in @available_in {
    any singer in @singers { singer.is_available and name_key(singer.name) == key }
  }

pub spec fn is_nobody_available_twice(singers: [Singer]) -> Bool {
  every later in 0..singers.size, earlier in 0..later {
    not is_repeat(singers[earlier], singers[later])
  }
}

spec fn is_repeat(one: Singer, other: Singer) -> Bool {
  one.is_available and other.is_available and name_key(one.name) == name_key(other.name)
}

pub fn Ensemble.new() -> Ensemble { Ensemble { singers: [], available_in: Map() } }

// Refuses someone who's available twice, since she would count toward two notes at once.
pub fn Ensemble.add(edit self, roster: Roster) {
  claim succeeds == is_nobody_available_twice(old @singers + roster.singers)
  claim if succeeds { @singers == old @singers + roster.singers }

  for singer in roster.singers {
    if singer.is_available {
      key = name_key(singer.name)
      if @available_in.get(key) is some(other_file) {
        fail mistake(
          "{singer.name} is listed twice, here and in {other_file}; "
            + "if these are two people, give them different names"
        )
      }

      @available_in[key] = roster.file_name
    }

    @singers.push(singer)
  }
}

pub fn Ensemble.choir(self) -> Choir {
  claim is_permutation(result.singers, @singers) and are_different_people(result.singers)

  Choir(@singers)
}
