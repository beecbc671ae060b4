// Brings the singers of several rosters together.
import ./mistakes { mistake }
import ./singers { Choir, Singer, name_key }

pub data Roster { file_name: Text, singers: List<Singer> }

pub type Ensemble {
  pub readonly singers: List<Singer>,
  available_in: Map<Text, Text>,  // the file that lists each available singer, by her name's key
}

pub fn Ensemble.new() -> Ensemble { Ensemble { singers: [], available_in: Map() } }

// Refuses someone who's available twice, since she would count toward two notes at once.
pub fn Ensemble.add(edit self, roster: Roster) {
  for singer in roster.singers {
    if singer.is_available {
      key = name_key(singer.name)
      if @available_in.get(key) is some(other_file) {
        fail mistake(
          "{singer.name} is listed twice, here and in {other_file}; "
            + "if these are two people, give them different names"
        )
      }

      @available_in[key] = roster.file_name
    }

    @singers.push(singer)
  }
}

pub fn Ensemble.choir(self) -> Choir { Choir(@singers) }
