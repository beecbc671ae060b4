// Draws tight pieces around a known answer, in which nobody has to trade places.
// Some tests name seeds for the pieces that they draw, so the order of the draws has to stay.
import random { Rng }
import ./coverage { Minimum }
import ./samples { choir_of, score_of }
import ./score { Score }
import ./singers { Choir }

const pitches: List<Text> = ["C4", "D4", "E4", "F4", "G4"]

data Range { lowest: Int, highest: Int }

pub type Planted { pub piece: Score, pub minimum: Minimum, ranges: List<Range> }

// Each soprano part repeats a phrase, a beat out of step with the next part. It has a team of just
// the minimum. Either some notes are optional, or there's one more singer, who may stand in for
// someone on any note of the first part.
pub fn draw_planted(edit rng: Rng, parts: Int, repeats: Int, with_optional: Bool) -> Planted {
  minimum = 1 + rng.below(3)
  var ranges = List.filled_by(parts * minimum + Int(not with_optional), _ => Range {
    lowest: [0, 0, 0, 1, 2][rng.below(5)],
    highest: [2, 3, 4, 4][rng.below(4)],
  })

  var lines = List<Text>()
  for number in 0..parts {
    var phrase = "", beats_left = 8
    while beats_left > 0 {
      var team = copy ranges[number * minimum..(number + 1) * minimum]
      if not with_optional and number == 0 and rng.below(2) == 0 {
        team[rng.below(minimum)] = ranges[ranges.size - 1]
      }

      edges = [team.map(each => each.lowest).max(), team.map(each => each.highest).min()]
      edge = edges[rng.below(2)] else panic("a team has singers")
      mark = if with_optional and rng.below(3) == 0 { "?" } else { "" }
      beats = min([2, 2, 4][rng.below(3)], beats_left)
      phrase += " {pitches[edge]}{mark}:{beats}"
      beats_left -= beats
    }

    music = phrase.repeat(repeats)
    lines.push("S{number + 1}:" + if number % 2 == 0 { " r{music}" } else { "{music} r" })
  }

  rng.shuffle(edit ranges)
  Planted { piece: score_of(lines.join("|")), minimum, ranges }
}

// The first `borrowed` singers are altos who help. `others` has more rows, as for `choir_of`.
pub fn Planted.choir(self, borrowed: Int, others: Str = "") -> Choir {
  var rows = List<Text>()
  for number, range in @ranges {
    (section, helps) = if number < borrowed { ("Alto", "Soprano") } else { ("Soprano", "") }
    rows.push("N{number},{section},{pitches[range.lowest]},{pitches[range.highest]},{helps}")
  }

  choir_of("{rows.join(" ")} {others}")
}
