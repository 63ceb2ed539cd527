// The rovers that a file of designs puts in the race, and the variants that it can't.
import ./design { Design }

// Both lists are in the file's order, with a design's variants in its place.
pub data Lineup { rovers: List<Design> = [], skipped: List<Skipped> = [] }

pub data Skipped { name: Text, reason: Text }

pub fn Lineup.design_names(self) -> List<Text> {
  Set.of(@rovers.map(rover => rover.drawn_as)).keys()
}

// Returns each design's first rover in a ranking of them all, in the file's order.
pub fn Lineup.leaders(self, ranking: [Design]) -> List<Design> {
  claim every leader in result {
    any i, rover in ranking {
      identical(leader, rover) and every above in ranking[..i] { above.drawn_as != rover.drawn_as }
    }
  }

  @design_names().map(name => {
    ranking.first_where(rover => rover.drawn_as == name) else panic("every rover is ranked")
  })
}
