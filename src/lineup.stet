// The rovers that a file of designs puts in the race, and the variants that it can't.
import ./design { Design }

// Both lists are in the file's order, with a design's variants in its place.
pub data Lineup { rovers: List<Design> = [], skipped: List<Skipped> = [] }

pub data Skipped { name: Text, reason: Text }
