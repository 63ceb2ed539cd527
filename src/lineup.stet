// Builds the rovers that a file of designs puts in the race, and lists the variants that it can't.
import unicode
import ./design { Design, Part, are_apart }
import ./design_file { Draft }
import ./drawing { Drawing }
import ./reading { Mistake }
import ./tires { Thickness }
import ./variants { Arm, OutOfReach }

const max_variants = 500  // in a file, skipped or not

// Both lists are in the file's order, with a design's variants in its place.
pub data Lineup { rovers: List<Design> = [], skipped: List<Skipped> = [] }

pub data Skipped { name: Text, reason: Text }

pub fn Lineup.design_names(self) -> List<Text> {
  Set.of(@rovers.map(rover => rover.drawn_as)).keys()
}

// Returns each design's first rover in a ranking of them all, in the file's order.
pub fn Lineup.leaders(self, ranking: [Design]) -> List<Design> {
  claim every leader in result {
    any i, rover in ranking {
      identical(leader, rover) and every above in ranking[..i] { above.drawn_as != rover.drawn_as }
    }
  }

  @design_names().map(name => {
    ranking.first_where(rover => rover.drawn_as == name) else panic("every rover is ranked")
  })
}

// Reads a file of designs, and gives every rover tires of this thickness.
pub fn read(text: Str, thickness: Thickness = 0.0) -> Lineup {
  claim if succeeds {
    every rover in result.rovers { are_apart(rover.wheels) }
  }

  line_up(design_file.parse(text), thickness)
}

fn line_up(drafts: [Draft], thickness: Thickness) -> Lineup {
  claim if succeeds { design.all_apart(result.rovers) }

  // Whatever its tires, each rover has the arms that were drawn, or that its name gives.
  claim if succeeds {
    every rover in result.rovers {
      any draft in drafts { is_built_from(rover, draft.drawing.design) }
    }
  }

  var all = Lineup {}, names = Set<Text>(), room = max_variants
  for draft in drafts {
    // This waits for the design's turn, so that an earlier one's mistake is the one that's given.
    draft.check_finished()
    own = if draft.drawing.ranges.is_empty() {
      Lineup { rovers: [build_plain(draft.drawing, thickness)] }
    } else {
      build_variants(draft.drawing, thickness, edit room)
    }

    for rover in own.rovers {
      key = unicode.name_key(rover.name)
      if names.has(key) {
        fail draft.drawing.heading.mistake("there's already a design called '{rover.name}'")
      }

      names.add(key)
    }

    all.rovers.extend(own.rovers)
    all.skipped.extend(own.skipped)
  }

  all
}

// Returns the rover of a drawing that varies no arm. Only its tires can spoil it.
fn build_plain(drawn: Drawing, thickness: Thickness) -> Design {
  claim if succeeds {
    result.name == drawn.design.name and variants.has_lengths(result, drawn.design, [])
  }

  checked(tires.fitted(drawn.design, thickness), drawn, []) catch mistake {
    fail Mistake { ..mistake, message: "{mistake.message} {tires.caption(thickness)}" }
  }
}

// `room` is how many more variants the file may have.
fn build_variants(drawn: Drawing, thickness: Thickness, edit room: Int) -> Lineup {
  claim if succeeds { design.all_apart(result.rovers) }
  claim if succeeds {
    every rover in result.rovers { is_built_from(rover, drawn.design) }
  }

  fitted = tires.fitted(drawn.design, thickness)
  var found = Lineup {}
  for arms in arms_to_try(drawn, edit room) {
    rover = checked(variants.resized(fitted, arms), drawn, arms) catch e {
      reason = match e {
        OutOfReach(arm) => "'{drawn.design.name_of(arm.part)}' is out of reach"
        Mistake(mistake) => mistake.message
      }

      found.skipped.push(Skipped { name: variants.name(drawn.design, arms), reason })
      continue
    }

    found.rovers.push(rover)
  }

  if found.rovers.is_empty() {
    first = found.skipped[0]
    fail drawn.heading.mistake(
      "every variant is skipped, starting with {first.name}: {first.reason}"
    )
  }

  found
}

// Returns the varied arms of each variant, and takes their number off `room`. They're counted
// before they're listed, since a range can be far too long to list.
fn arms_to_try(drawn: Drawing, edit room: Int) -> List<List<Arm>> {
  var choices = List<List<Arm>>(), count = 1
  for range in drawn.ranges {
    if range.count() > room / count {
      fail range.line.mistake("this takes the file beyond {max_variants} variants")
    }

    count *= range.count()
    choices.push(range.arms(drawn.design))
  }

  room -= count
  variants.combinations(choices)
}

// Names a rover that has been given its tires and these arms, if it meets every rule that one drawn
// by hand would.
fn checked(take rover: Design, drawn: Drawing, arms: [Arm]) -> Design {
  claim if succeeds { are_apart(result.wheels) }
  claim if succeeds {
    result.name == variants.name(drawn.design, arms)
      and variants.has_lengths(result, drawn.design, arms)
  }

  rover.name = variants.name(drawn.design, arms)
  drawn.check(rover)
  if not variants.measures_up(rover, drawn.design, arms) { panic("an arm has the wrong length") }

  rover
}

spec fn is_built_from(rover: Design, drawn: Design) -> Bool {
  any arms: List<Arm> {
    (every arm in arms { is_part_of(arm.part, drawn) })
      and rover.name == variants.name(drawn, arms)
      and variants.has_lengths(rover, drawn, arms)
  }
}

spec fn is_part_of(part: Part, drawn: Design) -> Bool {
  match part {
    :wheel(i) => 0 <= i < drawn.wheels.size
    :beam(i) => 0 <= i < drawn.beams.size
  }
}
