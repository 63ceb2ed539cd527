# Notes

## Open questions
- **Which way on counts at an exact fit?** The rover ends as it would with the walls a hair further
  apart. With six wheels in step, about 1 race in 250 is unsolvable that way, by backing up too far,
  and yet finishes with its blocks 0.01 mm further apart or closer. Should it be given the finish?

## Rules that must always hold
1. No arm of a beam stretches or shrinks.
2. Every wheel touches the ground, within 0.01 mm, on steps too. None floats and none sinks.
3. A rover stops at its first scrape, joint limit or unsolvable pose, and the true cause is named.
   That holds between poses too, whatever the step.
4. But for README.md's limits, a rover isn't stopped while it has a way on. It isn't called finished
   until it's across.
5. Every design faces exactly the same list of ground points, whatever else is in the race.
6. A design that got further never ranks below one that didn't, and less tilt breaks a tie.
7. The picture shows the poses that were solved.
8. But for README.md's limits, an exact fit gets the same ending, cause and clearance at every `--step`.
9. No design or variant with overlapping wheels is ever raced. A tire is part of its wheel.
10. Every run that a row counts is the one that the same rover, drawn by hand, has alone on that
    ground. None is left out or counted twice.
11. A varied arm has the length in its name, and every other arm keeps its drawn length.
12. Trials give the same answer on any number of cores, and memory doesn't grow with `--trials`.
13. A run with tires is the one that the rover has when it's redrawn by hand, with those larger wheels
    and that much higher.
14. Tires change no arm's length.
15. A file means the same however its lines end, and its messages give the same line numbers.

## Other rules
- It's geometry alone, with no grip and no toppling. A rover that would topple shows only as a large
  tilt.
- An arm on a rock is a scrape, and the cause says which part it was.
- A wheel that climbs a wall can drag the others backward. The average wheel may roll for one average
  diameter without gaining ground. If it needs more, or no next pose is found, the rover is unsolvable.
- Distance ranks before tilt. It's the front axle's, so of two rovers whose rear wheels stick at one
  rock, the longer wins.
- Two wheels of one design overlap if, as drawn, their axles are closer than the sum of their radii by
  more than 0.0001 mm, whichever beams they hang from. The file is then refused at the later wheel's
  line, and the message names first the earliest wheel that it overlaps.
- Each rover starts level, with its nose 10 mm before the ground's first point. It finishes when its
  last axle passes the last point. Distance is never below 0 or above the course's length.
- Places go by distance in whole millimeters and tilt in tenths of a degree, as they're shown. Equal
  scores share a place, and stay in the file's order.
- A stop or a finish is located to within 0.001 mm of advance. If several causes come at once, the
  belly is named first, then an arm, then a joint. Arms go by their beams' order in the file, and
  joints by the order in which their beams are joined. If one part scrapes in two places at once, the
  place that's named is the first to be pressed in by 0.0001 mm, or else the rear one.
- A cause comes at once with the first if its part is by then touching the ground or at a limit, and
  would stop the rover within another 0.05 mm of advance.
- Touching the ground or a wall's face, or resting at a joint's limit, isn't a stop. To allow for
  rounding, that means within 0.0001 mm or 0.0001 degrees. A body that scrapes, or touches the
  ground below it, has 0 mm of clearance.
- When looking for a stop between two poses, an advance of under 0.02 mm is taken to be straight,
  unless a corner could take a wheel 0.0001 mm out of line.
- Ground is gained by the average wheel, so none is while one rolls back as fast as another rolls on.
- A rover that would have to back up too far is shown stopped where it had gained the most ground.
- Clearance is measured straight down. Only the ground can be hit: a rover's own parts pass each other.
- A nose or a tail that comes only as far as a wall's face isn't over the wall's top, and doesn't
  scrape, even if the wall has no width. For that, the body is taken to be shorter at each end, by
  0.0005 mm for each wheelbase that a corner is above the lowest axle, but from 0.00005 to 0.01 mm.
- Where two wheels meet walls at the same moment, the rover ends as it would if the walls were a hair
  further apart. That goes for blocks, stairs and fences as well as trenches, so of two wheels that
  meet rising walls together, the rear one climbs first. The hair is at most about 0.00004 mm.
  Where three or more meet walls at once, the gaps get nearly equal shares, growing toward the front.
- A beam is accepted even if its ends are almost one above the other.
- A wheel bridges a trench that's exactly as wide as it is, and drops into a wider one.
- Coordinates are within a kilometer of 0, so that rounding stays well under the tolerance. A radius,
  the height of a pivot or of the body, a beam's width in x and a ground's length are at least 1 mm.
  A joint's travel is from 0 to 180 degrees each way.
- Designs need different names, whatever their case, and so do the parts of one design, as spelled.
- A variant's name can only clash with that of another rover that's raced. That refuses the file, at
  the later design's line.
- Tires that make wheels overlap refuse a plain design's file, and skip a variant.
- A design with `vary` needn't have room for the tires as it's drawn.
- A drawing has to be valid without its tires. With them, a rover that's raced has to meet the same
  rules again, including the kilometer.
- A `vary` line may be anywhere in its design. Its numbers are written as integers.
- A design with no `vary` line isn't a variant, and doesn't count toward the 500.
- An arm that's exactly as long as the height it spans is in reach, and stands upright.
- `--trials` is refused if its last seed would be above 9223372036854775807.
- In `stops`, alphabetical order ignores case and accents.
- A seed always gives the same ground for the same `--length` and `--rocks`. From the first
  boulder or crater that wouldn't fit, the rest is gravel and then smooth, so a course that's short
  for its `--rocks` may have none.
- `--out` may not name an input.
- In the picture, every rover's wheels turn at the same average rate, and the race starts again 4 s
  after the last one stops. A bubble reaches the end of its vial at 25 degrees. A viewer that can't
  animate shows where each rover ended.
- Every picture shows a long name whole.
- The picture's lanes are ordered and numbered by the one race that it shows, so their places can
  differ from the table's.
