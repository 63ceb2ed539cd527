# Notes

## Rules that must always hold
1. Every arm has the length that was drawn, or if it's varied, the length in the variant's name.
   Neither tires nor a run stretch or shrink it.
2. Every wheel touches the ground, within 0.01 mm, on steps too. None floats and none sinks.
3. A rover stops at its first scrape, joint limit or unsolvable pose, and the true cause is named.
   That holds between poses too, whatever the step.
4. But for README.md's limits, a rover isn't stopped while it has a way on. It isn't called finished
   until it's across.
5. Every design faces exactly the same list of ground points, whatever else is in the race.
6. A design that got further never ranks below one that didn't, and less tilt breaks a tie.
7. The picture shows the poses that were solved.
8. But for README.md's limits, an exact fit gets the same ending, cause and clearance at every `--step`.
9. No design or variant with overlapping wheels is ever raced. A tire is part of its wheel.
10. Every run that a row counts is the one that its rover has alone on that ground, when it's drawn by
    hand with the same arms, and with wheels and heights that are larger by its tires. None is left
    out or counted twice.
11. Trials give the same answer on any number of cores, and memory doesn't grow with `--trials`.
12. A file means the same however its lines end, and its messages give the same line numbers.

## Other rules
### Driving
- Each rover starts level, with its nose 10 mm before the ground's first point. Its distance is never
  below 0, and its finish is located to within 0.001 mm of advance, as a stop is.
- Ground is gained by the average wheel, so none is while one rolls back as fast as another rolls on.
  A rover that would have to back up too far is shown stopped where it had gained the most.
- If several causes come at once, the belly is named first, then an arm, then a joint. Arms go by their
  beams' order in the file, and joints by the order in which their beams are joined. If one part
  scrapes in two places at once, the place that's named is the first to be pressed in by 0.0001 mm,
  or else the rear one.
- A cause comes at once with the first if its part is by then touching the ground or at a limit, and
  would stop the rover within another 0.05 mm of advance.
- Touching the ground or a wall's face, or resting at a joint's limit, isn't a stop. To allow for
  rounding, that means within 0.0001 mm or 0.0001 degrees.
- Clearance is measured straight down. A body that scrapes, or touches the ground below it, has 0 mm.
- Places go by distance in whole millimeters and tilt in tenths of a degree, as they're shown. Equal
  scores share a place, and stay in the file's order.

### Exact fits
- The hair by which an exact fit's walls are parted is at most about 0.00004 mm. Blocks, stairs and
  fences are parted as trenches are, so of two wheels that meet rising walls together, the rear one
  climbs first. Where three or more meet walls at once, the gaps get nearly equal shares, growing
  toward the front.
- A nose or a tail that comes only as far as a wall's face isn't over the wall's top, and doesn't
  scrape, even if the wall has no width. For that, the body is taken to be shorter at each end, by
  0.0005 mm for each wheelbase that a corner is above the lowest axle, but from 0.00005 to 0.01 mm.
- A wheel bridges a trench that's exactly as wide as it is, and drops into a wider one.

### Files and options
- Coordinates are within a kilometer of 0, so that rounding stays well under the tolerance. A radius,
  the height of a pivot or of the body, a beam's width in x and a ground's length are at least 1 mm.
  A joint's travel is from 0 to 180 degrees each way.
- Overlapping wheels refuse a file at the later wheel's line, whichever beams they hang from. The
  message names first the earliest wheel that it overlaps.
- A drawing has to be valid without its tires, and each rover that's raced has to meet the same rules
  with them, including the kilometer. If it doesn't, a plain design's file is refused, and a variant
  is skipped. So a design with `vary` needn't have room for the tires as it's drawn.
- Designs need different names, whatever their case, and so do the parts of one design, as spelled.
  A variant's name can only clash with that of another rover that's raced. That refuses the file, at
  the later design's line.
- A `vary` line may be anywhere in its design, and its numbers are written as integers. Skipped
  variants count toward the 500, and a design with no `vary` line doesn't.
- An arm that's exactly as long as the height it spans is in reach, and stands upright.
- A seed always gives the same ground for the same `--length` and `--rocks`. From the first boulder
  or crater that wouldn't fit, the rest is gravel and then smooth.
- `--trials` is refused if its last seed would be above 9223372036854775807.
- `--out` may not name an input.

### The table and the picture
- In `stops`, alphabetical order ignores case and accents.
- In the picture, every rover's wheels turn at the same average rate, and the race starts again 4 s
  after the last one stops. A bubble reaches the end of its vial at 25 degrees. A viewer that can't
  animate shows where each rover ended.
- The picture shows a long name whole.
- The picture's lanes are ordered and numbered by the one race that it shows, so their places can
  differ from the table's.
