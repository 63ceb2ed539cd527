# Notes

## Open questions
- **Should a rover also stop when it would tip over or lose its grip?** SPEC.md names three causes,
  and gives no masses or friction. So this is geometry alone: wheels cling to any slope, and a
  rover that would topple shows only as a large tilt.
- **Does an arm on a rock count as a scrape?** SPEC.md speaks of the belly. It counts here, since an
  arm can't pass through a rock either, and the cause says which part it was.
- **How do distance and tilt combine in the ranking?** Distance comes first, and tilt breaks ties.

## Rules that must always hold
1. No arm of a beam stretches or shrinks.
2. Every wheel touches the ground, within 0.01 mm, on steps too. None floats and none sinks.
3. A rover stops at its first scrape, joint limit or unsolvable pose, and the true cause is named.
4. A rover isn't stopped while it has a way on, and isn't called finished until it's across.
5. Every design faces exactly the same list of ground points, whatever else is in the race.
6. A design that got further never ranks below one that didn't, and less tilt breaks a tie.
7. The picture shows the poses that were solved.
