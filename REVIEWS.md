# Reviews

## 2027-01-09, of facc74a

### What was tried
- About 160,000 random races of two to six wheels, each at three steps, mostly in round numbers so
  that exact fits come up. None panicked or took over 5 s. In about 40 the step changed the answer,
  and the bugs below are from those. None of the 10,000 on seeded ground did.
- 1,500 races with `--tires` against the file redrawn by hand: the same table and picture, but for
  the heading. A separate model read those pictures back, and agreed on wheels, scrapes and scores.
- Odd `--tires`, seeds, ranges and names; spikes, slits, cliffs and grounds that begin or end in a wall;
  files cut short, doubled or piped in; `-o` through links and to a full disk; the picture in Chromium;
  16 wheels, 200 designs, 300,000 ground points and a kilometer. No bug showed there.

### Bugs, worst first
Each is run as `tmp/main d.rovers --ground g.ground -o race.svg`, and was tried with `--step` 0.1, 0.2,
0.5, 0.7, 1, 2 (the default), 3, 4, 5, 7 and 10.

**1. Six wheels over evenly spaced blocks are falsely "unsolvable" at the default step.**

    design Train
      body 550,200 650,200 600,250
      wheel a at 0 radius 50
      wheel b at 200 radius 50
      wheel c at 400 radius 50
      wheel d at 600 radius 50
      wheel e at 800 radius 50
      wheel f at 1000 radius 50
      beam ab at 100,100 joins a b travel 90
      beam cd at 500,100 joins c d travel 90
      beam ef at 900,100 joins e f travel 90
      beam back at 300,150 joins ab cd travel 90
      chassis top at 600,200 joins back ef

    0,0 100,0 100,50 200,50 200,0 500,0 500,50 600,50 600,0 900,0 900,50 1000,50 1000,0 1500,0

- Right: finished, 1500 mm, at every step (NOTES.md, rules 4 and 8). It does finish at every step if
  the blocks are 0.01 mm further apart, or 0.01 mm closer.
- Seen: "unsolvable pose" at 859 mm with steps 2, 4 and 7. It finishes with the other eight.
- README.md's limit on four wheels at four obstacles doesn't cover this, since there are only three
  blocks. Of about 4,000 such races with six wheels, 16 depended on the step. None with two to four did.

**2. A flush nose is counted as over a wall's top, at some steps.**

    design Flush
      body 50,350 350,350 350,450 50,450
      wheel rear at 0 radius 50
      wheel middle at 200 radius 50
      wheel front at 300 radius 50
      beam bogie at 100,150 joins rear middle travel 90
      chassis rocker at 200,300 joins bogie front

    0,0 350,0 350,100 400,100 400,50 650,50 650,150 1250,150

- Right: a clearance of 271 mm at every step. NOTES.md says that a nose which comes only as far as a
  wall's face isn't over its top. With the body 0.0002 mm shorter at each end, every step gives 271 mm.
- Seen: 250 mm with steps 0.5, 0.7, 1, 5, 7 and 10, and 271 mm with the others. Places aren't affected.

**3. When the belly and an arm scrape at once, the step decides which is named.**

    design Flat
      body 25,50 325,50 325,150 25,150
      wheel rear at 0 radius 50
      wheel middle at 100 radius 50
      wheel front at 350 radius 50
      beam bogie at 225,50 joins middle front travel 45
      chassis rocker at 175,50 joins rear bogie

    0,0 50,0 50,100 1000,100

- Right: one cause at every step (rule 8), and that's the belly, which NOTES.md names first when
  several come at once.
- Seen: it stops at 165 mm with 0 mm of clearance every time, but says "scrape: arm of bogie at x = 50"
  with steps 0.5, 0.7 and 5, and "scrape: belly at x = 50" with the others.

**4. With a pivot midway between two wheels of different beams, the step decides whether it finishes.**
This is an odd design, and may be the known limit on steep beams, though the chassis's ends are 70 mm
apart in x.

    design Kite
      body 95,260 495,260 495,340 95,340
      wheel rear at 0 radius 70
      wheel middle at 140 radius 70
      wheel front at 520 radius 70
      beam bogie at 70,330 joins middle front travel 90 60
      chassis rocker at 50,330 joins rear bogie

    0,0 140,0 350,0 350,-150

- Right: the same ending at every step. Since it has a way on, that's finished (rule 4).
- Seen: "unsolvable pose" with steps 0.1, 4, 5, 7 and 10, and finished with the others.

### For the owner to decide
These look deliberate, or do little harm, but could mislead.
- **Thick tires can pass through each other in a run.** Only the rover on level ground is checked for
  overlap. Long bogie with `--tires 90` on examples/yard.ground has two wheels 10 mm into each other
  on the way, and is reported as finished with no warning. Should that be a stop, or get a note?
- **Rovers that stop with their front axle past the line tie on distance,** so the one that stopped
  sooner can win on tilt. On `0,0 1000,0 1000,130`, Low rider is second and Long bogie third, both at
  1000 mm. Add the point `3000,130`, and the same two stops put Long bogie well ahead.
- **A variant may get another design's name after all,** if it's skipped or if that design has a `vary`
  line too. A hand-drawn `Long bogie (middle 120)` beside examples/reach.rovers gets a row, and is also
  listed as "Skipped Long bogie (middle 120)". NOTES.md says that such a file is refused.
- **The finest step over the longest course would need about 28 GB** for four designs, and nothing warns
  of it. That's scaled up from 1.4 GB for 50 m at `--step 0.1`, and wasn't run.
