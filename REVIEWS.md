# Reviews
These are as they were written. Since then, the first review's bugs 1 to 3 and the second's 1 and 2
have been fixed. What's left of them all is in README.md and NOTES.md, as limits and rules.

## 2027-01-09, of facc74a

### What was tried
- About 160,000 random races of two to six wheels, each at three steps, mostly in round numbers so
  that exact fits come up. None panicked or took over 5 s. In about 40 the step changed the answer,
  and the bugs below are from those. None of the 10,000 on seeded ground did.
- 1,500 races with `--tires` against the file redrawn by hand: the same table and picture, but for
  the heading. A separate model read those pictures back, and agreed on wheels, scrapes and scores.
- Odd `--tires`, seeds, ranges and names; spikes, slits, cliffs and grounds that begin or end in a wall;
  files cut short, doubled or piped in; `-o` through links and to a full disk; the picture in Chromium;
  16 wheels, 200 designs, 300,000 ground points and a kilometer. No bug showed there.

### Bugs, worst first
Each is run as `tmp/main d.rovers --ground g.ground -o race.svg`, and was tried with `--step` 0.1, 0.2,
0.5, 0.7, 1, 2 (the default), 3, 4, 5, 7 and 10.

**1. Six wheels over evenly spaced blocks are falsely "unsolvable" at the default step.**

    design Train
      body 550,200 650,200 600,250
      wheel a at 0 radius 50
      wheel b at 200 radius 50
      wheel c at 400 radius 50
      wheel d at 600 radius 50
      wheel e at 800 radius 50
      wheel f at 1000 radius 50
      beam ab at 100,100 joins a b travel 90
      beam cd at 500,100 joins c d travel 90
      beam ef at 900,100 joins e f travel 90
      beam back at 300,150 joins ab cd travel 90
      chassis top at 600,200 joins back ef

    0,0 100,0 100,50 200,50 200,0 500,0 500,50 600,50 600,0 900,0 900,50 1000,50 1000,0 1500,0

- Right: finished, 1500 mm, at every step (NOTES.md, rules 4 and 8). It does finish at every step if
  the blocks are 0.01 mm further apart, or 0.01 mm closer.
- Seen: "unsolvable pose" at 859 mm with steps 2, 4 and 7. It finishes with the other eight.
- README.md's limit on four wheels at four obstacles doesn't cover this, since there are only three
  blocks. Of about 4,000 such races with six wheels, 16 depended on the step. None with two to four did.

**2. A flush nose is counted as over a wall's top, at some steps.**

    design Flush
      body 50,350 350,350 350,450 50,450
      wheel rear at 0 radius 50
      wheel middle at 200 radius 50
      wheel front at 300 radius 50
      beam bogie at 100,150 joins rear middle travel 90
      chassis rocker at 200,300 joins bogie front

    0,0 350,0 350,100 400,100 400,50 650,50 650,150 1250,150

- Right: a clearance of 271 mm at every step. NOTES.md says that a nose which comes only as far as a
  wall's face isn't over its top. With the body 0.0002 mm shorter at each end, every step gives 271 mm.
- Seen: 250 mm with steps 0.5, 0.7, 1, 5, 7 and 10, and 271 mm with the others. Places aren't affected.

**3. When the belly and an arm scrape at once, the step decides which is named.**

    design Flat
      body 25,50 325,50 325,150 25,150
      wheel rear at 0 radius 50
      wheel middle at 100 radius 50
      wheel front at 350 radius 50
      beam bogie at 225,50 joins middle front travel 45
      chassis rocker at 175,50 joins rear bogie

    0,0 50,0 50,100 1000,100

- Right: one cause at every step (rule 8), and that's the belly, which NOTES.md names first when
  several come at once.
- Seen: it stops at 165 mm with 0 mm of clearance every time, but says "scrape: arm of bogie at x = 50"
  with steps 0.5, 0.7 and 5, and "scrape: belly at x = 50" with the others.

**4. With a pivot midway between two wheels of different beams, the step decides whether it finishes.**
This is an odd design, and may be the known limit on steep beams, though the chassis's ends are 70 mm
apart in x.

    design Kite
      body 95,260 495,260 495,340 95,340
      wheel rear at 0 radius 70
      wheel middle at 140 radius 70
      wheel front at 520 radius 70
      beam bogie at 70,330 joins middle front travel 90 60
      chassis rocker at 50,330 joins rear bogie

    0,0 140,0 350,0 350,-150

- Right: the same ending at every step. Since it has a way on, that's finished (rule 4).
- Seen: "unsolvable pose" with steps 0.1, 4, 5, 7 and 10, and finished with the others.

### For the owner to decide
These look deliberate, or do little harm, but could mislead.
- **Thick tires can pass through each other in a run.** Only the rover on level ground is checked for
  overlap. Long bogie with `--tires 90` on examples/yard.ground has two wheels 10 mm into each other
  on the way, and is reported as finished with no warning. Should that be a stop, or get a note?
- **Rovers that stop with their front axle past the line tie on distance,** so the one that stopped
  sooner can win on tilt. On `0,0 1000,0 1000,130`, Low rider is second and Long bogie third, both at
  1000 mm. Add the point `3000,130`, and the same two stops put Long bogie well ahead.
- **A variant may get another design's name after all,** if it's skipped or if that design has a `vary`
  line too. A hand-drawn `Long bogie (middle 120)` beside examples/reach.rovers gets a row, and is also
  listed as "Skipped Long bogie (middle 120)". NOTES.md says that such a file is refused.
- **The finest step over the longest course would need about 28 GB** for four designs, and nothing warns
  of it. That's scaled up from 1.4 GB for 50 m at `--step 0.1`, and wasn't run.

## 2027-01-09, second review, of ffe0904
The code is the same as above, so those four bugs are still open. That review mostly compared steps.
This one looked for answers that are wrong at every step, and found none in the driving.

### What was tried
- 16,800 races against a separate simulator, which solves for the beams' angles and has no tracks:
  random designs of two to six wheels, and the club's four on 200 seeds. All but 18 had the same
  cause, distance, tilt and clearance. In 17 it named another arm at the same stop. In one the retreat
  was within 0.04 mm of the allowance.
- 14,000 races redone in a way that should change nothing: parts and ends in reverse order, the ground
  or the drawing almost a kilometer away, walls leaning by up to 0.001 mm, extra and doubled points,
  and rovers from a twentieth to ten times the size at the longest step. None changed.
- 14,000 races at two steps, on noisy scans, pixel stairs, half-pipes, saw teeth and `--rocks` up to
  10000, and with flush bellies, locked joints and long overhangs. Only one differed, in which of two
  locked joints it named, as in bug 3 above. None panicked or took over 3 s.
- 1,700 variants' rows in `--trials`, with and without tires, against each one drawn by hand and run
  seed by seed. All agreed, and so did the skips.
- Markup, control characters, Hebrew and emoji in names; line endings and spreadsheet exports; the
  greatest and least seeds; 3,000 designs; a body of 5,000 corners; the picture at the end of a kilometer.

### Bugs, worst first
All three are small. `one.rovers` is examples/reach.rovers without its `vary` line.

**1. If lines end in a bare carriage return, a comment silently drops the rest of the ground.**
Such files are rare, but they're accepted, and are read correctly until they have a comment.

    printf '0,0 1000,0 # flat\r1000,400 2000,400\r' > g.ground
    tmp/main one.rovers --ground g.ground -o race.svg

- Right: "joint limit: bogie at 45° nose up" at 938 mm, as with `\n`, or else a refusal.
- Seen: "finished" at 1000 mm and exit code 0, with no warning. The wall isn't in the race. Likewise,
  examples/yard.ground with such endings and without its first line becomes a course of 750 mm.

**2. One design's trials run on just one core.**

    tmp/main one.rovers --trials 1000 -o race.svg

- Right: about 9 s on four cores, since README.md says "Variants and trials are driven on every core".
  The same seeds take that long as four commands at once, with `--trials 250` each.
- Seen: 31 s, for 31 s of processor time. A file of several variants does use all four cores.

**3. With many wheels, the picture prints the arms' lengths on top of each other.**

    awk 'BEGIN { print "design Twelve\nbody 300,900 600,900 450,950"
      for (i = 0; i < 12; i++) print "wheel w" i " at " 130 * i " radius 50"
      for (i = 1; i < 12; i++) print (i < 11 ? "beam" : "chassis"), "b" i, "at", 130 * i - 65 "," 100 + 50 * i,
        "joins", (i == 1 ? "w0" : "b" (i - 1)), "w" i, (i < 11 ? "travel 90" : "") }' > d.rovers
    tmp/main d.rovers --rocks 0 -o race.svg

- Right: a list that can be read. No limit on wheels is given, and a lane does grow for a long name.
- Seen: in Chromium, the 11 rows of 12-pixel text are 6 pixels apart, and most can't be read. With
  eight wheels the rows touch, but can be read.

### For the owner to decide
README.md or NOTES.md allows each of these, but each could lead the club to the wrong design.
- **"Can't go forward with every wheel down" is also said of a rover that can.** It may only have used up
  its allowance for backing up. With examples/club.rovers and `--seed 738`, Twin bogies is unsolvable
  at 3953 mm. The separate simulator finishes it, by rolling 110.6 mm without gain where 110 are allowed,
  and so does `--tires 0.5`. Long bogie is stopped like that on `--seed 112 --rocks 220`. Should the
  table tell this apart from a dead end?
- **A rover that would fall over can win.** On `0,0 500,0 500,1000 1500,1000`, this cart drives straight
  up the meter of wall and is first, "finished" with a tilt of 90.0°. Should a tilt like that be a stop?

      design Cart
        body -100,200 100,200 100,300 -100,300
        wheel rear at -200 radius 60
        wheel front at 200 radius 60
        chassis frame at 0,250 joins rear front

- **On a short course, larger `--rocks` can be easier,** since a rock that doesn't fit is left out with
  no warning. With `--trials 20 --length 1500`, Stiff bogie finishes 4 times at `--rocks 300` and 14
  times at `--rocks 3000`, where 15 of the 20 grounds vary by under 120 mm in height.
