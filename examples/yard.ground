# A test yard, as points X,Y in millimeters. Two points with the same X make a vertical step.
0,0
300,0  300,40  750,40  750,0              # a paving slab
1300,0  1300,-90  1400,-90  1400,0        # a gutter, narrower than a wheel
2000,0  2000,125  2900,125                # a step up, about as tall as a wheel
3300,125  3800,290  4300,125  4700,125    # a gravel heap
5000,125  5000,0  5800,0                  # and the step back down
