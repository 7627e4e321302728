# Reviews
All the bugs below have been fixed. The owner has settled each question as the package worked then, and README.md describes those builds.

## 2027-01-08, at 1e6541b
Two bugs. I saw no lost water, no leak through a closed gate and no panic. Sizes and cells are (x, y, z), the pressure period is 4, and devices are added in the order named.

### Bugs
**1. A meter reports a steady stream in a corner that the water has a way round.** In a world of 8 × 1 × 2, pour 1 unit in every cell. Add a meter on the east side of (0, 0, 1), a drain of rate 7 in (1, 0, 0), and a source of rate 1 in (7, 0, 1). Take 1,000 steps.
- The meter's total should be 0. README.md says that a meter "reads none of" pressure's flow "if there's a way round that has no device", and every cell here has one to every other. In the plain version, whose depths match at every step, spreading moves 0 in all through that face.
- It reads -520, while the drain takes 985. The same build mirrored along x reads -183.
- For a single unit, take a world of 3 × 1 × 2 with the same meter. In order of x, pour 1, 0 and 1 units at z = 0, and 1, 1 and 2 at z = 1, and let it settle. The only change is one unit from (2, 0, 1) to (1, 0, 0), which are both east of the meter. It reads -1, and 0 when mirrored.

**2. With one-way sluices, a step's time grows with the square of their number.** Here n tanks feed a canal, which feeds n fields. Build the whole of a world of 20 × 8 × 2n, and dig from (9, 0, 0) to (10, 7, 2n - 1). At each even z, dig from (0, 0, z) to (7, 7, z), from (12, 0, z) to (19, 7, z), and from (0, 0, z) to (19, 0, z), and put one-way sluices of rate 7 on the east sides of (8, 0, z) and (10, 0, z). Pour full the layer y = 0, and from (0, 0, 0) to (7, 7, 2n - 1). It settles in 37 steps.
- It should take about as long as with two-way sluices, which give the same changes at every step, and the same `work`. README.md gives "1 to 2 µs a unit, and more if it crosses many sluices", and no unit here crosses more than two.
- It took minutes at the largest size, and far more than a game's tick well before that:

| n | Step 2, two-way | Step 2, one-way | All steps, two-way | All steps, one-way |
|-:|-:|-:|-:|-:|
| 100 | 1.4 ms | 8 ms | 0.04 s | 0.25 s |
| 250 | 3.3 ms | 56 ms | 0.08 s | 1.8 s |
| 1,000 | 35 ms | 920 ms | 1.0 s | 27 s |
| 2,000 | 98 ms | 4,600 ms | 2.6 s | 141 s |

### For the owner to decide
The written rules allow each of these, but a player could be hurt by it.
- **Should a one-way sluice empty a low pond into a higher lake?** It does if that lake has a deep drain. In a world of 40 × 8 × 1, build from (4, 1, 0) to (4, 7, 0), and from (36, 1, 0) to (39, 7, 0). Pour full from (0, 0, 0) to (4, 1, 0), and from (5, 0, 0) to (39, 6, 0). Put a one-way sluice of rate 7 on the east side of (4, 0, 0), and a drain of rate 7 in (39, 0, 0). In 12 steps, 53 of the pond's 63 units pass into a lake that stands five blocks higher, since the drain's cell counts as a low opening. With the drain off, none pass. A player would hardly call that downhill.
- **Is 3 s a step acceptable for a grid of sluices?** Part a world of 256 × 4 × 256 into plots of 4 × 4, by full-height sluices of rate 7. Pour full the layer y = 0, and the west half of y = 1. The first three steps take 2.6 to 3.7 s each, or about 20 µs for each unit in the sluices' readings. At 128 × 4 × 128 they take 0.2 s. README.md warns of such builds, but its one example takes 20 ms.
- **Should a meter make a deep pump this costly?** Take 64 pumps of rate 7, which push up through the floor of a 512 × 512 lake that's 50 deep. Their fifth step took 0.7 ms, and 59 ms with a meter on top of each outlet. Forty steps took 0.6 s and 2.7 s. README.md says that such a way is searched again, but gives no time.

### What else was tried
- 32,438 new random worlds, which all matched the plain version. They were small, but crowded with one-face sluices, gates, meters, pumps and wide drains, and some lay across the seams between rows and tiles.
- Worlds of one cell, 20,000 high, 200,000 wide and 200,000 long, with wide drains, sluices and pumps in their corners. None panicked, and sizes and cells that are out of range were refused.
- A chain of 2,000 pools, a lake with 2,000 high and low ponds, puddles on a 512 × 512 grate, and 500 wide drains in shallow water. I only timed these. The slowest step was the grate's, at 0.8 s for 16,384 puddles.
- README.md's example, the demo, and the 30 × 30 pond, whose counts of steps are as published. Either drain leaves a film of about 900 of its 12,600 units.

To see what the claims permit, I made five slips together in a copy. `stet prove` still passed with a wide drain run at rate 7 in the wrong cell, a removed source or drain left running, `close_gate` opening the gate, every running sluice at rate 7, and no pressure pass at all.

## 2027-01-08, a second look, at 5f3eaf1
Three more bugs. The code is as it was for the review above, so its two are still open. I saw no lost water, leak or panic. Sizes and cells are given as above, and the pressure period is 4.

### Bugs
**1. A meter reads 0 in one of two like tunnels, and the other tunnel's reads the whole stream.** In a world of 9 × 4 × 3, build from (3, 0, 0) to (5, 3, 2). Dig two tunnels, from (3, 0, 0) to (5, 0, 0) and from (3, 0, 2) to (5, 0, 2). Pour full from (0, 0, 0) to (8, 1, 2). Add meters on the east sides of (3, 0, 0) and (3, 0, 2), and then a third on the east side of (4, 0, 2). Add a source of rate 3 in (0, 3, 1) and a drain of rate 7 in (8, 2, 1), and take 1,000 steps.
- All three should read 1,477. README.md says that those that "stand side by side share it by their number of wet faces". The first two have one each, and there's no way round them. They do read 1,477 each without the third meter, or with it on (4, 0, 0) instead. The depths are the same at every step in all three builds.
- They read 2,954, 0 and 0. So adding a meter to a tunnel can make it look blocked.
- It happens to open gates too, and to a pump's water. In a larger build, with a gate in each of two tunnels and a meter behind one, the gates read 7,542 and 405, against 3,970 and 3,977 without the meter.

**2. With two-way sluices too, a step's time grows with the square of their number, once a lake's fields feed ponds of their own.** Build the whole of a world of 20 × 8 × 2n, and dig a lake from (0, 0, 0) to (7, 7, 2n - 1). At each even z, dig from (0, 0, z) to (19, 0, z), from (9, 0, z) to (12, 7, z), and from (14, 0, z) to (19, 7, z), and put two-way sluices of rate 7 on the east sides of (8, 0, z) and (13, 0, z). Pour full the layer y = 0, and the lake. It settles in 45 steps.
- Its time should grow in step with n, as its `work` and its readings do. README.md gives chains and stars of pools "1 to 2 µs a unit, and more if it crosses many sluices", and no pond is more than two sluices from the lake. That rate holds if the lake is only dug at even z, so that each field has its own. That build has the same sluices, and passes 72% as much water.
- At the largest size it took over three minutes, or 100 µs for each unit in the readings. The review above only found this with one-way sluices, so try both builds after a fix. These are single runs:

| n | Step 2, own lakes | Step 2, one lake | All steps, own lakes | All steps, one lake |
|-:|-:|-:|-:|-:|
| 100 | 0.8 ms | 2.9 ms | 0.02 s | 0.14 s |
| 250 | 3.5 ms | 20 ms | 0.11 s | 0.67 s |
| 1,000 | 18 ms | 180 ms | 0.5 s | 9.1 s |
| 4,000 | 110 ms | 5,100 ms | 2.6 s | 199 s |

**3. One small drain on a lake's floor makes a wide sluice ten times slower, in a build that README.md says is fast.** In a world of 512 × 64 × 512, build from (255, 0, 0) to (256, 63, 511), and dig from (255, 0, 0) to (256, 7, 399). Pour full from (0, 0, 0) to (511, 9, 511), and from (0, 0, 0) to (254, 47, 511). Put a two-way sluice of rate 7 on the east side of the area from (255, 0, 0) to (255, 7, 399), and a drain of rate 1 in (10, 0, 10). Take 100 steps.
- A step should take about 2 ms, as it does with no drain, or with the drain in (10, 47, 10). README.md says that water that goes from one pool to just one other is moved in one go, "so a sluice of 3,200 faces takes two to three passes". NOTES.md only allows more for the builds that README.md names. The nearest of those is two uneven pools "within two blocks of each other", and these lakes' surfaces start 38 blocks apart.
- The median step took 19 to 21 ms in three runs, where a pass over both lakes takes 0.9 ms. The sluice's total is 2,240,000 with or without the drain.

### For the owner to decide
- **Should a waterfall drive a low pond's water up into a higher lake?** The rules allow it, since sluices count a falling column as part of the pool that it lands in. In a world of 40 × 20 × 1, build from (10, 1, 0) to (10, 19, 0). Pour full from (0, 0, 0) to (10, 0, 0), and from (11, 0, 0) to (39, 7, 0). Add a one-way sluice of rate 7 on the east side of (10, 0, 0), a source of rate 7 in (1, 19, 0), and a wide drain of rate 7 in (8, 2, 0). In 1,000 steps, 1,222 units pass, and the lake rises from 8 blocks to 14 with no pump. The middle of the pond is never four blocks deep. With the source at rate 6, none pass.

### What else was tried
- The random tests keep to low worlds and periods of 1 to 5, so in a copy I raised both. 60,278 worlds, 8 to 21 high and with periods up to 17, matched the plain version. 1,357 larger ones, 12 to 61 high and with periods up to 40, matched the reference for 400 steps. Most had sluices or wide drains.
- A settled lake beside a running stream, parted from it by a closed gate, a pump that's off or a sluice that's off, and under a stream on a closed gate. It wasn't searched. Behind a one-way sluice it was, as rule 11 allows.
- One pump and 16 pumps into a sealed tank of half a million cells, which was full, nearly full or tapped. I only timed these. The slowest step took 0.25 s, which is within README.md's time for each pump.
- A separate project that added the package with `stet add`. A copy of a moving world gave the same changes and readings as the original, and calls on a removed device were refused after its slot had been reused.
