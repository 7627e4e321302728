# Notes

## Open questions about the spec
- **Do only full cells make a pool?** The spec's slow pass "finds connected full cells". With those alone, a shallow canal stops after a few cells, as a slope of 5, 4, 3, 2, 1. So here a pool also takes in the part-full cells that rest on a floor or on full cells. Pressure passes up and down only through full cells.
- **May a pump push water through a closed gate?** "Without a pump" could be read that way. Here it may not: a pump moves water across one face, and no gate can share that face.
- **What is a flow reading?** Here it's the water that has passed a device: a gate, a meter, a pump, a source or a drain. There's no velocity for each cell.
- **What should a meter read when the water has a way round it?** Pressure moves water with no path, so here it reads none of that water. A meter over six of the seven holes in a dam reads 0 while the lake drains. Sharing it out would take solving for the flow through every cell of the pool.
- **May a meter change a tie?** Here a meter or an open gate changes the order in which pressure searches a pool, and so which of two equally low cells gets the last unit. If only one unit moves at each pass, that can send a whole trickle to the other of two spouts. Breaking ties by position would stop it, but would change the water of every recorded game.
- **Which opening is nearest to a pump?** Here distance is counted in rows, so moving along x is free within each stretch of 64 cells. A pipe with spouts 3 and 48 cells from the pump feeds only the first if it runs along z, and may feed both alike if it runs along x. Counting cells would make a build work the same when it's turned, but would change the water of every recorded game that has a pump.
- **Where does water go when a block is built in it?** Losing it would break rule 1, and lifting it would break rule 3. So building is refused until the caller has scooped the water out.
- **When does a stalled pump restart?** Here it's by the step after a pressure pass has found room, or sooner if its outlet is disturbed. So it may miss a few turns after room has opened far from its outlet. Behind a drain that runs on every other step, that cost a pump 4% of its flow at the usual pressure period, and 46% at a period of 20. Restarting at once would take a search of its pool at every step.
- **May a faster version break ties differently?** The spec doesn't say which of two equally high cells gives or gets a unit. Here it may not, so that a game's recorded calls keep giving the same water. That's why a pressure pass still searches each disturbed pool in a fixed order, which is over a third of a tick.

## What must always hold
1. No water appears or vanishes. The total changes only by what sources add and drains remove. Pouring counts as a source, and scooping as a drain.
2. Water never crosses a closed gate, and never enters a block.
3. Without a pump, water never rises above the highest surface of its pool.
4. Water levels out. Once it has settled, none hangs in the air, and no surface is more than one unit above an opening of its pool.
5. A settled pool does no work until something disturbs it, and then it always wakes.
6. The reports are true. Every cell whose depth changed is listed, and the readings around a space add up to what it gained or lost.

## Other rules
- A face holds one device at most, and a gate, meter or pump can't be on the world's edge. It may touch a block, where it does nothing until the block is dug out.
- A device belongs to the world that returned it, and to copies of that world. Another world may take it for one of its own.
- A source stops while its cell is full or is a block. It has no pressure of its own, so it never fills a pool above its cell.
- A pump draws only from its own cell. If its outlet is full, the water comes out at nearby openings of that pool, and meters and open gates make no difference to which. If there are none, it stalls, and restarts once a pressure pass has found that there's room.
- A step runs its machines first, oldest first, then falling and spreading, and then pressure. A machine that was idle keeps its turn, so it acts in the same step on what an older one has just done to its cell.
- A cell that dropped a whole block of water in a step is in free fall, and takes no part in that step's pressure.
- Water under a roof counts as a surface, so a sealed tank can empty.
- The same calls always give the same water and the same readings. Only `work` may differ from one version to the next.
