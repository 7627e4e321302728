# Notes

## Open questions about the spec
- **Do only full cells make a pool?** The spec's slow pass "finds connected full cells". With those alone, a shallow canal stops after a few cells, as a slope of 5, 4, 3, 2, 1. So here a pool also takes in the part-full cells that rest on a floor or on full cells. Pressure passes up and down only through full cells.
- **May a pump push water through a closed gate?** "Without a pump" could be read that way. Here it may not: a pump moves water across one face, and no gate can share that face.
- **What is a flow reading?** Here it's the water that has passed a device: a gate, a meter, a pump, a source or a drain. There's no velocity for each cell.
- **Where does water go when a block is built in it?** Losing it would break rule 1, and lifting it would break rule 3. So building is refused until the caller has scooped the water out.
- **When does a stalled pump restart?** Here it's by the step after a pressure pass has found room, or sooner if its outlet is disturbed. So it may miss a few turns after an older machine has made room far from its outlet. Restarting at once would take a search of its pool at every step.
- **May a faster version break ties differently?** The spec doesn't say which of two equally high cells gives or gets a unit. Here it may not, so that a game's recorded calls keep giving the same water. That's why a pressure pass still searches each disturbed pool in a fixed order, which is over a third of a tick.

## What must always hold
1. No water appears or vanishes. The total changes only by what sources add and drains remove. Pouring counts as a source, and scooping as a drain.
2. Water never crosses a closed gate, and never enters a block.
3. Without a pump, water never rises above the highest surface of its pool.
4. Water levels out. Once it has settled, none hangs in the air, and no surface is more than one unit above an opening of its pool.
5. A settled pool does no work until something disturbs it, and then it always wakes.
6. The reports are true. Every cell whose depth changed is listed, and the readings around a space add up to what it gained or lost.

## Other rules
- A face holds one device at most, and a gate, meter or pump can't be on the world's edge. It may touch a block, where it does nothing until the block is dug out.
- A source stops while its cell is full or is a block. It has no pressure of its own, so it never fills a pool above its cell.
- A pump draws only from its own cell. If its outlet is full, the water comes out at nearby openings of that pool, and meters and open gates make no difference to which. If there are none, it stalls, and restarts once a pressure pass has found that there's room.
- A step runs its machines first, oldest first, then falling and spreading, and then pressure. A machine that was idle keeps its turn, so it acts in the same step on what an older one has just done to its cell.
- A cell that dropped a whole block of water in a step is in free fall, and takes no part in that step's pressure.
- Water under a roof counts as a surface, so a sealed tank can empty.
- The same calls always give the same water and the same readings. Only `work` may differ from one version to the next.
