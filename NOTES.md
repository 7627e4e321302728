# Notes

## Open questions about the spec
- **Should a pump look for openings again in the middle of its turn?** Here it looks once, after it has filled its outlet. So when it tops up a near spout's cell, the cell above only counts from the next step, and the rest of that turn's water can go to a far spout. Looking again after each unit would keep that water near, but would also change how much a pump moves up a narrow pipe.

## What must always hold
1. No water appears or vanishes. The total changes only by what sources add and drains remove. Pouring counts as a source, and scooping as a drain.
2. Water never crosses a closed gate, and never enters a block.
3. Without a pump, water never rises above the highest surface of its pool.
4. Water levels out. Once it has settled, none hangs in the air, and no surface is more than one unit above an opening of its pool.
5. A settled pool does no work until something disturbs it, and then it always wakes.
6. The reports are true. Every cell whose depth changed is listed, and the readings around a space add up to what it gained or lost.
7. With or without meters, the same calls give the same water at every step, and the same readings for every machine. A gate that's opened as soon as it's added, and stays open, steers no water either.
8. A pump never feeds an opening while a nearer one still has room, however the build is turned or placed.

## Where a pump's water goes
A pump draws only from its own cell, and fills its outlet first. What's left goes to the openings that the outlet's pool then has. An opening's distance is the fewest open faces crossed from the outlet, through that pool, and all six directions count alike. Each unit goes to the nearest opening that still has room. Of equally near ones, it goes to the one whose water stands lowest, and then by lot. What doesn't fit stays in the pump's cell, and if nothing fits, the pump stalls.

## Ties
Pressure moves one unit at a time from a pool's highest surface to its lowest opening, for as long as those are at least two units apart. Ties are settled by drawing lots, which depend only on where a cell is and on the step's number, and favor no direction.

A cell's lot is a 32-bit number. Start with h = 0, and do this four times, with n as the step's number (the first is 1), and then the cell's y, z and x. The arithmetic is modulo 2^32, and the last three lines are MurmurHash3's finalizer.

    h = h + n
    h = (h xor (h >> 16)) * 0x85ebca6b
    h = (h xor (h >> 13)) * 0xc2b2ae35
    h = h xor (h >> 16)

So at step 4, the cell (1, 2, 3) has the lot 1516256576. The lowest lot wins. Of equal lots, the one with the lower y wins, and then the one with the lower z. Cells that differ only in x never have equal lots.
- Of equally high surfaces, the winner gives the unit. Of equally low openings, the winner gets it.
- A pass finds every pool's surfaces and openings before any water moves, and then levels one pool at a time, winner first. A pool has the lot of its first surface, which is the one with the least y, then z, then x. That order only matters where pools share an opening.

## Other rules
- A pool is a connected set of resting cells: wet ones, full or not, that are on a floor or on a full cell. Pressure passes up and down only through full cells. A pool's surfaces are the top cells of its columns. Its openings are the cells with room that are in it, beside it, or on top of its full cells.
- No pump pushes water through a closed gate.
- Building in water is refused, until the caller has scooped it out.
- A reading is the water that has passed a device. For now, a gate or a meter misses what pressure moves if there's a way round it.
- A face holds one device at most, and a gate, meter or pump can't be on the world's edge. It may touch a block, where it does nothing until the block is dug out.
- A device belongs to the world that returned it, and to copies of that world. Passing it to another world is the caller's mistake, and that world may take it for one of its own.
- A source stops while its cell is full or is a block. It has no pressure of its own, so it never fills a pool above its cell.
- A stalled pump may wait for the next pressure pass. It restarts by the step after a pass has found room, or sooner if its outlet is disturbed. A gate that's moved and put back between two steps disturbs nothing.
- A step runs its machines first, oldest first, then falling and spreading, and then pressure. A machine that was idle keeps its turn, so it acts in the same step on what an older one has just done to its cell.
- A cell that dropped a whole block of water in a step is in free fall, and takes no part in that step's pressure.
- Water under a roof counts as a surface, so a sealed tank can empty.
- The same calls always give the same water and the same readings. A faster version may change neither, and only `work` may differ.
