# Notes

## What must always hold
1. No water appears or vanishes. The total changes only by what sources add and drains remove. Pouring counts as a source, and scooping as a drain.
2. Water never crosses a closed gate, even from a pump, and never enters a block.
3. Without a pump, water never rises above the highest surface of the pool that it comes from. A sluice only moves water downhill, from a pool's highest surface to a lower opening.
4. Water levels out. Once it has settled, none hangs in the air, no surface is more than one unit above an opening of its pool, and no sluice could pass any.
5. What has settled costs nothing until something disturbs it, and then it always wakes. Pools that sluices join wake when any one of them is disturbed, and a wide drain starts again at its next turn once there's water for it to take.
6. Rates are kept, and the reports are true. No wide drain, and no face of a sluice, moves more than its rate in a step, and nothing runs backward through a one-way sluice. Each of those devices reads exactly what it moved, the readings around a space add up to what it gained or lost, and every cell whose depth changed is listed.
7. The same calls always give the same water and the same readings. A faster version may change neither, and only `work` may differ.
8. Meters steer no water, and nor does a gate that's opened as soon as it's added and stays open. With or without them, the water is the same at every step, and so is the reading of every machine and sluice.
9. A pump never feeds an opening while a nearer one still has room, however the build is turned or placed.
10. Meters and open gates that stand one after another across a full tunnel share a stream as the one with the fewest wet faces would, however the build is turned, and in whatever order they were added. Another of the same size changes no device's share, apart from rounding. This holds as long as the stretch between them gains or loses less than the lakes do.

## Steps and pools
- A step runs its machines first, oldest first, then its sluices, then falling and spreading, and then pressure. A machine that was idle keeps its turn, so it acts in the same step on what an older one has just done to its cell.
- A pool is a connected set of resting cells: wet ones, full or not, that are on a floor or on a full cell. Pressure passes up and down only through full cells.
- A pool's surfaces are the top cells of its columns, even under a roof, so a sealed tank can empty. Its openings are the cells with room that are in it, beside it, or on top of its full cells.
- A cell that dropped a whole block of water in a step is in free fall, and takes no part in that step's pressure.

## Pressure and lots
Pressure moves one unit at a time from a pool's highest surface to its lowest opening, for as long as those are at least two units apart. Of equally high surfaces, the one that wins by lot gives the unit, and of equally low openings, the winner gets it.

A cell's lot is a 32-bit number. Start with h = 0, and do this four times, with n as the step's number (the first is 1), and then the cell's y, z and x. The arithmetic is modulo 2^32, and the last three lines are MurmurHash3's finalizer.

    h = h + n
    h = (h xor (h >> 16)) * 0x85ebca6b
    h = (h xor (h >> 13)) * 0xc2b2ae35
    h = h xor (h >> 16)

So at step 4, the cell (1, 2, 3) has the lot 1516256576. The lowest lot wins. Of equal lots, the one with the lower y wins, and then the one with the lower z. Cells that differ only in x never have equal lots.

A pass finds every pool's surfaces and openings before any water moves, and then levels one pool at a time, winner first. A pool has the lot of its first surface, which is the one with the least y, then z, then x. That order only matters where pools share an opening.

## Devices
- A face holds one device at most, and a gate, meter, sluice or pump can't be on the world's edge. It may touch a block, where it does nothing until the block is dug out.
- A device belongs to the world that returned it, and to copies of that world. Passing it to another world is the caller's mistake, and that world may take it for one of its own.
- A source stops while its cell is full or is a block. It has no pressure of its own, so it never fills a pool above its cell.
- A wide drain takes one unit at a time from the deepest cell beside it, and equally deep cells draw lots. Its rate is for all five cells together. It takes nothing at all while its own cell is a block.

## Where a pump's water goes
A pump draws only from its own cell, and fills its outlet first. What's left goes to the openings that the outlet's pool then has, and it looks for those only once in its turn. An opening's distance is the fewest open faces crossed from the outlet, through that pool, and all six directions count alike. Each unit goes to the nearest opening that still has room. Of equally near ones, it goes to the one whose water stands lowest, and then by lot.

What doesn't fit stays in the pump's cell, and if nothing fits, the pump stalls. A stalled pump restarts by the step after a pressure pass has found room, or sooner if its outlet is disturbed. A gate that's moved and put back between two steps disturbs nothing.

## Where a sluice's water goes
Falling, spreading, pressure and pumps treat a sluice's faces as shut, so pools end there. Sluices act together. Pools, surfaces, openings and ways are found first, as the water then stands, with no cell counted as in free fall.
- A way starts in a pool, and crosses a sluice's face from one of that pool's cells: sideways, down, or up out of a full cell. A one-way sluice is only crossed out of its area. If the cell beyond is in a pool, the way reaches all that pool's openings, and may go on through further sluices. Otherwise it reaches just that cell, as an opening, unless it's a block.
- One unit at a time leaves the highest surface that still has water and has a way to an opening, with room, at least two units lower. It goes to the lowest such opening. Its own pool's openings don't count, even one that another pool shares, or a dry cell beyond a sluice that the pool is also beside by an open face. Spreading and pressure fill those. Equal surfaces and equal openings draw lots. This goes on until no unit can move.
- The unit spends one of the rate of each face that it crosses, in either direction, and no way may use a spent face. Unused rate isn't saved.
- It takes the way with the fewest faces. Ties are settled face by face from the start: the older sluice wins, and then the lot of the cell beyond.
- A sluice that passed nothing in a step may wait, but never in a step that follows a pressure pass. Adding it, setting its rate or disturbing a cell at one of its faces ends the wait sooner. So does sharing a pool with a sluice that's running.
- Builds that move their water unit by unit may cost more than two pressure passes a step, as long as README.md says which those are. Where their pools branch like a tree, and no unit crosses many sluices, the time has to grow about in step with their size.

## How gates and meters share a flow
Meters and open gates cut a pool into parts, and all the wet faces between two parts are one border. Where the borders leave water a choice, one part at a time is merged with a neighbor, as if that border weren't there. The part with the fewest neighbors goes first, and then the one that gained or lost the least. It merges across its border that has the most faces. Any tie goes to the border whose oldest device is the newest. The merges are then undone, last first, and each part takes what it still lacks through the border that it merged across, evenly by face. A pump's water is only shared among the faces that are no farther than the openings it feeds, but a border's size still includes its other wet faces.
