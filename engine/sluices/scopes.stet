// Finds the lowest opening or spout that a pool may have a way to, without a search for each pool.
//
// The pools are divided into scopes. Each keeps its own pools' targets in order, and has exits to
// other scopes, which never lead back. A pool is taken to reach all of its scope, and all that the
// exits lead to. Where that turns out to be wrong, a scope is split. Ways only close during a step,
// so scopes are never joined again, and a split only costs as much as its smaller part.
import ../grid/grid { Grid }
import ./lineups { Lineups, Role }
import ./queue { Queue, Ticket }
import ./ways { Ways }

// A channel to another scope. No target that way is lower than `bound`, if it has one.
//
// A pool that gives a unit lowers a cell, but only to above the target that it gave to. So the
// lowest target beyond an exit never gets lower, and a bound stays true.
data Exit { bound: Ticket?, channel: Int }

inline fn is_before(a: Exit, b: Exit) -> Bool {
  b.bound is some(second) and not (a.bound is some(first) and second <= first)
}

data Scope {
  targets: Queue = Queue(),
  exits: Heap<Exit> = Heap(),

  // The last question that it has answered, its lowest target then, and any exit that led to that.
  answered: Int = 0,
  lowest: Ticket? = none,
  exit: Int? = none,
}

pub type Scopes {
  all: List<Scope>,
  scope_of: List<Int>,

  // For each channel that's an exit, its latest bound. Only that one counts.
  bounds: List<Ticket?>,

  questions: Int = 0,
  waiting: List<Int> = [],
}

// Each pool starts in the scope that has this number, and no channel may lead out of one.
pub fn Scopes.new(take scope_of: List<Int>, ways: Ways) -> Scopes {
  Scopes {
    all: List.filled_by(scope_of.size, _ => Scope {}),
    scope_of,
    bounds: List.filled(ways.channels.size, none),
  }
}

// Puts a pool's openings and spouts in its scope's order, or moves them up there.
pub inline fn Scopes.offer(edit self, grid: Grid, edit lineups: Lineups, ways: Ways, pool: Int) {
  for role in [Role.opening, :spout] {
    lineups.post(grid, ways.passages, pool, role, edit @all[@scope_of[pool]].targets)
  }
}

// Makes a channel an exit, or forgets the bound that it had.
pub fn Scopes.add_exit(edit self, ways: Ways, channel: Int) {
  @bounds[channel] = none
  @all[@scope_of[ways.channels[channel].from]].exits.push(Exit { bound: none, channel }, is_before)
}

// The lowest target that a pool is taken to reach, unless that's above the level `ceiling`. It
// calls `note_raised` with each exit whose bound it raises.
pub simd fn Scopes.lowest(
  edit self,
  grid: Grid,
  edit lineups: Lineups,
  edit ways: Ways,
  giver: Int,
  ceiling: Int,
  note_raised: fn(Int),
) -> Ticket? {
  @questions += 1
  @waiting.push(@scope_of[giver])
  while @waiting.last() is some(scope) {
    if @answer(grid, edit lineups, edit ways, copy scope, ceiling, note_raised) is some(beyond) {
      @waiting.push(beyond)
    } else {
      _ = @waiting.pop()
    }
  }

  lowest = try @all[@scope_of[giver]].lowest
  if lowest.order <= ceiling { lowest } else { none }
}

// Finds a scope's lowest target, or just a bound if that's above `ceiling`. If it needs another
// scope's answer first, it returns that one.
inline fn Scopes.answer(
  edit self,
  grid: Grid,
  edit lineups: Lineups,
  edit ways: Ways,
  scope: Int,
  ceiling: Int,
  note_raised: fn(Int),
) -> Int? {
  var lowest = lineups.first_in(
    grid,
    ways.passages,
    edit @all[scope].targets,
    pool => @scope_of[pool] == scope,
  )
  var exit: Int? = none
  while @all[scope].exits.peek() is some(first) {
    Exit { bound, channel } = copy first
    (from, beyond) = (@scope_of[ways.channels[channel].from], @scope_of[ways.channels[channel].to])
    if from != scope or bound != @bounds[channel] or not ways.is_open(channel) {
      @all[scope].exits.pop(is_before)
      continue
    }

    if bound is some(least) {
      if lowest is some(own) and own <= least { break }
      if least.order > ceiling
          or (@all[beyond].answered == @questions and @all[beyond].lowest == bound) {
        (lowest, exit) = (bound, channel)
        break
      }
    }

    if @all[beyond].answered != @questions { return beyond }
    @bounds[channel] = @all[beyond].lowest
    note_raised(channel)
    if @bounds[channel] is none {
      @all[scope].exits.pop(is_before)
    } else {
      @all[scope].exits.replace_first(Exit { bound: @bounds[channel], channel }, is_before)
    }
  }

  (@all[scope].answered, @all[scope].lowest, @all[scope].exit) = (@questions, lowest, exit)
  none
}

// Call this when a pool has no way to the one whose target `lowest` has just given it.
pub simd fn Scopes.cut_off(
  edit self,
  grid: Grid,
  edit lineups: Lineups,
  edit ways: Ways,
  giver: Int,
  owner: Int,
) {
  // One of the scopes on the way can't be crossed.
  var from = giver, to = owner
  while @all[@scope_of[from]].exit is some(exit) {
    if not ways.trace(from, ways.channels[exit].from) {
      to = ways.channels[exit].from
      break
    }

    from = ways.channels[exit].to
  }

  (whole, part) = (@scope_of[from], @smaller_part(edit ways, from, to))
  for pool in part { @scope_of[pool] = @all.size }
  @all.push(Scope {})
  for pool in part {
    for role in [Role.opening, :spout] { lineups.withdraw(pool, role) }
    @offer(grid, edit lineups, ways, pool)
    for channel in ways.outlets(pool) {
      if @scope_of[ways.channels[channel].to] != @scope_of[pool] { @add_exit(ways, channel) }
    }

    for channel in ways.inlets(pool) {
      if @scope_of[ways.channels[channel].from] == whole { @add_exit(ways, channel) }
    }
  }
}

// A search through a scope. `size` counts the channels of the pools that it has come to.
data Spread { pools: List<Int>, next: Size = 0, size: Int }

// Either the pools of a scope that `from` has a way to, or those that have a way to `to`, whichever
// have fewer channels. No pool is among both, so the two searches take turns until one ends.
simd fn Scopes.smaller_part(self, edit ways: Ways, from: Int, to: Int) -> List<Int> {
  var onward = Spread { pools: [from], size: ways.channel_count(from) }
  var backward = Spread { pools: [to], size: ways.channel_count(to) }
  var seen = Set.of([from, to])
  loop {
    is_onward = onward.size <= backward.size
    edit spread = if is_onward { onward } else { backward }
    pool = copy spread.pools.get(spread.next) else return spread.pools
    spread.next += 1
    for channel in copy (if is_onward { ways.outlets(pool) } else { ways.inlets(pool) }) {
      other = if is_onward { ways.channels[channel].to } else { ways.channels[channel].from }
      if @scope_of[other] == @scope_of[from] and ways.is_open(channel) and seen.add(other) {
        spread.pools.push(other)
        spread.size += ways.channel_count(other)
      }
    }
  }
}
