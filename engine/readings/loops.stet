// Shares a flow among gates and meters where their zones form loops, so that the water had a
// choice.
//
// One zone at a time is merged with a neighbor, as if the devices between them weren't there. The
// zone that has the fewest neighbors goes first, and then the one that gained or lost the least. It
// merges across its widest border, or the newest of those. So of the devices along a tunnel, just
// the narrowest is left, and it then makes one border with those of the tunnels beside it.
//
// The merges are then undone, last first. Each zone takes what it still lacks through the border
// that it merged across. None of this depends on the order of the search.
import graph { UnionFind }

import ../cells/layout { Place }
import ./gauges { Gauges }
import ./routes { Link, Rounding }

// A link's device's number, and its place. An older device's links come first.
type Age = (Int, Place)

// The links between two zones. `oldest` is the least of their ages.
data Border { links: List<Int>, width: Int, oldest: Age }

// `borders` has each neighbor, and the place of that border in the list of them all.
data Zone { gain: Int, borders: Map<Int, Int> = Map() }

// A zone's place in the order of merging. It goes through all of a zone's borders to find the
// widest, so that's put off until the rest of this comes first.
data Turn { neighbors: Int, change: Int, is_exact: Bool, newness: (Int, Int, Int), zone: Int }

Turn is Ordered

// One of a zone's links. `inward` is 1 if it leads into the zone, or else -1.
data Inlet { link: Int, inward: Int }

// A zone as it was when it merged, with the links of that border and those of its others.
data Merge { gain: Int, across: List<Inlet> = [], others: List<Inlet> = [] }

type Web {
  zones: Map<Int, Zone> = Map(),
  borders: List<Border> = [],
  merged: UnionFind = UnionFind(),
  turns: Heap<Turn> = Heap(),
}

// Tells the gauges what has passed these links. The gains of each pool's zones have to add up to 0.
pub fn share(links: [Link], gains: [Int], edit gauges: Gauges) {
  var web = Web(links, gains, gauges), merges = List<Merge>()
  while web.next_zone() is some(zone) { merges.push(web.merge(zone, links)) }

  // For each link, what it passed, and how many times that has been rounded.
  var passed = List.filled(links.size, 0), roundings = List.filled(links.size, 0)
  for _, merge in reverse merges {
    lacking = merge.gain - merge.others.sum(inlet => inlet.inward * passed[inlet.link])
    earlier = merge.others.map(inlet => roundings[inlet.link]).max() else 0
    across = merge.across.sorted_by(inlet => age_of(links[inlet.link], gauges))
    rounding = Rounding(gauges.step, across.size, earlier)
    facing = across[0].inward * links[across[0].link].sign
    for at, Inlet { link, inward } in across {
      passed[link] = rounding.share(lacking * facing, at) * facing * inward
      roundings[link] = earlier + 1
      gauges.record(links[link].device, links[link].sign * passed[link])
    }
  }
}

fn age_of(link: Link, gauges: Gauges) -> Age { (gauges.number_of(link.device), link.place) }

fn Web.new(links: [Link], gains: [Int], gauges: Gauges) -> Web {
  var web = Web {}
  for at, link in links {
    for zone in [link.from, link.to] {
      _ = web.zones.get_or_insert(zone, Zone { gain: gains[zone] })
    }

    web.borders.push(Border { links: [at], width: link.width, oldest: age_of(link, gauges) })
    web.attach(link.from, link.to, at)
  }

  for zone in web.zones.keys() { web.line_up(zone) }
  web
}

// Puts a border between two zones, or adds it to the one that they have.
fn Web.attach(edit self, zone: Int, neighbor: Int, border: Int) {
  existing = copy @zones[zone].borders.get_or_insert(neighbor, border)
  @zones[neighbor].borders[zone] = existing
  if existing == border { return }
  if @borders[existing].links.size < @borders[border].links.size { @borders.swap(existing, border) }
  @borders[existing].width += @borders[border].width
  @borders[existing].oldest = min(@borders[existing].oldest, @borders[border].oldest)
  @borders[existing].links.append(replace(edit @borders[border].links, []))
}

fn Web.rough_turn(self, zone: Int) -> Turn? {
  found = try @zones.get(zone)
  if found.borders.is_empty() { return none }
  Turn {
    neighbors: found.borders.size,
    change: found.gain.abs(),
    is_exact: false,
    newness: (0, 0, 0),
    zone,
  }
}

fn Web.line_up(edit self, zone: Int) {
  if @rough_turn(zone) is some(turn) { @turns.push(turn, (a, b) => a < b) }
}

fn Web.next_zone(edit self) -> Int? {
  loop {
    turn = try @turns.pop((a, b) => a < b)
    now = @rough_turn(turn.zone) else continue
    if (now.neighbors, now.change) != (turn.neighbors, turn.change) { continue }
    (number, place) = @borders[@widest_border(turn.zone).value].oldest
    exact = Turn { ..now, is_exact: true, newness: (-number, -place.row, -place.lane) }
    if exact == turn { return turn.zone }
    @turns.push(exact, (a, b) => a < b)
  }
}

fn Web.widest_border(self, zone: Int) -> MapEntry<Int, Int> {
  @zones[zone].borders.entry_list()
      .max_by(entry => (@borders[entry.value].width, @borders[entry.value].oldest))
    else panic("a zone only gets a turn while it has a neighbor")
}

fn Web.merge(edit self, zone: Int, links: [Link]) -> Merge {
  host = @widest_border(zone).key
  Zone { gain, borders } = @zones.swap_remove(zone) else panic("the zone has a turn")
  var merge = Merge { gain }
  @zones[host].gain += gain
  for neighbor, border in borders {
    edit inlets = if neighbor == host { merge.across } else { merge.others }
    for link in @borders[border].links {
      is_inward = @merged.find(links[link].to) == @merged.find(zone)
      inlets.push(Inlet { link, inward: if is_inward { 1 } else { -1 } })
    }

    _ = @zones[neighbor].borders.swap_remove(zone)
    if neighbor != host { @attach(host, neighbor, border) }
  }

  _ = @merged.union(zone, host)
  for neighbor, _ in borders { @line_up(neighbor) }
  merge
}
