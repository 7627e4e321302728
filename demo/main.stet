// A canal seen from the side. A gate opens, and a lake runs through a tunnel and climbs the far
// side. Then a pump lifts the far pond into a tank, and a sluice slowly refills the pond.
import blockwater { Cell, World }

const landscape = """
  #............................###########
  #............................#.........#
  #~~~~~~~~~~~~~####...........#.#.......#
  #~~~~~~~~~~~~~######.........#.#.......#
  ##~~~~~~~~~~~~########.......#.#########
  ###~~~~~~~~~~#########.......#.#########
  ####~~~~~~~~###########......#.#########
  ######~~~~##############.......#########
  ########~####....########.##############
  ########~~....##..........##############
  ########################################
  """

// What's on the screen. It's kept up to date from the world's changes, as a game's meshes would be.
type Screen { lines: List<List<Char>> }

fn Screen.set(edit self, cell: Cell, symbol: Char) {
  @lines[@lines.size - 1 - cell.y][cell.x] = symbol
}

fn Screen.show(edit self, edit world: World, title: Str) {
  symbols = " ▁▂▃▄▅▆█".char_list()
  for change in world.take_changes() { @set(change.cell, symbols[change.after]) }

  Console.print("Step {world.steps}: {title}")
  for line in @lines { Console.print(line.map(symbol => "{symbol}").join("")) }
  Console.print("")
}

fn load(picture: Str) -> (World, Screen) {
  lines = picture.lines()
  var world = World(lines[0].size, lines.size, 1)
  screen = Screen {
    lines: lines.map(line => line.char_list().map(c => if c == '#' { c } else { ' ' })),
  }

  for from_top, line in lines {
    for x, symbol in line.bytes {
      area = Cell(x, lines.size - 1 - from_top, 0).area()
      if symbol == '#' { world.build(area) }
      if symbol == '~' { _ = world.pour(area) }
    }
  }

  (world, screen)
}

fn settle(edit world: World) {
  while not world.is_settled() { world.step() }
}

fn main() {
  (loaded, blank) = load(landscape)
  var world = loaded, screen = blank
  gate = world.add_gate(Cell(9, 1, 0).area(), :east)
  settle(edit world)
  screen.show(edit world, "the gate is closed")

  world.open_gate(gate)
  for _ in 0..2 {
    for _ in 0..18 { world.step() }
    screen.show(edit world, "{world.flow(gate).total} units have passed the gate")
  }

  settle(edit world)
  screen.show(edit world, "the lakes are level")

  world.close_gate(gate)
  pump = world.add_pump(Cell(29, 3, 0), :east, 4)
  settle(edit world)
  screen.show(
    edit world,
    "the gate is closed, and the pump has lifted {world.flow(pump).total} units",
  )

  world.set_rate(pump, 0)
  world.remove(gate)
  sluice = world.add_sluice(Cell(9, 1, 0).area(), :east, 1)
  for _ in 0..30 { world.step() }
  screen.show(
    edit world,
    "a sluice has replaced the gate, and let {world.flow(sluice).total} units by in 30 steps",
  )

  settle(edit world)
  screen.show(edit world, "the lakes are level again, after {world.flow(sluice).total} units")

  work = world.work
  for _ in 0..1000 { world.step() }
  Console.print(
    "There are {world.total_water()} units, and 1000 more steps visited {world.work - work} rows."
  )
}
