// Whole nights, played by simulated robots that follow their orders. The rules are checked against
// this file's own record of the world and of what each robot was told, and not the service's.
import random
import ./closure { Area, Closure }
import ./dispatch
import ./floor { CheckIn, Floor }
import ./grid { Cell }
import ./order { Order }
import ./report { Report }
import ./robot { Reading, Robot, Status, Usage }
import ./samples { at, midnight, running }

data Machine {
  usage: Usage,
  position: Cell,
  battery: Int,
  water: Int,
  status: Status = :ready,
  order: Order = Order { action: :wait },
  told_at: Moment = midnight,
}

data World {
  map: List<Text>,
  floor: Floor,
  machines: List<Machine>,
  now: Moment = midnight,
  closed: List<(Cell, Moment)> = [],
  obstacles: Set<Cell> = Set(),
  cleaned: Set<Cell> = Set(),
  check_ins: Int = 0,
  moves: Int = 0,
}

fn World.new(map: List<Text>, machines: List<Machine>) -> World {
  var world = World { map, floor: running(map), machines }
  for i, machine in machines {
    world.floor.add_robot(i + 1, Robot { name: "{i}", usage: machine.usage })
  }

  world
}

fn World.symbol(self, cell: Cell) -> u8? { @map.get(cell.y)?.get(cell.x) }

fn World.is_clear(self, cell: Cell) -> Bool {
  @symbol(cell) is some('.' | 'D')
    and not @obstacles.has(cell)
    and not @closed.any(((where_closed, until)) => where_closed == cell and @now < until)
    and not @machines.any(machine => machine.status == :stuck and machine.position == cell)
}

fn flood(start: Cell, can_enter: fn(Cell) -> Bool) -> Set<Cell> {
  var found = Set.of([start]), waiting: List<Cell> = [start]
  while waiting.pop() is some(cell) {
    for (dx, dy) in [(0, 1), (1, 0), (0, -1), (-1, 0)] {
      next = at(cell.x + dx, cell.y + dy)
      if can_enter(next) and not found.has(next) {
        found.add(next)
        waiting.push(next)
      }
    }
  }

  found
}

fn World.check_in(edit self, i: Int, cleaned: List<Cell> = [], obstacles: List<Cell> = []) {
  @check_ins += 1
  Machine { position, battery, water, status, .. } = @machines[i]
  reading = Reading {
    sequence: @check_ins,
    at: @now,
    position,
    battery_mwh: battery,
    water_ml: water,
    status,
  }

  @machines[i].order = dispatch.check_in(
    edit @floor,
    i + 1,
    CheckIn { reading, cleaned, obstacles },
    dispatch.propose,
  ).order
  @machines[i].told_at = @now
  @expect_sound_order(i)
}

fn World.expect_sound_order(self, i: Int) {
  Machine { usage, position, battery, water, order, .. } = @machines[i]
  expect order.reason != :planning_failed
  territory = Set.of(order.territory)
  for j, other in @machines {
    if j != i and @now < other.told_at + 5m {
      expect not territory.has_any(Set.of(other.order.territory))
    }
  }

  if order.territory.first() is some(first) {
    expect flood(first, cell => territory.has(cell)) == territory
  }

  expect order.clean.all(
    cell => @symbol(cell) == '.' and @is_clear(cell) and not @cleaned.has(cell)
  )
  expect (order.action == :clean) == (order.clean.size > 0)
  expect (order.action == :wait) == order.route.is_empty()

  last = order.route.last() else return
  expect order.route[0] == position and @symbol(last) == 'D'
  var left = battery - order.clean.size * usage.clean_mwh
  for step in 1..order.route.size {
    (from, to) = (order.route[step - 1], order.route[step])
    expect (from.x - to.x).abs() + (from.y - to.y).abs() == 1 and @is_clear(to)
    left -= usage.drive_mwh
  }

  expect left >= if order.action == :clean { usage.reserve_mwh } else { 0 }
  expect order.clean.size * usage.water_ml <= water
}

// Follows a robot's order for some moves, or until something is in the way, and then checks in.
fn World.work(edit self, i: Int, moves: Int) {
  var machine = @machines[i], cleaned = List<Cell>()
  to_clean = Set.of(machine.order.clean)
  is_expired = @now >= machine.told_at + 5m
  for step, cell in machine.order.route.first_items(if is_expired { 0 } else { moves + 1 }) {
    if step > 0 {
      if not @is_clear(cell) { break }
      machine.position = cell
      machine.battery -= machine.usage.drive_mwh
      @moves += 1
    }

    if to_clean.has(cell) and not @cleaned.has(cell) {
      machine.battery -= machine.usage.clean_mwh
      machine.water -= machine.usage.water_ml
      @cleaned.add(cell)
      cleaned.push(cell)
    }
  }

  expect machine.battery >= 0 and machine.water >= 0
  @machines[i] = machine
  @check_in(i, cleaned)
}

// Has the robots take turns until they've all been told to wait, twice over.
fn World.finish(edit self, moves_per_turn: Int) -> Int {
  var rounds = 0, quiet_rounds = 0
  while quiet_rounds < 2 {
    for i in 0..@machines.size { @work(i, moves_per_turn) }
    is_quiet = @machines.all(machine => machine.order.action == :wait)
    quiet_rounds = if is_quiet { quiet_rounds + 1 } else { 0 }
    rounds += 1
    expect rounds < 500
  }

  rounds
}

fn World.expect_true_report(self) {
  shift = @floor.shift else panic("the shift is running")
  findings = Report(@floor, shift, @now, is_final: false).cells
  expect findings.size == @map.sum(line => line.count("."))
  expect Set.of(findings.map(finding => finding.cell)).size == findings.size

  for finding in findings {
    cell = finding.cell
    has_dock = flood(cell, next => @is_clear(next)).any(found => @symbol(found) == 'D')
    expect @symbol(cell) == '.'
    expect finding.outcome
      == if @cleaned.has(cell) {
        :cleaned
      } else if @is_clear(cell) and has_dock {
        :missed
      } else {
        :unreachable
      }
  }
}

type Who = Int where 0 <= it < 3
type Side = Int where 0 <= it < 6
type Few = Int where 0 <= it <= 9
type Supply = Int where 0 <= it <= 200

type Event =
  | work(Who, Few)
  | find_obstacle(Who, Side, Side)
  | set_status(Who, Status)
  | set_supplies(Who, Supply, Supply)
  | close(Side, Side, Few)
  | pass_minutes(Few)

fn World.play(edit self, event: Event) {
  match event {
    :work(i, moves) => @work(i, moves)
    :find_obstacle(i, x, y) => if @symbol(at(x, y)) != '#' {
      @obstacles.add(at(x, y))
      @check_in(i, obstacles: [at(x, y)])
    }
    :set_status(i, status) => {
      @machines[i].status = status
      @check_in(i)
    }
    :set_supplies(i, battery, water) => {
      @machines[i].battery = battery
      @machines[i].water = water
      @check_in(i)
    }
    :close(x, y, minutes) => {
      until = @now + 1m * minutes
      @closed.push((at(x, y), until))
      closure = Closure { area: Area { x, y }, note: "wet", closed_by: "cleo", until }
      @floor.close("{@closed.size}", closure, @now)
    }
    :pass_minutes(minutes) => @now += 1m * minutes
  }
}

// A floor with docks in two corners, where about a fifth of the other cells are walls.
fn small_world(seed: u64) -> World {
  var rng = random.new(seed)
  map = List.filled_by(6, y => {
    symbols = List.filled_by(6, x => if x == y and x is 0 | 5 {
      "D"
    } else if rng.below(5) == 0 {
      "#"
    } else {
      "."
    })

    symbols.join("")
  })

  machines = List.filled_by(3, i => Machine {
    usage: Usage { drive_mwh: 1 + i % 2, clean_mwh: i, water_ml: i, reserve_mwh: 4 * i },
    position: if i == 2 { at(5, 5) } else { at(0, 0) },
    battery: rng.below(200),
    water: rng.below(60),
  })

  World(map, machines)
}

test "every order is sound, and all that can be cleaned is, whatever happens" (
  seed: u64,
  events: List<Event>,
) {
  var world = small_world(seed)
  for event in events { world.play(event) }
  world.expect_true_report()

  world.play(:pass_minutes(9))
  for i in 0..3 {
    world.machines[i].battery = 100_000
    world.machines[i].water = 100_000
    world.play(:set_status(i, :ready))
  }

  in_reach = world.machines
    .filter(machine => world.is_clear(machine.position))
    .flat_map(machine => {
      around = flood(machine.position, cell => world.is_clear(cell)).keys()
      if around.any(cell => world.symbol(cell) == 'D') { around } else { [] }
    })

  _ = world.finish(moves_per_turn: 4)
  for cell in in_reach { expect world.cleaned.has(cell) or world.symbol(cell) == 'D' }
  world.expect_true_report()
}

// Eight rooms off a corridor, which has the only dock at one end.
fn offices() -> List<Text> {
  room = List.filled(7, "........#".repeat(4))
  doors = "###.#####".repeat(4)
  room + [doors, "D" + ".".repeat(35), ".".repeat(36), doors] + room
}

test "four robots clean some offices in much less time than one, and with little extra driving" {
  machine = Machine { usage: samples.usage, position: at(0, 8), battery: 100_000, water: 100_000 }
  floor_cells = offices().sum(line => line.count("."))
  var alone = World(offices(), [machine]), together = World(offices(), List.filled(4, machine))
  for i in 0..4 { together.check_in(i) }

  (rounds_alone, rounds_together) = (alone.finish(10), together.finish(10))
  expect alone.cleaned.size == floor_cells and together.cleaned.size == floor_cells
  expect rounds_together * 2 < rounds_alone
  expect alone.moves * 2 < floor_cells * 3 and together.moves < floor_cells * 2
}
