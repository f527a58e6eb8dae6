// Divides the work that's left among the robots that are ready for it.
//
// All territories grow at once, a cell at a time, and the robot with the least to do goes next. A
// tour of n connected cells never takes more than 2(n - 1) moves, so a territory is charged two
// moves for each cell that it adds, and stops growing when its robot can't afford another.
//
// A territory that can only grow across work that isn't for its robot waits for all the others, so
// that it doesn't cut off a robot that could do that work.
import ../grid { Cell, Layer }
import ../robot { RobotId }
import ../survey { Survey }
import ./seeds { Seed }

// A cell has one owner at most, so territories can't overlap.
pub data Territories { owners: Layer<RobotId?>, seeds: List<Seed> }

pub fn Territories.cells_of(self, id: RobotId) -> List<Cell> {
  @owners.cells_where((_, owner) => owner == id)
}

pub fn draw(survey: Survey) -> Territories {
  chosen = seeds.choose(survey)
  var land = Land {
    owners: survey.is_passable.map((_, _) => none),
    reached_from: survey.is_passable.map((_, _) => none),
  }

  var growers = chosen.map(seed => {
    kept = survey.is_work.cells_where(
      (cell, _) => survey.keeper(cell) == seed.worker.id and seed.is_to_clean(cell, survey)
    )
    Grower { seed, moves: seed.trip, load: kept.size }
  })

  for i, seed in chosen {
    land.owners.set(seed.cell, seed.worker.id)
    growers[i].reach(survey, edit land, Step { from: seed.cell, to: seed.cell })
  }

  while growers.find_min_by(grower => (grower.has_to_cross(), grower.load)) is some(i) {
    if not growers[i].grow(survey, edit land) { _ = growers.remove(i) }
  }

  Territories { owners: land.owners, seeds: chosen }
}

// A cell that a robot won't clean is reached without being owned. It only joins its territory if it
// turns out to be on the way to some work.
data Land { owners: Layer<RobotId?>, reached_from: Layer<Cell?> }

// Returns the unowned cells by which `cell` was reached, beginning with itself.
fn Land.bridge_to(self, cell: Cell) -> List<Cell> {
  var bridge = List<Cell>(), next = cell
  while @owners.at(next) is none {
    bridge.push(next)
    next = @reached_from.at(next) else panic("reached cells lead back to a territory")
  }

  bridge
}

data Step { from: Cell, to: Cell }

data Grower {
  seed: Seed,
  moves: Int,  // enough to drive to the territory, tour it and get to a dock
  cells: Int = 1,  // to clean
  load: Int,  // the work that it keeps from its last order, and the other cells that it has reached
  steps_to_work: Deque<Step> = Deque(),
  other_steps: Deque<Step> = Deque(),
  steps_across_work: Deque<Step> = Deque(),  // to work that isn't for this robot
}

fn Grower.has_to_cross(self) -> Bool { @steps_to_work.is_empty() and @other_steps.is_empty() }

// Tries one more step, and returns false once the territory is complete.
fn Grower.grow(edit self, survey: Survey, edit land: Land) -> Bool {
  if not @seed.worker.can_afford(@moves + 2, @cells + 1) { return false }
  step = @steps_to_work.pop_front()
    else @other_steps.pop_front()
    else @steps_across_work.pop_front()
    else return false
  if land.reached_from.at(step.to) is not none { return true }

  if @seed.is_to_clean(step.to, survey) {
    added = land.bridge_to(step.from) + [step.to]
    @moves += 2 * added.size
    @cells += 1
    if not @seed.worker.can_afford(@moves, @cells) { return false }
    for cell in added { land.owners.set(cell, @seed.worker.id) }
  }

  @reach(survey, edit land, step)
  true
}

fn Grower.reach(edit self, survey: Survey, edit land: Land, step: Step) {
  land.reached_from.set(step.to, step.from)
  if survey.keeper(step.to) is none { @load += 1 }
  for next in step.to.neighbors() {
    if not survey.is_available(next, @seed.worker.id) { continue }
    if land.reached_from.at(next) is not none { continue }
    edit steps = if @seed.is_to_clean(next, survey) {
      @steps_to_work
    } else if survey.is_work.at(next) {
      @steps_across_work
    } else {
      @other_steps
    }

    steps.push_back(Step { from: step.to, to: next })
  }
}
