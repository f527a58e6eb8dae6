// Chooses the cell that each robot's territory grows from.
import ../grid { Cell }
import ../paths
import ../robot { RobotId }
import ../room { Priority }
import ../survey { Survey }
import ../worker { Worker }

// `trip` is the moves that it takes to drive to the cell, and from there to a dock.
pub data Seed { worker: Worker, cell: Cell, trip: Int }

// All that a robot cleans on one order has the priority of its seed.
pub fn Seed.is_to_clean(self, cell: Cell, survey: Survey) -> Bool {
  survey.is_work_for(cell, @worker) and survey.priorities.at(cell) == survey.priorities.at(@cell)
}

// Each worker is seeded in the highest priority that has a cell left for it. One that can't afford
// to clean any cell gets no seed.
pub fn choose(survey: Survey) -> List<Seed> {
  var tiers = Priority.all.map(_ => List<Cell>())
  for cell in survey.is_work.cells_where((_, is_work) => is_work) {
    tiers[Int(survey.priorities.at(cell))].push(cell)
  }

  tiers.retain(work => not work.is_empty())

  first = first_to_choose(survey, tiers)
  var seeds = List<Seed>()
  for work in tiers {
    unseeded = survey.workers.filter(worker => not seeds.any(seed => seed.worker.id == worker.id))
    seeds.append(choose_in(survey, work, unseeded, first))
  }

  seeds
}

// When more than one priority is open to the asking robot, it has first pick of the most urgent.
fn first_to_choose(survey: Survey, tiers: [List<Cell>]) -> RobotId? {
  if tiers.size < 2 { return none }
  worker = try survey.workers.first_where(worker => survey.is_asking(worker.id))
  approaches = survey.moves_from(worker.reading.position)
  open = tiers.count(work => work.any(cell => survey.is_open_to(worker, cell, approaches)))
  if open > 1 { worker.id } else { none }
}

fn choose_in(survey: Survey, work: [Cell], workers: [Worker], first: RobotId?) -> List<Seed> {
  var seeds = List<Seed>()
  var newcomers = List<Worker>()
  for worker in workers {
    match seed_in_own_work(survey, work, worker) {
      some(seed) => seeds.push(seed)
      none => newcomers.push(worker)
    }
  }

  // After `first`, the weakest go first, so that they get the nearest work.
  for worker in newcomers.sorted_by(worker => (worker.id != first, worker.capacity())) {
    rivals = seeds.filter(seed => seed.worker.surfaces.any(surface => worker.surfaces.has(surface)))
    if new_seed(survey, work, worker, rivals) is some(seed) {
      seeds.push(seed)
    } else if survey.is_asking(worker.id) and new_seed(survey, work, worker, []) is some(seed) {
      // The others would start on all that's open to it, but they may never come for that work.
      seeds.retain(other => other.cell != seed.cell)
      seeds.push(seed)
    }
  }

  seeds
}

// A robot that's partway through a territory carries on from the nearest of its cells.
fn seed_in_own_work(survey: Survey, work: [Cell], worker: Worker) -> Seed? {
  own = work.filter(cell => survey.holders.at(cell) == worker.id)
  if own.is_empty() { return none }

  approaches = survey.moves_from(worker.reading.position)
  best(worker, own.filter_map(cell => {
    if not survey.is_open_to(worker, cell, approaches) { return none }
    Option { cell, trip: try survey.trip(approaches, cell), approach: try approaches.at(cell) }
  }))
}

// Robots that share a dock would box each other in if they all began beside it. So a robot begins
// beyond what the earlier ones can clean, or as far from them as it can, unless getting there and
// back would take over half of its charge.
fn new_seed(survey: Survey, work: [Cell], worker: Worker, earlier: [Seed]) -> Seed? {
  approaches = survey.moves_from(worker.reading.position)
  taken = earlier.map(seed => seed.cell)

  // This saves a search of the floor for each priority that has nothing left for the robot.
  if not work.any(cell => survey.is_open_to(worker, cell, approaches) and not taken.has(cell)) {
    return none
  }

  gaps = paths.distances(survey.is_passable, taken)
  work_gaps =
    work.filter_map(cell => if survey.is_work_for(cell, worker) { gaps.at(cell) } else { none })
  room = room_needed(work_gaps, earlier)

  best(worker, work.filter_map(cell => {
    if gaps.at(cell) == 0 or not survey.is_open_to(worker, cell, approaches) { return none }
    trip = try survey.trip(approaches, cell)
    gap = if worker.can_afford(2 * trip, 1) { min(gaps.at(cell) else room, room) } else { 0 }
    Option { cell, trip, approach: try approaches.at(cell), gap }
  }))
}

data Option { cell: Cell, trip: Int, approach: Int, gap: Int = 0 }

fn best(worker: Worker, options: [Option]) -> Seed? {
  chosen = try options.min_by(option => (-option.gap, option.approach))
  Seed { worker, cell: chosen.cell, trip: chosen.trip }
}

// Given how far each cell of work is from these seeds, returns a distance that's beyond all that
// their robots can clean.
fn room_needed(take gaps: List<Int>, seeds: [Seed]) -> Int {
  gaps.sort_by_int(gap => gap)
  farthest = gaps.first_items(seeds.sum(seed => seed.worker.capacity())).last() else return 0
  farthest + 1
}
