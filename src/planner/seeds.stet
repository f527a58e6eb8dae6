// Chooses the cell that each robot's territory grows from.
import ../grid { Cell }
import ../paths
import ../robot { RobotId }
import ../room { Priority }
import ../survey { Survey }
import ../worker { Worker }

// `trip` is the moves that it takes to drive to the cell, and from there to a dock.
pub data Seed { worker: Worker, cell: Cell, trip: Int }

// All that a robot cleans on one order has the priority of its seed.
pub fn Seed.is_to_clean(self, cell: Cell, survey: Survey) -> Bool {
  survey.is_work_for(cell, @worker) and survey.priorities.at(cell) == survey.priorities.at(@cell)
}

// Each worker is seeded in the highest priority that has a cell left for it. One that can't afford
// to clean any cell gets no seed.
//
// The weakest choose first, so that they get the nearest work. But at a check-in, the others' seeds
// are only a guess, and mustn't cost the asking robot work that's open to it. So it's favored in
// one of two ways, by how many priorities are open to it:
// - If several are, it could be pushed down to a lower one, so it has `first_pick`. Taking over a
//   seed would prevent that too, but it would often start at the far end of the urgent work.
// - If just one is, it could be left idle. It keeps its turn, so that weaker robots still get the
//   nearest work, and only if they leave it none does it `take_over_seed`.
pub fn choose(survey: Survey) -> List<Seed> {
  var tiers = Priority.all.map(_ => List<Cell>())
  for cell in survey.is_work.cells_where((_, is_work) => is_work) {
    tiers[Int(survey.priorities.at(cell))].push(cell)
  }

  tiers.retain(work => not work.is_empty())

  first = first_pick(survey, tiers)
  var seeds = List<Seed>()
  for work in tiers {
    unseeded = survey.workers.filter(worker => not seeds.any(seed => seed.worker.id == worker.id))
    seeds.append(choose_in(survey, work, unseeded, first))
  }

  seeds
}

// Returns the asking robot, if more than one priority is open to it. This keeps the rule that a
// robot's work has the highest priority that's open to it.
fn first_pick(survey: Survey, tiers: [List<Cell>]) -> RobotId? {
  if tiers.size < 2 { return none }
  worker = try survey.workers.first_where(worker => survey.is_asking(worker.id))
  approaches = survey.moves_from(worker.reading.position)
  open = tiers.count(work => work.any(cell => survey.is_open_to(worker, cell, approaches)))
  if open > 1 { worker.id } else { none }
}

fn choose_in(survey: Survey, work: [Cell], workers: [Worker], first: RobotId?) -> List<Seed> {
  var seeds = List<Seed>()
  var newcomers = List<Worker>()
  for worker in workers {
    match seed_in_own_work(survey, work, worker) {
      some(seed) => seeds.push(seed)
      none => newcomers.push(worker)
    }
  }

  for worker in newcomers.sorted_by(worker => (worker.id != first, worker.capacity())) {
    rivals = seeds.filter(seed => seed.worker.surfaces.any(surface => worker.surfaces.has(surface)))
    if new_seed(survey, work, worker, rivals) is some(seed) {
      seeds.push(seed)
    } else if survey.is_asking(worker.id) {
      take_over_seed(edit seeds, survey, work, worker)
    }
  }

  seeds
}

// If any of this work is open to the worker, gives it the nearest, though that's another's seed.
// This keeps the rule that a ready robot isn't left idle while a cell is open to it, since the
// other robot may never come for that work.
fn take_over_seed(edit seeds: List<Seed>, survey: Survey, work: [Cell], worker: Worker) {
  seed = new_seed(survey, work, worker, earlier: []) else return
  seeds.retain(other => other.cell != seed.cell)
  seeds.push(seed)
}

// A robot that's partway through a territory carries on from the nearest of its cells.
fn seed_in_own_work(survey: Survey, work: [Cell], worker: Worker) -> Seed? {
  own = work.filter(cell => survey.holders.at(cell) == worker.id)
  if own.is_empty() { return none }

  approaches = survey.moves_from(worker.reading.position)
  clearest_then_nearest(worker, own.filter_map(cell => {
    if not survey.is_open_to(worker, cell, approaches) { return none }
    Candidate { cell, trip: try survey.trip(approaches, cell), approach: try approaches.at(cell) }
  }))
}

// Robots that share a dock would box each other in if they all began beside it. So a robot begins
// beyond what the earlier ones can clean, or as far from them as it can, unless getting there and
// back would take over half of its charge.
fn new_seed(survey: Survey, work: [Cell], worker: Worker, earlier: [Seed]) -> Seed? {
  approaches = survey.moves_from(worker.reading.position)
  taken = earlier.map(seed => seed.cell)

  // This saves a search of the floor for each priority that has nothing left for the robot.
  if not work.any(cell => survey.is_open_to(worker, cell, approaches) and not taken.has(cell)) {
    return none
  }

  gaps = paths.distances(survey.is_passable, taken)
  work_gaps =
    work.filter_map(cell => if survey.is_work_for(cell, worker) { gaps.at(cell) } else { none })
  clearance = clearance_needed(work_gaps, earlier)

  clearest_then_nearest(worker, work.filter_map(cell => {
    if gaps.at(cell) == 0 or not survey.is_open_to(worker, cell, approaches) { return none }
    trip = try survey.trip(approaches, cell)
    gap = if worker.can_afford(2 * trip, 1) {
      min(gaps.at(cell) else clearance, clearance)
    } else {
      0
    }

    Candidate { cell, trip, approach: try approaches.at(cell), gap }
  }))
}

// A cell that could be a robot's seed. `approach` is the moves that it takes to get there, and
// `gap` is its distance from the earlier seeds, as far as that's of any use.
data Candidate { cell: Cell, trip: Int, approach: Int, gap: Int = 0 }

fn clearest_then_nearest(worker: Worker, candidates: [Candidate]) -> Seed? {
  chosen = try candidates.min_by(candidate => (-candidate.gap, candidate.approach))
  Seed { worker, cell: chosen.cell, trip: chosen.trip }
}

// Given how far each cell of work is from these seeds, returns a distance that's beyond all that
// their robots can clean.
fn clearance_needed(take gaps: List<Int>, seeds: [Seed]) -> Int {
  gaps.sort_by_int(gap => gap)
  farthest = gaps.first_items(seeds.sum(seed => seed.worker.capacity())).last() else return 0
  farthest + 1
}
