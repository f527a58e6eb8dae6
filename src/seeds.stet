// Chooses the cell that each robot's territory grows from.
import ./grid { Cell }
import ./survey { Survey, Worker }
import ./paths

// `trip` is the moves that it takes to drive to the cell, and from there to a dock.
pub data Seed { worker: Worker, cell: Cell, trip: Int }

// A worker that can't afford to clean any cell gets no seed.
pub fn choose(survey: Survey) -> List<Seed> {
  work = survey.is_work.cells_where((_, is_work) => is_work)
  var seeds = List<Seed>()

  // The weakest go first, so that they get the nearest work.
  for worker in survey.workers.sorted_by(worker => worker.capacity()) {
    if best_seed(survey, work, worker, seeds) is some(seed) { seeds.push(seed) }
  }

  seeds
}

// Robots that share a dock would box each other in if they all began beside it. So a robot begins
// beyond what the earlier ones can clean, or as far from them as it can, unless getting there and
// back would take over half of its charge.
fn best_seed(survey: Survey, work: [Cell], worker: Worker, earlier: [Seed]) -> Seed? {
  approaches = survey.moves_from(worker.reading.position)
  gaps = paths.distances(survey.is_open, earlier.map(seed => seed.cell))
  room = room_needed(work.filter_map(cell => gaps.at(cell)), earlier)

  options = work.filter_map(cell => {
    approach = try approaches.at(cell)
    trip = try survey.trip(approaches, cell)
    gap = gaps.at(cell) else room
    if gaps.at(cell) == 0 or not worker.can_afford(trip, 1) { return none }

    useful_gap = if worker.can_afford(2 * trip, 1) { min(gap, room) } else { 0 }
    Option { cell, trip, rank: (-useful_gap, approach) }
  })

  best = try options.min_by(option => option.rank)
  Seed { worker, cell: best.cell, trip: best.trip }
}

data Option { cell: Cell, trip: Int, rank: (Int, Int) }

// Given how far each cell of work is from these seeds, returns a distance that's beyond all that
// their robots can clean.
fn room_needed(take gaps: List<Int>, seeds: [Seed]) -> Int {
  gaps.sort_by_int(gap => gap)
  farthest = gaps.first_items(seeds.sum(seed => seed.worker.capacity())).last() else return 0
  farthest + 1
}
