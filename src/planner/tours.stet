// A walk over a territory.
import ../grid { Cell, Layer }

// Returns a walk from `start` that visits every cell of work that's connected to it in the
// territory. It follows a spanning tree, with short cuts on the way back. So for a territory of n
// cells, the walk and the way back to `start` take at most 2(n - 1) moves, which is what
// territories.stet allows for.
pub fn tour(is_inside: Layer<Bool>, is_work: Layer<Bool>, start: Cell) -> List<Cell> {
  tree = Tree(is_inside, start)
  var work_below = is_inside.map((_, _) => 0)
  for _, cell in reverse tree.cells {
    own = if is_work.at(cell) { 1 } else { 0 }
    work_below.set(cell, own + tree.children(cell).sum(child => work_below.at(child)))
  }

  var walk = List<Cell>(), waiting: List<Cell> = [start]
  while waiting.pop() is some(cell) {
    parent_depth = tree.depth(cell) - 1
    while walk.last() is some(here) and tree.depth(here) > parent_depth {
      walk.push(tree.step_back(here, parent_depth))
    }

    walk.push(cell)

    // Small branches go first, so that the robot doesn't have to come back for them.
    branches = tree.children(cell).filter(child => work_below.at(child) > 0)
    waiting.append(branches.sorted_by(child => -work_below.at(child)))
  }

  walk
}

// A depth-first tree. Of any two neighbors in one, the shallower is an ancestor of the other.
data Tree { cells: List<Cell>, depths: Layer<Int?> }  // `cells` has parents before their children.

fn Tree.new(is_inside: Layer<Bool>, root: Cell) -> Tree {
  var tree = Tree { cells: [root], depths: is_inside.map((_, _) => none) }
  var trail: List<Cell> = [root]
  tree.depths.set(root, 0)
  while trail.last() is some(last) {
    around = last.neighbors()
    next = around.first_where(
      cell => is_inside.has(cell) and is_inside.at(cell) and not tree.has(cell)
    ) else {
      _ = trail.pop()
      continue
    }

    tree.depths.set(next, trail.size)
    tree.cells.push(next)
    trail.push(next)
  }

  tree
}

fn Tree.has(self, cell: Cell) -> Bool { @depths.has(cell) and @depths.at(cell) is not none }

fn Tree.depth(self, cell: Cell) -> Int { @depths.at(cell) else panic("the cell is in the tree") }

fn Tree.children(self, cell: Cell) -> List<Cell> {
  around = cell.neighbors()
  around.filter(next => @has(next) and @depth(next) == @depth(cell) + 1)
}

// Returns the shallowest neighbor that isn't above `depth`.
fn Tree.step_back(self, here: Cell, depth: Int) -> Cell {
  around = here.neighbors()
  options = around.filter(cell => @has(cell) and @depth(cell) >= depth)
  options.min_by(cell => @depth(cell)) else panic("a cell is beside its parent")
}
