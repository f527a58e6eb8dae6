// The supervisor's view of how a floor is divided.
import json { Json }
import server/http { Request }
import server/verbs { Verbs }
import ./access { Person }
import ./dispatch
import ./floor { max_robots, Floor }
import ./grid { Cell, Layer }
import ./order { Action, IdleReason }
import ./robot { RobotId }
import ./state { database }

pub fn add_routes(edit router: http.Router<Text>) {
  router.read("GET /floors/:name/territories", show)
}

data TerritoryView is Json {
  robot: RobotId,
  symbol: Text,
  action: Action,
  reason: IdleReason?,
  cells_to_clean: Size,
  estimated_mwh: Int,
  cells: List<Cell>,
}

data DivisionView is Json {
  picture: List<Text>,
  unassigned: Size,
  territories: List<TerritoryView>,
}

const robot_symbols = "abcdefghijklmnopqrstuvwxyz012345"
expect robot_symbols.size == max_robots

fn show(_: Person, request: Request, name: Str) -> DivisionView {
  now = Clock.now()
  division = database.read(request, state => view(state.floor(name), now))
  for territory in division.territories {
    if territory.reason == :planning_failed {
      Log.line("planning failed for robot {territory.robot}")
    }
  }

  division
}

fn view(floor: Floor, now: Moment) -> DivisionView {
  var symbols: Layer<Char?> = floor.grid.tiles.map((_, _) => none)
  var is_unassigned = floor.grid.tiles.map((cell, _) => floor.is_dirty(cell))
  var territories = List<TerritoryView>()
  for (worker, order) in dispatch.preview(floor, now) {
    place = floor.robots.keys().find(worker.id) else panic("a worker is one of the floor's robots")
    symbol = Char(robot_symbols[place])
    for cell in order.territory { symbols.set(cell, symbol) }
    for cell in order.clean { is_unassigned.set(cell, false) }
    territories.push(TerritoryView {
      robot: worker.id,
      symbol: "{symbol}",
      action: order.action,
      reason: order.reason,
      cells_to_clean: order.clean.size,
      estimated_mwh: order.charge_used(worker.usage),
      cells: order.territory,
    })
  }

  is_passable = floor.passable_cells(now)
  picture = floor.grid.draw((cell, tile) => {
    if tile is :wall { return tile.symbol }
    if not is_passable.at(cell) { return '!' }
    if floor.shift?.is_cleaned(cell) == true { return '-' }
    if tile is :dock { tile.symbol } else { symbols.at(cell) else tile.symbol }
  })

  unassigned = is_unassigned.cells_where((_, is_left) => is_left).size
  DivisionView { picture, unassigned, territories }
}
