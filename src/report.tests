import ./samples { at, midnight, place, rectangle, running, shut }

test "a report's summaries agree with its cells" {
  var floor = running(["D........."])
  place(edit floor, 1, at(0, 0), water_ml: 0, cleaned: [at(1, 0), at(2, 0)])
  place(edit floor, 2, at(0, 0), battery_mwh: 0, cleaned: [at(3, 0)])
  shut(edit floor, at(6, 0))
  shut(edit floor, at(9, 0), until: midnight + 1m)

  report =
    Report(floor, floor.shift else panic("a shift is running"), midnight + 1m, is_final: true)
  expect report.picture == ["D---..!!!!"]
  expect report.cells[3]
    == Finding { cell: at(4, 0), outcome: :missed, reason: :no_water, robot: 1 }
  expect report.totals == Totals { floor_cells: 9, cleaned: 3, missed: 2, unreachable: 4 }
  expect report.reasons.map(total => (total.reason, total.cells))
    == [(:closed, 1), (:behind_closure, 3), (:no_water, 2)]
  expect report.robots.map(total => (total.id, total.cleaned)) == [(1, 2), (2, 1)]
  expect report.closures.map(closure => closure.area) == [rectangle(6, 0)]
}

test "a floor with no rooms has all of its cells outside them, and an older report shows neither" {
  floor = running(["D.."])
  report = Report(floor, floor.shift else panic("a shift is running"), midnight, is_final: true)
  expect report.rooms == some([])
    and report.outside_rooms == Summary { totals: report.totals, reasons: report.reasons }
  expect not json.encode(Report { ..report, rooms: none, outside_rooms: none }).contains("rooms")
}
