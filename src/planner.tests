// The plan as a whole. Each step's rules are tested beside that step.
import /share/field { Centimeters, Field, MilliwattHours, Percent, Place, Row }
import ./energy { Gauge, Rate }
import ./fleet { Fleet }
import ./report { Reading, Report }
import ./samples { full, harvest_with, moving, pick, round, row_1, stopped, stretch, to_dock }

test "the row or dock that a stuck robot hadn't reached is free once it confirms the stop" {
  tray = each(0, 60)
  var harvest = harvest_with([:yard, :yard], rows: [Row { ..row_1, length: 500 }])
  bo = stopped(1, :yard, tray: tray)
  [order, _] =
    round(edit harvest, [stopped(1, :yard, tray: tray), bo]).orders else panic("two robots")
  harvest.fleet.mark_stuck(0)
  expect round(edit harvest, [moving(3, :headland(300)), bo]).orders == [:stop, :stop]
  expect round(edit harvest, [stopped(3, :headland(300)), bo]).orders == [:stop, order]
  expect order == if tray == 0 { pick(1, stretch(0, 500)) } else { to_dock(1) }
}

// ---- The end of a run ----

test "a run isn't over until each robot is home, unloaded, half charged and not silent" {
  var harvest = harvest_with([:yard], rows: [])
  harvest.record([stopped(1, :yard, full / 2)], 1s, 2s)
  expect is_over(harvest)
  harvest.record([none], 1s, 2s)
  expect is_over(harvest)

  answer: Report? = each(
    stopped(1, :yard, full / 2 - 1),
    stopped(1, :yard, tray: 1),
    stopped(1, :headland(1)),
    moving(1, :yard),
    none,
  )
  harvest.record([answer], 1s, 2s)
  expect not is_over(harvest)
}

test "a stuck robot holds up the end of a run, even at home" {
  var harvest = harvest_with([:yard], rows: [])
  harvest.fleet.mark_stuck(0)
  _ = round(edit harvest, [stopped(2, :yard)])
  expect not is_over(harvest)
  expect harvest.fleet.free(0) and is_over(harvest)
}

// ---- Any field, and any answers ----

type Docks = Int where it >= 1
type Capacity = MilliwattHours where it > 0
type Spot = in_yard | in_dock(Docks) | on_headland(Centimeters) | in_row(Percent)

// An answer from any field. `lead` is how far its number is ahead of the keeper's.
data Sighting {
  lead: Lead,
  is_stopped: Bool,
  spot: Spot,
  capacity: Capacity,
  battery: Percent,
  tray: Percent,
}

type Lead = Int where -1 <= it <= 1

fn Sighting.report(self, robot: Robot, row: Row) -> Report {
  place: Place = match @spot {
    :in_yard => :yard
    :in_dock(dock) => :dock(dock)
    :on_headland(along) => :headland(along)
    :in_row(percent) => :row(row, row.length * percent / 100)
  }

  charge = @capacity * @battery / 100
  reading = Reading { place, charge, capacity: @capacity, tray: @tray }
  Report { number: max(robot.number + @lead, 0), is_stopped: @is_stopped, reading }
}

test "a round is planned in time and within the field, whatever FIELD and the robots say" (
  docks: Docks,
  mouth: Centimeters,
  length: Centimeters,
  gap: Centimeters,
  reserve: MilliwattHours,
  guess: Rate,
  rounds: List<[Sighting?; 3]>,
) {
  var fleet = Fleet.new(gap)
  for name in ["ada", "bo", "cy"] {
    fleet.add(Robot.new(name, reserve, Gauge.new(guess), Gauge.new(guess)))
  }

  row = Row { number: 1, mouth, length }
  var harvest = Harvest.new(Field { rows: [row], docks }, fleet)
  for seen in rounds {
    answers = List.filled_by(3, i => seen[i].map(it => it.report(harvest.robots()[i], row)))
    for order in round(edit harvest, answers).orders {
      if order is some(:dock(sent)) { expect 1 <= sent.dock <= docks }
      if order is some(:pick(sent)) { expect sent.row == 1 and sent.to_cm <= length }
    }
  }
}
