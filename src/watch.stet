// Notices a robot that answers but gets nowhere, and a dock that does nothing for its robot. The
// clocks aren't saved, so a restart resets them.
import /share/field { Field, MilliwattHours, Percent, Place }
import ./crop { RowCrop }
import ./fleet { only_sticks }
import ./harvest { Harvest, has_no_new_orders, keeps_books }
import ./levels { may_be_full }
import ./reach { far_work, needs_dock }
import ./report { Reading }
import ./robot { Robot }

// A robot has to get farther than this from a spot to count as moving.
const max_wander = 10

// `clocks` has one entry for each of the fleet's robots, in the same order.
pub type Watch { limit: Duration, clocks: List<Clocks> }

// `spots` has each place that the robot has reported from and stayed near ever since, the oldest
// first. With only one, a robot that rocks to either side of another would seem to be moving.
data Clocks { spots: List<Spot> = [], docking: Docking? = none }

// `time` is how long the robot has been on orders to move since it first reported from here.
data Spot { place: Place, time: Duration }

// `time` is how long the robot has stood in the dock since its highest charge or lowest tray.
data Docking { dock: Int, highest: MilliwattHours, lowest: Percent, time: Duration }

// What a round shows of a docking.
type Progress = unknown | gaining | stalled(dock: Int, time: Duration)

// `robot` is a position in the fleet.
pub data FailedDocking { robot: Size, dock: Int, outcome: Outcome }

pub type Outcome = robot_stuck | dock_kept | dock_closed

pub fn Watch.new(robots: Size, limit: Duration) -> Watch {
  Watch { limit, clocks: List.filled(robots, Clocks {}) }
}

// Runs the clocks over a round that has just been recorded, and acts on those that have run out.
// `before` has the robots as they were when they were polled.
pub fn Watch.review(
  edit self,
  edit harvest: Harvest,
  before: [Robot],
  elapsed: Duration,
) -> List<FailedDocking> {
  claim keeps_books(old harvest, harvest) and harvest.is_finishing == old harvest.is_finishing
  claim if has_no_new_orders(old harvest) { has_no_new_orders(harvest) }
  claim only_sticks((old harvest).fleet.robots, harvest.fleet.robots)
  claim every dock in (old harvest).field.closed_docks { harvest.field.closed_docks.has(dock) }

  // However many dockings fail, the keeper never leaves itself without a dock.
  claim if (old harvest).field.open_dock_count() >= 1 { harvest.field.open_dock_count() >= 1 }

  // Only an answer makes a robot stuck.
  claim every i, was in (old harvest).fleet.robots {
    if was.contact is not :answering { harvest.fleet.robots[i] == was }
  }

  @check_robots(edit harvest, before, elapsed)
  @check_docks(edit harvest, before, elapsed)
}

fn Watch.check_robots(edit self, edit harvest: Harvest, before: [Robot], elapsed: Duration) {
  for index, was in before {
    if @clocks[index].time_standing(was, harvest.robots()[index], elapsed) is some(time)
        and time >= @limit {
      @mark_stuck(edit harvest, index)
    }
  }
}

fn Watch.mark_stuck(edit self, edit harvest: Harvest, index: Size) {
  harvest.fleet.mark_stuck(index)
  @clocks[index] = Clocks {}
}

// Returns how long the robot has been on orders to move without leaving some spot, or none if this
// round can't tell.
fn Clocks.time_standing(edit self, was: Robot, now: Robot, elapsed: Duration) -> Duration? {
  if now.contact is :silent | :removed { @spots.clear() }
  if was.has_order_to_move() {
    for edit spot in @spots { spot.time += elapsed }
  }

  if not now.is_in_service() { return none }
  place = now.known().place
  @spots.retain(spot => is_near(spot.place, place))
  if not @spots.any(spot => spot.place == place) { @spots.push(Spot { place, time: 0s }) }

  // A robot reports as soon as it has taken an order, before it can have moved.
  has_just_set_off = was.phase is :to_send and now.phase is :under_way
  if has_just_set_off { none } else { @spots[0].time }
}

fn is_near(spot: Place, place: Place) -> Bool {
  match (spot, place) {
    (:headland(one), :headland(other)) => (one - other).abs() <= max_wander
    (:row(row, one), :row(there, other)) => row == there and (one - other).abs() <= max_wander
    else => spot == place
  }
}

fn Watch.check_docks(
  edit self,
  edit harvest: Harvest,
  before: [Robot],
  elapsed: Duration,
) -> List<FailedDocking> {
  far_rows = far_work(harvest)
  clear_records(edit harvest, far_rows)

  // The robots go one at a time, since a dock that's closed for one may leave the next in the last.
  var failures = List<FailedDocking>()
  for index, was in before {
    needed = needed_dock(harvest.robots()[index], harvest.field, far_rows)
    @forget_dead_dock(edit harvest, index, needed)
    match @clocks[index].time_docking(was, harvest.robots()[index], needed, elapsed) {
      :unknown => {}
      :gaining => harvest.duties[index].dead_dock = none
      :stalled(dock, time) => if time >= @limit and harvest.duties[index].dead_dock is none {
        outcome = @act(edit harvest, index, dock)
        failures.push(FailedDocking { robot: index, dock, outcome })
      }
    }
  }

  failures
}

// A robot that has had all that it needs is no longer under suspicion for a dock that was closed.
fn clear_records(edit harvest: Harvest, far_rows: [RowCrop]) {
  for index, robot in harvest.fleet.robots {
    if robot.is_in_service() and not needs_dock(robot, far_rows) {
      harvest.duties[index].has_closed_dock = false
    }
  }
}

// A dead dock that was kept because it was the last is forgotten once its robot doesn't need it,
// and tried afresh once another is open.
fn Watch.forget_dead_dock(edit self, edit harvest: Harvest, index: Size, needed: Int?) {
  dead = harvest.duties[index].dead_dock else return
  if needed == dead and harvest.field.is_last_open(dead) { return }
  harvest.duties[index].dead_dock = none
  @clocks[index].docking = none
}

// Returns the open dock that the robot is in, if it needs charge or unloading and isn't stuck.
fn needed_dock(robot: Robot, field: Field, far_rows: [RowCrop]) -> Int? {
  :dock(dock) = try robot.place() else return none
  if robot.is_stuck or may_be_full(robot.known()) { return none }
  if field.is_open(dock) and needs_dock(robot, far_rows) { dock } else { none }
}

// Runs the docking's clock over a round. `needed` is the dock that the robot is in and needs.
fn Clocks.time_docking(
  edit self,
  was: Robot,
  now: Robot,
  needed: Int?,
  elapsed: Duration,
) -> Progress {
  if now.contact is :silent or @docking?.dock != needed { @docking = none }
  if edit @docking is some(docking) and not was.has_order_to_move() { docking.time += elapsed }

  dock = needed else return :unknown
  if now.contact is not :answering { return :unknown }
  @note_reading(dock, now.known())
}

// Starts the docking's clock if it has none, and resets it if the reading shows a gain.
fn Clocks.note_reading(edit self, dock: Int, now: Reading) -> Progress {
  best = @docking else {
    @docking = Docking { dock, highest: now.charge, lowest: now.tray, time: 0s }
    return :unknown
  }

  if now.charge <= best.highest and now.tray >= best.lowest { return :stalled(dock, best.time) }
  highest = max(best.highest, now.charge)
  @docking = Docking { dock, highest, lowest: min(best.lowest, now.tray), time: 0s }
  :gaining
}

// Decides what follows from a failed docking, and does it.
fn Watch.act(edit self, edit harvest: Harvest, index: Size, dock: Int) -> Outcome {
  if harvest.duties[index].has_closed_dock {
    @mark_stuck(edit harvest, index)
    return :robot_stuck
  }

  if harvest.field.is_last_open(dock) {
    harvest.duties[index].dead_dock = dock
    return :dock_kept
  }

  harvest.field.closed_docks.push(dock)
  harvest.duties[index].has_closed_dock = true
  @clocks[index].docking = none
  :dock_closed
}
