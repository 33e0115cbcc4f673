// Calls robots back, and clears the way for them.
import /share/field { Field, Stretch }
import ./dispatch { RowUsers, must_clear, shortest_job }
import ./fleet { forgets_nothing, gap_behind }
import ./harvest {
  Harvest, Recall, has_no_new_orders, rests_only_in_open_docks, sends_none_out_too_soon,
  sends_none_to_closed_docks, stays_in_field,
}
import ./levels { can_set_out, is_rested }
import ./reach { far_work, needs_dock }
import ./report { Reading }
import ./robot { Robot }
import ./task { Job }

// A little room is left for what's picked between the report and the stop.
const full_tray_percent = 95

// Recalls each robot that needs a dock, and ends the recall of each that no longer does.
pub fn review_recalls(edit harvest: Harvest, quick_unload: Bool) {
  for index, robot in harvest.fleet.robots {
    if not robot.is_in_service() { continue }
    edit duty = harvest.duties[index]
    if is_trip_over(robot.known(), harvest.field, quick_unload) {
      duty.recall = none
      duty.picked_this_trip = 0
    } else if duty.recall is none {
      duty.recall = need(robot)
    }
  }
}

fn is_trip_over(now: Reading, field: Field, quick_unload: Bool) -> Bool {
  if is_rested(now) { return now.place.is_home() }
  can_set_out(now, quick_unload) and (now.place is :yard or field.is_in_open_dock(now.place))
}

// A picker's job ends before its charge does, so its battery is only judged once it has stopped.
fn need(robot: Robot) -> Recall? {
  budget = try robot.cautious_budget()
  if budget.place is :dock(_) { return none }
  if robot.known().tray >= full_tray_percent { return :full_tray }
  :row(row, depth) = budget.place else return none
  if robot.is_ready() and budget.reach(row, depth) < shortest_job { :low_battery } else { none }
}

// Robots that set out together come due together, and would queue for docks that had stood empty.
// So when more pickers are half spent than there are docks, the most spent come in early, but only
// as many as will find a dock.
pub fn stagger(edit harvest: Harvest) {
  var half_spent = List<(Int, Size)>()
  for index in 0..harvest.robots().size {
    if percent_spent(harvest, index) is some(spent) and spent >= 50 {
      half_spent.push((spent, index))
    }
  }

  surplus = half_spent.size - harvest.field.open_dock_count()
  early = min(surplus, spare_docks(harvest))
  if early <= 0 { return }
  for (_, index) in half_spent.sorted().last_items(early) { harvest.duties[index].recall = :early }
}

// Returns how far a picker is toward its next recall, by its tray or by its battery.
fn percent_spent(harvest: Harvest, index: Size) -> Int? {
  robot = harvest.robots()[index]
  duty = harvest.duties[index]
  if duty.recall is not none or not robot.is_in_service() { return none }
  budget = try robot.cautious_budget()
  (row, picked) = try robot.task.picked_by(budget.place)
  done = duty.picked_this_trip
  to_come = max(budget.reach(row, picked.to), 1)
  max(Int(robot.known().tray), 100 * done / (done + to_come))
}

// Returns the number of open docks, less the robots that hold one or will soon ask for one.
fn spare_docks(harvest: Harvest) -> Int {
  far_rows = far_work(harvest)
  var spare = harvest.field.open_dock_count()
  for index, robot in harvest.robots() {
    reading = robot.reading else continue
    has_dock = harvest.field.is_in_open_dock(reading.place)
      or robot.task is :dock(dock) and harvest.field.is_open(dock)
    is_coming = harvest.duties[index].recall is not none
      or robot.task.track() is none and needs_dock(robot, far_rows)
    if robot.needs_help() {
      if has_dock { spare -= 1 }
    } else if is_coming {
      spare -= 1
    }
  }

  spare
}

// Stops each robot whose task should no longer be finished. It's planned for again once it's at
// rest.
pub fn interrupt(edit harvest: Harvest) {
  claim if has_no_new_orders(old harvest) { sends_none_to_closed_docks(harvest) }
  claim if has_no_new_orders(old harvest) { has_no_new_orders(harvest) }

  users = RowUsers.of(harvest)
  for index in 0..harvest.robots().size {
    robot = harvest.robots()[index]
    if robot.phase is not :under_way { continue }
    if is_off_course(robot)
        or is_obstructed(harvest, index)
        or robot.task is :dock(dock) and not harvest.field.is_open(dock)
        or robot.task is :pick(job) and should_stop_picking(harvest, index, job, users) {
      harvest.fleet.stop(index)
    }
  }
}

fn should_stop_picking(harvest: Harvest, index: Size, job: Job, users: RowUsers) -> Bool {
  harvest.is_finishing
    or harvest.duties[index].recall is not none
    or must_clear(harvest, index, job.row, users.in_row(job.row))
    or not can_finish(harvest.robots()[index], job)
}

// The job was affordable when it was given, but the robot may have used more than was expected.
// It's held to the caution that it was given with, and to no more, which would turn it back for
// nothing.
fn can_finish(robot: Robot, job: Job) -> Bool {
  var budget = robot.budget() else panic("a robot that's under way has answered a poll")
  if job.cautious_rate is some(rate) { budget.driving = max(budget.driving, rate) }
  from = max(job.stretch.from, robot.depth_in(job.row.number) else 0)
  from >= job.stretch.to or budget.covers(job.row, Stretch { from, to: job.stretch.to })
}

fn is_off_course(robot: Robot) -> Bool {
  robot.known().place is :row(row, _) and robot.track_in(row.number) is none
}

// The fleet never puts a robot in another's way, but a person or a fault can.
fn is_obstructed(harvest: Harvest, index: Size) -> Bool {
  mover = harvest.robots()[index]
  task = mover.task
  gap = if task is :pick(_) { harvest.fleet.gap } else { 0 }
  for other, robot in harvest.robots() {
    if other == index { continue }
    if task is :dock(dock) and robot.uses_dock(dock) { return true }
    if task.track() is some(track) and robot.depth_in(track.row) is some(depth) {
      // One wrong answer can move its track on ahead of it.
      near = min(track.near, mover.depth_in(track.row) else 0)
      if near - gap_behind(task, gap) <= depth <= track.far + gap { return true }
    }
  }

  false
}

// Sends each robot that was given no job toward the yard. One whose way out isn't clear is refused
// by the fleet, and waits where it is.
pub fn bring_back(edit harvest: Harvest) {
  claim forgets_nothing(old harvest.fleet, harvest.fleet)
  claim stays_in_field(old harvest, harvest.fleet)
  claim if sends_none_to_closed_docks(old harvest) { sends_none_to_closed_docks(harvest) }
  claim every quick_unload: Bool {
    if sends_none_out_too_soon(old harvest, quick_unload) {
      sends_none_out_too_soon(harvest, quick_unload)
    }
  }

  claim rests_only_in_open_docks(harvest)

  for index in 0..harvest.robots().size {
    robot = harvest.robots()[index]
    if not robot.is_ready() { continue }
    match robot.known().place {
      :row(row, depth) => { _ = harvest.fleet.try_assign(index, :leave_row(row, depth)) }
      :yard => {}
      :dock(dock) if harvest.field.is_open(dock) => {}
      :headland(_) | :dock(_) => { _ = harvest.fleet.try_assign(index, :go_to_yard) }
    }
  }
}
