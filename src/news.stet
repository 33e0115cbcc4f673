// Tells the supervisor what a round has changed. It compares the two states, so that the planner
// has nothing to print.
import /share/field { meters }
import ./account { closure, silence, sticking }
import ./docks { GivingWay }
import ./harvest { Harvest }
import ./radio { Answer }
import ./robot { Robot }
import ./watch { FailedDocking }

// The last three parameters have the reasons for what happened, which the states don't show.
pub fn between(
  before: Harvest,
  after: Harvest,
  answers: [Answer],
  failures: [FailedDocking],
  given_way: [GivingWay],
) -> List<Text> {
  var lines = failures.map(failure => failed_docking(failure, after.robots()[failure.robot].name))
  picked_before = picked_rows(before)
  for row in picked_rows(after) {
    if not picked_before.has(row) { lines.push("Row {row} is picked.") }
  }

  var failed_polls = List<Text>()
  for index, robot in after.robots() {
    was = before.robots()[index]
    if was.contact is not :silent and robot.contact is :silent {
      lines.push(silence(robot))
      if answers[index] is :unheard(why) {
        failed_polls.push("The last poll of {robot.name} failed: {why}")
      }
    } else if was.contact is :silent | :removed and robot.contact is :answering {
      lines.push("{robot.name} is answering again, from {robot.known().place.describe()}.")
    }

    if robot.is_stuck and not was.is_stuck { lines.push(sticking(robot)) }
    if before.duties[index].recall is none and after.duties[index].recall is some(recall) {
      lines.push("{robot.name} is recalled, because {recall.reason}.")
    }

    if new_order(robot) is some(line) { lines.push(line) }
  }

  for pair in given_way {
    lines.push(giving_way(after.robots()[pair.leaver], after.robots()[pair.waiter]))
  }

  lines + failed_polls
}

// While a robot has a job in a row, its next answer may put some of that back.
fn picked_rows(harvest: Harvest) -> Set<Int> {
  var with_jobs = Set<Int>()
  for robot in harvest.robots() {
    if robot.task is :pick(job) { with_jobs.add(job.row.number) }
  }

  var picked = Set<Int>()
  for crop in harvest.crop.rows {
    if crop.unpicked.is_empty() and not with_jobs.has(crop.row.number) {
      picked.add(crop.row.number)
    }
  }

  picked
}

fn failed_docking(failure: FailedDocking, name: Str) -> Text {
  outcome: Text = match failure.outcome {
    :robot_stuck => "It's the second, so the fault may be the robot's, and this dock stays open."
    :dock_kept => "It's the last open dock, so it stays open and {name} stays in it."
    :dock_closed => closure(failure.dock)
  }

  "Dock {failure.dock} is doing nothing for {name}. {outcome}"
}

fn giving_way(leaver: Robot, waiter: Robot) -> Text {
  reason = "{waiter.name} is waiting with less than half the reserve"
  "{leaver.name} gives way at {leaver.known().place.describe()}, because {reason}."
}

fn new_order(robot: Robot) -> Text? {
  if robot.phase is not :to_send { return none }
  match robot.task {
    :pick(job) => {
      stretch = "from {meters(job.stretch.from)} to {meters(job.stretch.to)}"
      "{robot.name} picks row {job.row.number}, {stretch}."
    }
    :leave_row(row, _) => "{robot.name} leaves row {row.number}."
    :dock(dock) => "{robot.name} goes to dock {dock}."
    :idle | :go_to_yard | :unknown => none
  }
}
