// Which work is within reach of the robots' batteries, and who has to charge further to reach it.
import /share/field { MilliwattHours }
import ./crop { RowCrop }
import ./dispatch { shortest_job }
import ./energy { Budget }
import ./harvest { Harvest }
import ./levels { is_rested, rested_charge }
import ./robot { Robot }

// Returns the rows that are left, if no robot that's merely rested could begin any of them. A
// silent or stuck robot and its row don't count against that, since help may take hours.
pub fn far_work(harvest: Harvest) -> List<RowCrop> {
  if harvest.is_finishing { return [] }
  for crop in harvest.crop.rows {
    if is_ordinary_work(crop, harvest.robots()) { return [] }
  }

  harvest.crop.rows.filter(crop => not crop.unpicked.is_empty())
}

fn is_ordinary_work(crop: RowCrop, robots: [Robot]) -> Bool {
  not crop.unpicked.is_empty()
    and not robots.any(robot => robot.needs_help() and robot.uses_row(crop.row.number))
    and robots.any(robot => {
      reading = robot.reading else return false
      not robot.needs_help() and could_begin(robot, crop, rested_charge(reading.capacity))
    })
}

// It isn't rested, or more charge would bring some of the far work within its reach.
pub fn needs_dock(robot: Robot, far_rows: [RowCrop]) -> Bool {
  now = robot.known()
  not is_rested(now) or far_rows.any(crop => {
    could_begin(robot, crop, now.capacity) and not could_begin(robot, crop, now.charge)
  })
}

// No robot on the field has been sent to it, or could begin it when full. One that has never
// answered might have any battery.
pub fn is_too_far(crop: RowCrop, robots: [Robot]) -> Bool {
  next = crop.unpicked.first() else return false
  robots.any(robot => robot.reading is not none) and robots.all(robot => {
    reading = robot.reading else return robot.contact is :removed
    is_sent = robot.task is :pick(job) and job.row == crop.row and job.stretch.to > next.from
    not is_sent and not could_begin(robot, crop, reading.capacity)
  })
}

// Could the robot afford a job in this row, if it set out from the yard with this charge?
fn could_begin(robot: Robot, crop: RowCrop, charge: MilliwattHours) -> Bool {
  next = crop.unpicked.first() else return false
  budget = Budget {
    place: :yard,
    charge,
    reserve: robot.reserve,
    driving: robot.driving.rate,
    picking: robot.picking.rate,
  }

  budget.reach(crop.row, next.from) >= min(shortest_job, next.to - next.from)
}
