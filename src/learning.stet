// Which of a robot's answers measure its driving, and which its picking.
import ./energy { Gauge }
import ./report { Reading }
import ./task { Phase, Task }

// Learns from an answer under the latest order. Each order begins a new run of measuring.
pub fn learn(edit driving: Gauge, edit picking: Gauge, task: Task, phase: Phase, now: Reading) {
  picked = task.picked_by(now.place)
  to_drive = task.left_to_drive(now.place)
  if phase is not :under_way or picked is none { picking.end_run() }
  if phase is not :under_way or to_drive is none { driving.end_run() }
  if phase is :stopping | :at_rest { return }

  // Standing at a plant is part of what a picked meter costs, but rolling past the end isn't.
  if picked is some((_, part)) {
    picking.follow(part.to, now.charge, now.capacity, counts_standing: true)
  } else if to_drive is some(left) {
    driving.follow(-left, now.charge, now.capacity, counts_standing: false)
  }
}
