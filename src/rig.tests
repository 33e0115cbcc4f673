// The rig for trials.tests, in which the planner drives the simulated robots. The world judges by
// what physically happens, so a trial doesn't depend on the keeper's own idea of what's safe.
import random
import /share/field { Field, Row }
import /share/wire { InRow, OnHeadland, Poll, Position }
import ./account { account }
import ./commands { obey }
import ./dispatch
import ./docks { share_out }
import ./energy { Gauge, Rate }
import ./fleet { Fleet }
import ./harvest { Harvest }
import ./planner
import ./practice/world { Build, Machine, World }
import ./reach { is_too_far }
import ./recall
import ./report { Report }
import ./robot { Robot }
import ./timesheet { Activity }
import ./watch { Watch }

pub const reserve = 10_000
const stuck_after = 60s

// How the battery readings are out, by up to 1% of the capacity either way.
pub type Waver = at_random | by_turns | sags_when_moving | drifts | in_steps

pub data Trial {
  world: World,
  harvest: Harvest,
  watch: Watch,
  rng: random.Rng,
  poll_seconds: Int = 4,
  loss_percent: Int = 0,  // of polls that are lost, held up or unanswered
  late_polls: List<Poll> = [],
  typed: List<Text> = [],  // by the supervisor, since the last round
  seconds: Int = 0,
  is_staggered: Bool = true,
  quick_unload: Bool = false,
  waver: Waver? = none,
  wrong_percent: Int = 0,  // of the answers from a moving picker that name a wrong depth
  // Only these may set off an alarm.
  ever_jammed: Set<Text> = Set(),
  ever_broken: Set<Int> = Set(),
}

// ---- Setting a trial up ----

pub fn Trial.new(
  builds: [Build],
  rows: Int,
  length: Int,
  docks: Int,
  seed: Int = 0,
  first_mouth: Int = 1000,
) -> Trial {
  field = Field {
    rows: List.filled_by(rows, i => Row { number: i + 1, mouth: first_mouth + 150 * i, length }),
    docks,
  }

  machines = List.filled_by(builds.size, i => Machine.new("r{i}", builds[i]))
  world = World.new(field, machines)
  watch = Watch.new(builds.size, stuck_after)
  Trial { harvest: new_harvest(world), world, watch, rng: random.new(u64(seed)) }
}

// The keeper's first guesses are right only for the default build.
pub fn new_harvest(world: World, pick_guess: Rate = 400) -> Harvest {
  var fleet = Fleet.new(gap: 200)
  for machine in world.machines {
    fleet.add(
      Robot.new(machine.name, reserve, driving: Gauge.new(20), picking: Gauge.new(pick_guess))
    )
  }

  Harvest.new(world.field, fleet)
}

// There's one row and one dock, and polls are a second apart.
pub fn one_row(builds: [Build], mouth: Int, length: Int, seed: Int = 0) -> Trial {
  Trial {
    ..Trial.new(builds, rows: 1, length, docks: 1, seed, first_mouth: mouth),
    poll_seconds: 1,
  }
}

// There's one dock, and one row of a meter. The robots are in the yard with this much of 100 Wh.
pub fn distant_row(mouth: Int, charges_wh: [Int]) -> Trial {
  builds = List.filled(charges_wh.size, Build {})
  var trial = Trial.new(builds, rows: 1, length: 100, docks: 1, first_mouth: mouth)
  for index, wh in charges_wh { trial.world.machines[index].charge = wh * 1000 * 100 }
  trial
}

// The robots start in the yard with this much of 500 Wh, and the reserve is 30 Wh. One dock makes
// up for what ten of them use while they wait.
pub fn slow_chargers(charges_wh: [Int], rows: Int, docks: Int) -> Trial {
  build = Build { capacity_mwh: 500_000, standby_mwh: 5, charge_mwh: 50 }
  var trial = Trial.new(List.filled(charges_wh.size, build), rows, length: 10_000, docks)
  trial.harvest.fleet.resume(200, 30_000)
  for index, wh in charges_wh { trial.world.machines[index].charge = wh * 1000 * 100 }
  trial
}

// ---- One round ----

pub fn Trial.play_round(edit self) {
  if not @late_polls.is_empty() and @rng.below(4) == 0 {
    _ = @world.answer(@late_polls.remove(@rng.below(@late_polls.size)))
  }

  var answers = List<Report?>()
  before = copy @harvest.robots()
  for robot in before {
    poll = robot.poll()
    @expect_harmless(robot, poll)
    answers.push(@deliver(poll))
  }

  @harvest.record(answers, 1s * @poll_seconds, silent_after: 30s)
  for line in replace(edit @typed, []) { _ = obey(edit @harvest, line) }
  @review(before)
  if @is_staggered {
    _ = planner.plan(edit @harvest, @quick_unload)
  } else {
    plan_without_stagger(edit @harvest)
  }

  for _ in 0..@poll_seconds { @world.pass_second() }
  @seconds += @poll_seconds
  expect @world.accidents.keys() == []
}

fn Trial.deliver(edit self, poll: Poll) -> Report? {
  if @rng.below(100) < @loss_percent {
    match @rng.below(3) {
      0 => {}
      1 => @late_polls.push(poll)
      else => { _ = @world.answer(poll) }
    }

    return none
  }

  var sent = try @world.answer(poll)
  if @waver is some(waver) {
    error = @misreading(waver, sent)
    sent.battery_mwh = (sent.battery_mwh + error).clamp(0, sent.capacity_mwh)
  }

  is_picking =
    @world.machine(poll.robot) is some(machine) and machine.order is :pick(_) and machine.has_begun
  if @wrong_percent > 0
      and is_picking
      and edit sent.place is :row(at)
      and @rng.below(100) < @wrong_percent {
    at.cm = @rng.below(@world.field.rows[at.row - 1].length + 1)
  }

  Report.from_wire(sent, @harvest.field)
}

fn Trial.misreading(edit self, waver: Waver, sent: wire.Report) -> Int {
  most = sent.capacity_mwh / 100
  match waver {
    :at_random => @rng.below(2 * most + 1) - most
    :by_turns => if @seconds / @poll_seconds % 2 == 0 { most } else { -most }
    :sags_when_moving => if sent.stopped or sent.place is :yard { most } else { -most }
    :drifts => most * ((@seconds % 400 - 200).abs() - 100) / 100
    :in_steps => most - sent.battery_mwh % (2 * most)
  }
}

// A poll with no order lets the robot go on with the one that it has.
fn Trial.expect_harmless(self, robot: Robot, poll: Poll) {
  if poll.order == :stop { return }
  expect not robot.is_stuck
  if robot.task is :dock(dock) { expect not @harvest.field.closed_docks.has(dock) }
  if robot.task is :pick(job) {
    expect not @harvest.robots().any(other => {
      other.is_stuck and other.depth_in(job.row.number) is not none
    })
  }

  if poll.order is some(:pick(_)) and robot.reading is some(now) and now.place is :dock(_) {
    expect now.tray == 0 and now.charge * 100 / now.capacity >= if @quick_unload { 60 } else { 90 }
  }
}

// Runs the clocks, and expects no false alarm.
fn Trial.review(edit self, before: [Robot]) {
  failures = @watch.review(edit @harvest, before, 1s * @poll_seconds)
  expect failures.all(failure => @ever_broken.has(failure.dock))
  for index, robot in @harvest.robots() {
    if robot.is_stuck and not before[index].is_stuck {
      expect @ever_jammed.has(robot.name) or failures.any(failure => failure.robot == index)
    }
  }
}

fn plan_without_stagger(edit harvest: Harvest) {
  recall.review_recalls(edit harvest, quick_unload: false)
  recall.interrupt(edit harvest)
  dispatch.hand_out_jobs(edit harvest, quick_unload: false)
  recall.bring_back(edit harvest)
  _ = share_out(edit harvest, quick_unload: false)
}

// Plays a round, in which a job may only be called off to clear the way for another robot, or once
// it's begun, for a full tray or an early recall.
pub fn Trial.play_round_without_turning_back(edit self) {
  before = copy @harvest.robots()
  @play_round()
  for index, robot in @harvest.robots() {
    if not before[index].is_on_job() or robot.phase is not :stopping { continue }
    if robot.contact is not :answering { continue }
    is_due = @world.machines[index].has_begun
      and @harvest.duties[index].recall is some(:full_tray | :early)
    is_in_the_way = any other in 0..before.size {
      other != index and @harvest.duties[other].recall is not none and before[other].uses_row(1)
    }

    expect is_due or is_in_the_way
  }
}

// ---- Many rounds ----

pub fn Trial.play(edit self, seconds: Int) {
  for _ in 0..seconds / @poll_seconds { @play_round() }
}

// Calls `play_one` for each round of the harvest, which has to end in time with every row picked.
pub fn Trial.play_until_over(edit self, limit: Duration, play_one: fn(edit Trial)) {
  while not planner.is_over(@harvest) {
    play_one(edit self)
    expect @seconds < limit.seconds()
  }

  expect @world.unpicked_cm() == 0
}

// Once there's nothing more for the keeper to do, it has five minutes to end the run.
pub fn Trial.play_to_end(edit self) {
  var last_busy = @seconds
  @play_until_over(24h, (edit it) => {
    it.help()
    it.play_round()
    is_done = it.world.machines.all(is_put_away) and it.harvest.crop.is_picked()
    if not is_done { last_busy = it.seconds }
    expect it.seconds - last_busy < 300
  })

  expect @world.machines.all(machine => machine.position is :yard | :dock(_))
  for machine in @world.machines {
    if machine.position is :dock(at) { expect at.dock <= @world.field.docks }
  }

  expect @harvest.duties.all(duty => duty.timesheet.total() == 1s * @seconds)
}

// It's home, with less than 1% in its tray and at least half its charge.
fn is_put_away(machine: Machine) -> Bool {
  machine.position is :yard | :dock(_)
    and machine.load_cm * 100 < machine.build.tray_cm
    and machine.charge >= machine.build.capacity_mwh * 50
}

pub fn Trial.play_to_end_within_reach(edit self) {
  @play_until_over(12h, (edit it) => {
    it.help()
    it.play_round()
    expect not is_too_far(it.harvest.crop.rows[0], it.harvest.robots())
  })
}

// Plays until a robot has a job, for longer than it takes to charge three from empty.
pub fn Trial.begins_picking(edit self) -> Bool {
  while @seconds < 3600 {
    @play_round()
    if @harvest.robots().any(robot => robot.is_on_job()) { return true }
  }

  false
}

// Plays until every tray is empty, and returns how many seconds that took after the picking.
pub fn Trial.wait_after_last_pick(edit self) -> Int {
  while not @harvest.crop.is_picked() { @play_round() }
  last_pick = @seconds
  while @world.machines.any(machine => machine.load_cm > 0) { @play_round() }
  @seconds - last_pick
}

// ---- What the account says ----

pub fn Trial.fleet_seconds(self, activity: Activity) -> Int {
  @harvest.duties.sum(duty => duty.timesheet.spent(activity).seconds())
}

pub fn Trial.says_too_far(self) -> Bool { account(@harvest).contains("too far") }

// ---- Mishaps ----

pub type Slot = Int where 0 <= it < 5
pub type Few = Int where 1 <= it <= 3
pub type Loss = Int where 0 <= it <= 30
pub type Pause = Int where 0 <= it <= 300
pub type Overshoot = Int where 0 <= it <= 100

pub type Mishap =
  | goes_quiet(Slot, Pause)  // for that many seconds
  | is_carried_off(Slot, Pause)
  | reboots(Slot)
  | keeper_restarts(Pause)
  | keeper_starts_afresh
  | docks_change(Few)  // between two runs, as is the next
  | quick_unload_changes
  | jams(Slot)  // until help comes, as for the next two
  | dock_breaks(Few)
  | dock_is_closed(Few)
  | help_comes

pub type Mishaps = List<(Pause, Mishap)> where it.size <= 6

pub fn play_through(
  robots: Int,
  rows: Int,
  docks: Int,
  loss: Loss,
  mishaps: Mishaps,
  seed: Int,
  overshoot: Overshoot = 0,
  quick_unload: Bool = false,
) {
  builds = [
    Build { tray_cm: 1500 },
    Build { pick_mwh_per_m: 3000, drive_mwh_per_m: 60 },
    Build { capacity_mwh: 25_000 },
    Build {},
    Build { pick_mwh_per_m: 100, tray_cm: 700 },
  ]
  var trial = Trial.new(builds[..robots], rows, length: 5000, docks, seed)
  trial.loss_percent = loss
  trial.quick_unload = quick_unload
  for edit machine in trial.world.machines { machine.build.overshoot_cm = overshoot }
  for (pause, mishap) in mishaps {
    trial.play(pause)
    trial.suffer(mishap)
  }

  trial.play_to_end()
}

pub fn Trial.suffer(edit self, mishap: Mishap) {
  count = @world.machines.size
  match mishap {
    :goes_quiet(slot, seconds) => {
      @world.machines[slot % count].is_muted = true
      @play(seconds)
      @world.machines[slot % count].is_muted = false
    }
    :is_carried_off(slot, seconds) => {
      @world.machines[slot % count].is_muted = true
      @play(40)
      expect @world.carry_off("r{slot % count}")
      _ = @harvest.fleet.remove(slot % count)  // It may not have come back from the last time.
      expect @harvest.robots()[slot % count].contact is :removed
      @play(seconds)
      @world.machines[slot % count].is_muted = false
      @world.machines[slot % count].is_switched_off = false
    }
    :reboots(slot) => @world.machines[slot % count].reboot()
    :keeper_restarts(seconds) => {
      for _ in 0..seconds { @world.pass_second() }
      @restart()
    }
    :keeper_starts_afresh => @start_afresh()
    :jams(slot) => {
      expect @world.set_jammed("r{slot % count}", true)
      @ever_jammed.add("r{slot % count}")
    }
    :dock_breaks(dock) => if @world.set_broken(dock, true) { @ever_broken.add(dock) }
    :dock_is_closed(dock) => @typed.push("close dock {dock}")
    :help_comes => @help()
    :quick_unload_changes => {
      @quick_unload = not @quick_unload
      @restart()
    }
    :docks_change(docks) => {
      @world.field.docks = docks
      @harvest.field.docks = docks
      @restart()
    }
  }
}

fn Trial.restart(edit self) {
  @harvest.fleet.resume(200, reserve)
  @watch = Watch.new(@world.machines.size, stuck_after)
}

// The keeper is killed, and started with a new STATE folder.
pub fn Trial.start_afresh(edit self) {
  @harvest = new_harvest(@world)
  @watch = Watch.new(@world.machines.size, stuck_after)
  @seconds = 0
}

// The supervisor mends everything, and tells the keeper.
fn Trial.help(edit self) {
  @world.broken_docks = Set()
  for edit machine in @world.machines { machine.is_jammed = false }
  for index in 0..@harvest.robots().size {
    if @harvest.robots()[index].is_stuck { @typed.push("freed r{index}") }
  }

  for dock in @harvest.field.closed_docks { @typed.push("open dock {dock}") }
}

// The first robot rocks within 10 cm of one spot, and then gets free or is helped out.
pub fn Trial.rock(edit self, seconds: Int, mwh: Int) {
  spot = @world.machines[0].position
  for _ in 0..seconds / @poll_seconds {
    shift = @rng.below(21)
    position: Position = match spot {
      :headland(at) => :headland(OnHeadland { cm: max(at.cm + 10 - shift, 0) })
      :row(at) => :row(InRow { ..at, cm: max(at.cm - shift, 0) })  // never past unpicked fruit
      :yard | :dock(_) => spot
    }

    @rock_to(position, mwh)
  }

  @help()
}

// Plays a round, with the first robot in the mud here. It uses this much a second while it has an
// order to move.
pub fn Trial.rock_to(edit self, position: Position, mwh: Int) {
  expect @world.set_jammed("r0", true)
  @ever_jammed.add("r0")
  edit machine = @world.machines[0]
  if machine.order is not :stop {
    machine.position = position
    machine.charge -= (mwh - machine.build.standby_mwh) * 100 * @poll_seconds
  }

  @play_round()
}
