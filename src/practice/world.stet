// A simulated field, whose robots follow PROTOCOL.md. They have no bumpers and no common sense, so
// that any bad order shows as an accident. It shares none of the keeper's logic.
import /share/field { Field }
import /share/wire { Dock, InRow, OnHeadland, Order, OrderNumber, Pick, Poll, Position, Report }

// The world moves a second at a time, and these are for one second.
const drive_cm = 50
const pick_cm = 5
const unload_percent = 2

const robot_length_cm = 80

// How one robot is built.
pub data Build {
  capacity_mwh: Int = 100_000,
  drive_mwh_per_m: Int = 20,
  pick_mwh_per_m: Int = 400,
  tray_cm: Int = 15_000,  // how much of a row fills the tray
  standby_mwh: Int = 1,   // what it uses each second, whatever it's doing
  charge_mwh: Int = 100,  // what a dock gives it each second
  overshoot_cm: Int = 0,  // how far it rolls on past the end of a job, without picking
}

pub data Machine {
  name: Text,
  build: Build,
  charge: Int,  // in hundredths of a milliwatt-hour
  position: Position = :yard,
  load_cm: Int = 0,
  number: Int = 0,
  order: Order = :stop,
  has_begun: Bool = false,  // It has been to the start of the job in `order`.
  is_muted: Bool = false,
  is_switched_off: Bool = false,
  is_jammed: Bool = false,  // It takes orders and answers, but can't move or pick.
}

pub fn Machine.new(name: Str, build: Build) -> Machine {
  Machine { name, build, charge: build.capacity_mwh * 100 }
}

// `picked` has an entry for each centimeter of each row.
pub data World {
  field: Field,
  machines: List<Machine>,
  picked: List<List<Bool>>,
  accidents: Set<Text> = Set(),
  broken_docks: Set<Int> = Set(),  // These neither charge nor unload.
}

pub fn World.new(field: Field, take machines: List<Machine>) -> World {
  World { field, machines, picked: field.rows.map(row => List.filled(row.length, false)) }
}

pub fn World.unpicked_cm(self) -> Int { @picked.sum(row => row.count(is_picked => not is_picked)) }

pub fn World.list_accidents(self) -> List<Text> { @accidents.keys() }

pub fn World.answer(edit self, poll: Poll) -> Report? {
  edit machine = try @machines.first_where(each_one => each_one.name == poll.robot)
  if machine.is_muted or machine.is_switched_off { return none }
  if OrderNumber.of(poll.number) is none { return none }
  is_current = poll.number > machine.number or poll.number == machine.number and poll.order == :stop
  if is_current and poll.order is some(order) {
    machine.number = poll.number
    machine.order = order
    machine.has_begun = false
  }

  Report {
    robot: machine.name,
    number: machine.number,
    stopped: machine.order is :stop,
    place: machine.position,
    battery_mwh: machine.charge / 100,
    capacity_mwh: machine.build.capacity_mwh,
    tray_percent: machine.load_cm * 100 / machine.build.tray_cm,
  }
}

pub fn World.machine(self, name: Str) -> Machine? {
  copy try @machines.first_where(machine => machine.name == name)
}

// Returns false if there's no such robot.
pub fn World.set_muted(edit self, name: Str, is_muted: Bool) -> Bool {
  edit machine = @machines.first_where(each_one => each_one.name == name) else return false
  machine.is_muted = is_muted
  true
}

// Returns false if there's no such robot.
pub fn World.set_jammed(edit self, name: Str, is_jammed: Bool) -> Bool {
  edit machine = @machines.first_where(each_one => each_one.name == name) else return false
  machine.is_jammed = is_jammed
  true
}

// Returns false if there's no such dock.
pub fn World.set_broken(edit self, dock: Int, is_broken: Bool) -> Bool {
  if dock < 1 or dock > @field.docks { return false }
  if is_broken { @broken_docks.add(dock) } else { _ = @broken_docks.swap_remove(dock) }
  true
}

pub fn Machine.reboot(edit self) {
  @number += 1
  @order = :stop
}

// A person switches the robot off, and takes it to the yard. Returns false if there's no such
// robot.
pub fn World.carry_off(edit self, name: Str) -> Bool {
  edit machine = @machines.first_where(each_one => each_one.name == name) else return false
  machine.reboot()
  machine.is_switched_off = true
  machine.position = :yard
  true
}

pub fn World.pass_second(edit self) {
  for edit machine in @machines {
    if machine.is_switched_off { continue }
    machine.follow_order(@field, edit @picked) catch Confused(_) {
      @accidents.add("{machine.name} got an order that it can't follow")
      machine.order = :stop
    }

    machine.stand_by(@broken_docks)
    if machine.charge <= 0 {
      @accidents.add("{machine.name} ran flat")
      machine.charge = 0
      machine.order = :stop
    }
  }

  for index, one in @machines {
    for other in @machines[..index] {
      if (accident_between(one, other) else accident_between(other, one)) is some(accident) {
        @accidents.add("{one.name} and {other.name} {accident}")
      }
    }
  }
}

fn accident_between(one: Machine, other: Machine) -> Str? {
  if one.position is :dock(_) and one.position == other.position { return "are in one dock" }
  if one.order is :dock(_) and one.order == other.order { return "are sent to one dock" }
  if one.order is :pick(job) and other.order is :pick(theirs) and job.row == theirs.row {
    if one.nearest(job) <= other.nearest(theirs) <= job.to_cm {
      return "are sent to one piece of a row"
    }
  }

  :row(here) = one.position else return none
  :row(there) = other.position else return none
  if here.row != there.row { return none }
  if (here.cm - there.cm).abs() < robot_length_cm { return "collided" }
  if one.order is :pick(_) and other.order is :leave_row and here.cm < there.cm {
    return "are heading for each other"
  }

  none
}

// Returns the closest to the row's mouth that the rest of its job takes the robot.
fn Machine.nearest(self, job: Pick) -> Int {
  :row(at) = @position else return 0
  if @has_begun { at.cm } else { min(at.cm, job.from_cm) }
}

data Confused {}

fn Machine.follow_order(edit self, field: Field, edit picked: List<List<Bool>>) {
  if @is_jammed { return }
  match (@order, @position) {
    (:stop, _) => {}
    (:leave_row, :row(at)) if at.cm > 0 => @drive_in_row(at, 0)
    (:leave_row, :row(at)) => @arrive(:headland(OnHeadland { cm: field.rows[at.row - 1].mouth }))
    (:leave_row, _) => @order = :stop
    (:pick(job), _)
      if field.row(job.row) is some(row) and job.to_cm > row.length => fail Confused {}
    (:pick(job), :row(at)) if at.row == job.row and at.cm != job.from_cm and not @has_begun =>
      @drive_in_row(at, job.from_cm)
    (:pick(job), :row(at)) if at.row == job.row => @pick(at, job.to_cm, edit picked[at.row - 1])
    (_, :row(_)) => fail Confused {}
    (:pick(job), _) => {
      row = field.row(job.row) else fail Confused {}
      if @drive_along(row.mouth) { @position = :row(InRow { row: job.row, cm: 0 }) }
    }
    (:go_to_yard, _) => if @drive_along(0) { @arrive(:yard) }
    (:dock(dock), _) => if @drive_along(0) { @arrive(:dock(dock)) }
  }
}

fn Machine.arrive(edit self, position: Position) {
  @position = position
  @order = :stop
}

// Drives along the headland, or returns true if it's there already.
fn Machine.drive_along(edit self, target: Int) -> Bool {
  along = if @position is :headland(at) { Int(at.cm) } else { 0 }
  if along == target { return true }
  @position = :headland(OnHeadland { cm: @drive(along, target) })
  false
}

fn Machine.drive_in_row(edit self, at: InRow, target: Int) {
  @position = :row(InRow { row: at.row, cm: @drive(at.cm, target) })
}

// Pays for a second of driving, and returns the point that it gets to.
fn Machine.drive(edit self, from: Int, target: Int) -> Int {
  step = (target - from).clamp(-drive_cm, drive_cm)
  @charge -= step.abs() * @build.drive_mwh_per_m
  from + step
}

fn Machine.pick(edit self, at: InRow, end: Int, edit picked: [Bool]) {
  @has_begun = true
  step = min(pick_cm, min(end - at.cm, @build.tray_cm - @load_cm))
  if step <= 0 {
    if at.cm == end {
      @position = :row(InRow { row: at.row, cm: end + @build.overshoot_cm })
    }

    @order = :stop
    return
  }

  for cm in at.cm..at.cm + step { picked[cm] = true }
  @charge -= step * @build.pick_mwh_per_m
  @load_cm += step
  @position = :row(InRow { row: at.row, cm: at.cm + step })
}

fn Machine.stand_by(edit self, broken_docks: Set<Int>) {
  @charge -= @build.standby_mwh * 100
  :dock(at) = @position else return
  if broken_docks.has(at.dock) { return }
  @charge = min(@charge + @build.charge_mwh * 100, @build.capacity_mwh * 100)
  @load_cm = max(@load_cm - (@build.tray_cm * unload_percent).ceil_div(100), 0)
}
