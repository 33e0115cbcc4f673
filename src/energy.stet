// Learns what a robot uses for each meter, and estimates what a job will cost it.
import bytes { Bytes }
import /share/field { Centimeters, MilliwattHours, Place, Row, Stretch }

pub const max_rate = 1_000_000_000

// In milliwatt-hours for each meter.
pub type Rate = Int where 1 <= it <= max_rate

// A battery reading may be out by this much of the capacity, either way.
pub const error_percent = 1

// A full measurement spans this much of the battery, so that the errors are small beside it.
const measured_percent = 10

// A robot that rocks within 10 cm of one spot may fall this far behind the farthest that it got.
const max_rocking = 20

// A robot that gains no ground for more answers than this was held up.
const max_pause = 10

// One learned rate, and the measurement that's being collected for it. It's confirmed once a
// measurement has come out no higher than the rate that followed from it.
//
// A measurement is made of runs, in which each step begins with the reading that ended the one
// before. So the errors cancel, but for those at each run's two ends.
pub type Gauge {
  pub readonly rate: Rate,
  pub readonly is_confirmed: Bool = false,
  used: Int = 0,
  distance: Int = 0,
  earlier_runs: Size = 0,
  mark: Mark? = none,  // This is none between runs.
}

pub Gauge is Bytes

// The farthest that a run has got, the charge there, and the number of answers since.
data Mark { progress: Int, charge: MilliwattHours, pause: Size = 0 }

pub fn Gauge.new(first_guess: Rate) -> Gauge { Gauge { rate: first_guess } }

// Takes in an answer. `progress` is in centimeters, and grows as the robot goes the way that it was
// sent. What it uses while it's held up is left out, unless `counts_standing`.
pub fn Gauge.follow(
  edit self,
  progress: Int,
  charge: MilliwattHours,
  capacity: MilliwattHours,
  counts_standing: Bool,
) {
  if edit @mark is some(mark) and mark.progress - max_rocking <= progress <= mark.progress {
    mark.pause += 1
    return
  }

  match replace(edit @mark, Mark { progress, charge }) {
    // One of the two places was wrong, and there's no telling which.
    some(last) if progress < last.progress => {
      @start_over()
      @end_run()
    }
    some(last) if counts_standing or last.pause <= max_pause =>
      @observe(last.charge - charge, progress - last.progress, capacity)
    else => if @distance > 0 { @earlier_runs += 1 }
  }
}

pub fn Gauge.end_run(edit self) { @mark = none }

// Adds a step to the measurement. That's complete once it spans a meter, and what is or should be
// a tenth of the battery. It ends sooner if no error could explain it at twice the rate.
pub fn Gauge.observe(edit self, used: Int, distance: Int, capacity: MilliwattHours) {
  // Two readings may be out by 2% of the battery between them. If that explains all the use beyond
  // what the rate expects, the rate rises by a quarter at most.
  claim if 100 * (old @used + used) <= old @rate * (old @distance + distance) + 2 * capacity {
    4 * @rate <= 5 * old @rate + 3
  }

  @used += used
  @distance += distance

  // A battery that has gained charge was swapped or misread, and teaches nothing.
  if @used * 100 < -@max_error(capacity) { return @start_over() }

  expected = @rate * @distance
  is_full = max(@used * 100, expected) >= capacity * measured_percent
  is_double = @used * 100 - @max_error(capacity) >= 2 * expected
  if @distance < 100 or not (is_full or is_double) { return }

  if @used > 0 {
    measured = (@used * 100).ceil_div(@distance)
    @rate = revised(@rate, measured)
    @is_confirmed = measured <= @rate
  }

  @start_over()
}

fn Gauge.start_over(edit self) {
  @used = 0
  @distance = 0
  @earlier_runs = 0
}

// Returns how far out the measurement may be, in hundredths of a milliwatt-hour.
fn Gauge.max_error(self, capacity: MilliwattHours) -> Int {
  (@earlier_runs + 1) * 2 * error_percent * capacity
}

// These two return the rate, or until that's confirmed, more if the measurement so far says so:
// what it suggests, and the most that it allows. They're none if it's too short to say.
pub fn Gauge.likely(self, capacity: MilliwattHours) -> Rate? { @estimate(capacity, error: 0) }

pub fn Gauge.at_most(self, capacity: MilliwattHours) -> Rate? {
  @estimate(capacity, error: @max_error(capacity))
}

fn Gauge.estimate(self, capacity: MilliwattHours, error: Int) -> Rate? {
  if @is_confirmed { return @rate }
  if @distance < 100 or @used * 100 < capacity { return none }
  (@used * 100 + error).ceil_div(@distance).clamp(@rate, max_rate)
}

// An estimate that's too low can strand a robot, so bad news is believed at once and good news
// slowly. But one wild reading mustn't ground a robot for good, so a rate can at most double.
fn revised(rate: Rate, measured: Int) -> Rate {
  require measured >= 1
  claim min(rate, measured) <= result <= max(rate, measured)

  if measured >= rate { return min(measured, min(2 * rate, max_rate)) }
  rate - (rate - measured).ceil_div(4)
}

// What one robot has to spend, from where it is.
pub data Budget {
  place: Place,
  charge: MilliwattHours,
  reserve: MilliwattHours,
  driving: Rate,
  picking: Rate,
}

// A robot can pick its way far into a row before its rates are confirmed, so this costs it at what
// its measurements so far allow. Picking includes driving, so driving can't cost more.
pub fn Budget.with_caution(
  self,
  driving: Gauge,
  picking: Gauge,
  capacity: MilliwattHours,
) -> Budget {
  picking_rate = picking.likely(capacity) else picking.rate
  driving_rate = max(min(driving.at_most(capacity) else picking_rate, picking_rate), driving.rate)
  Budget { ..self, driving: driving_rate, picking: picking_rate }
}

// Is there charge to drive to the stretch, pick it, drive home from its end and keep the reserve?
pub fn Budget.covers(self, row: Row, stretch: Stretch) -> Bool {
  @cost_to_visit(row, stretch.from) + (stretch.to - stretch.from) * @cost_to_advance() <= @spare()
}

// Returns how far the robot could pick from `from` on, which is 0 or less if it can't. It leaves a
// tenth of the spare charge unplanned, so that a small rise in a rate doesn't call the job off.
pub fn Budget.reach(self, row: Row, from: Centimeters) -> Int {
  claim every to: Centimeters {
    if from < to <= from + result { @covers(row, Stretch { from, to }) }
  }

  (@spare() * 9 / 10 - @cost_to_visit(row, from)) / @cost_to_advance()
}

// These three are in hundredths of a milliwatt-hour, so that a distance in centimeters times a rate
// needs no rounding.
fn Budget.spare(self) -> Int { (@charge - @reserve) * 100 }

fn Budget.cost_to_visit(self, row: Row, depth: Centimeters) -> Int {
  there = Place.row(row, depth)
  (@place.distance_to(there) + there.distance_home()) * @driving
}

// Each centimeter that's picked also has to be driven back.
fn Budget.cost_to_advance(self) -> Int { @picking + @driving }
