// Learns what a robot uses for each meter, and estimates what a job will cost it.
import bytes { Bytes }
import /share/field { Centimeters, MilliwattHours, Place, Row, Stretch }

pub const max_rate = 1_000_000_000

// In milliwatt-hours for each meter.
pub type Rate = Int where 1 <= it <= max_rate

// One learned rate, and the measurement that's being collected for it. It's confirmed once a
// measurement has come out no higher than the rate that followed from it.
pub type Gauge {
  pub readonly rate: Rate,
  pub readonly is_confirmed: Bool = false,
  used: Int = 0,
  distance: Int = 0,
}

pub Gauge is Bytes

pub fn Gauge.new(first_guess: Rate) -> Gauge { Gauge { rate: first_guess } }

// Adds to the measurement, which is complete once it spans a meter and 1% of the battery. A shorter
// one would mostly measure the steps in the battery's readings.
pub fn Gauge.observe(edit self, used: Int, distance: Int, capacity: MilliwattHours) {
  // Two readings may be out by 2% of the battery between them. If that explains all the use beyond
  // what the rate expects, the rate rises by a quarter at most.
  claim if 100 * (old @used + used) <= old @rate * (old @distance + distance) + 2 * capacity {
    4 * @rate <= 5 * old @rate + 3
  }

  @used += used
  @distance += distance
  if @used.abs() * 100 < capacity or @distance < 100 { return }

  // A battery that has gained charge was swapped or misread, and teaches nothing.
  if @used > 0 {
    measured = (@used * 100).ceil_div(@distance)
    @rate = revised(@rate, measured)
    @is_confirmed = measured <= @rate
  }

  @used = 0
  @distance = 0
}

// An estimate that's too low can strand a robot, so bad news is believed at once and good news
// slowly. But one wild reading mustn't ground a robot for good, so a rate can at most double.
fn revised(rate: Rate, measured: Int) -> Rate {
  require measured >= 1
  claim min(rate, measured) <= result <= max(rate, measured)

  if measured >= rate { return min(measured, min(2 * rate, max_rate)) }
  rate - (rate - measured).ceil_div(4)
}

// What one robot has to spend, from where it is.
pub data Budget {
  place: Place,
  charge: MilliwattHours,
  reserve: MilliwattHours,
  driving: Rate,
  picking: Rate,
}

// Is there charge to drive to the stretch, pick it, drive home from its end and keep the reserve?
pub fn Budget.covers(self, row: Row, stretch: Stretch) -> Bool {
  @cost_to_visit(row, stretch.from) + (stretch.to - stretch.from) * @cost_to_advance() <= @spare()
}

// Returns how far the robot could pick from `from` on, which is 0 or less if it can't. It leaves a
// tenth of the spare charge unplanned, so that a small rise in a rate doesn't call the job off.
pub fn Budget.reach(self, row: Row, from: Centimeters) -> Int {
  claim every to: Centimeters {
    if from < to <= from + result { @covers(row, Stretch { from, to }) }
  }

  (@spare() * 9 / 10 - @cost_to_visit(row, from)) / @cost_to_advance()
}

// These three are in hundredths of a milliwatt-hour, so that a distance in centimeters times a rate
// needs no rounding.
fn Budget.spare(self) -> Int { (@charge - @reserve) * 100 }

fn Budget.cost_to_visit(self, row: Row, depth: Centimeters) -> Int {
  there = Place.row(row, depth)
  (@place.distance_to(there) + there.distance_home()) * @driving
}

// Each centimeter that's picked also has to be driven back.
fn Budget.cost_to_advance(self) -> Int { @picking + @driving }
