import /share/field { Centimeters }
import ./account { account }
import ./commands { obey }
import ./news
import ./planner
import ./robot { Report }
import ./samples { harvest_with, moving, row_1, row_2, stopped }

// A keeper whose limit is a minute, and whose polls are a second apart.
type Bench { harvest: Harvest, watch: Watch, told: List<Text> = [] }

fn Bench.new(take harvest: Harvest, limit: Duration = 60s) -> Bench {
  Bench { watch: Watch.new(harvest.robots().size, limit), harvest }
}

fn Bench.round(edit self, answers: [Report?]) {
  before = copy @harvest
  @harvest.record(answers, 1s, silent_after: 10s)
  @watch.review(edit @harvest, before.robots(), 1s)
  given_way = planner.plan(edit @harvest)
  @told.append(news.between(before, @harvest, given_way))
}

fn Bench.ada(self) -> read Robot { @harvest.robots()[0] }

// Ada takes any order that she's sent, and answers from this place.
fn Bench.hear_ada(edit self, place: Place) {
  number = @ada().number
  @round([if @ada().has_order_to_move() { moving(number, place) } else { stopped(number, place) }])
}

fn Bench.alarms(self) -> List<Text> { @told.filter(line => line.contains("is stuck")) }

fn at(depth: Centimeters) -> Place { :row(row_1, depth) }

// Ada has come steadily this far along row 1.
fn picking_at(depth: Centimeters) -> Bench {
  var bench = Bench.new(harvest_with([at(0)]))
  for cm in 0..=depth by 5 { bench.hear_ada(at(cm)) }
  bench
}

fn wandering(second: Int) -> Place { at([950, 940, 960][second % 3]) }

test "a picker that wanders about one spot is stuck after the limit, though polls are lost" {
  var bench = picking_at(900)
  for second in 0..=200 {
    if second % 5 == 4 { bench.round([none]) } else { bench.hear_ada(wandering(second)) }
    expect bench.alarms().size == if second < 60 { 0 } else { 1 }
  }

  expect bench.alarms() == ["ada is stuck at row 1 at 9.5 m. It blocks row 1 until it's freed."]
}

test "so is one that answers each order by reporting at once that it has stopped" {
  var bench = picking_at(900)
  for second in 0..=200 {
    bench.round([stopped(bench.ada().number, wandering(second))])
    expect bench.alarms().size == if second < 60 { 0 } else { 1 }
  }
}

test "the spot is found wherever the robot's steady progress ends" {
  var bench = picking_at(each(930, 935, 940, 945))
  for second in 0..=60 { bench.hear_ada(wandering(second)) }
  expect bench.ada().is_stuck
}

test "a picker that gains 11 cm every 50 s is never stuck, but one that gains 10 is" {
  var bench = picking_at(900)
  gain = each(10, 11)
  for second in 0..600 { bench.hear_ada(at(950 + second / 50 * gain)) }
  expect bench.ada().is_stuck == (gain == 10)
}

test "ten minutes with no order neither run the clock nor reset it" {
  var bench = Bench.new(harvest_with([:yard]))
  for _ in 0..40 { bench.hear_ada(:yard) }
  bench.harvest.is_finishing = true
  for _ in 0..600 { bench.hear_ada(:yard) }
  bench.harvest.is_finishing = false
  for _ in 0..20 { bench.hear_ada(:yard) }
  expect bench.alarms() == []
  bench.hear_ada(:yard)
  expect bench.ada().is_stuck
}

test "entering or leaving a row, a dock or the yard is moving" {
  (one, other): (Place, Place) = each(
    (:headland(1000), at(0)),
    (at(0), :row(row_2, 0)),
    (:yard, :headland(0)),
    (:yard, :dock(1)),
    (:dock(1), :dock(2)),
  )
  expect not is_near(one, other) and not is_near(other, one)
  expect is_near(one, one) and is_near(other, other)
}

test "a missed poll sets off no alarm, and silence resets the clock" {
  var bench = picking_at(900)
  for _ in 0..=55 { bench.hear_ada(at(950)) }
  missed = each(9, 10)
  for _ in 0..missed { bench.round([none]) }
  expect bench.alarms() == []
  for _ in 0..if missed == 9 { 1 } else { 60 } { bench.hear_ada(at(950)) }
  expect bench.ada().is_stuck == (missed == 9)
}

test "a robot that's freed has the whole limit again" {
  var bench = picking_at(900)
  for _ in 0..=each(60, 100) { bench.hear_ada(at(950)) }
  expect account(bench.harvest).contains("stuck, row 1 at 9.5 m")
  _ = obey(edit bench.harvest, "freed ada")
  for _ in 0..60 { bench.hear_ada(at(950)) }
  expect bench.alarms().size == 1
  bench.hear_ada(at(950))
  expect bench.alarms().size == 2
}

test "a robot isn't stuck as it takes its order, however short the limit is" {
  var bench = Bench.new(harvest_with([:yard]), limit: 1ms)
  for place in [Place.yard, :yard, :headland(50), :headland(100)] { bench.hear_ada(place) }
  expect bench.ada().is_on_job()
}

type Step = Int where -12 <= it <= 12

test "the alarm comes just when a plain search of the reports finds a spot" (steps: List<Step>) {
  var bench = Bench.new(picking_at(5000).harvest, limit: 3s)
  var depths: List<Int> = [5000]
  for step in steps { depths.push((depths[depths.size - 1] + step).clamp(0, 9000)) }

  var is_stuck = false
  for now, depth in depths {
    bench.hear_ada(at(depth))
    for since in 0..=now - 3 {
      if depths[since..=now].all(later => (later - depths[since]).abs() <= 10) { is_stuck = true }
    }

    expect bench.ada().is_stuck == is_stuck
  }
}
