const row = Row { number: 1, mouth: 2000, length: 10_000 }

fn budget(charge: MilliwattHours, place: Place = :yard) -> Budget {
  Budget { place, charge, reserve: 5000, driving: 10, picking: 100 }
}

test "a job costs the drive out, the picking, the drive home and the reserve" {
  job = Stretch { from: 1000, to: 5000 }
  needed = 30 * 10 + 40 * 100 + 70 * 10 + 5000
  expect budget(needed).covers(row, job)
  expect not budget(needed - 1).covers(row, job)

  // From the start of the stretch, there's no drive out.
  expect budget(needed - 300, :row(row, 1000)).covers(row, job)
  expect not budget(needed - 301, :row(row, 1000)).covers(row, job)
}

test "a plan spends nine tenths of the spare charge" {
  expect budget(10_000).reach(row, 0) == (4500 - 400) * 100 / 110
  expect budget(5400).reach(row, 0) <= 0
  expect budget(0).reach(row, 0) <= 0
}

test "a rate rises at once and falls slowly" {
  var gauge = Gauge.new(100)
  gauge.observe(1500, 1000, 100_000)
  expect gauge.rate == 150
  gauge.observe(1100, 1000, 100_000)
  expect gauge.rate == 140
}

test "a rate settles on what the robot really uses" {
  var gauge = Gauge.new(each(1, 40, 5000))
  for _ in 0..2000 { gauge.observe(40, 100, 100_000) }
  expect gauge.rate == 40
}

test "a battery that reports whole percents still teaches the rate" {
  var gauge = Gauge.new(10)
  for meter in 0..1000 {
    steps = (meter + 1) * 40 / 1000 - meter * 40 / 1000
    gauge.observe(steps * 1000, 100, 100_000)
  }

  expect gauge.rate == 40
}

test "a wild reading at most doubles a rate, and a swapped battery is ignored" {
  var gauge = Gauge.new(100)
  gauge.observe(100_000, 100, 100_000)
  expect gauge.rate == 200 and not gauge.is_confirmed
  gauge.observe(-100_000, 100, 100_000)
  expect gauge.rate == 200
  gauge.observe(3000, 1000, 100_000)
  expect gauge.rate == 300 and gauge.is_confirmed
}
