const row = Row { number: 1, mouth: 2000, length: 10_000 }

fn budget(charge: MilliwattHours, place: Place = :yard) -> Budget {
  Budget { place, charge, reserve: 5000, driving: 10, picking: 100 }
}

test "a job costs the drive out, the picking, the drive home and the reserve" {
  job = Stretch { from: 1000, to: 5000 }
  needed = 30 * 10 + 40 * 100 + 70 * 10 + 5000
  expect budget(needed).covers(row, job)
  expect not budget(needed - 1).covers(row, job)

  // From the start of the stretch, there's no drive out.
  expect budget(needed - 300, :row(row, 1000)).covers(row, job)
  expect not budget(needed - 301, :row(row, 1000)).covers(row, job)
}

test "a plan spends nine tenths of the spare charge" {
  expect budget(10_000).reach(row, 0) == (4500 - 400) * 100 / 110
  expect budget(5400).reach(row, 0) <= 0
  expect budget(0).reach(row, 0) <= 0
}

test "a rate rises at once and falls slowly" {
  var gauge = Gauge.new(100)
  gauge.observe(15_000, 10_000, 100_000)
  expect gauge.rate == 150
  gauge.observe(11_000, 10_000, 100_000)
  expect gauge.rate == 140
}

test "a rate settles on what the robot really uses" {
  var gauge = Gauge.new(each(1, 40, 5000))
  for _ in 0..20_000 { gauge.observe(40, 100, 100_000) }
  expect gauge.rate == 40
}

test "a battery that reports whole percents still teaches the rate" {
  var gauge = Gauge.new(10)
  for meter in 0..1000 {
    steps = (meter + 1) * 40 / 1000 - meter * 40 / 1000
    gauge.observe(steps * 1000, 100, 100_000)
  }

  expect gauge.rate == 40
}

test "a wild reading at most doubles a rate, and a swapped battery is ignored" {
  var gauge = Gauge.new(100)
  gauge.observe(100_000, 100, 100_000)
  expect gauge.rate == 200 and not gauge.is_confirmed
  gauge.observe(-100_000, 100, 100_000)
  expect gauge.rate == 200
  gauge.observe(30_000, 10_000, 100_000)
  expect gauge.rate == 300 and gauge.is_confirmed
}

test "a measurement spans what is or should be a tenth of the battery" {
  (used, distance, rate) =
    each((9999, 9000, 100), (10_000, 8000, 125), (6000, 9999, 100), (6000, 10_000, 90))
  var gauge = Gauge.new(100)
  gauge.observe(used, distance, 100_000)
  expect gauge.rate == rate and gauge.is_confirmed == (rate != 100)
}

test "a rate doubles sooner, but only if the errors of all its runs can't explain that" {
  (charge, rate) = each((94_001, 100), (94_000, 200))
  var gauge = Gauge.new(100)
  for (progress, now) in [(0, 100_000), (500, 99_000)] {
    gauge.follow(progress, now, 100_000, false)
  }

  gauge.end_run()
  for (progress, now) in [(0, 99_000), (500, charge)] {
    gauge.follow(progress, now, 100_000, false)
  }

  expect gauge.rate == rate
}

test "until a rate is confirmed, 1% of the battery says what it's likely to be, and at most" {
  var gauge = Gauge.new(20)
  gauge.observe(999, 2000, 100_000)
  expect gauge.likely(100_000) is none and gauge.at_most(100_000) is none
  gauge.observe(1, 0, 100_000)
  expect gauge.likely(100_000) == 50 and gauge.at_most(100_000) == 150
}

test "what's used while rocking is left out after ten answers, unless standing counts" {
  (answers, counts_standing, rate) = each((10, false, 150), (11, false, 100), (11, true, 150))
  var gauge = Gauge.new(100)
  gauge.follow(20, 100_000, 100_000, counts_standing)
  for answer in 0..answers {
    gauge.follow(answer % 2 * 20, 97_000, 100_000, counts_standing)
  }

  gauge.follow(21, 95_000, 100_000, counts_standing)
  gauge.follow(10_021, 85_000, 100_000, counts_standing)
  expect gauge.rate == rate
}

test "a wrong place, ahead or behind, isn't learned as ground that was covered" {
  wrong = each(0, 4500)
  var gauge = Gauge.new(100)
  for meter in 10..130 {
    gauge.follow(
      if meter == 15 { wrong } else { meter * 100 },
      100_000 - meter * 120,
      100_000,
      false,
    )
  }

  expect gauge.rate == 120
}
