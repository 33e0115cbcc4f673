const near = Row { number: 1, mouth: 1000, length: 5000 }
const far = Row { number: 2, mouth: 1150, length: 5000 }

test "a drive between rows goes by the headland" {
  expect Place.row(near, 300).distance_to(:row(far, 400)) == 300 + 150 + 400
  expect Place.row(near, 300).distance_to(:row(near, 400)) == 100
  expect Place.headland(1200).distance_to(:row(near, 50)) == 250
  expect Place.dock(2).distance_to(:row(far, 0)) == 1150
}

test "the way home is the drive to the yard" (place: Place) {
  expect place.distance_home() == place.distance_to(:yard)
}

test meters {
  0    => "0.0 m"
  1    => "0.1 m"
  1250 => "12.5 m"
}
