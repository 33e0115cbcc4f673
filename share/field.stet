// The shape of a field, and the distances in it.
//
// The docks stand in the yard. One headland leads away from there, wide enough for robots to pass.
// Each row is a dead end off the headland, and has room for only one robot abreast.

// These bounds, of 1,000 km and 10 MWh, only keep the arithmetic from overflowing.
pub type Centimeters = Int where 0 <= it <= 100_000_000
pub type MilliwattHours = Int where 0 <= it <= 10_000_000_000
pub type Percent = Int where 0 <= it <= 100

// `mouth` is how far along the headland the row begins. Rows and docks are numbered from 1.
pub data Row { number: Int, mouth: Centimeters, length: Centimeters }

pub type Place =
  | yard
  | dock(Int)
  | headland(Centimeters)  // how far from the yard
  | row(Row, Centimeters)  // how far from the row's mouth

// A part of a row, measured from its mouth.
pub data Stretch { from: Centimeters, to: Centimeters } where from < to

// `closed_docks` may have numbers above `docks`, from before those were taken out of FIELD.
pub data Field { rows: List<Row>, docks: Int, closed_docks: List<Int> = [] }

pub fn Field.row(self, number: Int) -> Row? {
  claim (result is not none) == @rows.any(row => row.number == number)

  @rows.first_where(row => row.number == number)
}

pub fn Field.has_dock(self, number: Int) -> Bool { 1 <= number <= @docks }

pub fn Field.is_open(self, dock: Int) -> Bool {
  claim result == (1 <= dock <= @docks and every closed in @closed_docks { closed != dock })

  @has_dock(dock) and not @closed_docks.has(dock)
}

pub fn Field.open_dock_count(self) -> Int { @docks - @closed_docks.count(dock => @has_dock(dock)) }

pub fn Field.is_last_open(self, dock: Int) -> Bool { @is_open(dock) and @open_dock_count() == 1 }

pub fn Field.is_in_open_dock(self, place: Place) -> Bool { place is :dock(dock) and @is_open(dock) }

pub fn Place.is_home(self) -> Bool { self is :yard | :dock(_) }

// Returns how far into this row the place is, or none if it's elsewhere.
pub fn Place.depth_in(self, row_number: Int) -> Centimeters? {
  if self is :row(row, depth) and row.number == row_number { depth } else { none }
}

pub fn Place.distance_home(self) -> Int {
  match self {
    :yard | :dock(_) => 0
    :headland(along) => along
    :row(row, depth) => row.mouth + depth
  }
}

// Returns the length of the shortest drive between two places.
pub fn Place.distance_to(self, other: Place) -> Int {
  if self is :row(row, depth) and other.depth_in(row.number) is some(other_depth) {
    return (depth - other_depth).abs()
  }

  (along, depth) = @coordinates()
  (other_along, other_depth) = other.coordinates()
  depth + (along - other_along).abs() + other_depth
}

// Returns the distance along the headland, and the distance from it.
fn Place.coordinates(self) -> (Centimeters, Centimeters) {
  match self {
    :yard | :dock(_) => (0, 0)
    :headland(along) => (along, 0)
    :row(row, depth) => (row.mouth, depth)
  }
}

pub fn Place.describe(self) -> Text {
  match self {
    :yard => "the yard"
    :dock(number) => "dock {number}"
    :headland(along) => "the headland at {meters(along)}"
    :row(row, depth) => "row {row.number} at {meters(depth)}"
  }
}

// Writes a distance for people, rounded up to a tenth of a meter so that a little isn't shown as 0.
pub fn meters(centimeters: Int) -> Text {
  tenths = centimeters.ceil_div(10)
  "{tenths / 10}.{tenths % 10} m"
}
