// What's still to be picked. Nothing here belongs to a robot, so whatever one leaves unfinished is
// there for the next.
import bytes { Bytes }
import /share/field { Field, Row, Stretch }

// `unpicked` is in order from the row's mouth.
pub type RowCrop { pub readonly row: Row, pub readonly unpicked: List<Stretch> }

pub RowCrop is Bytes

pub data Crop { rows: List<RowCrop> }

pub fn Crop.new(field: Field) -> Crop {
  claim is_untouched(result, field)

  Crop { rows: field.rows.map(row => RowCrop.new(row)) }
}

// Every centimeter of every row is still to be picked.
pub spec fn is_untouched(crop: Crop, field: Field) -> Bool {
  crop.rows.size == field.rows.size and every i, row in field.rows {
    crop.rows[i].row == row and every at: Int {
      includes(crop.rows[i].unpicked, at) == (0 <= at < row.length)
    }
  }
}

pub spec fn is_unpicked(crop: Crop, row: Row, part: Stretch) -> Bool {
  any left in crop.rows {
    left.row == row
      and any whole in left.unpicked { whole.from <= part.from and part.to <= whole.to }
  }
}

pub fn Crop.is_picked(self) -> Bool { @rows.all(row => row.unpicked.is_empty()) }

pub fn RowCrop.new(row: Row) -> RowCrop {
  claim every at: Int { includes(result.unpicked, at) == (0 <= at < row.length) }

  if row.length == 0 { return RowCrop { row, unpicked: [] } }
  RowCrop { row, unpicked: [Stretch { from: 0, to: row.length }] }
}

pub fn RowCrop.length_left(self) -> Int { @unpicked.sum(stretch => stretch.to - stretch.from) }

pub fn RowCrop.is_started(self) -> Bool { @length_left() < @row.length }

pub fn RowCrop.mark_picked(edit self, picked: Stretch) {
  // Exactly that stretch is crossed off.
  claim every at: Int {
    includes(@unpicked, at) == (includes(old @unpicked, at) and not (picked.from <= at < picked.to))
  }

  var rest = List<Stretch>()
  for stretch in @unpicked {
    if stretch.from < picked.from {
      rest.push(Stretch { from: stretch.from, to: min(stretch.to, picked.from) })
    }

    if picked.to < stretch.to {
      rest.push(Stretch { from: max(stretch.from, picked.to), to: stretch.to })
    }
  }

  @unpicked = rest
}

// Puts a stretch back, as one with any that it touches, so that a single job can take them all.
pub fn RowCrop.mark_unpicked(edit self, stretch: Stretch) {
  claim every at: Int {
    includes(@unpicked, at) == (includes(old @unpicked, at) or stretch.from <= at < stretch.to)
  }

  var nearer = List<Stretch>(), joined = stretch, deeper = List<Stretch>()
  for other in @unpicked {
    if other.to < joined.from {
      nearer.push(other)
    } else if joined.to < other.from {
      deeper.push(other)
    } else {
      joined = Stretch { from: min(joined.from, other.from), to: max(joined.to, other.to) }
    }
  }

  @unpicked = nearer + [joined] + deeper
}

// Does one of the stretches hold the centimeter that begins at `at`?
pub spec fn includes(stretches: [Stretch], at: Int) -> Bool {
  any stretch in stretches { stretch.from <= at < stretch.to }
}
