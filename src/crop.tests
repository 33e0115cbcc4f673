import ./samples { row_1, stretch }

test "picking the middle of a row leaves both ends, in order" {
  var crop = RowCrop.new(row_1)
  expect not crop.is_started()
  crop.mark_picked(stretch(4000, 5000))
  crop.mark_picked(stretch(4000, 6000))
  expect crop.unpicked == [stretch(0, 4000), stretch(6000, 10_000)]
  expect crop.is_started() and crop.length_left() == 8000

  crop.mark_picked(stretch(0, 10_000))
  expect Crop { rows: [crop] }.is_picked()
}
