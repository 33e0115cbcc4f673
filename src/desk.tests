test "past the limit, unread messages are dropped and counted" {
  var trays = Trays {}
  trays.post("x".repeat((16 << 20) - 1))
  for message in ["\n", "lost\n", "lost\n"] { trays.post(message) }
  expect trays.take_unprinted() is some(text)
    and text.ends_with("x\n(2 messages weren't read in time.)\n")
  expect trays.take_unprinted() is none
}
