import ./samples { high, piece }

test "pieces are joined, and each reply says how much has arrived" {
  var far = Far.new()
  expect far.hear(piece(0, "Dear")) == :received(4)
  expect far.hear(piece(4, "est,")) == :received(8)
  expect far.hear(:screech) == :received(8)
  expect far.received == "Dearest,".char_list()
}

test "a retry doubles nothing, whether it's narrower, the same or wider" {
  (retry, expected) = each(("De", "Dear"), ("Dear", "Dear"), ("Dearest,", "Dearest,"))
  var far = Far.new()
  _ = far.hear(piece(0, "Dear"))
  _ = far.hear(piece(0, retry))
  expect far.received == expected.char_list()
}

test "a piece that would leave a gap is ignored" {
  var far = Far.new()
  expect far.hear(piece(1, "ear")) == :received(0)
}

test "it moves at a request, and goes back after exactly 25 silent ticks" {
  var far = Far.new()
  expect far.hear(:request(high)) == :moving(high)
  for _ in 0..24 { far.hear_nothing() }
  expect far.tone == high
  far.hear_nothing()
  expect far.tone == meeting_tone
}

test "anything that it hears starts the silence again" {
  var far = Far.new()
  _ = far.hear(:request(high))
  for _ in 0..24 { far.hear_nothing() }
  _ = far.hear(piece(0, "Dear"))
  for _ in 0..24 { far.hear_nothing() }
  expect far.tone == high
}
