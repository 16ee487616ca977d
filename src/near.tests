import ./samples { high, piece }

const lowest = Tone { pitch: 0, width: :narrow }

fn ready_to_send() -> Near {
  var near = Near.new("Dearest Ada, hello".char_list())
  near.listen(:received(0))
  near
}

// Waits for a whole round trip, which ends with this reply, and returns the next message.
fn Near.answered(edit self, reply: Reply?) -> Message? {
  for _ in 1..round_trip_ticks {
    @listen(none)
    expect @speak() is none
  }

  @listen(reply)
  @speak()
}

test "it screeches until it's answered, and then begins the letter" {
  var near = Near.new("Dearest".char_list())
  expect near.speak() == :screech
  expect near.answered(none) == :screech
  expect near.answered(:received(0)) == piece(0, "Dear")
  expect near.answered(:received(4)) == piece(4, "est")
}

test "a piece is repeated until it's confirmed" {
  var near = ready_to_send()
  expect near.speak() == piece(0, "Dear")
  expect near.answered(none) == piece(0, "Dear")
}

test "a request goes out at once, and the tone changes only when it's acknowledged" {
  var near = ready_to_send()
  _ = near.speak()
  near.ask_for(high)
  expect near.speak() == :request(high)
  expect near.answered(none) == :request(high) and near.tone == meeting_tone
  expect near.answered(:moving(high)) == piece(0, "Dearest Ada,") and near.tone == high
}

test "a second request waits for the answer to the first" {
  var near = ready_to_send()
  near.ask_for(high)
  _ = near.speak()
  near.ask_for(lowest)
  expect near.speak() is none
  expect near.answered(:moving(high)) == :request(lowest) and near.tone == high
}

test "asking for the tone that it's on does nothing" {
  var near = ready_to_send()
  near.ask_for(meeting_tone)
  expect near.speak() == piece(0, "Dear")
}

test "after 25 silent ticks it drops its request, and screeches on the meeting tone" {
  var near = ready_to_send()
  near.listen(:moving(high))
  near.ask_for(lowest)
  for _ in 0..24 { near.listen(none) }
  expect near.tone == high
  near.listen(none)
  expect near.tone == meeting_tone and near.speak() == :screech
}

test "a move can be asked for while it's searching" {
  var near = Near.new("Dearest".char_list())
  near.ask_for(high)
  expect near.speak() == :request(high)
  expect near.answered(none) == :request(high)
}
