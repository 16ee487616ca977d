// What's said about a call once it has ended.
import ./game { Game }

pub fn stopwatch(time: Duration) -> Text {
  tenths = time.ms() / 100
  "{tenths / 600}:{(tenths / 10 % 60).zero_pad(2)}.{tenths % 10}"
}

pub fn outcome(game: Game) -> Text {
  time = stopwatch(game.call.time())
  arrived = game.call.far.received.size
  if game.phase is :delivered {
    count: Text = if arrived == 1 { "1 letter" } else { "all {arrived} letters" }
    return "Delivered in {time}: {count}, on line {game.line}."
  }

  cause = if game.phase is :cut_off { "You were cut off" } else { "You hung up" }
  "{cause} after {time}, with {arrived} of {game.call.near.letter.size} letters delivered."
}

// Careful steering takes about 45 seconds, and none at all takes about 150.
table answer_after(seconds: Int) -> Str {
  0..=39   => "Oh, Walter. All my lights came on at once."
  40..=59  => "You still have the finest handshake in the county. Yes. ACK. Yes."
  60..=89  => "I heard every word. Call again tomorrow."
  90..=119 => "It was worth the wait, dear. It always is."
  else     => "Lovely, Walter. But you may speak a little wider next time."
}

// The time spent on the letter, which in a week may have taken several calls.
fn letter_time(game: Game) -> Duration {
  earlier = if game.week_at_start is some(week) { week.time_on(week.tonight) } else { 0s }
  earlier + game.call.time()
}

pub fn answer(game: Game) -> Text {
  if game.phase is :delivered {
    answer_after(letter_time(game).ms() / 1000)
  } else {
    "Walter? Walter, are you there?"
  }
}

pub fn comparison(game: Game) -> Text? {
  best = try game.time_to_beat
  if game.phase is :delivered and game.call.time() < best {
    return "That beats your best on this line, {stopwatch(best)}."
  }

  "Your best on this line is {stopwatch(best)}."
}
