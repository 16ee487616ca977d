// Tells the player how the two modems are getting on: a picture of the wire, and a sentence.
import extra/tui { Frame, Run, Style }
import ./call { Call, Signal }
import ./palette { alarm, faint, far_style, near_style, strong }
import ./protocol { Message, Reply, Silence, crossing_ticks, round_trip_ticks, silence_ticks }
import ./tone { Tone, hertz, meeting_tone }

const screech = "SKREEeeEEeeKSHHHhhbeeDONGbeeDONGkrrrRRR"
const static = "#%*&?!@$%#~^*"

// The columns that a name takes at each end of the wire.
const name_columns = 7

// Returns `size` characters of an ASCII pattern that repeats, and that slides as time passes.
fn sliding(pattern: Str, ticks: Size, size: Size) -> Text {
  Text.from_chars(List.filled_by(size, i => Char(pattern[(ticks * 3 + i) % pattern.size])))
}

fn message_text(message: Message, ticks: Size) -> Text {
  match message {
    :screech => sliding(screech, ticks, 20)
    :text(_, letters) => Text.from_chars(letters).replace("\n", "↵")
    :request(tone) => "{tone}?"
  }
}

table reply_text(reply: Reply) -> Str {
  :received(_) => "go on"
  :moving(_)   => "yes, moving!"
}

// Returns how a signal looks on the wire.
fn caption<T>(signal: Signal<T>, text: Str, style: Style) -> Run {
  if not signal.is_garbled { return Run { text, style } }
  Run { text: sliding(static, signal.ticks_crossed, text.char_count()), style: alarm }
}

pub fn draw_wire(edit frame: Frame, call: Call) {
  length = max(frame.columns - 2 * name_columns, 0)
  frame.put(1, 0, "  you", near_style)
  frame.put(name_columns, 0, "─".repeat(length), faint)
  frame.put(name_columns + length + 1, 0, "Mabel", far_style)

  if call.inbound is some(signal) {
    run = caption(signal, reply_text(signal.content), far_style)
    put_on_wire(edit frame, length, crossing_ticks - 1 - signal.ticks_crossed, "«", run)
  }

  if call.outbound is some(signal) {
    run = caption(signal, message_text(signal.content, call.ticks), near_style)
    put_on_wire(edit frame, length, signal.ticks_crossed, "»", run)
  }
}

// Step 0 is the near end of the wire, and the last step of a crossing is the far end.
fn put_on_wire(edit frame: Frame, length: Size, step: Int, arrow: Str, run: Run) {
  text = "{arrow} {run.text} {arrow}"
  column = name_columns + (length - tui.display_width(text)) * step / (crossing_ticks - 1)
  frame.put(column, 0, text, run.style)
}

// The time left until a modem goes back to the meeting tone.
fn countdown(silence: Silence) -> Text {
  "{(protocol.tick_length * (silence_ticks - silence)).float_seconds().to_fixed(1)}s"
}

// The ends also differ for a moment in every good move, while the acknowledgement is crossing.
fn is_split(call: Call) -> Bool {
  call.near.tone != call.far.tone and not call.is_reply_coming()
}

// On a good line, a message or its reply is always crossing, and no round trip goes unanswered.
fn is_jammed(call: Call) -> Bool {
  has_good_signal = call.outbound?.is_garbled == false or call.inbound?.is_garbled == false
  not has_good_signal or call.near.silence >= round_trip_ticks
}

pub fn status(call: Call, aim: Tone) -> Run {
  meeting = "{hertz(meeting_tone.pitch)} Hz"
  if is_split(call) {
    cry = if call.near.is_searching() { "SCREECH" } else { "SPLIT" }
    (who, wait) = if call.far.tone == meeting_tone {
      ("You go", countdown(call.near.silence))
    } else {
      ("She goes", countdown(call.far.silence))
    }

    return Run {
      text: "{cry}! Mabel is on {call.far.tone}. {who} back to {meeting} in {wait}.",
      style: alarm,
    }
  }

  if call.near.is_searching() {
    text = if call.near.wanted is some(tone) {
      "Screeching for Mabel, and asking for {tone}..."
    } else {
      "Screeching for Mabel on {meeting}..."
    }

    return Run { text, style: far_style }
  }

  if is_jammed(call) {
    lost = if call.near.wanted is none { "The letter" } else { "Your move" }
    var text = "JAMMED! {lost} isn't getting through."
    if call.near.tone != meeting_tone {
      text.add(" Back to {meeting} in {countdown(call.near.silence)}.")
    }

    return Run { text, style: alarm }
  }

  if call.near.wanted is some(tone) {
    return Run { text: "Asking Mabel to move to {tone}...", style: strong }
  }

  if aim != call.near.tone {
    return Run { text: "Press Space to announce {aim}.", style: strong }
  }

  letters = call.near.tone.width.letters
  Run { text: "Sending on {call.near.tone}, {letters} letters at a time.", style: near_style }
}
