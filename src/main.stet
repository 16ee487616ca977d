// stay-on-the-line [--line NUMBER] [--letter FILE]
//
// Plays the game on the terminal until the player quits.
import cli
import io
import screen_io { ScreenIo }
import system
import tasks
import terminal
import extra/term_ui as ui
import ./app { App }
import ./bands { LineNumber, line_count }
import ./output
import ./own_letter { Letter }
import ./report
import ./save
import ./view

// Steer a modem's tone around the noise, and get a love letter down a terrible line.
data Options {
  line: LineNumber?,  // which line to dial. A line always has the same noise
  letter: cli.File?,  // send your own letter in single calls: UTF-8 text of 1 to 2,000 letters
}

Options is cli.Cli { line as "--line NUMBER", letter as "--letter FILE" }

// How long the program has to finish after a signal such as SIGTERM.
const time_to_stop = 5s

fn run_view(edit app: App, screen: terminal.Screen) -> ui.Ending {
  with ScreenIo = screen.io(), ScreenIo = output.QueuedScreen { screen } {
    ui.run(edit app, (edit draft, edit provider) => with ui.View = edit provider {
      view.show(edit draft)
    })
  }
}

// Takes over the terminal, runs the view until it ends, and then puts the terminal back.
fn run_on_screen(edit app: App) -> ui.Ending {
  (ending, received) = terminal.full_screen(time_to_stop, screen => {
    stopped = tasks.cancel_when(() => run_view(edit app, screen), output.keep_sending)

    // This comes first, since putting the terminal back may fail or stall.
    app.leave()
    output.finish()
    stopped
  })

  // If a signal stopped the program, it exits by that signal once main has returned.
  if received is some(signal) { Signals.exit_with_signal(signal) }
  ending
}

fn main() -> u8 {
  // The player's letter is read at most once, and the game opens with just what was read.
  claim own_letter.read.calls.size <= 1
  claim before own_letter.read(_) { run_on_screen never called }
  claim before run_on_screen(opened) {
    if opened.own_letter is some(sent) {
      any own_letter.read(_) returned letter { letter == sent }
    } else {
      own_letter.read never called
    }
  }

  // Nothing but saving the week changes a file, though opening it makes and locks its folder.
  claim never uses files except [files.read, save.write, save.make_and_lock]

  options = cli.read<Options>("stay-on-the-line") catch e { return cli.report(e) }
  var letter: Letter? = none
  if options.letter is some(file) {
    letter = own_letter.read(file.path()) catch refusal {
      message = system.unquoted_line("{file.path().display()}: {refusal.reason}")
      return io.report(1, "stay-on-the-line: {message}")
    }
  }

  if Terminal.is_terminal(:output) and not Terminal.is_terminal(:input) {
    return io.report(1, "stay-on-the-line: keys must come from the terminal, not a pipe or a file")
  }

  var app = App.new(options.line else Random.below(line_count), letter)
  ending = run_on_screen(edit app) catch e {
    return io.report(1, "stay-on-the-line: can't use the terminal: {e}")
  }

  // The full screen has gone, so this leaves the call where it can still be read.
  if app.latest_call is some(game) {
    Console.print(game.received_text())
    Console.print(report.outcome(game))
  }

  if app.unsaved is some(unsaved) {
    io.print_error("stay-on-the-line: your week wasn't saved: {unsaved.problem.message}")
  }

  match ending {
    :quit => 0
    :interrupted => 130  // as a shell reports Ctrl-C
  }
}
