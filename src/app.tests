// These tests run copies of the real program on a simulated machine, which has a home folder.
import io
import json
import sim
import server/scenarios {
  CommandResult, HostProcess, becomes_true, read_file, run_command, set_disk_fault, start_command,
  write_file,
}
import ./bands { LineNumber }
import ./main
import ./save { save_folder, saved_at }
import ./screen_text { emulated_screen, has_words }
import ./week { Week }

fn on_machine(scene: fn()) {
  // The keys are timed to the tick, so the disk takes no time unless a test slows it down.
  run_as_written()
  sim.set_max_delay(0ms)
  scenarios.run(main.main, autostart: false, settings: ["HOME=/home/walter"], scene)
}

fn shows(program: HostProcess, words: Str) -> Bool {
  has_words(emulated_screen(program.terminal_output()), words)
}

// Expects the screen to show these words, however they're spaced.
fn see(program: HostProcess, words: Str) { expect shows(program, words) }

// It looks a little after that time, so that no key coincides with a tick.
fn press(program: HostProcess, keys: Str, expected: Str, after: Duration = 0s) {
  program.type_text(keys)
  scenarios.wait(after + 20ms)
  see(program, expected)
}

fn open_week(line: LineNumber, expected: Str) -> HostProcess {
  program = start_command("--line {line}", has_terminal: true)
  press(program, "", "dial line {line}")
  press(program, "w", expected)
  program
}

fn quit(program: HostProcess) {
  program.type_text("q")
  expect program.wait_for_exit(5s) == 0
}

test "however a week's call is ended, it's saved and printed, and the next start goes on from there"
    with scenarios {
  way = each(0..5)
  on_machine(() => {
    first = open_week(9999, "Credit 7:00.0 Next line 9999 No best week")
    press(first, " ", "0:03.0 Credit 6:52.0", after: 3s)
    match way {
      0 => first.type_text("qq")
      1 => first.type_text("\x03")
      2 => first.type_text("p\x03")
      3 => first.signal(:term)
      else => first.signal(:hup)
    }

    expect first.wait_for_exit(5s) is not none
    expect first.stdout()
      .replace("\r", "")
      .ends_with("Dearest Mabe\nYou hung up after 0:03.0, with 12 of 575 letters delivered.\n")

    second = open_week(42, "Monday 12 of 575 letters 0:03.0")
    press(second, " ", "line 0 12 of 575 letters 0:00.0 Credit 6:47.0")
    press(second, "dd ", "Dearest Mabel, it is past midnig▌", after: 1.2s)
    press(second, "p", "ON HOLD")
    scenarios.wait(10s)
    press(second, "qn", "Monday 32 of 575 letters 0:04.2")
    see(second, "Credit 6:45.8 Next line 1")
    quit(second)
  })
}

test "a kill loses only the call in progress, whose fee stays paid" with scenarios {
  on_machine(() => {
    first = open_week(7, "Credit 7:00.0")
    press(first, " ", "0:02.0", after: 2s)
    press(first, "qn ", "0:03.0", after: 3s)
    first.signal(:kill)

    second = open_week(7, "Monday 8 of 575 letters 0:02.0")
    see(second, "Credit 6:48.0 Next line 9")
    quit(second)
  })
}

const open_elsewhere = "The week is open in another copy of the game."

test "a second copy can't open the week until the first has ended, so a win stands" with scenarios {
  on_machine(() => {
    write_file(
      saved_at,
      `{"tonight":"friday","received":566,"night_ticks":[600,600,600,600,550],"dials":5,`
        + `"credit_ticks":1000,"next_line":0,"best_ticks":null}`,
    )
    first = open_week(7, "Friday 566 of 570 letters")
    second = open_week(42, open_elsewhere)
    see(second, "dial line 42")
    press(first, " ", "Credit 1:33.8 Delivered in 0:01.2", after: 1.2s)
    press(second, "w", open_elsewhere)
    quit(first)
    press(second, "w", "Best week: 1:33.8 left YOU WON THE WEEK")
    quit(second)
  })
}

test "a copy that's refused the week plays single calls, and a kill frees the week" with scenarios {
  on_machine(() => {
    first = open_week(0, "Credit 7:00.0")
    before = read_file(saved_at)
    second = open_week(0, open_elsewhere)
    press(second, " ", "STAY ON THE LINE line 0 8 of 575 letters 0:02.0", after: 2s)
    press(second, "q", "You hung up")
    expect read_file(saved_at) == before

    press(first, " ", "0:02.0", after: 2s)
    first.signal(:kill)
    third = open_week(0, "Monday 0 of 575 letters")
    see(third, "Credit 6:55.0 Next line 1")
    quit(third)
    quit(second)
  })
}

test "a save that's refused doesn't keep another copy out" with scenarios {
  on_machine(() => {
    write_file(saved_at, "damaged")
    first = open_week(0, "The save can't be read")
    scenarios.remove_file(saved_at)
    quit(open_week(0, "Credit 7:00.0"))
    quit(first)
  })
}

test "a week that began with nowhere to save is saved later, unless another copy got there first"
    with scenarios {
  (is_overtaken, is_still_open) = each((false, false), (true, false), (true, true))
  on_machine(() => {
    write_file(save_folder, "a file in the folder's place")
    first = open_week(7, "Saving failed, but you can play on.")
    scenarios.remove_file(save_folder)
    second = start_command("--line 42", has_terminal: true)
    if is_overtaken {
      press(second, "w", "Next line 42")
      if not is_still_open { quit(second) }
      theirs = read_file(saved_at)
      press(first, " qn", "another copy of the game")
      see(first, "NOT SAVED")
      quit(first)
      expect read_file(saved_at) == theirs
    } else {
      press(first, " qn", "Next line 8")
      press(second, "w", open_elsewhere)
      quit(first)
      press(second, "w", "Credit 6:55.0 Next line 8")
    }

    if second.exit_code() is none { quit(second) }
  })
}

// Which of three running copies acts.
type Seat = Int where 0 <= it < 3

// While the save's folder is blocked, a file has its name, so nothing can be saved.
type Turn = open(Seat) | call(Seat) | restart(Seat, by_kill: Bool) | clear_folder(is_blocked: Bool)
type Turns = List<Turn> where it.size <= 12

// Expects the save to have lost nothing since it was last looked at.
fn expect_progress(edit latest: Week?) {
  saved = read_file(saved_at).map(text => json.decode_saved<Week>(text))
  if latest is some(before) {
    expect saved is some(after)
      and after.dials >= before.dials
      and after.received >= before.received
      and after.time_on(:monday) >= before.time_on(:monday)
  }

  latest = saved
}

test "whatever copies do, and whatever becomes of the folder, no save undoes another" (turns: Turns)
    with scenarios {
  set_time_limit(120s)
  on_machine(() => {
    var copies = List.filled_by(3, _ => start_command("--line 0", has_terminal: true))
    var latest: Week? = none
    for turn in turns {
      match turn {
        :open(seat) => press(copies[seat], "w", "")
        :call(seat) => {
          press(copies[seat], "w", "")
          if not shows(copies[seat], open_elsewhere) {
            press(copies[seat], " ", "0:01.2", after: 1.2s)
            expect_progress(edit latest)
            press(copies[seat], "qn", "Next line")
          }
        }
        :restart(seat, by_kill) => {
          copies[seat].signal(if by_kill { :kill } else { :term })
          expect copies[seat].wait_for_exit(5s) is not none
          copies[seat] = start_command("--line 0", has_terminal: true)
        }
        :clear_folder(is_blocked) => {
          scenarios.main_host().run_function(() => io.remove_tree(save_folder))
          if is_blocked { write_file(save_folder, "") }
          latest = none
        }
      }

      expect_progress(edit latest)
    }

    for program in copies { program.signal(:kill) }
  })
}

test "of several copies that press w at the same moment, just one gets the week" with scenarios {
  on_machine(() => {
    set_disk_fault(:slow(50ms))
    copies = List.filled_by(3, line => start_command("--line {line}", has_terminal: true))
    for program in copies { program.type_text("w") }
    scenarios.wait(2s)
    expect copies.count(program => shows(program, "Credit 7:00.0")) == 1
    expect copies.count(program => shows(program, open_elsewhere)) == 2
    for program in copies { quit(program) }
  })
}

test "a signal in the middle of a slow save doesn't lose it" with scenarios {
  delay = each(50ms, 150ms, 250ms)
  on_machine(() => {
    first = open_week(7, "Credit 7:00.0")
    press(first, " ", "0:02.0", after: 2s)
    set_disk_fault(:slow(200ms))
    first.type_text("q")
    scenarios.wait(delay)
    first.signal(:term)
    expect first.wait_for_exit(5s) is not none
    set_disk_fault(:ok)
    quit(open_week(7, "Monday 8 of 575 letters 0:02.0"))
  })
}

test "quitting tries a failed save again, and says so if it still fails" with scenarios {
  is_mended = each(true, false)
  on_machine(() => {
    set_disk_fault(:full)
    first = open_week(7, "Saving failed")
    press(first, " ", "0:02.0", after: 2s)
    press(first, "q", "q quit NOT SAVED")
    if is_mended { set_disk_fault(:ok) }
    quit(first)
    expect first.terminal_output().contains("your week wasn't saved") == not is_mended
    if is_mended {
      quit(open_week(7, "Monday 8 of 575 letters 0:02.0"))
    } else {
      expect read_file(saved_at) is none
    }
  })
}

test "a single call saves nothing" with scenarios {
  on_machine(() => {
    program = start_command("--line 1", has_terminal: true)
    press(program, " ", "0:02.0", after: 2s)
    program.type_text("qn\x03")
    expect program.wait_for_exit(5s) == 130 and read_file(saved_at) is none
  })
}

test "a call doesn't start until its fee has been saved, and the clock skips that wait"
    with scenarios {
  on_machine(() => {
    program = open_week(7, "Credit 7:00.0")
    unpaid = read_file(saved_at)
    set_disk_fault(:slow(500ms))
    program.type_text(" ")
    while not program.terminal_output().contains("Screeching") { scenarios.wait(20ms) }
    expect read_file(saved_at) != unpaid

    // The first tick is timed from the key, so it's due by now.
    see(program, "0:00.1 Credit 6:54.9")
    program.signal(:kill)
  })
}

fn start_with_letter(contents: Str, arguments: Str, count: Str) -> HostProcess {
  write_file("mine.txt", contents)
  program = start_command("--letter mine.txt {arguments}", has_terminal: true)
  press(program, "", "Your own letter will be sent. It has {count}.")
  program
}

test "my letter is sent, and r and n send it again, whatever becomes of its file" with scenarios {
  is_deleted = each(true, false)
  on_machine(() => {
    program = start_with_letter("Mabel, be mine. W.\n", "--line 0", "18 letters")
    expect not program.terminal_output().contains("mine")
    press(program, " ", "│ Mabe▌", after: 1.2s)
    press(program, "", "Delivered in 0:04.4: all 18 letters, on line 0.", after: 3.2s)
    see(program, "Oh, Walter. All my lights came on at once.")

    if is_deleted { scenarios.remove_file("mine.txt") } else { write_file("mine.txt", "Goodbye.") }
    press(program, "rdd ", "Delivered in 0:01.2: all 18 letters, on line 0.", after: 1.2s)
    see(program, "│ Mabel, be mine. W. │")
    see(program, "That beats your best on this line, 0:04.4.")
    press(program, "n", "Delivered in 0:04.4: all 18 letters, on line 1.", after: 4.4s)
    see(program, "│ Mabel, be mine. W. │")
    quit(program)
  })
}

test "a letter of two lines is shown and printed on two, and its file is left alone"
    with scenarios {
  contents = "Chère Mabel ♥\r\nWalter \r\n\r\n"
  on_machine(() => {
    program = start_with_letter(contents, "--line 1", "20 letters")
    press(program, " ", "0:02.0", after: 2s)
    press(program, "q", "with 8 of 20 letters delivered.")
    see(program, "│ Chère Ma │")
    press(program, "r", "│ Chère Mabel ♥ │ │ Walter │", after: 4.4s)
    quit(program)
    expect program.stdout()
      .replace("\r", "")
      .ends_with("Chère Mabel ♥\nWalter\nDelivered in 0:04.4: all 20 letters, on line 1.\n")
    expect read_file("mine.txt") == contents and read_file(saved_at) is none
  })
}

test "my letter is sent on a drawn line too" with scenarios {
  on_machine(() => {
    program = start_with_letter("a\tb", "", "3 letters")
    press(program, " ", "Delivered in 0:01.2: all 3 letters", after: 1.2s)
    see(program, "│ a b │")
    quit(program)
  })
}

fn expect_refusal(file: Str, reason: Str) {
  expect run_command("--letter {file}")
    == CommandResult { exit_code: 1, stderr: "stay-on-the-line: {file}: {reason}\n" }
}

test "a file that's refused is named in one line, with the reason, and the game doesn't open"
    with scenarios {
  cases: List<(List<u8>, Text)> = [
    ([], "the letter is empty"),
    (copy " \n \n".bytes, "the letter is empty"),
    ([0xff], "it isn't UTF-8"),
    (copy "a\x1bb".bytes, "the letter has a control character, U+001B"),
    (copy "a\rb".bytes, "the letter has a control character, U+000D"),
    (List.filled(2001, 'x'), "the letter is too long: it has 2001 letters, and may have 2000"),
  ]
  on_machine(() => {
    expect_refusal("missing.txt", "there's no such file")
    for (contents, reason) in cases {
      write_file("drafts/mine.txt", contents)
      expect_refusal("drafts/mine.txt", reason)
    }

    expect_refusal("drafts", "it isn't a plain file")
    expect run_command("--letter 'two\nlines'").stderr.lines().size == 1
  })
}

test "a week sends its own letter, and leaves the same save with or without mine" with scenarios {
  on_machine(() => {
    write_file("mine.txt", "Mabel, be mine. W.\n")
    var saves = List<Text?>()
    for arguments in ["--line 0", "--letter mine.txt --line 0"] {
      program = start_command(arguments, has_terminal: true)
      press(program, "", "dial line 0")
      press(program, "w ", "Monday line 0 12 of 575 letters 0:03.0", after: 3s)
      press(program, "q", "Credit 6:52.0 You hung up")
      see(program, "│ Dearest Mabe │")
      quit(program)
      saves.push(read_file(saved_at))
      scenarios.remove_file(saved_at)
    }

    expect saves[0] is not none and saves[1] == saves[0]
  })
}

test "--help describes --letter" with scenarios {
  on_machine(() => {
    help = run_command("--help").stdout
    expect has_words(help, "--letter FILE send your own letter")
  })
}

test "with standard input piped, the game doesn't open, and says why" with scenarios {
  input = each("", "w ")
  on_machine(() => {
    program = start_command("", piped_input: input.bytes, has_terminal: true)
    expect program.wait_for_exit(5s) == 1
    expect program.terminal_output().lines()
      == ["stay-on-the-line: keys must come from the terminal, not a pipe or a file"]
  })
}
