// Tests of when the week is saved. They run the real program on a simulated machine.
import file_details
import server/scenarios { read_file, set_disk_fault, start_command, write_file }
import ./machine { on_machine, open_week, press, quit, see, week_in }
import ./save_file { save_folder, saved_at, tuesday_save }

// Goes straight to this call's screen, and saves nothing.
pub fn app_showing(take game: Game) -> App {
  App { screen: :call, first_line: game.line, own_letter: game.own_letter, latest_call: game }
}

test "however a week's call is ended, it's saved and printed, and the next start goes on from there"
    with scenarios {
  way = each(0..5)
  on_machine(() => {
    first = open_week(9999, "Credit 7:00.0 Next line 9999 No best week")
    press(first, " ", "0:03.0 Credit 6:52.0", after: 3s)
    match way {
      0 => first.type_text("qq")
      1 => first.type_text("\x03")
      2 => first.type_text("p\x03")
      3 => first.signal(:term)
      else => first.signal(:hup)
    }

    expect first.wait_for_exit(5s) is not none
    expect first.stdout()
      .replace("\r", "")
      .ends_with("Dearest Mabe\nYou hung up after 0:03.0, with 12 of 575 letters delivered.\n")

    second = open_week(42, "Monday 12 of 575 letters 0:03.0")
    press(second, " ", "line 0 12 of 575 letters 0:00.0 Credit 6:47.0")
    press(second, "dd ", "Dearest Mabel, it is past midnig▌", after: 1.2s)
    press(second, "p", "ON HOLD")
    scenarios.wait(10s)
    press(second, "qn", "Monday 32 of 575 letters 0:04.2")
    see(second, "Credit 6:45.8 Next line 1")
    quit(second)
  })
}

test "a kill loses only the call in progress, whose fee stays paid" with scenarios {
  on_machine(() => {
    first = open_week(7, "Credit 7:00.0")
    press(first, " ", "0:02.0", after: 2s)
    press(first, "qn ", "0:03.0", after: 3s)
    first.signal(:kill)

    second = open_week(7, "Monday 8 of 575 letters 0:02.0")
    see(second, "Credit 6:48.0 Next line 9")
    quit(second)
  })
}

test "a signal in the middle of a slow save doesn't lose it" with scenarios {
  delay = each(50ms, 150ms, 250ms)
  on_machine(() => {
    first = open_week(7, "Credit 7:00.0")
    press(first, " ", "0:02.0", after: 2s)
    set_disk_fault(:slow(200ms))
    first.type_text("q")
    scenarios.wait(delay)
    first.signal(:term)
    expect first.wait_for_exit(5s) is not none
    set_disk_fault(:ok)
    quit(open_week(7, "Monday 8 of 575 letters 0:02.0"))
  })
}

test "quitting tries a failed save again, and says so if it still fails" with scenarios {
  is_mended = each(true, false)
  on_machine(() => {
    set_disk_fault(:full)
    first = open_week(7, "Saving failed")
    press(first, " ", "0:02.0", after: 2s)
    press(first, "q", "q quit NOT SAVED")
    if is_mended { set_disk_fault(:ok) }
    quit(first)
    expect first.terminal_output().contains("your week wasn't saved") == not is_mended
    if is_mended {
      quit(open_week(7, "Monday 8 of 575 letters 0:02.0"))
    } else {
      expect read_file(saved_at) is none
    }
  })
}

test "a single call saves nothing" with scenarios {
  on_machine(() => {
    program = start_command("--line 1", has_terminal: true)
    press(program, " ", "0:02.0", after: 2s)
    program.type_text("qn\x03")
    expect program.wait_for_exit(5s) == 130 and read_file(saved_at) is none
  })
}

test "a call doesn't start until its fee has been saved, and the clock skips that wait"
    with scenarios {
  on_machine(() => {
    program = open_week(7, "Credit 7:00.0")
    unpaid = read_file(saved_at)
    set_disk_fault(:slow(500ms))
    program.type_text(" ")
    while not program.terminal_output().contains("Screeching") { scenarios.wait(20ms) }
    expect read_file(saved_at) != unpaid

    // The first tick is timed from the key, so it's due by now.
    see(program, "0:00.1 Credit 6:54.9")
    program.signal(:kill)
  })
}

test "a save that's a link within its folder is followed, and stays a link" with scenarios {
  kept = "{save_folder}/kept.json"
  on_machine(() => {
    write_file(kept, tuesday_save)
    scenarios.main_host().run_function(() => file_details.make_symlink("kept.json", saved_at))
    program = open_week(0, "Credit 5:00.0 Next line 0")
    press(program, " ", "0:01.2", after: 1.2s)
    press(program, "q", "You hung up")
    quit(program)

    scenarios.main_host().run_function(() => {
      expect file_details.link_target(saved_at) == "kept.json".bytes
    })

    expect week_in(kept) is some(week)
      and (week.received, week.dials, week.credit(), week.next_line) == (16, 3, 4m + 53.8s, 1)
  })
}
