// Tests of several copies of the game that share one save.
import io
import server/scenarios { read_file, set_disk_fault, start_command, write_file }
import ./machine { on_machine, open_elsewhere, open_week, press, quit, see, shows, week_in }
import ./save_file { save_folder, saved_at, tuesday_save }
import ./week { Week }

fn remove_save_folder() {
  scenarios.main_host().run_function(() => io.remove_tree(save_folder))
}

test "a second copy can't open the week until the first has ended, so a win stands" with scenarios {
  on_machine(() => {
    write_file(
      saved_at,
      `{"tonight":"friday","received":566,"night_ticks":[600,600,600,600,550],"dials":5,`
        + `"credit_ticks":1000,"next_line":0,"best_ticks":null}`,
    )
    first = open_week(7, "Friday 566 of 570 letters")
    second = open_week(42, open_elsewhere)
    see(second, "dial line 42")
    press(first, " ", "Credit 1:33.8 Delivered in 0:01.2", after: 1.2s)
    press(second, "w", open_elsewhere)
    quit(first)
    press(second, "w", "Best week: 1:33.8 left YOU WON THE WEEK")
    quit(second)
  })
}

test "a copy that's refused the week plays single calls, and a kill frees the week" with scenarios {
  on_machine(() => {
    first = open_week(0, "Credit 7:00.0")
    before = read_file(saved_at)
    second = open_week(0, open_elsewhere)
    press(second, " ", "STAY ON THE LINE line 0 8 of 575 letters 0:02.0", after: 2s)
    press(second, "q", "You hung up")
    expect read_file(saved_at) == before

    press(first, " ", "0:02.0", after: 2s)
    first.signal(:kill)
    third = open_week(0, "Monday 0 of 575 letters")
    see(third, "Credit 6:55.0 Next line 1")
    quit(third)
    quit(second)
  })
}

test "a save that's refused doesn't keep another copy out" with scenarios {
  on_machine(() => {
    write_file(saved_at, "damaged")
    first = open_week(0, "The save can't be read")
    scenarios.remove_file(saved_at)
    quit(open_week(0, "Credit 7:00.0"))
    quit(first)
  })
}

test "of several copies that press w at the same moment, just one gets the week" with scenarios {
  on_machine(() => {
    set_disk_fault(:slow(50ms))
    copies = List.filled_by(3, line => start_command("--line {line}", has_terminal: true))
    for program in copies { program.type_text("w") }
    scenarios.wait(2s)
    expect copies.count(program => shows(program, "Credit 7:00.0")) == 1
    expect copies.count(program => shows(program, open_elsewhere)) == 2
    for program in copies { quit(program) }
  })
}

test "a week that began with nowhere to save is saved later, unless another copy got there first"
    with scenarios {
  (is_overtaken, is_still_open) = each((false, false), (true, false), (true, true))
  on_machine(() => {
    write_file(save_folder, "a file in the folder's place")
    first = open_week(7, "Saving failed, but you can play on.")
    scenarios.remove_file(save_folder)
    second = start_command("--line 42", has_terminal: true)
    if is_overtaken {
      press(second, "w", "Next line 42")
      if not is_still_open { quit(second) }
      theirs = read_file(saved_at)
      press(first, " qn", "another copy of the game")
      see(first, "NOT SAVED")
      quit(first)
      expect read_file(saved_at) == theirs
    } else {
      press(first, " qn", "Next line 8")
      press(second, "w", open_elsewhere)
      quit(first)
      press(second, "w", "Credit 6:55.0 Next line 8")
    }

    if second.exit_code() is none { quit(second) }
  })
}

test "a save that's damaged or removed during a call is made again, and the week is still locked"
    with scenarios {
  is_removed = each(false, true)
  on_machine(() => {
    first = open_week(0, "Credit 7:00.0")
    press(first, " ", "0:03.0", after: 3s)
    press(first, "p", "ON HOLD")
    if is_removed { remove_save_folder() } else { write_file(saved_at, "oops") }
    press(first, "q", "You hung up")
    expect not shows(first, "NOT SAVED")
    expect week_in(saved_at) is some(week)
      and (week.received, week.dials, week.credit()) == (12, 1, 6m + 52s)
    quit(open_week(0, open_elsewhere))
    quit(first)
  })
}

test "a good save that appears during a call is left alone, and I'm told so" with scenarios {
  on_machine(() => {
    program = open_week(0, "Credit 7:00.0")
    press(program, " ", "0:03.0", after: 3s)
    press(program, "p", "ON HOLD")
    write_file(saved_at, tuesday_save)
    press(program, "q", "q quit NOT SAVED")
    quit(program)
    expect program.terminal_output().contains(
      "stay-on-the-line: your week wasn't saved: another copy of the game has saved a week"
    )
    expect read_file(saved_at) == tuesday_save
  })
}

// Which of three running copies acts.
type Seat = Int where 0 <= it < 3

// While the save's folder is blocked, a file has its name, so nothing can be saved.
type Turn = open(Seat) | call(Seat) | restart(Seat, by_kill: Bool) | clear_folder(is_blocked: Bool)
type Turns = List<Turn> where it.size <= 12

// Expects the save to have lost nothing since it was last looked at.
fn expect_progress(edit latest: Week?) {
  saved = week_in(saved_at)
  if latest is some(before) {
    expect saved is some(after)
      and after.dials >= before.dials
      and after.received >= before.received
      and after.time_on(:monday) >= before.time_on(:monday)
  }

  latest = saved
}

test "whatever copies do, and whatever becomes of the folder, no save undoes another" (turns: Turns)
    with scenarios {
  set_time_limit(120s)
  on_machine(() => {
    var copies = List.filled_by(3, _ => start_command("--line 0", has_terminal: true))
    var latest: Week? = none
    for turn in turns {
      match turn {
        :open(seat) => press(copies[seat], "w", "")
        :call(seat) => {
          press(copies[seat], "w", "")
          if not shows(copies[seat], open_elsewhere) {
            press(copies[seat], " ", "0:01.2", after: 1.2s)
            expect_progress(edit latest)
            press(copies[seat], "qn", "Next line")
          }
        }
        :restart(seat, by_kill) => {
          copies[seat].signal(if by_kill { :kill } else { :term })
          expect copies[seat].wait_for_exit(5s) is not none
          copies[seat] = start_command("--line 0", has_terminal: true)
        }
        :clear_folder(is_blocked) => {
          remove_save_folder()
          if is_blocked { write_file(save_folder, "") }
          latest = none
        }
      }

      expect_progress(edit latest)
    }

    for program in copies { program.signal(:kill) }
  })
}
