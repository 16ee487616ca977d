// Tests of how the real program is started: --letter, --help and piped input.
import server/scenarios {
  CommandResult, HostProcess, read_file, run_command, start_command, write_file,
}
import ./machine { on_machine, press, quit, see }
import ./save_file { saved_at }
import ./screen_text { has_words }

fn start_with_letter(contents: Str, arguments: Str, count: Str) -> HostProcess {
  write_file("mine.txt", contents)
  program = start_command("--letter mine.txt {arguments}", has_terminal: true)
  press(program, "", "Your own letter will be sent. It has {count}.")
  program
}

fn expect_refusal(file: Str, reason: Str) {
  expect run_command("--letter {file}")
    == CommandResult { exit_code: 1, stderr: "stay-on-the-line: {file}: {reason}\n" }
}

test "my letter is sent, and r and n send it again, whatever becomes of its file" with scenarios {
  is_deleted = each(true, false)
  on_machine(() => {
    program = start_with_letter("Mabel, be mine. W.\n", "--line 0", "18 letters")
    expect not program.terminal_output().contains("mine")
    press(program, " ", "│ Mabe▌", after: 1.2s)
    press(program, "", "Delivered in 0:04.4: all 18 letters, on line 0.", after: 3.2s)
    see(program, "Oh, Walter. All my lights came on at once.")

    if is_deleted { scenarios.remove_file("mine.txt") } else { write_file("mine.txt", "Goodbye.") }
    press(program, "rdd ", "Delivered in 0:01.2: all 18 letters, on line 0.", after: 1.2s)
    see(program, "│ Mabel, be mine. W. │")
    see(program, "That beats your best on this line, 0:04.4.")
    press(program, "n", "Delivered in 0:04.4: all 18 letters, on line 1.", after: 4.4s)
    see(program, "│ Mabel, be mine. W. │")
    quit(program)
  })
}

test "a letter of two lines is shown and printed on two, and its file is left alone"
    with scenarios {
  contents = "Chère Mabel ♥\r\nWalter \r\n\r\n"
  on_machine(() => {
    program = start_with_letter(contents, "--line 1", "20 letters")
    press(program, " ", "0:02.0", after: 2s)
    press(program, "q", "with 8 of 20 letters delivered.")
    see(program, "│ Chère Ma │")
    press(program, "r", "│ Chère Mabel ♥ │ │ Walter │", after: 4.4s)
    quit(program)
    expect program.stdout()
      .replace("\r", "")
      .ends_with("Chère Mabel ♥\nWalter\nDelivered in 0:04.4: all 20 letters, on line 1.\n")
    expect read_file("mine.txt") == contents and read_file(saved_at) is none
  })
}

test "my letter is sent on a drawn line too" with scenarios {
  on_machine(() => {
    program = start_with_letter("a\tb", "", "3 letters")
    press(program, " ", "Delivered in 0:01.2: all 3 letters", after: 1.2s)
    see(program, "│ a b │")
    quit(program)
  })
}

test "a file that's refused is named in one line, with the reason, and the game doesn't open"
    with scenarios {
  cases: List<(List<u8>, Text)> = [
    ([], "the letter is empty"),
    (copy " \n \n".bytes, "the letter is empty"),
    ([0xff], "it isn't UTF-8"),
    (copy "a\x1bb".bytes, "the letter has a control character, U+001B"),
    (copy "a\rb".bytes, "the letter has a control character, U+000D"),
    (List.filled(2001, 'x'), "the letter is too long: it has 2001 letters, and may have 2000"),
  ]
  on_machine(() => {
    expect_refusal("missing.txt", "there's no such file")
    for (contents, reason) in cases {
      write_file("drafts/mine.txt", contents)
      expect_refusal("drafts/mine.txt", reason)
    }

    expect_refusal("drafts", "it isn't a plain file")
    expect run_command("--letter 'two\nlines'").stderr.lines().size == 1
  })
}

test "a week sends its own letter, and leaves the same save with or without mine" with scenarios {
  on_machine(() => {
    write_file("mine.txt", "Mabel, be mine. W.\n")
    var saves = List<Text?>()
    for arguments in ["--line 0", "--letter mine.txt --line 0"] {
      program = start_command(arguments, has_terminal: true)
      press(program, "", "dial line 0")
      press(program, "w ", "Monday line 0 12 of 575 letters 0:03.0", after: 3s)
      press(program, "q", "Credit 6:52.0 You hung up")
      see(program, "│ Dearest Mabe │")
      quit(program)
      saves.push(read_file(saved_at))
      scenarios.remove_file(saved_at)
    }

    expect saves[0] is not none and saves[1] == saves[0]
  })
}

test "--help describes --letter" with scenarios {
  on_machine(() => {
    help = run_command("--help").stdout
    expect has_words(help, "--letter FILE send your own letter")
  })
}

test "with standard input piped, the game doesn't open, and says why" with scenarios {
  input = each("", "w ")
  on_machine(() => {
    program = start_command("", piped_input: input.bytes, has_terminal: true)
    expect program.wait_for_exit(5s) == 1
    expect program.terminal_output().lines()
      == ["stay-on-the-line: keys must come from the terminal, not a pipe or a file"]
  })
}
