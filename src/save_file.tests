import file_details
import ./night { Night }
import ./save
import ./week { week_with }

with save_file

fn refusal() -> Text {
  _ = read() catch e { return e.message }
  "it was read"
}

test "with no save there's no week, and looking makes no file" {
  expect read() is none and Fs.files.is_empty()
}

test "a week reads back as it was saved" {
  night = each(Night.all)
  week = week_with(night, each(0, 12, night.letter_size()), each(0s, 1m))
  save.write(week)
  expect read() == week
}

const sample = `{"tonight":"tuesday","received":12,"night_ticks":[599,30,0,0,0],"dials":3,`
  + `"credit_ticks":3421,"next_line":7,"best_ticks":300}`

test "a save in the first format opens" {
  Fs.files[saved_at] = copy sample.bytes
  week = read() else panic("there's no save")
  expect week.tonight == :tuesday and week.received == 12 and week.time_on(:monday) == 59.9s
  expect week.credit() == 5m + 42.1s and week.next_line == 7 and week.best() == 30s
}

test "a save that's cut short anywhere is refused by name" {
  for size in 0..sample.size {
    Fs.files[saved_at] = copy sample.bytes[..size]
    expect refusal() == "{saved_at}: it's damaged, or makes no sense"
  }
}

test "a save that makes no sense is refused" {
  on_friday = sample
    .replace("tuesday", "friday")
    .replace(`599,30,0,0,0],"dials":3`, `200,100,100,100,29],"dials":5`)
  expect decode(on_friday) succeeds
  nonsense: Text = each(
    sample.replace("3421", "3422"),
    sample.replace("599", "4021").replace("3421", "-1"),
    sample.replace("599", "9223372036854775807"),
    sample.replace(":12,", ":566,"),
    sample.replace(":12,", ":-1,"),
    sample.replace("tuesday", "sunday"),
    sample.replace("tuesday", "monday"),
    sample.replace("599,30", "0,629"),
    sample.replace("599,30", "629,0"),
    sample.replace(",0]", "]"),
    sample.replace(":3,", ":1,").replace("3421", "3521"),
    sample.replace(":7,", ":10000,"),
    sample.replace(":300", ":4200"),
    sample.replace("best_ticks", "best"),
    sample.replace(`"received":12,`, ""),
    on_friday.replace(":12,", ":571,"),
    on_friday.replace(":12,", ":570,"),  // This win is better than the best.
  )
  Fs.files[saved_at] = copy nonsense.bytes
  expect refusal() == "{saved_at}: it's damaged, or makes no sense"
}

test "a save that can't be opened isn't taken for a missing one" {
  save.write(Week.new(0))
  Fs.denied = [saved_at]
  expect refusal().starts_with("{saved_at}: ")
}

test "a huge file, or something that isn't a file, is refused by name" {
  if each(true, false) {
    Fs.files[saved_at] = concat([sample, " ".repeat(1_000_000)])
  } else {
    io.make_folders(saved_at)
  }

  expect refusal().starts_with(saved_at)
}

test "a write that fails leaves the last save" {
  save.write(Week.new(0))
  Fs.free_bytes = 0
  expect save.write(Week.new(1)) fails Problem { .. }
  expect read() == Week.new(0)
}

test "with no home folder there's no save, and none can be made" {
  Env.vars.clear()
  expect read() is none
  expect save.write(Week.new(0)) fails Problem { message: "HOME isn't set", cause: :inaccessible }
}

test "a save that has become a link out is neither read nor written" {
  save.write(Week.new(0))
  io.rename(saved_at, "/home/walter/moved.json")
  file_details.make_symlink("/home/walter/moved.json", saved_at)
  expect read() fails Problem { cause: :link_out, .. }
  expect save.write(Week.new(1)) fails Problem { cause: :link_out, .. }
  expect decode(io.read(saved_at)) == Week.new(0)
}

test "a save that's a loop of links is refused, but not as a link out" {
  io.make_folders(save_folder)
  file_details.make_symlink(saved_at, saved_at)
  expect read() fails Problem { cause: :inaccessible, .. }
}
