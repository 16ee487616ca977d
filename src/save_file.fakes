// A home folder for tests. A file that says `with save_file` gets an empty one for each test.
import system { FakeDisk, FakeEnv }

pub const save_folder = "/home/walter/.stay-on-the-line"
pub const saved_at = "/home/walter/.stay-on-the-line/week.json"

pub const tuesday_save = `{"tonight":"tuesday","received":12,"night_ticks":[1070,30,0,0,0],`
  + `"dials":2,"credit_ticks":3000,"next_line":0,"best_ticks":null}`

pub fn env_with_home() -> FakeEnv { FakeEnv { vars: Map.of_pairs([("HOME", "/home/walter")]) } }

with Env = env_with_home(), Fs, Disk, FileInfo, FileControl = FakeDisk.new()
