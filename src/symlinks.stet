// Finds whether a path leaves a folder by a symbolic link. The limits print a line at any look at
// what they don't allow, so this only looks inside the folder, and at the path's own last name.
import file_details
import io
import system
import unix

// Linux takes any more than this for a loop.
const max_links = 40

// The names in a path, from the root down.
type Names = List<Text>

// The folder may be a link itself, and so have two paths.
type Bounds { folder: io.Folder, written: Names, real: Names }

fn names_in(path: Str) -> Names {
  path.split('/').filter(name => name != "").map(name => "{name}")
}

fn joined(start: [Text], path: Str) -> Names {
  if path.starts_with("/") { names_in(path) } else { start + names_in(path) }
}

fn parent_of(path: [Text]) -> Names { path.first_items(max(path.size - 1, 0)) }

fn Bounds.new(folder: Path) -> Bounds {
  Bounds {
    folder: io.Folder.open_to_read(folder),
    written: names_in(folder.display()).filter(name => name != "."),
    real: names_in(io.real_path(folder)),
  }
}

fn Bounds.contains(self, path: [Text]) -> Bool { path.first_items(@real.size) == @real }

// Returns none unless this is a link inside the folder.
fn Bounds.target_of(self, path: [Text]) -> Text? {
  if not @contains(path) { return none }
  below = path[@real.size..].join("/")
  if @folder.stat(below)?.kind != :link { return none }
  system.decode_file_name(file_details.link_target_in(@folder, below))
}

// Returns where the folder's links take this path, or none if it meets none of them, or a loop.
// It walks the path as the system would, but takes each name outside the folder for a plain one.
fn Bounds.follow_links(self, path: [Text]) -> Names? {
  var at: Names = [], ahead = path.reversed(), links = 0
  while links <= max_links {
    name = ahead.pop() else return if links > 0 { at } else { none }
    if name == ".." { _ = at.pop() } else if name != "." { at.push(name) }
    if at == @written { at = @real }
    if @target_of(at) is some(target) {
      ahead += joined(parent_of(at), target).reversed()
      at = []
      links += 1
    }
  }

  none
}

// Returns the path of this link in the folder, if it's there.
fn Bounds.find(self, link: unix.Metadata) -> Names? {
  for entry in @folder.walk("", _ => true, on_failure: (_, _) => {}) {
    if entry.stat.kind is :link
        and file_details.metadata_in(@folder, entry.name) is some(found)
        and found.is_same_file(link) {
      return joined(@real, entry.name)
    }
  }

  none
}

// If the file's last name is a link, returns a path to follow it by. That's the link's own if it's
// in the folder, and otherwise its target's.
fn Bounds.last_link(self, file: Path, parent: [Text]) -> Names? {
  last = try file_details.metadata(file, false)
  if last.kind is not :link { return none }
  target = system.decode_file_name(file_details.link_target(file))
  @find(last) else joined(parent, target)
}

// The limits don't let the program follow a link out of the save's folder, so ask this before any
// other look at a file. What can't be looked up doesn't count, and is left for a read to report.
pub fn leads_out(file: Path, folder: Path) -> Bool {
  {
    bounds = Bounds.new(folder)

    // The working folder can't be looked up, so a relative path is tried from beside this folder.
    parent = parent_of(joined(parent_of(bounds.written), file.display()))

    // The parent comes first, since even a look at the last name goes through it.
    if bounds.follow_links(parent) is some(end) and not bounds.contains(end) { return true }
    link = bounds.last_link(file, parent) else return false
    bounds.follow_links(link) is some(end) and not bounds.contains(end)
  } catch _ {
    false
  }
}
