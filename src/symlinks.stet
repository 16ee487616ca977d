// Finds whether a path leaves a folder by a symbolic link. The limits print a line at any look at
// what they don't allow, so this only looks inside the folder, and at the path's own last name.
import file_details
import io
import system
import unix

// Linux takes any more than this for a loop.
const max_links = 40

// The names in a path, from the root down.
type Names = List<Text>

// The folder may be a link itself, and so have two paths.
type Bounds { folder: io.Folder, written: Names, real: Names }

fn names_in(path: Str) -> Names {
  path.split('/').filter(name => name != "").map(name => "{name}")
}

fn joined(start: [Text], path: Str) -> Names {
  if path.starts_with("/") { names_in(path) } else { start + names_in(path) }
}

fn parent_of(path: [Text]) -> Names { path.first_items(max(path.size - 1, 0)) }

fn Bounds.contains(self, path: [Text]) -> Bool { path.first_items(@real.size) == @real }

// Returns none unless this is a link inside the folder.
fn Bounds.target_of(self, path: [Text]) -> Text? {
  if not @contains(path) { return none }
  below = path[@real.size..].join("/")
  if @folder.stat(below)?.kind != :link { return none }
  system.decode_file_name(file_details.link_target_in(@folder, below))
}

// Walks the path as the system would, but takes each name outside the folder for a plain one.
fn Bounds.is_left_by(self, path: [Text]) -> Bool {
  var at: Names = [], ahead = path.reversed(), links = 0
  while links <= max_links {
    name = ahead.pop() else return links > 0 and not @contains(at)
    if name == ".." { _ = at.pop() } else if name != "." { at.push(name) }
    if at == @written { at = @real }
    if @target_of(at) is some(target) {
      ahead += joined(parent_of(at), target).reversed()
      at = []
      links += 1
    }
  }

  false
}

// Returns the path of this link in the folder, if it's there.
fn Bounds.find(self, link: unix.Metadata) -> Names? {
  for entry in @folder.walk("", _ => true, on_failure: (_, _) => {}) {
    if entry.stat.kind is :link
        and file_details.metadata_in(@folder, entry.name) is some(found)
        and found.is_same_file(link) {
      return joined(@real, entry.name)
    }
  }

  none
}

fn Bounds.has_link_out(self, file: Path) -> Bool {
  // The working folder can't be looked up, so a relative path is tried from beside this folder.
  parent = parent_of(joined(parent_of(@written), file.display()))
  if @is_left_by(parent) { return true }

  last = file_details.metadata(file, false) else return false
  if last.kind is not :link { return false }
  target = system.decode_file_name(file_details.link_target(file))
  @is_left_by(@find(last) else joined(parent, target))
}

// What can't be looked up doesn't count, and is left for a read to report.
pub fn leads_out(file: Path, place: Path) -> Bool {
  {
    bounds = Bounds {
      folder: io.Folder.open_to_read(place),
      written: names_in(place.display()).filter(name => name != "."),
      real: names_in(io.real_path(place)),
    }

    bounds.has_link_out(file)
  } catch _ {
    false
  }
}
