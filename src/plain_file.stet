// Reads a small, plain file. A pipe or a huge file would freeze the program.
import io

const max_bytes = 1_000_000

// Returns none if the file is missing.
pub fn read(file: Path) -> List<u8>? {
  stat = try io.stat(file)
  if stat.kind is not :file { fail io.error(file, :not_file) }
  io.read(file, max_bytes)
}
