// Looks at files whose names came from other processes. A name is bytes, since Linux doesn't
// require UTF-8.
//
// These calls return none for any failure. What can't be seen is never taken as safe: it disables a
// command, or is reported in the plan.
import io
import system

// Returns the absolute path, with links resolved.
pub fn real_path(name: [u8]) -> List<u8>? {
  found = io.real_path(path(name)) catch _ { return none }
  system.raw_name_bytes(found)
}

// A process may be in any folder, and the links in /proc lead out of it on purpose.
fn path(name: [u8]) -> Path { system.any_path(system.decode_file_name(name)) }
