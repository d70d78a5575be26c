// Looks at files whose names came from other processes. A name is bytes, since Linux doesn't
// require UTF-8.
//
// These calls return none for any failure. What can't be seen is never taken as safe: it disables a
// command, or is reported in the plan.
import file_details
import io
import system
import unix { Metadata }

const beginning_size = 8192  // This holds a #! line, and another that has the longest path.

// Returns the absolute path, with links resolved.
pub fn real_path(name: [u8]) -> List<u8>? {
  found = io.real_path(path(name)) catch _ { return none }
  system.raw_name_bytes(found)
}

// Follows links.
pub fn metadata(name: [u8]) -> Metadata? {
  file_details.metadata(path(name), true) catch _ { none }
}

// Returns the mode of a link itself.
pub fn link_mode(name: [u8]) -> Int? {
  (file_details.metadata(path(name), false) catch _ { none })?.mode
}

// Whether an absolute path, or any folder on the way there, is a link.
pub fn has_link(name: [u8]) -> Bool {
  var rest = name
  while rest.cut_last('/') is (parent, some(_)) {
    found = file_details.metadata(path(rest), false) catch _ { none }
    if found?.kind is some(:link) { return true }
    rest = parent
  }

  false
}

pub fn is_executable(name: [u8]) -> Bool {
  metadata(name) is some(found) and found.kind is :file and found.mode & 0o111 != 0
}

// Never opens a pipe or a device, since reading one would take its data from someone else.
pub fn beginning(name: [u8]) -> List<u8>? {
  var start = List.filled(beginning_size, u8(0))
  size = file_details.open_regular_file(path(name)).read_at(0, edit start) catch _ { return none }
  copy start[..size]
}

// A process may be in any folder, and the links in /proc lead out of it on purpose.
fn path(name: [u8]) -> Path { system.any_path(system.decode_file_name(name)) }
