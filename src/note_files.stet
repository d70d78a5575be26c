// Keeps each terminal's note in a private file of its own.
import file_details
import io
import settings
import ./jobs { Terminal }
import ./note_format
import ./notes { Note }

pub type Stored = absent | found(Note) | faulty(Fault)

pub table Fault | message: LogLine {
  damaged       | "is damaged"
  unreadable    | "couldn't be read"
}

pub fn Stored.note(self) -> Note? {
  if self is :found(note) { note } else { none }
}

pub fn Stored.fault(self) -> Fault? {
  if self is :faulty(fault) { fault } else { none }
}

pub fn read(terminal: Terminal) -> Stored {
  claim never uses files except [files.read]

  saved = contents(terminal) catch _ { return :faulty(:unreadable) }
  note = note_format.decode(saved else return :absent) else return :faulty(:damaged)
  :found(note)
}

fn contents(terminal: Terminal) -> List<u8>? {
  folder = try find_folder()
  if not io.exists(folder) { return none }
  file = file_in(folder, terminal)
  if not io.exists(file) { return none }
  file_details.open_regular_file(file).read_all()
}

// Whoever changes a note holds this, from before reading it.
pub fn lock() -> io.Lock {
  folder = needed_folder()
  if file_details.metadata(folder, true) is some(found)
      and found.kind is :folder
      and found.mode & 0o077 != 0 {
    file_details.chmod(folder, 0o700)
  }

  io.make_private_folders(folder)
  io.lock("{folder}/")
}

pub fn save(terminal: Terminal, note: Note) {
  file = file_in(needed_folder(), terminal)

  // A save would follow a link, and couldn't replace a folder.
  if file_details.metadata(file, false) is some(found) and found.kind is not :file {
    io.remove_tree(file)
  }

  io.save_private(file, note_format.encode(note))
}

pub fn remove(terminal: Terminal) { io.remove_tree(file_in(needed_folder(), terminal)) }

// A process number is used again, and so is a start time after a reboot. All three never are.
fn file_in(folder: Path, terminal: Terminal) -> Path {
  boot = io.read_text("/proc/sys/kernel/random/boot_id")
  leader = terminal.leader else terminal.shell
  name = "{boot.trim()}-{leader.pid}-{leader.start_time}"
  "{folder}/{name}"
}

// XDG_STATE_HOME isn't used, since one terminal could export it and hide its note from the rest.
fn find_folder() -> Path? { settings.path("HOME/.local/state/forty") }

fn needed_folder() -> Path {
  find_folder() else fail settings.invalid("HOME", "it isn't set")
}
