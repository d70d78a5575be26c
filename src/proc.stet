// Reads the running processes from /proc. They keep running meanwhile, so any of them may end
// between two reads.
import io
import ./commands { Displacement, Sighting }
import ./environment { Environment }
import ./files
import ./processes { Device, Process }
import ./programs
import ./streams { Stream, Streams }

const dev_tty = Device { major: 5, minor: 0 }  // It stands for a process's own terminal.
const read_and_write = 0o600  // A descriptor's link has the mode that it was opened with.

pub data BadStat { pid: Int }

BadStat is Shown {
  fn text(self) -> LogLine { "/proc/{@pid}/stat isn't in the form that Linux uses" }
}

// Leaves out the processes that this user may not see.
pub fn list_processes() -> List<Process> {
  var all = List<Process>()
  for name in io.list_names("/proc") {
    pid = name.parse_digits(10) else continue
    var process = read_process(pid) else continue
    if process.may_be_shell() and strings(pid, "cmdline") is some(arguments) {
      process.is_shell = processes.is_interactive_shell(process, arguments)
    }

    all.push(process)
  }

  all
}

fn read_process(pid: Int) -> Process? {
  line = io.read("/proc/{pid}/stat") catch e {
    // If it ends after the file is opened, the error is ESRCH and not ENOENT.
    if e.reason is :missing | :denied or not io.exists("/proc/{pid}") { return none }
    fail e
  }

  processes.parse_stat(line) else fail BadStat { pid }
}

pub fn sight(process: Process) -> Sighting {
  claim if succeeds { result.process == process }

  var sighting = Sighting {
    process,
    arguments: strings(process.pid, "cmdline") else [],
    folder: folder(process.pid),
    environment: start_environment(process.pid),
    streams: Streams {
      input: stream(process, 0),
      output: stream(process, 1),
      error: stream(process, 2),
    },
  }

  if sighting.folder is some(present) and sighting.environment?.get("PWD") is some(old_name) {
    (sighting.folder, sighting.displacement) = start_folder(process, old_name, present)
  }

  if not sighting.arguments.is_empty() and sighting.folder is some(found) {
    lookup = programs.Lookup { folder: found, variables: sighting.environment }
    running = files.real_path("/proc/{process.pid}/exe")
    sighting.program = programs.identify(sighting.arguments, running, lookup)
  }

  // If it has ended since it was listed, some of that may be about its number's next owner.
  is_same = read_process(process.pid) is some(now) and now.start_time == process.start_time
  if is_same { sighting } else { Sighting { process } }
}

// Returns the folder to start a process in again, and its displacement if the name that it started
// under doesn't lead to the folder where it is now.
fn start_folder(process: Process, old_name: [u8], present: [u8]) -> (List<u8>, Displacement?) {
  if not old_name.starts_with("/") { return (present, none) }
  named = files.real_path(old_name)
  if named == present { return (present, none) }
  displacement = Displacement { old_name, present }

  // The name leads nowhere after a rename.
  start = named else return (present, displacement)

  // A link may have been pointed elsewhere. That's likelier if its shell is in the same folder.
  may_be_relinked = files.has_link(old_name) and folder(process.parent) == present
  if may_be_relinked { return (present, displacement) }

  // A program such as `make -C` changes folder, but its arguments go with the one it started in.
  (start, displacement)
}

fn stream(process: Process, number: Int) -> Stream {
  link = "/proc/{process.pid}/fd/{number}"
  target = files.metadata(link) else return :unknown
  device = Device { major: target.major, minor: target.minor }
  if target.kind is :char_device and (device == process.terminal or device == dev_tty) {
    return :terminal
  }

  if files.real_path(link) is some(path) {
    // A shell's < and > open a file one way. If it's open both ways, the program probably put it
    // there itself, as ssh does with /dev/null once it has moved its real output elsewhere.
    is_one_way = files.link_mode(link) is some(mode) and mode & read_and_write != read_and_write
    return if is_one_way { :file(path) } else { :unknown }
  }

  if target.kind is :pipe { :pipe(target.inode) } else { :unknown }
}

pub fn start_environment(pid: Int) -> Environment? {
  environment.parse(try strings(pid, "environ"))
}

// Returns none if they can't be read, or were written over. Callers have to report that.
fn strings(pid: Int, file: Str) -> List<List<u8>>? {
  contents = io.read("/proc/{pid}/{file}") catch _ { return none }
  processes.parse_strings(contents)
}

// Returns none if the folder has been removed, or can't be seen.
pub fn folder(pid: Int) -> List<u8>? { files.real_path("/proc/{pid}/cwd") }
