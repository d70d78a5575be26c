// What the kernel says about a process, and which processes are shells that someone types at.

pub type Pid = Int where 1 <= it <= 2_147_483_647, "isn't a process number"

pub data Process {
  pid: Int,
  name: List<u8>,  // at most 15 bytes, and the process may have chosen them
  state: State = :running,
  parent: Int,
  group: Int,
  session: Int,
  terminal: Device? = none,
  foreground_group: Int = -1,
  start_time: Int = 0,
  stack_address: Int = 0,  // This is chosen anew for each program that it runs.
  // It was forked, and hasn't started another program, as in a subshell.
  is_fork: Bool = false,
  // A shell with job control ignores SIGTTOU, so that it can take its terminal back.
  ignores_sigttou: Bool = false,
  // Only `is_interactive_shell` can tell, since that takes the process's arguments too.
  is_shell: Bool = false,
}

pub type State = running | suspended | ended
pub data Device { major: Int, minor: Int }

// No two processes have the same one before the next reboot, though they may have the same number.
pub data Identity { pid: Int, start_time: Int }

pub fn Process.identity(self) -> Identity { Identity { pid: @pid, start_time: @start_time } }

const fork_without_exec_flag = 0x40
const sigttou = 22

const shell_names: List<Text> = [
  "ash", "bash", "csh", "dash", "fish", "ksh", "ksh93", "mksh", "sh", "tcsh", "yash", "zsh",
]

const options_with_values: List<Text> = [
  "--rcfile", "--init-file", "--init-command", "-o", "+o", "-O", "+O",
]

// Reads /proc/PID/stat, whose fields are numbered as in proc(5).
pub fn parse_stat(line: [u8]) -> Process? {
  // A name may have spaces, newlines and parentheses in it.
  (pid, some(rest)) = line.cut_bytes(" (") else return none
  (name, some(tail)) = rest.cut_last(')') else return none
  fields = tail.words().list()
  device = try field(fields, 7)
  Process {
    pid: try pid.to_int(),
    name,
    state: parse_state(try fields.first()),
    parent: try field(fields, 4),
    group: try field(fields, 5),
    session: try field(fields, 6),
    terminal: if device == 0 { none } else { decode_device(device) },
    foreground_group: try field(fields, 8),
    start_time: try field(fields, 22),
    stack_address: try field(fields, 28),
    is_fork: (try field(fields, 9)) & fork_without_exec_flag != 0,
    ignores_sigttou: (try field(fields, 33)) & (1 << (sigttou - 1)) != 0,
  }
}

fn field(after_name: [[u8]], number: Size) -> Int? { (try after_name.get(number - 3)).to_int() }

fn parse_state(letter: [u8]) -> State {
  match letter {
    ['T'] => :suspended
    ['Z' | 'X'] => :ended
    else => :running
  }
}

fn decode_device(number: Int) -> Device {
  Device { major: (number >> 8) & 0xfff, minor: (number & 0xff) | ((number >> 12) & 0xfff00) }
}

// Reads /proc/PID/cmdline or environ, where a NUL ends each string. Returns none if the last one
// has no end, which means that the process has written over them.
pub fn parse_strings(contents: [u8]) -> List<List<u8>>? {
  claim (result is none) == (contents.last() is some(last) and last != 0)
  claim if result is some(strings) {
    contents == (if strings.is_empty() { [] } else { strings.join([0]) + [0] })
      and every string in strings { not string.has(0) }
  }

  if contents.is_empty() { return [] }
  joined = try contents.strip_suffix([0])
  strings = joined.split(0).map(string => copy string)
  prove strings == joined.parts(0)
  strings
}

// Whether it's worth reading this process's arguments to see if it's an interactive shell.
pub fn Process.may_be_shell(self) -> Bool {
  @terminal is not none and @ignores_sigttou and not @is_fork and @has_shell_name()
}

// These start a terminal's shell for her. Any other program starts one as its helper.
pub fn Process.is_login_or_shell(self) -> Bool { @name == "login".bytes or @has_shell_name() }

pub fn Process.is_zsh(self) -> Bool { @name == "zsh".bytes }

fn Process.has_shell_name(self) -> Bool { shell_names.any(name => name.bytes == @name) }

// A shell that runs a script or a `-c` string isn't interactive: what it starts are its helpers.
pub fn is_interactive_shell(process: Process, arguments: [List<u8>]) -> Bool {
  if arguments.is_empty() or not process.may_be_shell() { return false }

  var is_value = false
  for argument in arguments[1..] {
    if not is_value and not is_interactive_option(argument) { return false }
    is_value = not is_value and options_with_values.any(option => option.bytes == argument)
  }

  true
}

fn is_interactive_option(argument: [u8]) -> Bool {
  match argument {
    ['-', '-', ..] => not argument.starts_with("--command")
    ['-' | '+', ..] => not argument.has('c')
    else => false
  }
}
