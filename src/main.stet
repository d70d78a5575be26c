// forty [--safe FILE] PID...
//
// Exits with 0 if every terminal was recorded, with 1 if some were skipped, and with 2 if there's
// no plan.
import cli
import io
import settings
import ./processes { Pid }
import ./recording
import ./safe_list { SafeList }
import ./script

// Records what's running in your terminals, and writes a script that reopens them.
data Options {
  pids: Pids,       // the process numbers of the terminals' shells
  safe: cli.File?,  // the programs to enable, one on each line (default: ~/.config/forty/safe)
}

type Pids = List<Pid> where it.size > 0

Options is cli.Cli { pids as "PID", safe as "--safe FILE" }

fn read_safe_list(given: cli.File?) -> SafeList {
  if given is some(file) { return safe_list.parse(io.read(file.path())) }

  usual = settings.path("XDG_CONFIG_HOME/forty/safe") else settings.path("HOME/.config/forty/safe")
  if usual is some(path) and io.exists(path) { return safe_list.parse(io.read(path)) }

  Log.line("forty: there's no safe list, so every command is disabled (see --help)")
  SafeList {}
}

fn run(options: Options) -> u8 {
  plan = recording.record(options.pids.map(pid => Int(pid)), read_safe_list(options.safe))
  for skipped in plan.skipped {
    Log.line("forty: process {skipped.pid} {skipped.reason.message}")
  }

  if plan.terminals.is_empty() {
    return io.report(2, "forty: found no terminal, so there's no plan")
  }

  io.write_stdout(script.write(plan))
  if plan.skipped.is_empty() { 0 } else { 1 }
}

fn main() -> u8 {
  options = cli.read<Options>("forty") catch e { return cli.report(e) }
  run(options) catch e { io.report(2, "forty: {e}") }
}
