// forty PID...
//
// Exits with 0 if every terminal was recorded, with 1 if some were skipped, and with 2 if there's
// no plan.
import cli
import io
import ./processes { Pid }
import ./recording
import ./script

// Records what's running in your terminals, and writes a script that reopens them.
data Options {
  pids: Pids,  // the process numbers of the terminals' shells
}

type Pids = List<Pid> where it.size > 0

Options is cli.Cli { pids as "PID" }

fn run(options: Options) -> u8 {
  plan = recording.record(options.pids.map(pid => Int(pid)))
  for skipped in plan.skipped {
    Log.line("forty: process {skipped.pid} {skipped.reason.message}")
  }

  if plan.terminals.is_empty() {
    return io.report(2, "forty: found no terminal, so there's no plan")
  }

  io.write_stdout(script.write(plan))
  if plan.skipped.is_empty() { 0 } else { 1 }
}

fn main() -> u8 {
  options = cli.read<Options>("forty") catch e { return cli.report(e) }
  run(options) catch e { io.report(2, "forty: {e}") }
}
