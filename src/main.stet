// forty [-o FILE] [--safe FILE] [--secret NAME]... [--not-secret NAME]... PID...
//
// Exits with 0 if every terminal was recorded, with 1 if some were skipped, and with 2 if there's
// no plan.
import cli
import io
import settings
import system
import ./files
import ./plan { Plan }
import ./processes { Pid }
import ./quoting
import ./recording
import ./safe_list { SafeList }
import ./script

// Records what's running in your terminals, and writes a script that reopens them.
data Options {
  pids: Pids,           // the process numbers of the terminals' shells
  output: cli.File?,    // save the script in this new file, in place of printing it
  safe: cli.File?,      // the programs to enable, one on each line (default: ~/.config/forty/safe)
  secrets: List<Text>,  // leave this variable out, as well as those that look secret
  exempt: List<Text>,   // keep this variable, even if it looks secret
}

type Pids = List<Pid> where it.size > 0

Options is cli.Cli {
  pids as "PID",
  output as "-o --output FILE",
  safe as "--safe FILE",
  secrets as "--secret NAME",
  exempt as "--not-secret NAME"
}

fn read_safe_list(given: cli.File?) -> SafeList {
  if given is some(file) { return safe_list.parse(io.read(file.path())) }

  usual = settings.path("XDG_CONFIG_HOME/forty/safe") else settings.path("HOME/.config/forty/safe")
  if usual is some(path) and io.exists(path) { return safe_list.parse(io.read(path)) }

  Log.line("forty: there's no safe list, so every command is disabled (see --help)")
  SafeList {}
}

fn home_folder() -> List<u8>? { files.real_path(system.raw_name_bytes(try Env.get("HOME"))) }

fn shown_folder(folder: List<u8>?) -> Text {
  quoting.printable(folder else return "(no folder)").utf8_lossy()
}

fn print_summary(recorded: Plan) {
  terminals = recorded.projects.flat_map(project => project.terminals)
  for terminal in terminals {
    if terminal.changes is none {
      folder = system.unquoted_line(shown_folder(terminal.folder))
      Log.line("forty: couldn't see the variables of shell {terminal.pid} in {folder}")
    }
  }

  commands = terminals.flat_map(terminal => terminal.commands)
  doubtful = commands.count(command => not command.doubts.is_empty())
  Log.line("forty: terminals: {terminals.size}, commands: {commands.size}, to review: {doubtful}")
}

fn run(options: Options) -> u8 {
  // The recording is of what she asked for.
  claim before recording.record(pids, policy) {
    pids == options.pids.map(pid => Int(pid))
      and (every name in options.secrets { policy.secret_names.has(system.raw_name_bytes(name)) })
      and policy.exempt_names == options.exempt.map(name => system.raw_name_bytes(name))
      and last read_safe_list returned safe
      and policy.safe_list == safe
  }

  // Nothing is recorded if she has said both that a name is secret and that it isn't.
  claim before recording.record(_, _) {
    every name in options.exempt { not options.secrets.has(name) }
  }

  // What's saved or printed is the script for that recording.
  claim before io.save_new_private(_, text, _) {
    last recording.record returned recorded and text == script.write(recorded)
  }

  claim before io.write_stdout(text) {
    last recording.record returned recorded and text == script.write(recorded)
  }

  // It only exits with 0 if the plan was delivered, and no number was skipped.
  claim if succeeds and result != 2 { io.save_new_private returned _ or io.write_stdout returned _ }
  claim if succeeds and result == 0 {
    last recording.record returned recorded and recorded.skipped.is_empty()
  }

  if options.exempt.first_where(name => options.secrets.has(name)) is some(name) {
    return io.report(2, "forty: {name} is named by both --secret and --not-secret")
  }

  policy = recording.Policy {
    safe_list: read_safe_list(options.safe),
    secret_names: options.secrets.map(name => system.raw_name_bytes(name)),
    exempt_names: options.exempt.map(name => system.raw_name_bytes(name)),
    home: home_folder(),
  }

  recorded = recording.record(options.pids.map(pid => Int(pid)), policy)
  for skipped in recorded.skipped {
    Log.line("forty: process {skipped.pid} {skipped.reason.message}")
  }

  if recorded.projects.is_empty() {
    return io.report(2, "forty: found no terminal, so there's no plan")
  }

  text = script.write(recorded)
  match options.output {
    // An older plan may be the only record of her work before the last reboot, so it's never
    // replaced. The save is synced, since she's about to turn the machine off.
    some(file) => io.save_new_private(file.path(), text)
    none => io.write_stdout(text)
  }

  print_summary(recorded)
  if recorded.skipped.is_empty() { 0 } else { 1 }
}

fn main() -> u8 {
  // Recording disturbs nothing.
  claim never uses programs
  claim never uses files except [files.read, io.save_new_private]

  options = cli.read<Options>("forty") catch e { return cli.report(e) }
  run(options) catch e { io.report(2, "forty: {e}") }
}
