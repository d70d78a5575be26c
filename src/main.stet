// forty [-o FILE] [--safe FILE] [--secret NAME]... [--not-secret NAME]... PID...
//
// Exits with 0 if every terminal was recorded, with 1 if some terminal or note was skipped, and
// with 2 if there's no plan.
//
// forty note [--for PID] [--secret NAME]... [--not-secret NAME]... [--clear | [--] TEXT...]
// forty notes
import cli
import io
import settings
import system
import ./files
import ./note_files { Fault }
import ./noting
import ./overrides { Overrides }
import ./plan { Plan }
import ./processes { Pid }
import ./quoting
import ./recording
import ./safe_list { SafeList }
import ./script

// Records what's running in your terminals, and writes a script that reopens them.
data Options {
  pids: List<Pid>,     // the process numbers of the terminals' shells
  output: cli.File?,   // save the script in this new file, in place of printing it
  safe: cli.File?,     // the programs to enable, one on each line (default: ~/.config/forty/safe)
  secret: List<Text>,  // leave this variable out, as well as those that look secret
  exempt: List<Text>,  // keep this variable, even if it looks secret
  command: Command?,
}

Options is cli.Cli {
  pids as "PID",
  output as "-o --output FILE",
  safe as "--safe FILE",
  secret as "--secret NAME",
  exempt as "--not-secret NAME",
  command as "COMMAND"
}

type Command =
  | note(text: List<Text>, NoteOptions)  // keep a text and the exported variables for this terminal
  | notes                                // list the open terminals that have a text

data NoteOptions {
  clear: Bool,   // remove the note
  target: Pid?,  // act on this process's terminal, and take no variables
  ahead: Bool,   // for plans: the next command won't count as newer than this note
}

NoteOptions is cli.Cli { target as "--for PID" }

const options_with_values: List<Text> = [
  "-o", "--output", "--safe", "--secret", "--not-secret", "--for",
]

// std/cli takes an option wherever it is, so this has to look before that does.
fn has_option_in_text(arguments: [Text]) -> Bool {
  var operands = List<Text>(), is_value = false
  for argument in arguments {
    if argument == "--" { break }
    if is_option(argument) {
      if operands is ["note", _, ..] { return true }
    } else if not is_value {
      operands.push(argument)
    }

    is_value = options_with_values.has(argument)
  }

  false
}

// As std/cli has it, a negative number isn't one, and nor is a dash alone or before a space.
fn is_option(argument: Str) -> Bool {
  argument.bytes is ['-', _, ..]
    and argument.bytes is not ['-', ' ' | '0'..='9', ..] | ['-', '.', '0'..='9', ..]
}

fn Options.misuse(self) -> LogLine? {
  command = @command
    else return if @pids.is_empty() { "a PID or a command is needed" } else { none }
  if not @pids.is_empty() or @output is not none or @safe is not none {
    return "a PID, --output and --safe are only for recording"
  }

  match command {
    :note(text, given) if given.clear and not text.is_empty() => "--clear takes no text"
    :notes if not @secret.is_empty() or not @exempt.is_empty() => "notes takes no options"
    else => none
  }
}

// Returns a name that she has said both is and isn't secret.
fn Options.clash(self) -> Text? { @exempt.first_where(name => @secret.has(name)) }

fn Options.overrides(self) -> Overrides {
  Overrides { secret: raw_bytes(@secret), exempt: raw_bytes(@exempt) }
}

fn raw_bytes(arguments: [Text]) -> List<List<u8>> {
  arguments.map(argument => system.raw_name_bytes(argument))
}

fn read_safe_list(given: cli.File?) -> SafeList {
  if given is some(file) { return safe_list.parse(io.read(file.path())) }

  usual = settings.path("XDG_CONFIG_HOME/forty/safe") else settings.path("HOME/.config/forty/safe")
  if usual is some(path) and io.exists(path) { return safe_list.parse(io.read(path)) }

  Log.line("forty: there's no safe list, so every command is disabled (see --help)")
  SafeList {}
}

fn home_folder() -> List<u8>? { files.real_path(system.raw_name_bytes(try Env.get("HOME"))) }

fn shown_folder(folder: List<u8>?) -> Text {
  quoting.printable(folder else return "(no folder)").utf8_lossy()
}

fn print_fault(shell: Int, fault: Fault) {
  Log.line("forty: the note of shell {shell} {fault.message}")
}

fn print_summary(recorded: Plan) {
  terminals = recorded.terminals()
  for terminal in terminals {
    if terminal.note_fault is some(fault) { print_fault(terminal.pid, fault) }
    if terminal.changes is none {
      folder = system.unquoted_line(shown_folder(terminal.folder))
      Log.line("forty: couldn't see the variables of shell {terminal.pid} in {folder}")
    }
  }

  commands = terminals.flat_map(terminal => terminal.commands)
  doubtful = commands.count(command => not command.doubts.is_empty())
  Log.line("forty: terminals: {terminals.size}, commands: {commands.size}, to review: {doubtful}")
}

fn run(options: Options) -> u8 {
  proved require options.clash() is none

  // Recording disturbs nothing.
  claim never uses files except [files.read, io.save_new_private]

  // The recording is of what she asked for.
  claim before recording.record(pids, policy) {
    pids == options.pids.map(pid => Int(pid))
      and (every name in options.secret {
        policy.overrides.secret.has(system.raw_name_bytes(name))
      })
      and policy.overrides.exempt == options.exempt.map(name => system.raw_name_bytes(name))
      and last read_safe_list returned safe
      and policy.safe_list == safe
  }

  // Nothing is recorded if she has said both that a name is secret and that it isn't.
  claim before recording.record(_, _) {
    every name in options.exempt { not options.secret.has(name) }
  }

  // What's saved or printed is the script for that recording.
  claim before io.save_new_private(_, text, _) {
    last recording.record returned recorded and text == script.write(recorded)
  }

  claim before io.write_stdout(text) {
    last recording.record returned recorded and text == script.write(recorded)
  }

  // It only exits with 0 if the plan was delivered, and no number or note was skipped.
  claim if succeeds and result != 2 { io.save_new_private returned _ or io.write_stdout returned _ }
  claim if succeeds and result == 0 {
    last recording.record returned recorded
      and recorded.skipped.is_empty()
      and recorded.terminals().all(terminal => terminal.note_fault is none)
  }

  policy = recording.Policy {
    safe_list: read_safe_list(options.safe),
    overrides: options.overrides(),
    home: home_folder(),
  }

  recorded = recording.record(options.pids.map(pid => Int(pid)), policy)
  for skipped in recorded.skipped {
    Log.line("forty: process {skipped.pid} {skipped.reason.message}")
  }

  if recorded.projects.is_empty() {
    return io.report(2, "forty: found no terminal, so there's no plan")
  }

  text = script.write(recorded)
  match options.output {
    // An older plan may be the only record of her work before the last reboot, so it's never
    // replaced. The save is synced, since she's about to turn the machine off.
    some(file) => io.save_new_private(file.path(), text)
    none => io.write_stdout(text)
  }

  print_summary(recorded)
  has_every_note = recorded.terminals().all(terminal => terminal.note_fault is none)
  if recorded.skipped.is_empty() and has_every_note { 0 } else { 1 }
}

fn run_note(text: [Text], given: NoteOptions, options: Options) -> u8 {
  target = given.target.map(pid => Int(pid))
  if given.clear {
    noting.clear(target)
    return 0
  }

  noting.make(noting.Request {
    target,
    words: raw_bytes(text),
    overrides: options.overrides(),
    awaits_job: given.ahead,
  })

  0
}

fn list_notes() -> u8 {
  var code: u8 = 0
  for entry in noting.list() {
    if entry.stored is :faulty(fault) {
      print_fault(entry.shell, fault)
      code = 1
    }

    text = quoting.printable(entry.stored.note()?.text() else []).utf8_lossy()
    if not text.is_empty() {
      Console.print("{entry.shell}\t{shown_folder(entry.folder)}\t{text}")
    }
  }

  code
}

fn main() -> u8 {
  claim never uses programs

  // Only `forty note` changes anything but a new plan.
  claim never uses files except [files.read, io.save_new_private, run_note]

  if has_option_in_text(Env.args().map(argument => copy argument[..])) {
    return io.report(2, "forty: options go before the text. If it has one, put -- before the text")
  }

  options = cli.read<Options>("forty") catch e { return cli.report(e) }
  if options.misuse() is some(reason) { return cli.report(cli.invalid("forty", reason)) }
  if options.clash() is some(name) {
    return io.report(2, "forty: {name} is named by both --secret and --not-secret")
  }

  match options.command {
    none => run(options)
    some(:note(text, given)) => run_note(text, given, options)
    some(:notes) => list_notes()
  } catch e {
    io.report(2, "forty: {e}")
  }
}
