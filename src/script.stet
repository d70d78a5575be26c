// Writes a plan as a bash script. Everything that was recorded goes through `quoting`.
import ./changes { Change }
import ./code { Code, operator, word }
import ./commands { Command, Doubt, Stage }
import ./environment { Variable }
import ./plan { Plan, Terminal }
import ./quoting { quote }
import ./restoration
import ./streams { Redirection }

const header = """
  #!/usr/bin/env bash
  # A plan for reopening your terminals, written by forty. Read it before you run it.
  #
  #   bash THIS_FILE     opens them all in tmux, with a session for each project
  #   . ./THIS_FILE 7    restores just terminal 7, in the shell where you type that
  #
  # A doubtful command is disabled, below the reasons marked REVIEW. To enable it, remove its "#".
  """

const launcher: [u8] = embed "launcher.sh"

pub fn write(recorded: Plan) -> List<u8> {
  var lines: List<List<u8>> = [header.bytes]
  if not recorded.skipped.is_empty() { lines.push([]) }
  for skipped in recorded.skipped {
    lines.extend(comment("NOT RECORDED: process {skipped.pid} {skipped.reason.message}."))
  }

  var count = 0, openings = ""
  for project in recorded.projects {
    place = if project.root is some(root) { shown(root) } else { "no folder" }
    lines.push([])
    lines.extend(comment("======== Project {project.name}: {place}"))
    openings.add("  open_project {project.name}")
    for terminal in project.terminals {
      count += 1
      lines.extend(terminal_function(count, terminal))
      openings.add(" {count}")
    }

    openings.add("\n")
  }

  concat([
    lines.join("\n"),
    "\n\n# ======== To leave a terminal closed, take its number out of this list.\n\n",
    "open_projects() \{\n{openings}}\n\n",
    launcher,
  ])
}

fn terminal_function(number: Int, terminal: Terminal) -> List<List<u8>> {
  var lines: List<List<u8>> = [[], "terminal_{number}() \{  # was shell {terminal.pid}".bytes]
  for line in terminal_body(terminal) {
    lines.push(if line.is_empty() { [] } else { concat(["  ", line]) })
  }

  lines.push("}".bytes)
  lines
}

fn terminal_body(terminal: Terminal) -> List<List<u8>> {
  var lines: List<List<u8>> = match terminal.folder {
    some(folder) => [cd_code(folder).then(operator(:or_else)).then(word("return")).text]
    none => [": # Its folder was removed, or couldn't be seen.".bytes]
  }

  match terminal.changes {
    some(seen) => for change in seen { lines.extend(change_lines(change)) }
    none => lines.extend(comment("Changes to its environment couldn't be seen."))
  }

  if not terminal.strays.is_empty() {
    lines.extend(comment("Part of no command, so not restarted: {tally(terminal.strays)}"))
  }

  // The foreground command comes last, since nothing after it runs until it ends.
  for command in terminal.commands.sorted_by(command => command.is_foreground) {
    lines.push([])
    lines.extend(command_lines(command, terminal))
  }

  lines
}

fn change_lines(change: Change) -> List<List<u8>> {
  match change {
    :set(variable) => [export_code(variable).text]
    :unset(name) => [unset_code(name).text]
    :secret(name) => comment("Left out, as it may be secret: {shown(name)}")
    :unsupported(name) => comment("Left out, as it can't be exported: {shown(name)}")
  }
}

fn command_lines(command: Command, terminal: Terminal) -> List<List<u8>> {
  // Whatever a doubtful command holds, none of it gets out of the comments.
  claim if not command.doubts.is_empty() {
    every line in result { is_comment(line) }
  }

  var lines = comment(if command.is_foreground { "In the foreground" } else { "Background job" })
  if not command.helpers.is_empty() {
    lines.extend(comment("Its helpers, which aren't restarted: {tally(command.helpers)}"))
  }

  for change in Set.of(command.stages.flat_map(stage => stage.changes)) {
    if change is :secret(_) | :unsupported(_) and not terminal.shares(change) {
      lines.extend(change_lines(change))
    }
  }

  for doubt in Set.of(command.doubts) { lines.extend(comment("REVIEW: {explain(doubt)}")) }

  line = command_code(command, terminal).text
  if command.doubts.is_empty() { lines.push(line) } else { lines.extend(comment(line)) }
  lines
}

fn command_code(command: Command, terminal: Terminal) -> Code {
  claim result.tokens() == restoration.command(command, terminal)

  var line = code.empty()
  for at, stage in command.stages {
    invariant line.tokens() == restoration.pipeline(command.stages[..at], terminal)

    if at > 0 { line = line.then(operator(:pipe)) }
    line = line.then(stage_code(stage, terminal))
  }

  if command.is_foreground { line } else { line.then(operator(:background)) }
}

fn stage_code(stage: Stage, terminal: Terminal) -> Code {
  claim result.tokens() == restoration.stage(stage, terminal)

  if stage.arguments.is_empty() { return word("UNKNOWN").in_subshell() }
  preparation_code(stage, terminal).then(launch_code(stage)).in_subshell()
}

fn preparation_code(stage: Stage, terminal: Terminal) -> Code {
  claim result.tokens() == restoration.preparation(stage, terminal)

  var steps = code.empty()
  if stage.folder is some(folder) and stage.folder != terminal.folder {
    steps = cd_code(folder).then(operator(:and_then))
  }

  spec first = steps.tokens()
  for at, change in stage.changes {
    invariant steps.tokens()
      == first + stage.changes[..at].flat_map(each => restoration.step(each, terminal))

    steps = steps.then(step_code(change, terminal))
  }

  steps
}

fn step_code(change: Change, terminal: Terminal) -> Code {
  claim result.tokens() == restoration.step(change, terminal)

  step = match change {
    :set(variable) => if terminal.shares(change) {
      return code.empty()
    } else {
      export_code(variable)
    }
    :unset(name) => unset_code(name)
    // Her startup files may have set it again. If not, this says so and stops the program.
    :secret(name) => word(":").then(code.test_if_set(name))
    :unsupported(_) => return code.empty()
  }

  step.then(operator(:and_then))
}

// `exec` runs the program itself, and not an alias, a function or a builtin with the same name.
fn launch_code(stage: Stage) -> Code {
  claim result.tokens() == restoration.launch(stage)

  var launch = word("exec")

  // Without --, a program whose name begins with a dash would be taken for an option.
  if stage.arguments.first() is some(first) and first.starts_with("-") {
    launch = launch.then(word("--"))
  }

  launch = launch.then(code.words(stage.arguments))

  spec first_tokens = launch.tokens()
  for at, redirection in stage.redirections {
    invariant launch.tokens()
      == first_tokens + stage.redirections[..at].flat_map(each => restoration.redirection(each))

    launch = launch.then(redirection_code(redirection))
  }

  launch
}

// Output is always appended, since > would wipe out what the first run wrote.
fn redirection_code(redirection: Redirection) -> Code {
  claim result.tokens() == restoration.redirection(redirection)

  match redirection {
    :input_from(path) => operator(:input_from).then(word(path))
    :output_to(path) => operator(:output_to).then(word(path))
    :error_to(path) => operator(:error_to).then(word(path))
    :error_to_output => operator(:error_to_output)
  }
}

// Some people replace `cd` with one that guesses, and nothing may run in the wrong folder.
fn cd_code(folder: [u8]) -> Code {
  claim result.tokens() == restoration.change_folder(folder)

  word("builtin").then(word("cd")).then(word(folder))
}

fn export_code(variable: Variable) -> Code {
  claim result.tokens() == restoration.export(variable.name, variable.value)

  word("export").then(code.assignment(variable.name, variable.value))
}

fn unset_code(name: [u8]) -> Code {
  claim result.tokens() == restoration.unset(name)

  word("unset").then(word("-v")).then(word(name))
}

fn explain(doubt: Doubt) -> Text {
  match doubt {
    :unlisted(program) => "{shown(program)} isn't on your safe list."
    :mismatched(program) => {
      "{shown(program)} doesn't lead to the file that's running. It may have rewritten its arguments."
    }
    :replaced(program) => "{shown(program)} has been replaced or removed since it started."
    :subshell => "It's a loop, a function or a (group), whose text only the shell knows."
    :unreadable(name) => "{shown(name)} couldn't be read. It may have ended, or be another user's."
    :no_folder => "Its folder was removed, or couldn't be seen."
    :moved(folder) => "It has moved to {shown(folder)} since it started."
    :secret_replaced(name) =>
      "It had its own value of {shown(name)}, which is left out. Set that first."
    :no_environment => "Its environment was written over, or couldn't be read."
    :suspended => "It was suspended, and this would set it running."
    :passes_descriptor => "An argument names a pipe that the shell had opened, as for <(...)."
    :secret_in_arguments(name) => {
      "Its arguments held the secret in {shown(name)}. Put that back in place of <{shown(name)}>."
    }
    :redirected => "It had a file as its input or output. Output would be added to the file's end."
    :disconnected => "Part of its pipeline has ended, or its input or output can't be traced."
    :may_be_adopted => "Its shell adopts orphans, so it may be a helper whose owner has ended."
    :opened_by_command(shell) => "A command in shell {shell} opened this terminal, and may own it."
  }
}

// Lists each name once, as in "sh (2), cc1".
fn tally(names: [List<u8>]) -> Text {
  var counts = Map<List<u8>, Int>()
  for name in names.sorted() { counts.increment(name) }
  counts
    .map((name, count) => if count == 1 { shown(name) } else { "{shown(name)} ({count})" })
    .join(", ")
}

fn shown(name: [u8]) -> Text {
  quote(name).into_text() else panic("a quoted word is valid text")
}

fn comment(text: [u8]) -> List<List<u8>> {
  claim every line in result { is_comment(line) }

  text.split('\n').map(line => concat(["# ", line]))
}

spec fn is_comment(line: [u8]) -> Bool { line.size > 0 and line[0] == '#' and not line.has('\n') }
