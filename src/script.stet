// Writes a plan as a bash script. It's given the plan and nothing else, so it knows no secret.
import ./changes { Change }
import ./code { Code, comment, operator, word }
import ./commands { Command, Doubt, Stage }
import ./environment { Variable }
import ./plan { Plan, Project, Skipped, Terminal }
import ./quoting { quote }
import ./restoration
import ./script_model { has_disabled, statements_in, statements_of }
import ./streams { Redirection }

const header = """
  #!/usr/bin/env bash
  # A plan for reopening your terminals, written by forty. Read it before you run it.
  #
  #   bash THIS_FILE     opens them all in tmux, with a session for each project
  #   . ./THIS_FILE 7    restores just terminal 7, in the shell where you type that
  #
  # A doubtful command is disabled, below the reasons marked REVIEW. To enable it, remove its "#".
  """

const launcher: [u8] = embed "launcher.sh"

type Lines = List<List<u8>>

pub fn write(recorded: Plan) -> List<u8> {
  claim result.strip_suffix(launcher) is some(text) and is_script_for(text, recorded)

  concat([definitions(recorded), launcher])
}

// Bash reads it as the plan's statements and no others. Each doubtful command is there too, for her
// to enable, and so is the reason for each number that was skipped.
spec fn is_script_for(text: [u8], recorded: Plan) -> Bool {
  lines = text.parts('\n')
  statements_of(text) == restoration.statements(recorded.projects)
    and text.last() == '\n'  // So the launcher begins on a line of its own.
    and (every project in recorded.projects {
      every terminal in project.terminals { offers(lines, terminal.commands, terminal) }
    })
    and every skipped in recorded.skipped { lines.has(skip_line(skipped)) }
}

spec fn offers(lines: [[u8]], all: [Command], terminal: Terminal) -> Bool {
  every command in all {
    command.doubts.is_empty() or has_disabled(lines, restoration.command(command, terminal))
  }
}

fn definitions(recorded: Plan) -> List<u8> {
  claim is_script_for(result, recorded)

  start = preamble(recorded.skipped)
  middle = project_functions(recorded.projects)
  names = naming_function(recorded.projects)
  end = opening_function(recorded.projects)
  code.join_lines(start + middle + names + end)
}

fn preamble(all: [Skipped]) -> Lines {
  claim statements_in(result) == []
  claim every skipped in all {
    result.has(skip_line(skipped)) and not skip_line(skipped).has('\n')
  }

  var lines = code.comment_block(header)
  if not all.is_empty() { lines.push(code.blank_line()) }
  for skipped in all { lines.push(skip_line(skipped)) }
  lines
}

fn skip_line(skipped: Skipped) -> List<u8> {
  claim statements_of(result) == [] and not result.has('\n')

  code.comment_line(:top, " NOT RECORDED: process {skipped.pid} {skipped.reason.message}.")
}

fn project_functions(projects: [Project]) -> Lines {
  claim statements_in(result) == restoration.project_functions(projects)
  claim every project in projects {
    every terminal in project.terminals { offers(result, terminal.commands, terminal) }
  }

  var lines: Lines = [], count = 0
  for at, project in projects {
    invariant count == restoration.terminal_count(projects[..at])
    invariant statements_in(lines) == restoration.project_functions(projects[..at])

    place = if project.root is some(root) { shown(root) } else { "no folder" }
    lines.push(code.blank_line())
    lines.extend(comment(:top, "======== Project {project.name}: {place}"))
    lines.extend(terminal_functions(project.terminals, count))
    count += project.terminals.size
  }

  lines
}

fn terminal_functions(terminals: [Terminal], earlier: Int) -> Lines {
  claim statements_in(result) == restoration.terminal_functions(terminals, earlier)
  claim every terminal in terminals { offers(result, terminal.commands, terminal) }

  var lines: Lines = []
  for at, terminal in terminals { lines.extend(terminal_function(earlier + at + 1, terminal)) }
  lines
}

fn naming_function(projects: [Project]) -> Lines {
  claim statements_in(result) == restoration.naming_function(projects)

  var lines: Lines = [code.blank_line()]
  lines.extend(
    comment(:top, "======== The name of each terminal's tmux window, which you may edit.")
  )
  lines.push(code.blank_line())
  lines.push(code.function_start("forty_name_windows").line(:top))
  spec start = statements_in(lines)

  var count = 0
  for at, project in projects {
    invariant count == restoration.terminal_count(projects[..at])
    invariant statements_in(lines) == start + restoration.project_namings(projects[..at])

    lines.extend(naming_lines(project.terminals, count))
    count += project.terminals.size
  }

  lines.push(operator(:end).line(:top))
  lines
}

fn naming_lines(terminals: [Terminal], earlier: Int) -> Lines {
  claim statements_in(result) == restoration.namings(terminals, earlier)

  var lines: Lines = []
  for at, terminal in terminals { lines.push(naming_line(earlier + at + 1, terminal)) }
  lines
}

fn naming_line(number: Int, terminal: Terminal) -> List<u8> {
  claim statements_of(result) == [restoration.naming(number, terminal)]

  name = word(terminal.window_name else [])
  word("forty_name_window").then(word("{number}")).then(name).line(:in_function)
}

fn opening_function(projects: [Project]) -> Lines {
  claim statements_in(result) == restoration.opening_function(projects)
  claim result.size > 1 and result[result.size - 1].is_empty()

  var lines: Lines = [code.blank_line()]
  lines.extend(
    comment(:top, "======== To leave a terminal closed, take its number out of this list.")
  )
  lines.push(code.blank_line())
  lines.push(code.function_start("open_projects").line(:top))
  spec start = statements_in(lines)

  var count = 0
  for at, project in projects {
    invariant count == restoration.terminal_count(projects[..at])
    invariant statements_in(lines) == start + restoration.openings(projects[..at])

    lines.push(opening_code(project, count).line(:in_function))
    count += project.terminals.size
  }

  lines.push(operator(:end).line(:top))
  lines.push(code.blank_line())
  lines.push(code.blank_line())
  lines
}

fn opening_code(project: Project, earlier: Int) -> Code {
  claim result.tokens() == restoration.opening(project, earlier)

  var numbers = code.empty()
  for at in 0..project.terminals.size {
    invariant numbers.tokens() == restoration.numbers(earlier, at)

    numbers = numbers.then(word("{earlier + at + 1}"))
  }

  word("open_project").then(word(project.name)).then(numbers)
}

fn terminal_function(number: Int, terminal: Terminal) -> Lines {
  claim statements_in(result) == restoration.terminal_function(number, terminal)
  claim offers(result, terminal.commands, terminal)

  start = start_lines(number, terminal)

  // The foreground command comes last, since nothing after it runs until it ends.
  background = job_lines(terminal.commands.filter(command => not command.is_foreground), terminal)
  foreground = foreground_lines(terminal)
  end = end_lines(terminal)
  start + background + foreground + end
}

fn start_lines(number: Int, terminal: Terminal) -> Lines {
  claim statements_in(result) == restoration.beginning(number, terminal)

  function_start_lines(number, terminal.pid) + open_note_lines(terminal) + setup_lines(terminal)
}

fn foreground_lines(terminal: Terminal) -> Lines {
  claim statements_in(result) == restoration.foreground(terminal)
  claim offers(result, terminal.commands.filter(command => command.is_foreground), terminal)

  job = job_lines(terminal.commands.filter(command => command.is_foreground), terminal)
  if not terminal.outlasts_foreground() { return job }
  before: Lines = [code.blank_line(), word("forty_catch_interrupt").line(:in_function)]
  after: Lines = [code.blank_line(), word("forty_release_interrupt").line(:in_function)]
  note_ahead_lines(terminal) + before + job + after
}

// She may record it again while that command runs, before the prompt has its own variables.
fn note_ahead_lines(terminal: Terminal) -> Lines {
  claim statements_in(result) == restoration.note_ahead(terminal)

  if terminal.note is none { return [] }
  var assignments = code.empty()
  for at, change in terminal.later_changes {
    invariant assignments.tokens()
      == terminal.later_changes[..at].flat_map(each => restoration.assignment(each))

    if change is :set(variable) {
      assignments = assignments.then(code.assignment(variable.name, variable.value))
    }
  }

  [code.blank_line(), word("forty_note_ahead").then(assignments).line(:in_function)]
}

fn later_lines(later: [Change]) -> Lines {
  claim statements_in(result) == later.flat_map(change => restoration.change_statements(change))

  if later.is_empty() { return [] }
  heading = [code.blank_line()] + comment_lines("For its prompt, since not every command had these")
  heading + export_lines(later)
}

fn end_lines(terminal: Terminal) -> Lines {
  claim statements_in(result) == restoration.ending(terminal)

  var lines = later_lines(terminal.later_changes)
  if terminal.note is not none { lines.push(word("forty_note").line(:in_function)) }
  lines.push(operator(:end).line(:top))
  lines
}

fn function_start_lines(number: Int, shell: Int) -> Lines {
  claim statements_in(result) == [restoration.function_start("terminal_" + signed_decimal(number))]

  start = code.function_start("terminal_{number}")
  [code.blank_line(), start.line_with_comment(:top, "was shell {shell}")]
}

// These come before the `cd`, which ends the function if the folder is gone.
fn open_note_lines(terminal: Terminal) -> Lines {
  claim statements_in(result) == restoration.open_note(terminal)

  var lines: Lines = []
  if terminal.note_fault is some(fault) {
    lines.extend(comment_lines("NOT RECORDED: its note {fault.message}."))
  }

  note = terminal.note else return lines
  if not note.text.is_empty() { lines.extend(comment_lines(concat(["Note: ", note.text]))) }

  opening = word("forty_open_note").then(word(note.text)).then(code.words(note.options))
  lines.push(opening.line(:in_function))
  if terminal.folder is some(folder) {
    lines.push(word("forty_note_if_gone").then(word(folder)).line(:in_function))
  }

  lines
}

fn setup_lines(terminal: Terminal) -> Lines {
  claim statements_in(result) == restoration.setup(terminal)

  var lines: Lines = [entry_line(terminal)]
  match terminal.changes {
    some(seen) => lines.extend(export_lines(seen.keys()))
    none => lines.extend(comment_lines("Changes to its environment couldn't be seen."))
  }

  if not terminal.strays.is_empty() {
    lines.extend(comment_lines("Part of no command, so not restarted: {tally(terminal.strays)}"))
  }

  lines
}

fn entry_line(terminal: Terminal) -> List<u8> {
  claim statements_of(result) == [restoration.entry(terminal)]

  match terminal.folder {
    some(folder) => cd_code(folder).then(operator(:or_else)).then(word("return")).line(:in_function)
    none =>
      word(":").line_with_comment(:in_function, "Its folder was removed, or couldn't be seen.")
  }
}

fn export_lines(all: [Change]) -> Lines {
  claim statements_in(result) == all.flat_map(change => restoration.change_statements(change))

  var lines: Lines = []
  for change in all { lines.extend(change_lines(change)) }

  lines
}

fn change_lines(change: Change) -> Lines {
  claim statements_in(result) == restoration.change_statements(change)

  match change {
    :set(variable) => [export_code(variable).line(:in_function)]
    :unset(name) => [unset_code(name).line(:in_function)]
    :secret(name) => comment_lines("Left out, as it may be secret: {shown(name)}")
    :unsupported(name) => comment_lines("Left out, as it can't be exported: {shown(name)}")
  }
}

fn job_lines(all: [Command], terminal: Terminal) -> Lines {
  claim statements_in(result) == restoration.enabled(all, terminal)
  claim offers(result, all, terminal)

  var lines: Lines = []
  for at, command in all {
    invariant statements_in(lines) == restoration.enabled(all[..at], terminal)

    lines.push(code.blank_line())
    lines.extend(command_comments(command, terminal))
    line = command_code(command, terminal)
    lines.push(
      if command.doubts.is_empty() { line.line(:in_function) } else { line.disabled_line() }
    )
  }

  lines
}

fn command_comments(command: Command, terminal: Terminal) -> Lines {
  claim statements_in(result) == []

  var lines =
    comment_lines(if command.is_foreground { "In the foreground" } else { "Background job" })
  if not command.helpers.is_empty() {
    lines.extend(comment_lines("Its helpers, which aren't restarted: {tally(command.helpers)}"))
  }

  for change in Set.of(command.stages.flat_map(stage => stage.changes)) {
    if change is :secret(_) | :unsupported(_) and not terminal.shares(change) {
      lines.extend(change_lines(change))
    }
  }

  for doubt in Set.of(command.doubts) { lines.extend(comment_lines("REVIEW: {explain(doubt)}")) }
  lines
}

fn command_code(command: Command, terminal: Terminal) -> Code {
  claim result.tokens() == restoration.command(command, terminal)

  var line = code.empty()
  for at, stage in command.stages {
    invariant line.tokens() == restoration.pipeline(command.stages[..at], terminal)

    if at > 0 { line = line.then(operator(:pipe)) }
    line = line.then(stage_code(stage, terminal))
  }

  if command.is_foreground { line } else { line.then(operator(:background)) }
}

fn stage_code(stage: Stage, terminal: Terminal) -> Code {
  claim result.tokens() == restoration.stage(stage, terminal)

  if stage.arguments.is_empty() { return word("UNKNOWN").in_subshell() }
  preparation_code(stage, terminal).then(launch_code(stage)).in_subshell()
}

fn preparation_code(stage: Stage, terminal: Terminal) -> Code {
  claim result.tokens() == restoration.preparation(stage, terminal)

  var steps = code.empty()
  if stage.folder is some(folder) and stage.folder != terminal.folder {
    steps = cd_code(folder).then(operator(:and_then))
  }

  spec first = steps.tokens()
  for at, change in stage.changes {
    invariant steps.tokens()
      == first + stage.changes[..at].flat_map(each => restoration.step(each, terminal))

    steps = steps.then(step_code(change, terminal))
  }

  steps
}

fn step_code(change: Change, terminal: Terminal) -> Code {
  claim result.tokens() == restoration.step(change, terminal)

  step = match change {
    :set(variable) => if terminal.shares(change) {
      return code.empty()
    } else {
      export_code(variable)
    }
    :unset(name) => unset_code(name)
    // Her startup files may have set it again. If not, this says so and stops the program.
    :secret(name) => word(":").then(code.test_if_set(name))
    :unsupported(_) => return code.empty()
  }

  step.then(operator(:and_then))
}

// `exec` runs the program itself, and not an alias, a function or a builtin with the same name.
fn launch_code(stage: Stage) -> Code {
  claim result.tokens() == restoration.launch(stage)

  var launch = word("exec")

  // Without --, a program whose name begins with a dash would be taken for an option.
  if stage.arguments.first() is some(first) and first.starts_with("-") {
    launch = launch.then(word("--"))
  }

  launch = launch.then(code.words(stage.arguments))

  spec first_tokens = launch.tokens()
  for at, redirection in stage.redirections {
    invariant launch.tokens()
      == first_tokens + stage.redirections[..at].flat_map(each => restoration.redirection(each))

    launch = launch.then(redirection_code(redirection))
  }

  launch
}

// Output is always appended, since > would wipe out what the first run wrote.
fn redirection_code(redirection: Redirection) -> Code {
  claim result.tokens() == restoration.redirection(redirection)

  match redirection {
    :input_from(path) => operator(:input_from).then(word(path))
    :output_to(path) => operator(:output_to).then(word(path))
    :error_to(path) => operator(:error_to).then(word(path))
    :error_to_output => operator(:error_to_output)
  }
}

// Some people replace `cd` with one that guesses, and nothing may run in the wrong folder.
fn cd_code(folder: [u8]) -> Code {
  claim result.tokens() == restoration.change_folder(folder)

  word("builtin").then(word("cd")).then(word(folder))
}

fn export_code(variable: Variable) -> Code {
  claim result.tokens() == restoration.export(variable.name, variable.value)

  word("export").then(code.assignment(variable.name, variable.value))
}

fn unset_code(name: [u8]) -> Code {
  claim result.tokens() == restoration.unset(name)

  match changes.function_in(name) {
    some(function) => word("unset").then(word("-f")).then(word("--")).then(word(function))
    none => word("unset").then(word("-v")).then(word(name))
  }
}

fn explain(doubt: Doubt) -> Text {
  match doubt {
    :unlisted(program) => "{shown(program)} isn't on your safe list."
    :mismatched(program) => {
      "{shown(program)} doesn't lead to the file that's running. It may have rewritten its arguments."
    }
    :no_path(program) => "It had no PATH to find {shown(program)} by."
    :replaced(program) => "{shown(program)} has been replaced or removed since it started."
    :subshell => "It's a loop, a function or a (group), whose text only the shell knows."
    :unreadable(name) => "{shown(name)} couldn't be read. It may have ended, or be another user's."
    :no_folder => "Its folder was removed, or couldn't be seen."
    :displaced(folders) =>
      "It started in {shown(folders.old_name)} and is now in {shown(folders.present)}. "
        + "Either it changed folder, or a rename or a link changed where that name leads."
    :secret_replaced(name) =>
      "It had its own value of {shown(name)}, which is left out. Set that first."
    :secret_unmatched(name) =>
      "Its {shown(name)} is left out, and forty wasn't started with that value. Set it first."
    :no_environment => "Its environment was written over, or couldn't be read."
    :no_own_environment => "forty couldn't read its own environment, to see what this one lacked."
    :cannot_unset(name) => "It didn't have {shown(name)}, which forty has and bash can't unset."
    :suspended => "It was suspended, and this would set it running."
    :passes_descriptor => "An argument names a pipe that the shell had opened, as for <(...)."
    :blanked => "An argument is only spaces. It may have written over what you typed, as curl does."
    :secret_in_arguments(name) => {
      "Its arguments held the secret in {shown(name)}. Put that back in place of <{shown(name)}>."
    }
    :redirected => "It had a file as its input or output. Output would be added to the file's end."
    :disconnected => "Part of its pipeline has ended, or its input or output can't be traced."
    :may_be_adopted => "Its shell adopts orphans, so it may be a helper whose owner has ended."
    :opened_by_command(shell) => "A command in shell {shell} opened this terminal, and may own it."
    :started_by(program) => "Its shell was started by {shown(program)}, which may own it."
  }
}

// Lists each name once, as in "sh (2), cc1".
fn tally(names: [List<u8>]) -> Text {
  var counts = Map<List<u8>, Int>()
  for name in names.sorted() { counts.increment(name) }
  counts
    .map((name, count) => if count == 1 { shown(name) } else { "{shown(name)} ({count})" })
    .join(", ")
}

fn shown(name: [u8]) -> Text {
  quote(name).into_text() else panic("a quoted word is valid text")
}

fn comment_lines(text: [u8]) -> Lines { comment(:in_function, text) }
