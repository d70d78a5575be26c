// The statements that the script for a plan has to consist of. Only claims use this.
import ./changes { Change }
import ./commands { Command, Stage }
import ./plan { Project, Terminal }
import ./script_model { Token, word_tokens }
import ./streams { Redirection }

// There's a function for each terminal, one that names their windows, and then one that opens them
// all by their numbers.
pub spec fn statements(projects: [Project]) -> [[Token]] {
  project_functions(projects) + naming_function(projects) + opening_function(projects)
}

pub spec fn naming_function(projects: [Project]) -> [[Token]] {
  [function_start("forty_name_windows")] + project_namings(projects) + [[:operator(`}`)]]
}

pub spec fn opening_function(projects: [Project]) -> [[Token]] {
  [function_start("open_projects")] + openings(projects) + [[:operator(`}`)]]
}

pub spec fn project_functions(projects: [Project]) -> [[Token]] {
  last = projects.last() else return []
  earlier = projects[..projects.size - 1]
  project_functions(earlier) + terminal_functions(last.terminals, terminal_count(earlier))
}

pub spec fn project_namings(projects: [Project]) -> [[Token]] {
  last = projects.last() else return []
  earlier = projects[..projects.size - 1]
  project_namings(earlier) + namings(last.terminals, terminal_count(earlier))
}

pub spec fn openings(projects: [Project]) -> [[Token]] {
  last = projects.last() else return []
  earlier = projects[..projects.size - 1]
  openings(earlier) + [opening(last, terminal_count(earlier))]
}

pub spec fn terminal_count(projects: [Project]) -> Int {
  projects.sum(project => project.terminals.size)
}

// In these, `earlier` counts the terminals of the projects above. Numbers start at 1.
pub spec fn opening(project: Project, earlier: Int) -> [Token] {
  [:word("open_project"), :word(project.name)] + numbers(earlier, project.terminals.size)
}

pub spec fn numbers(earlier: Int, count: Int) -> [Token] {
  if count <= 0 {
    []
  } else {
    numbers(earlier, count - 1) + [:word(signed_decimal(earlier + count))]
  }
}

pub spec fn namings(terminals: [Terminal], earlier: Int) -> [[Token]] {
  last = terminals.last() else return []
  namings(terminals[..terminals.size - 1], earlier) + [naming(earlier + terminals.size, last)]
}

// Whatever is in a name, it's one word, beside the number of its own terminal's function.
pub spec fn naming(number: Int, terminal: Terminal) -> [Token] {
  [:word("forty_name_window"), :word(signed_decimal(number)), :word(terminal.window_name else [])]
}

pub spec fn terminal_functions(terminals: [Terminal], earlier: Int) -> [[Token]] {
  last = terminals.last() else return []
  terminal_functions(terminals[..terminals.size - 1], earlier)
    + terminal_function(earlier + terminals.size, last)
}

pub spec fn terminal_function(number: Int, terminal: Terminal) -> [[Token]] {
  beginning(number, terminal)
    + enabled(terminal.commands.filter(each => not each.is_foreground), terminal)
    + foreground(terminal)
    + ending(terminal)
}

pub spec fn beginning(number: Int, terminal: Terminal) -> [[Token]] {
  opaque
  [function_start("terminal_" + signed_decimal(number))] + open_note(terminal) + setup(terminal)
}

// Whatever is in a note's text, it's one word, which is given to the launcher.
pub spec fn open_note(terminal: Terminal) -> [[Token]] {
  noted = terminal.note else return []
  [[:word("forty_open_note"), :word(noted.text)] + word_tokens(noted.options)]
    + if terminal.folder is some(folder) {
      [[:word("forty_note_if_gone"), :word(folder)]]
    } else {
      []
    }
}

pub spec fn foreground(terminal: Terminal) -> [[Token]] {
  opaque
  job = enabled(terminal.commands.filter(each => each.is_foreground), terminal)
  if not terminal.outlasts_foreground() { return job }
  note_ahead(terminal)
    + [[:word("forty_catch_interrupt")]]
    + job
    + [[:word("forty_release_interrupt")]]
}

pub spec fn note_ahead(terminal: Terminal) -> [[Token]] {
  if terminal.note is none { return [] }
  [[:word("forty_note_ahead")] + terminal.later_changes.flat_map(change => assignment(change))]
}

pub spec fn assignment(change: Change) -> [Token] {
  if change is :set(variable) { [:word(variable.name + "=" + variable.value)] } else { [] }
}

pub spec fn ending(terminal: Terminal) -> [[Token]] {
  opaque
  terminal.later_changes.flat_map(change => change_statements(change))
    + (if terminal.note is none { [] } else { [[Token.word("forty_note")]] })
    + [[:operator(`}`)]]
}

pub spec fn function_start(name: [u8]) -> [Token] {
  [:word(name), :operator("("), :operator(")"), :operator(`{`)]
}

pub spec fn setup(terminal: Terminal) -> [[Token]] {
  shared = terminal.changes else return [entry(terminal)]
  [entry(terminal)] + shared.keys().flat_map(change => change_statements(change))
}

pub spec fn entry(terminal: Terminal) -> [Token] {
  match terminal.folder {
    some(folder) => change_folder(folder) + [:operator("||"), :word("return")]
    none => [:word(":")]
  }
}

pub spec fn change_folder(folder: [u8]) -> [Token] {
  [:word("builtin"), :word("cd"), :word(folder)]
}

pub spec fn change_statements(change: Change) -> [[Token]] {
  match change {
    :set(variable) => [export(variable.name, variable.value)]
    :unset(name) => [unset(name)]
    :secret(_) | :unsupported(_) => []
  }
}

pub spec fn export(name: [u8], value: [u8]) -> [Token] {
  [:word("export"), :word(name + "=" + value)]
}

pub spec fn unset(name: [u8]) -> [Token] {
  match changes.function_in(name) {
    some(function) => [:word("unset"), :word("-f"), :word("--"), :word(function)]
    none => [:word("unset"), :word("-v"), :word(name)]
  }
}

// A command with any doubt adds nothing.
pub spec fn enabled(all: [Command], terminal: Terminal) -> [[Token]] {
  all.flat_map(each => if each.doubts.is_empty() { [command(each, terminal)] } else { [] })
}

pub spec fn command(recorded: Command, terminal: Terminal) -> [Token] {
  pipeline(recorded.stages, terminal) + if recorded.is_foreground { [] } else { [:operator("&")] }
}

pub spec fn pipeline(stages: [Stage], terminal: Terminal) -> [Token] {
  last = stages.last() else return []
  if stages.size == 1 { return stage(last, terminal) }
  pipeline(stages[..stages.size - 1], terminal) + [:operator("|")] + stage(last, terminal)
}

pub spec fn stage(recorded: Stage, terminal: Terminal) -> [Token] {
  [:operator("(")]
    + (if recorded.arguments.is_empty() {
      [:word("UNKNOWN")]
    } else {
      preparation(recorded, terminal) + launch(recorded)
    })
    + [:operator(")")]
}

// Each step has to succeed before the next one runs.
pub spec fn preparation(recorded: Stage, terminal: Terminal) -> [Token] {
  (if recorded.folder is some(folder) and recorded.folder != terminal.folder {
    change_folder(folder) + [:operator("&&")]
  } else {
    []
  }) + recorded.changes.flat_map(change => step(change, terminal))
}

pub spec fn step(change: Change, terminal: Terminal) -> [Token] {
  match change {
    :set(_) if terminal.changes is some(shared) and shared.has(change) => []
    :set(variable) => export(variable.name, variable.value) + [:operator("&&")]
    :unset(name) => unset(name) + [:operator("&&")]
    :secret(name) => [:word(":"), :test_if_set(name), :operator("&&")]
    :unsupported(_) => []
  }
}

pub spec fn launch(recorded: Stage) -> [Token] {
  [:word("exec")]
    + (if recorded.arguments.first() is some(['-', ..]) { [:word("--")] } else { [] })
    + word_tokens(recorded.arguments)
    + recorded.redirections.flat_map(each => redirection(each))
}

pub spec fn redirection(recorded: Redirection) -> [Token] {
  match recorded {
    :input_from(path) => [:operator("<"), :word(path)]
    :output_to(path) => [:operator(">>"), :word(path)]
    :error_to(path) => [:operator("2>>"), :word(path)]
    :error_to_output => [:operator("2>&1")]
  }
}
