// What's to be reopened.
import ./changes { Change }
import ./commands { Command }
import ./note_files { Fault }
import ./secrets { Secrets }
import ./windows

pub data Plan { projects: List<Project>, skipped: List<Skipped> }

pub data Project {
  name: Text,       // unique, and only of ASCII letters, digits, - and _
  root: List<u8>?,  // none for the terminals that have no folder
  terminals: List<Terminal>,
}

pub data Terminal {
  pid: Int,
  folder: List<u8>?,  // none if it was removed, or can't be seen
  project_root: List<u8>?,
  changes: Set<Change>?,  // none if no process or note shows them
  commands: List<Command>,
  // What its prompt had besides. They're made last, since some command didn't have them.
  later_changes: List<Change>,
  strays: List<List<u8>>,  // the names of processes that belong to no command
  note: ShownNote? = none,
  note_fault: Fault? = none,      // why it's recorded without its note
  window_name: List<u8>? = none,  // none if it's left to tmux
}

// What it takes to show a terminal's note, and to make it again.
pub data ShownNote {
  text: List<u8>,           // printable, and empty if only variables were noted
  options: List<List<u8>>,  // so that `forty note` finds the same variables secret
}

pub fn Terminal.shares(self, change: Change) -> Bool { @changes is some(seen) and seen.has(change) }

// Whether its restoration goes on after a foreground command.
pub fn Terminal.outlasts_foreground(self) -> Bool {
  @commands.any(command => command.is_foreground)
    and (@note is not none or not @later_changes.is_empty())
}

// No secret's value is in anything that's recorded of it, apart from folders and variables' names.
pub spec fn Terminal.is_discreet(self, hidden: Secrets) -> Bool {
  Terminal {
    pid: _,
    folder: _,
    project_root: _,
    changes: exported,
    commands: typed,
    later_changes,
    strays,
    note,
    note_fault: _,
    window_name,
  } = self

  (if exported is some(all) {
    every change in all { changes.is_discreet(change, hidden) }
  })
    and (every change in later_changes { changes.is_discreet(change, hidden) })
    and (every command in typed { command.is_discreet(hidden) })
    and (if note is some(noted) { secrets.is_clean(noted.text, hidden) })
    and windows.is_discreet(window_name, note?.text else [], typed, hidden)
    and every name in strays { secrets.is_clean(name, hidden) }
}

// This is about what's exported for the whole terminal, before or after its commands start.
pub spec fn Terminal.exports_none_of(self, names: [List<u8>]) -> Bool {
  (if @changes is some(shared) {
    every change in shared { changes.sets_none_of(change, names) }
  }) and every change in @later_changes { changes.sets_none_of(change, names) }
}

// This covers each command's own line too.
pub spec fn Terminal.sets_none_of(self, names: [List<u8>]) -> Bool {
  @exports_none_of(names) and every command in @commands {
    every stage in command.stages {
      every change in stage.changes { changes.sets_none_of(change, names) }
    }
  }
}

// How many of these projects' terminals are the one that has this shell.
pub spec fn times_in(projects: [Project], shell: Int) -> Int {
  projects.sum(project => project.terminals.count(terminal => terminal.pid == shell))
}

pub fn Plan.terminals(self) -> List<Terminal> { @projects.flat_map(project => project.terminals) }

// A process number that she gave, which led to no terminal.
pub data Skipped { pid: Int, reason: SkipReason }

pub table SkipReason | message: LogLine {
  not_running        | "isn't running"
  no_shell           | "isn't in a terminal with an interactive shell"
}
