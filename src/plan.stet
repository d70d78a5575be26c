// What's to be reopened.
import ./changes { Change }
import ./commands { Command }

pub data Plan { projects: List<Project>, skipped: List<Skipped> }

pub data Project {
  name: Text,       // unique, and only of ASCII letters, digits, - and _
  root: List<u8>?,  // none for the terminals that have no folder
  terminals: List<Terminal>,
}

pub data Terminal {
  pid: Int,
  folder: List<u8>?,  // none if it was removed, or can't be seen
  project_root: List<u8>?,
  changes: Set<Change>?,  // none if nothing was running that would show them
  commands: List<Command>,
  strays: List<List<u8>>,  // the names of processes that belong to no command
}

pub fn Terminal.shares(self, change: Change) -> Bool { @changes is some(seen) and seen.has(change) }

// How many of these projects' terminals are the one that has this shell.
pub spec fn times_in(projects: [Project], shell: Int) -> Int {
  projects.sum(project => project.terminals.count(terminal => terminal.pid == shell))
}

// A process number that she gave, which led to no terminal.
pub data Skipped { pid: Int, reason: SkipReason }

pub table SkipReason | message: LogLine {
  not_running        | "isn't running"
  no_shell           | "isn't in a terminal with an interactive shell"
}
