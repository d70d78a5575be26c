// What a command's own line has to undo in a new terminal: the variables that it lacked, and any
// other PATH than its own. This tool's environment stands for the new terminal's.
import ./changes { Change }
import ./environment { Environment, Variable }
import ./secrets { Secrets }

// Returns what a command that `had` these has to change, in a terminal that has the `fresh` ones.
pub fn needed(fresh: Environment, had: Environment, hidden: Secrets) -> List<Change> {
  claim every change in result { changes.is_discreet(change, hidden) }
  claim every change in result {
    if change is :set(variable) { had.variables().has(variable) }
  }

  claim every name in lacked(fresh, had) {
    if changes.can_unset(name) { result.has(:unset(name)) }
  }

  claim if own_path(fresh, had) is some(path) and changes.is_discreet(:set(path), hidden) {
    result.has(:set(path))
  }

  removable = lacked(fresh, had).filter(name => changes.can_unset(name))
  var found = removable.map(name => Change.unset(name))
  if own_path(fresh, had) is some(path) { found.push(changes.setting(path, hidden)) }
  found
}

// Returns the names that are only in `fresh`, apart from the new login's and the plan's own.
pub fn lacked(fresh: Environment, had: Environment) -> List<List<u8>> {
  claim every name in result { had.get(name) is none }
  claim every variable in fresh.variables() {
    had.get(variable.name) is not none
      or changes.is_transient(variable.name)
      or result.has(variable.name)
  }

  fresh.variables()
    .map(variable => variable.name)
    .filter(name => had.get(name) is none and not changes.is_transient(name))
}

// Returns none if it had no PATH, or the same one.
pub fn own_path(fresh: Environment, had: Environment) -> Variable? {
  value = try had.get("PATH")
  if fresh.get("PATH") == value { none } else { Variable { name: "PATH".bytes, value } }
}
