// Weighs a note's variables against what has been seen in its terminal since they were noted.
import ./changes { Change }
import ./commands { Sighting }
import ./notes { Variables }
import ./processes { Identity, Process }
import ./secrets { Secrets }

// What a note still says about its terminal's prompt.
pub data Evidence { changes: Set<Change>, older: List<Identity> }

// `witnesses` are the terminal's shells and commands. Returns none if the shell where the variables
// were noted is no longer among its `shells`.
pub fn weigh(
  noted: Variables,
  shells: [Process],
  witnesses: [Sighting],
  hidden: Secrets,
) -> Evidence? {
  claim (result is none) == every shell in shells { shell.identity() != noted.shell }

  // Nothing is made up, and it's under the rules for any other variable of a prompt.
  claim if result is some(found) {
    every change in found.changes {
      changes.is_discreet(change, hidden)
        and changes.is_for_terminal(change)
        and if change is :set(_) { noted.changes.has(change) }
    }
  }

  claim if result is some(found) {
    every each in found.older { noted.older.has(each) }
  }

  // The harm: the prompt gets a value that something newer was seen not to have.
  claim if result is some(found) {
    every witness in witnesses {
      if not found.older.has(witness.process.identity())
          and not witness.process.is_fork
          and witness.environment is some(later) {
        every change in found.changes {
          if change is :set(variable) { later.get(variable.name) == variable.value }
        }
      }
    }
  }

  // The rest come back, or are named if they're secret.
  claim if result is some(found) {
    every change in noted.changes {
      if changes.is_for_terminal(change)
          and witnesses.all(each => not is_newer(each, found.older) or may_have(each, change)) {
        found.changes.has(changes.without_secret(change, hidden))
      }
    }
  }

  shell = try shells.first_where(each => each.identity() == noted.shell)

  // After `exec bash`, the same process is a newer shell, which shows what it started with.
  is_replaced = shell.stack_address != noted.stack_address
  older = noted.older.filter(each => not (is_replaced and each == noted.shell))

  newer = witnesses.filter(each => is_newer(each, older))
  kept = noted.changes.filter(change => newer.all(each => may_have(each, change)))
  discreet = kept.map(change => changes.without_secret(change, hidden))
  Evidence { changes: changes.for_terminal(discreet), older }
}

// Whether it shows the variables of some time after the note. A subshell only shows its shell's.
fn is_newer(witness: Sighting, older: [Identity]) -> Bool {
  not older.has(witness.process.identity())
    and not witness.process.is_fork
    and witness.environment is not none
}

fn may_have(witness: Sighting, change: Change) -> Bool {
  started = witness.environment else return true
  match change {
    :set(variable) => started.get(variable.name) == variable.value
    :secret(name) | :unsupported(name) => started.get(name) is not none
    :unset(name) => started.get(name) is none
  }
}

// Whether the note shows the prompt as it was after all of these had started.
pub fn Evidence.outdates(self, witnesses: [Sighting]) -> Bool {
  not witnesses.any(each => is_newer(each, @older))
}
