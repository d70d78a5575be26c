// What she has noted about a terminal.
import ./changes { Change }
import ./environment { Environment }
import ./jobs { Job }
import ./overrides { Overrides }
import ./processes { Identity, Process }
import ./quoting
import ./secrets { Secrets }

pub data Note {
  words: List<List<u8>> = [],  // kept apart, since a secret is found in them as in arguments
  overrides: Overrides = Overrides {},
  variables: Variables? = none,
  // Those that were noted before an `exec` replaced the outermost shell. They outlast the
  // variables, since a command may still have one that the prompt has lost.
  carried_names: List<List<u8>> = [],
}

// What was exported at one of the terminal's prompts.
pub data Variables {
  changes: List<Change>,
  shell: Identity,                   // where they were noted
  stack_address: Int,                // that shell's, which an `exec` would change
  outer_stack_address: Int? = none,  // the outermost shell's, which the first layout didn't have
  // The terminal's shells and commands at the time. Linux's start times are too coarse to say which
  // of two commands on one line came first.
  older: List<Identity>,
  // A plan made it just before starting a foreground command, after which the prompt gets them.
  awaits_job: Bool = false,
}

pub fn Note.text(self) -> List<u8> { @words.join(" ") }

// Counts the job that it was waiting for, if any, as older. The jobs are in order of age.
pub fn Variables.with_awaited(self, all: [Job]) -> Variables {
  next = all.first_where(job => job.members.all(member => not @older.has(member.identity())))
  awaited = if @awaits_job { next?.members else [] } else { [] }
  Variables { ..self, older: @older + awaited.map(member => member.identity()) }
}

// Returns the names that still count as changed, though the `outer` shell may have started with
// them.
pub fn Note.carried_into(self, outer: Process) -> Set<List<u8>> {
  claim every name in @carried_names { result.has(name) }
  claim if @variables is some(noted) and noted.predates(outer) {
    every change in noted.changes { result.has(change.name()) }
  }

  var names = Set.of(@carried_names)
  if @variables is some(noted) and noted.predates(outer) {
    names.extend(noted.changes.map(change => change.name()))
  }

  names
}

fn Variables.predates(self, outer: Process) -> Bool {
  if @shell == outer.identity() { return @stack_address != outer.stack_address }
  @outer_stack_address is some(address) and address != outer.stack_address
}

// Returns the variables that it shows, to be searched for secrets.
pub fn Note.environments(self, given: Overrides) -> List<Environment> {
  claim @is_among(result)

  // It makes no difference to the text whether she put quotes around it.
  arguments = (@words + @text().words().map(word => copy word)).filter(each => not is_masked(each))
  var found = arguments.filter_map(each => secrets.assignment(each, given))
  for change in @variables?.changes else [] {
    if change is :set(variable) { found.push(environment.only(variable)) }
  }

  found
}

pub spec fn Note.is_among(self, all: [Environment]) -> Bool {
  if @variables is some(noted) {
    every change in noted.changes {
      if change is :set(variable) {
        any each in all { each.variables().has(variable) }
      }
    }
  }
}

// Each of its variables that's secret by these options has been found.
pub spec fn Note.is_covered(self, hidden: Secrets, given: Overrides) -> Bool {
  if @variables is some(noted) {
    every change in noted.changes {
      if change is :set(variable) and secrets.is_secret_itself(variable, given) {
        hidden.variables.has(variable)
      }
    }
  }
}

// Masking leaves KEY=<KEY>, where the label mustn't be taken for a new secret.
fn is_masked(argument: [u8]) -> Bool {
  (name, some(value)) = argument.cut('=') else return false
  label = value.cut(' ').0.strip_prefix("<")?.strip_suffix(">") else return false
  label == name or label.all(byte => byte is 'A'..='Z' | '0'..='9' | '_')
}

pub spec fn Note.has_no_value_for(self, name: [u8]) -> Bool {
  if @variables is some(noted) {
    every change in noted.changes {
      if change is :set(variable) { variable.name != name }
    }
  }
}

pub spec fn Note.is_discreet(self, hidden: Secrets) -> Bool {
  Note { words, overrides: _, variables, carried_names: _ } = self
  secrets.are_clean(words, hidden)
    and if variables is some(noted) {
      every change in noted.changes { changes.is_discreet(change, hidden) }
    }
}

pub fn Note.without_secrets(self, hidden: Secrets) -> Note {
  claim result.is_discreet(hidden)
  claim result.overrides == @overrides
  claim if result.variables is some(after) {
    @variables is some(before) and every change in after.changes {
      if change is :set(_) { before.changes.has(change) }
    }
  }

  Note {
    ..self,
    words: hidden.mask_arguments(@words),
    variables: @variables.map(noted => Variables {
      ..noted,
      changes: noted.changes.map(change => changes.without_secret(change, hidden)),
    }),
  }
}

// Returns its text as the plan has it.
pub fn Note.shown(self, hidden: Secrets) -> List<u8> {
  claim secrets.is_clean(result, hidden)
  claim every byte in result { byte >= ' ' and byte != 0x7f }

  // An escape could spell a secret itself.
  shown = quoting.printable(hidden.mask_arguments(@words).join(" "))
  if hidden.found_in(shown).is_empty() { shown } else { copy secrets.withheld }
}
