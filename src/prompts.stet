// Infers which variables she had exported at a terminal's prompt. Linux doesn't show a shell's
// present environment, so that's worked out from what the shell has started, and from its note.
import ./changes { Change }
import ./commands { Context, Sighting }
import ./environment { Variable }
import ./notes { Variables }
import ./processes { Identity, Process }
import ./secrets { Secrets }
import ./surveys { Observation }

// One terminal of a survey, together with what the rest of the recording says about it.
pub data Scene { seen: read Observation, own_pid: Int, context: Context }

// What a note still says about its terminal's prompt.
pub data Evidence { changes: Set<Change>, older: List<Identity> }

// Returns what's exported before its commands start, and what's exported after.
pub fn Scene.exports(self) -> (Set<Change>?, List<Change>) {
  claim @has_exports(result.0, result.1)
  claim if result.0 is some(shared) {
    every change in shared {
      changes.is_discreet(change, @context.secrets) and changes.is_for_terminal(change)
    }
  }

  claim every change in result.1 {
    changes.is_discreet(change, @context.secrets) and changes.is_for_terminal(change)
  }

  at_prompt = @prompt_changes()
  noted = @noted_evidence()
  shared = lasting_changes(@seen.members(), noted, @context) else return (at_prompt, [])
  (shared, (at_prompt?.keys() else []).filter(change => not shared.has(change)))
}

// Its prompt ends up with all that was seen there, and with nothing that wasn't seen.
pub spec fn Scene.has_exports(self, first: Set<Change>?, later: [Change]) -> Bool {
  opaque
  at_prompt = @prompt_changes()
  (if first is some(shared) {
    every change in shared { @was_shared(change) }
  })
    and (first is none)
      == (at_prompt is none
        and every member in @seen.members() { commands.changes_seen(member, @context) is none })
    and (every change in later { at_prompt is some(all) and all.has(change) })
    and if at_prompt is some(all) {
      every change in all {
        (first is some(shared) and shared.has(change)) or later.has(change)
      }
    }
}

// A command or the prompt had it, and no command is given a change that it didn't have.
spec fn Scene.was_shared(self, change: Change) -> Bool {
  is_attested(change, @seen.members(), @context)
    or (@prompt_changes() is some(all)
      and all.has(change)
      and every member in @seen.members() { commands.changes_seen(member, @context) is none })
}

// Returns what can be seen of its prompt's variables, apart from what the plan's commands show.
pub fn Scene.prompt_changes(self) -> Set<Change>? {
  claim if result is some(all) {
    every change in all {
      changes.is_discreet(change, @context.secrets)
        and changes.is_for_terminal(change)
        and (is_noted(change, @noted_evidence())
          or any witness in @seen.members() + @seen.inner_shells {
            commands.changes_seen(witness, @context) is some(found) and found.has(change)
          })
    }
  }

  // What this tool shows of the prompt where it was typed isn't lost.
  claim if @own_sighting() is some(own) and commands.changes_seen(own, @context) is some(found) {
    result is some(all) and every change in found {
      if changes.is_for_terminal(change) { all.has(change) }
    }
  }

  // Elsewhere, nor is what the innermost shell started with, if all of its commands still have it,
  // unless a note has shown that prompt since.
  claim if @own_sighting() is none
      and @seen.inner_shells.last() is some(inner)
      and commands.changes_seen(inner, @context) is some(started)
      and not (@noted_evidence() is some(noted) and noted.outdates([inner])) {
    result is some(all) and every change in started {
      if changes.is_for_terminal(change) and @is_still_had(change, inner) { all.has(change) }
    }
  }

  // Nor is what's left of its note.
  claim if @noted_evidence() is some(noted) {
    result is some(all) and every change in noted.changes { all.has(change) }
  }

  noted = @noted_evidence()
  witnessed = lasting_changes(@prompt_witnesses(), noted, @context)
  prove if witnessed is some(all) {
    every change in all {
      any witness in @seen.members() + @seen.inner_shells {
        commands.changes_seen(witness, @context) is some(found) and found.has(change)
      }
    }
  }

  left = noted?.changes else return witnessed
  if witnessed is some(all) { all.union(left) } else { left }
}

spec fn is_noted(change: Change, noted: Evidence?) -> Bool {
  noted is some(found) and found.changes.has(change)
}

spec fn Scene.is_still_had(self, change: Change, shell: Sighting) -> Bool {
  every member in @seen.members() {
    if member.process.parent == shell.process.pid
        and commands.changes_seen(member, @context) is some(found) {
      found.has(change)
    }
  }
}

// This tool has just been typed there. Failing that, an inner shell shows what it started with,
// and the commands that she typed in it show how much of that it still has.
fn Scene.prompt_witnesses(self) -> List<Sighting> {
  claim every witness in result { (@seen.members() + @seen.inner_shells).has(witness) }

  claim if @own_sighting() is some(own) {
    result == [own]
  } else if @seen.inner_shells.last() is some(inner) and inner.environment is not none {
    result.has(inner) and every witness in result {
      witness == inner
        or (@seen.members().has(witness) and witness.process.parent == inner.process.pid)
    }
  }

  if @own_sighting() is some(own) { return [own] }
  inner = @seen.inner_shells.last() else return []
  if inner.environment is none { return [] }
  [inner] + @seen.members().filter(member => member.process.parent == inner.process.pid)
}

// Returns this tool, if it was typed in this terminal.
fn Scene.own_sighting(self) -> Sighting? {
  claim match result {
    some(own) => @seen.members().has(own) and own.process.pid == @own_pid
    none => every member in @seen.members() { member.process.pid != @own_pid }
  }

  @seen.members().first_where(member => member.process.pid == @own_pid)
}

// Returns what the witnesses share, apart from what a later note shows that the prompt has lost.
fn lasting_changes(witnesses: [Sighting], noted: Evidence?, context: Context) -> Set<Change>? {
  claim (result is none)
    == every witness in witnesses { commands.changes_seen(witness, context) is none }
  claim if result is some(lasting) {
    every change in lasting {
      is_attested(change, witnesses, context)
        and changes.is_discreet(change, context.secrets)
        and changes.is_for_terminal(change)
    }
  }

  claim if noted is some(found) and found.outdates(witnesses) {
    if result is some(lasting) {
      every change in lasting { found.changes.has(change) }
    }
  } else {
    identical(result, shared_changes(witnesses, context))
  }

  shared = try shared_changes(witnesses, context)
  if noted is some(found) and found.outdates(witnesses) {
    shared.intersection(found.changes)
  } else {
    shared
  }
}

// Returns none if no witness shows its variables.
fn shared_changes(witnesses: [Sighting], context: Context) -> Set<Change>? {
  claim (result is none)
    == every witness in witnesses { commands.changes_seen(witness, context) is none }
  claim if result is some(shared) {
    every change in shared {
      is_attested(change, witnesses, context)
        and changes.is_discreet(change, context.secrets)
        and changes.is_for_terminal(change)
    }
  }

  claim if result is some(shared) {
    every change: Change {
      if changes.is_for_terminal(change) and is_attested(change, witnesses, context) {
        shared.has(change)
      }
    }
  }

  seen = witnesses.filter_map(witness => commands.changes_seen(witness, context))
  if seen.is_empty() { return none }
  sets = seen.map(each => Set.of(each))
  prove every change: Change {
    if is_attested(change, witnesses, context) {
      every each in seen { each.has(change) }
    }
  }

  prove every change: Change {
    if is_attested(change, witnesses, context) {
      sets[0].has(change) and sets.all(each => each.has(change))
    }
  }

  changes.shared(sets)
}

spec fn is_attested(change: Change, witnesses: [Sighting], context: Context) -> Bool {
  (any witness in witnesses { commands.changes_seen(witness, context) is not none })
    and every witness in witnesses {
      if commands.changes_seen(witness, context) is some(found) { found.has(change) }
    }
}

// Returns none if it has no noted variables, or they're all out of date.
pub fn Scene.noted_evidence(self) -> Evidence? {
  claim (result is not none)
    == (@own_sighting() is none
      and not @seen.terminal.has_helper(@own_pid)
      and @seen.stored.note()?.variables is some(noted)
      and any shell in @seen.terminal.shells() { shell.identity() == noted.shell })

  // No command or inner shell is overlooked.
  claim if result is some(found) {
    every witness in @seen.members() + @seen.inner_shells {
      if not found.older.has(witness.process.identity())
          and not witness.process.is_fork
          and witness.environment is some(later) {
        every change in found.changes {
          if change is :set(variable) { later.get(variable.name) == variable.value }
        }
      }
    }
  }

  claim if result is some(found) {
    every change in found.changes {
      changes.is_discreet(change, @context.secrets)
        and changes.is_for_terminal(change)
        and if change is :set(variable) { @has_noted(variable) }
    }
  }

  if @own_sighting() is not none or @seen.terminal.has_helper(@own_pid) { return none }

  variables = (try @seen.stored.note()?.variables).with_awaited(@seen.terminal.jobs)
  outer = Sighting { process: @seen.terminal.shell, environment: @seen.baseline }
  weigh(
    variables,
    @seen.terminal.shells(),
    [outer] + @seen.inner_shells + @seen.members(),
    @context.secrets,
  )
}

spec fn Scene.has_noted(self, variable: Variable) -> Bool {
  @seen.stored is :found(note)
    and note.variables is some(noted)
    and noted.changes.has(:set(variable))
}

// Weighs a note's variables against the `witnesses`, which are the terminal's shells and commands.
// Returns none if the shell where they were noted is no longer among its `shells`.
fn weigh(noted: Variables, shells: [Process], witnesses: [Sighting], hidden: Secrets) -> Evidence? {
  claim (result is none) == every shell in shells { shell.identity() != noted.shell }

  // Nothing is made up, and it's under the rules for any other variable of a prompt.
  claim if result is some(found) {
    every change in found.changes {
      changes.is_discreet(change, hidden)
        and changes.is_for_terminal(change)
        and if change is :set(_) { noted.changes.has(change) }
    }
  }

  claim if result is some(found) {
    every each in found.older { noted.older.has(each) }
  }

  // The harm: the prompt gets a value that something newer was seen not to have.
  claim if result is some(found) {
    every witness in witnesses {
      if not found.older.has(witness.process.identity())
          and not witness.process.is_fork
          and witness.environment is some(later) {
        every change in found.changes {
          if change is :set(variable) { later.get(variable.name) == variable.value }
        }
      }
    }
  }

  // The rest come back, or are named if they're secret.
  claim if result is some(found) {
    every change in noted.changes {
      if changes.is_for_terminal(change)
          and witnesses.all(each => not is_newer(each, found.older) or may_have(each, change)) {
        found.changes.has(changes.without_secret(change, hidden))
      }
    }
  }

  shell = try shells.first_where(each => each.identity() == noted.shell)

  // After `exec bash`, the same process is a newer shell, which shows what it started with.
  is_replaced = shell.stack_address != noted.stack_address
  older = noted.older.filter(each => not (is_replaced and each == noted.shell))

  newer = witnesses.filter(each => is_newer(each, older))
  kept = noted.changes.filter(change => newer.all(each => may_have(each, change)))
  discreet = kept.map(change => changes.without_secret(change, hidden))
  Evidence { changes: changes.for_terminal(discreet), older }
}

// Whether it shows the variables of some time after the note. A subshell only shows its shell's.
fn is_newer(witness: Sighting, older: [Identity]) -> Bool {
  not older.has(witness.process.identity())
    and not witness.process.is_fork
    and witness.environment is not none
}

fn may_have(witness: Sighting, change: Change) -> Bool {
  started = witness.environment else return true
  match change {
    :set(variable) => started.get(variable.name) == variable.value
    :secret(name) | :unsupported(name) => started.get(name) is not none
    :unset(name) => started.get(name) is none
  }
}

// Whether the note shows the prompt as it was after all of these had started.
fn Evidence.outdates(self, witnesses: [Sighting]) -> Bool {
  not witnesses.any(each => is_newer(each, @older))
}
