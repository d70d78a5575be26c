// Decides how a job would be started again, and whether that's sure enough to do unasked.
import ./changes { Change, Comparison }
import ./corrections
import ./environment { Environment, Variable }
import ./jobs { Job }
import ./processes { Process }
import ./programs { Program }
import ./safe_list { SafeList }
import ./secrets { Secrets }
import ./streams { Redirection, Streams, Wiring }

// What could be seen of one member of a job.
pub data Sighting {
  process: Process,
  arguments: List<List<u8>> = [],  // empty if they couldn't be read
  folder: List<u8>? = none,        // where it was started
  displacement: Displacement? = none,
  environment: Environment? = none,
  streams: Streams = Streams {},
  program: Program? = none,  // none without its arguments and its folder
}

// The name of the folder that it started in doesn't lead to the one where it is now.
pub data Displacement { old_name: List<u8>, present: List<u8> }

// One program of a pipeline.
pub data Stage {
  arguments: List<List<u8>>,  // empty if they aren't known
  folder: List<u8>?,
  changes: List<Change>,
  redirections: List<Redirection>,
}

// Only `review` makes one. It's enabled if it has no doubts.
pub type Command {
  pub readonly stages: List<Stage>,
  pub readonly is_foreground: Bool,
  // Only their names are kept, so nothing could start them.
  pub readonly helpers: List<List<u8>>,
  pub readonly doubts: List<Doubt>,
}
  claim if @doubts.is_empty() { @stages.size > 0 }

pub type Doubt =
  | unlisted(program: List<u8>)
  | mismatched(program: List<u8>)
  | no_path(program: List<u8>)
  | replaced(program: List<u8>)
  | subshell
  | unreadable(name: List<u8>)
  | no_folder
  | displaced(Displacement)
  | no_environment
  | no_own_environment
  | cannot_unset(name: List<u8>)
  | secret_replaced(name: List<u8>)
  | secret_unmatched(name: List<u8>)
  | suspended
  | passes_descriptor
  | blanked
  | secret_in_arguments(name: List<u8>)
  | redirected
  | disconnected
  | may_be_adopted
  | opened_by_command(shell: Int)
  | started_by(program: List<u8>)

// What's known about the terminal that a job is in.
pub data Context {
  shell: Process,
  baseline: Environment?,                // what the shell started with
  carried_names: Set<List<u8>> = Set(),  // noted before an `exec` put them in the baseline
  inner_shells: List<Sighting> = [],
  safe_list: SafeList,
  secrets: Secrets,
  // What this tool started with, which stands for what a new terminal will have.
  own_environment: Environment? = none,
  // The shell of another recorded terminal, in which a command opened this one.
  opener: Int? = none,
  owner: Process? = none,  // a program in this terminal that has the shell as its helper
}

pub fn review(job: Job, sightings: [Sighting], context: Context) -> Command {
  // What's judged is the job's own members, all of them and in order.
  proved require sightings.map(sighting => sighting.process) == job.members
  claim result.is_record_of(job, sightings, context)

  // One program that isn't on her list disables the whole pipeline.
  claim if result.doubts.is_empty() {
    every sighting in sightings { is_listed(sighting, context.safe_list) }
  }

  // The harm: it's started unasked, and gets another secret than it had, or none.
  claim if result.doubts.is_empty() {
    every sighting in sightings { has_only_own_secrets(sighting, context) }
  }

  // Or it gets back a variable that she had taken away, or finds its program by another PATH.
  claim if result.doubts.is_empty() {
    every at, sighting in sightings { gets_nothing_back(result.stages[at], sighting, context) }
  }

  // Nor is it started with the blanks that it wrote over an argument, wherever that is.
  claim if result.doubts.is_empty() {
    every stage in result.stages {
      every argument in stage.arguments { not is_only_spaces(argument) }
    }
  }

  // Enabled or not, a program keeps its arguments, unless a secret is in them.
  claim every at, sighting in sightings {
    if not sighting.process.is_fork and has_clean_arguments(sighting, context.secrets) {
      result.stages[at].arguments == sighting.arguments
    }
  }

  // What's enabled is exactly what was running.
  claim if result.doubts.is_empty() {
    result.stages.size == sightings.size
      and every at, stage in result.stages { stage.arguments == sightings[at].arguments }
  }

  claim result.is_discreet(context.secrets)

  var doubts = sightings.flat_map(sighting => doubts_about(sighting, context))

  pipeline = sightings.map(sighting => sighting.streams)
  wirings = List.filled_by(pipeline.size, at => streams.wiring(pipeline, at))

  // A job's group is named after its first program.
  has_first = job.members.any(member => member.pid == job.group)
  if not has_first or wirings.any(wiring => not wiring.is_complete) { doubts.push(:disconnected) }
  doubts.extend(wirings.flat_map(wiring => file_doubts(wiring, context.secrets)))

  // Process 1, such as a container's shell, becomes the parent of every orphaned helper.
  if context.shell.pid == 1 { doubts.push(:may_be_adopted) }
  if context.opener is some(shell) { doubts.push(:opened_by_command(shell)) }
  if context.owner is some(owner) { doubts.push(:started_by(context.secrets.mask(owner.name))) }

  prove doubts.is_empty() == may_enable(job, sightings, context)
  prove every doubt in doubts { doubt.is_discreet(context.secrets) }
  stages = List.filled_by(sightings.size, at => stage_of(sightings[at], wirings[at], context))
  prove every at, sighting in sightings { stages[at].is_record_of(sighting, context) }
  prove every stage in stages { stage.is_discreet(context.secrets) }
  helpers = job.helpers.map(helper => context.secrets.mask(helper.name))
  prove every name in helpers { secrets.is_clean(name, context.secrets) }
  Command { stages, is_foreground: job.has_group(context.shell.foreground_group), helpers, doubts }
}

fn stage_of(sighting: Sighting, wiring: Wiring, context: Context) -> Stage {
  claim if wiring.redirections == streams.redirections_of(sighting.streams) {
    result.is_record_of(sighting, context)
  }

  claim result.is_discreet(context.secrets)
  claim if is_certain(sighting, context) { gets_nothing_back(result, sighting, context) }

  Stage {
    arguments: context.secrets.mask_arguments(known_arguments(sighting)),
    folder: sighting.folder,
    changes: line_changes(sighting, context),
    redirections: wiring.redirections.map(each => {
      if each.file() is some(path) { each.with_file(context.secrets.mask(path)) } else { each }
    }),
  }
}

fn file_doubts(wiring: Wiring, hidden: Secrets) -> List<Doubt> {
  claim result.is_empty() == every each in wiring.redirections { each.file() is none }
  claim every doubt in result { doubt is :redirected | :secret_in_arguments(_) }

  var doubts = List<Doubt>()
  for redirection in wiring.redirections {
    path = redirection.file() else continue
    doubts.push(:redirected)
    doubts.extend(hidden.found_in(path).map(name => Doubt.secret_in_arguments(name)))
  }

  doubts
}

// It has a stage for each member. It's enabled if all are listed and nothing is in doubt, and only
// then. It's in the foreground if what she types goes to any of its processes.
pub spec fn Command.is_record_of(self, job: Job, sightings: [Sighting], context: Context) -> Bool {
  @doubts.is_empty() == may_enable(job, sightings, context)
    and @is_foreground == any process in job.members + job.helpers {
      process.group == context.shell.foreground_group
    }
    and @stages.size == sightings.size
    and every at, sighting in sightings { @stages[at].is_record_of(sighting, context) }
}

// It has what was read, except where that holds a secret.
spec fn Stage.is_record_of(self, sighting: Sighting, context: Context) -> Bool {
  redirections = streams.redirections_of(sighting.streams)
  @folder == sighting.folder
    and @changes == line_changes(sighting, context)
    and (if not sighting.process.is_fork and has_clean_arguments(sighting, context.secrets) {
      @arguments == sighting.arguments
    })
    and if redirections.all(each => has_clean_file(each, context.secrets)) {
      @redirections == redirections
    }
}

spec fn has_clean_file(redirection: Redirection, hidden: Secrets) -> Bool {
  match redirection {
    :input_from(path) | :output_to(path) | :error_to(path) =>
      path == "/dev/null".bytes or secrets.is_clean(path, hidden)
    :error_to_output => true
  }
}

// No secret is in anything that it holds, apart from folders and the names of variables. These
// patterns name every field and case, so that a new one can't be overlooked.
pub spec fn Command.is_discreet(self, hidden: Secrets) -> Bool {
  Command { stages, is_foreground: _, helpers, doubts } = self
  (every stage in stages { stage.is_discreet(hidden) })
    and (every name in helpers { secrets.is_clean(name, hidden) })
    and every doubt in doubts { doubt.is_discreet(hidden) }
}

spec fn Stage.is_discreet(self, hidden: Secrets) -> Bool {
  Stage { arguments, folder: _, changes: changed, redirections } = self
  secrets.are_clean(arguments, hidden)
    and (every change in changed { changes.is_discreet(change, hidden) })
    and every each in redirections { has_clean_file(each, hidden) }
}

spec fn Doubt.is_discreet(self, hidden: Secrets) -> Bool {
  match self {
    :unlisted(text)
      | :mismatched(text)
      | :no_path(text)
      | :replaced(text)
      | :unreadable(text)
      | :started_by(text) => secrets.is_clean(text, hidden)
    :displaced(folders) => secrets.is_clean(folders.old_name, hidden)
    :cannot_unset(_)
      | :secret_replaced(_)
      | :secret_unmatched(_)
      | :secret_in_arguments(_)
      | :opened_by_command(_) => true
    :subshell | :no_folder | :no_environment | :no_own_environment | :suspended | :passes_descriptor
      | :blanked | :redirected | :disconnected | :may_be_adopted => true
  }
}

// Returns none if there's no telling. A subshell only shows what its shell started with.
pub fn changes_seen(sighting: Sighting, context: Context) -> List<Change>? {
  claim if not sighting.process.is_fork and compare(sighting, context) is some(comparison) {
    result == comparison.changes(context.secrets)
  } else {
    result is none
  }

  if sighting.process.is_fork { return none }
  compare(sighting, context)?.changes(context.secrets)
}

// Returns none if its environment or its shell's couldn't be read.
fn compare(sighting: Sighting, context: Context) -> Comparison? {
  claim if context.baseline is some(before) and sighting.environment is some(after) {
    result is some(found)
      and identical(found.before, before)
      and identical(found.after, after)
      and identical(found.carried_names, context.carried_names)
      and found.has_zsh_prompt == has_zsh_prompt(sighting, context)
  } else {
    result is none
  }

  Comparison {
    before: try context.baseline,
    after: try sighting.environment,
    carried_names: context.carried_names,
    has_zsh_prompt: has_zsh_prompt(sighting, context),
  }
}

// Returns what its own line has to change. The corrections are never exported for its terminal.
pub fn line_changes(sighting: Sighting, context: Context) -> List<Change> {
  claim every change: Change {
    result.has(change)
      == (changes_seen(sighting, context) is some(seen)
        and (seen.has(change) or corrections_of(sighting, context).has(change)))
  }

  seen = changes_seen(sighting, context) else return []
  Set.of(seen + corrections_of(sighting, context)).keys()
}

fn corrections_of(sighting: Sighting, context: Context) -> List<Change> {
  (some(fresh), some(had)) = (context.own_environment, sighting.environment) else return []
  corrections.needed(fresh, had, context.secrets)
}

// In zsh, PROMPT is the shell's own prompt. A bash that's started from there passes it on.
fn has_zsh_prompt(sighting: Sighting, context: Context) -> Bool {
  is_child_of_zsh(sighting.process, context) or context.inner_shells.any(inner => {
    is_child_of_zsh(inner.process, context)
      and inner.environment?.get("PROMPT") == sighting.environment?.get("PROMPT")
  })
}

fn is_child_of_zsh(process: Process, context: Context) -> Bool {
  if process.parent == context.shell.pid { return context.shell.is_zsh() }
  context.inner_shells.any(inner => inner.process.pid == process.parent and inner.process.is_zsh())
}

// A subshell has its shell's arguments, which say nothing of what it's doing.
fn known_arguments(sighting: Sighting) -> List<List<u8>> {
  if sighting.process.is_fork { [] } else { sighting.arguments }
}

spec fn has_clean_arguments(sighting: Sighting, hidden: Secrets) -> Bool {
  secrets.are_clean(sighting.arguments, hidden)
}

spec fn is_listed(sighting: Sighting, safe: SafeList) -> Bool {
  sighting.program is some(:known(names)) and any name in names { safe.programs.has(name) }
}

// This tool was started with each of its changed variables that the plan can't hold.
spec fn has_only_own_secrets(sighting: Sighting, context: Context) -> Bool {
  compare(sighting, context) is some(comparison)
    and every variable in comparison.after.variables() {
      if comparison.is_change(variable)
          and not changes.is_discreet(:set(variable), context.secrets) {
        context.own_environment?.get(variable.name) == variable.value
      }
    }
}

// A new terminal has what this tool has. Its line unsets whatever it lacked, and sets its own PATH.
spec fn gets_nothing_back(stage: Stage, sighting: Sighting, context: Context) -> Bool {
  context.own_environment is some(fresh)
    and sighting.environment is some(had)
    and (every variable in fresh.variables() {
      if had.get(variable.name) is none and not changes.is_transient(variable.name) {
        stage.changes.has(:unset(variable.name))
      }
    })
    and if had.get("PATH") is some(value) and fresh.get("PATH") != value {
      stage.changes.has(:set(Variable { name: "PATH".bytes, value }))
    }
}

// NOTES.md's conditions for starting a job unasked.
pub spec fn may_enable(job: Job, sightings: [Sighting], context: Context) -> Bool {
  pipeline = sightings.map(sighting => sighting.streams)
  context.shell.pid != 1
    and context.opener is none
    and context.owner is none
    and (any member in job.members { member.pid == job.group })
    and every at, sighting in sightings {
      is_listed(sighting, context.safe_list)
        and is_certain(sighting, context)
        and streams.is_connected(pipeline, at)
        and not sighting.streams.has_real_file()
    }
}

spec fn is_certain(sighting: Sighting, context: Context) -> Bool {
  not sighting.process.is_fork
    and sighting.process.state is not :suspended
    and sighting.folder is not none
    and sighting.displacement is none
    and not sighting.arguments.is_empty()
    and has_clean_arguments(sighting, context.secrets)
    and (every argument in sighting.arguments {
      not argument.contains("/dev/fd/") and not argument.contains("/proc/self/fd/")
    })
    and (every argument in sighting.arguments { not is_only_spaces(argument) })
    and has_repeatable_environment(sighting, context)
    and has_only_own_secrets(sighting, context)
    and is_correctable(sighting, context)
}

// Its line can unset all that it lacked, and can hold its PATH if that isn't this tool's.
spec fn is_correctable(sighting: Sighting, context: Context) -> Bool {
  context.own_environment is some(fresh)
    and if sighting.environment is some(had) {
      (every name in corrections.lacked(fresh, had) { changes.can_unset(name) })
        and if corrections.own_path(fresh, had) is some(path) {
          changes.is_discreet(:set(path), context.secrets)
        }
    }
}

spec fn is_only_spaces(argument: [u8]) -> Bool {
  argument.size >= 2 and every byte in argument { byte == ' ' }
}

// Both environments were read, and no value that's left out had replaced one of the shell's.
spec fn has_repeatable_environment(sighting: Sighting, context: Context) -> Bool {
  compare(sighting, context) is some(comparison)
    and every change in comparison.changes(context.secrets) {
      if change is :secret(name) and comparison.before.get(name) is some(first) {
        comparison.after.get(name) == first
      }
    }
}

fn doubts_about(sighting: Sighting, context: Context) -> List<Doubt> {
  claim result.is_empty()
    == (is_listed(sighting, context.safe_list) and is_certain(sighting, context))
  claim every doubt in result { doubt.is_discreet(context.secrets) }

  // It's only suspected of rewriting its arguments if the first could have led to a program.
  claim every doubt in result {
    if doubt is :mismatched(_) and sighting.environment is some(had) {
      had.get("PATH") is not none or (sighting.arguments.first() is some(first) and first.has('/'))
    }
  }

  if sighting.process.is_fork { return [:subshell] }
  first = sighting.arguments.first()
    else return [:unreadable(context.secrets.mask(sighting.process.name))]
  word = context.secrets.mask(first)

  var doubts = List<Doubt>()
  match sighting.program {
    some(:known(names)) => if not names.any(name => context.safe_list.programs.has(name)) {
      doubts.push(:unlisted(context.secrets.mask(names[names.size - 1])))
    }
    some(:mismatched) => {
      lacks_path = sighting.environment is some(had) and had.get("PATH") is none
      doubts.push(
        if lacks_path and not first.has('/') { :no_path(word) } else { :mismatched(word) }
      )
    }
    some(:replaced) => doubts.push(:replaced(word))
    none => {}
  }

  if sighting.folder is none or sighting.program is none { doubts.push(:no_folder) }
  doubts.extend(environment_doubts(sighting, context))
  doubts.extend(correction_doubts(sighting, context))
  if sighting.displacement is some(folders) {
    old_name = context.secrets.mask(folders.old_name)
    doubts.push(:displaced(Displacement { ..folders, old_name }))
  }

  if sighting.process.state is :suspended { doubts.push(:suspended) }

  // Unmasked, they'd let these doubts tell her reader something about a secret's value.
  arguments = context.secrets.mask_arguments(sighting.arguments)
  if arguments.any(names_descriptor) { doubts.push(:passes_descriptor) }
  if arguments.any(is_blanked) { doubts.push(:blanked) }
  exposed = context.secrets.found_in_arguments(sighting.arguments)
  doubts.extend(exposed.map(name => Doubt.secret_in_arguments(name)))
  doubts
}

// The script can test that a secret is set, but not that it's the one that the command had. If a
// new shell starts with another value, the command might run against the wrong account.
fn environment_doubts(sighting: Sighting, context: Context) -> List<Doubt> {
  claim if not sighting.process.is_fork {
    result.is_empty()
      == (has_repeatable_environment(sighting, context) and has_only_own_secrets(sighting, context))
  }

  claim every doubt in result {
    doubt is :no_environment | :secret_replaced(_) | :secret_unmatched(_)
  }

  seen = changes_seen(sighting, context) else return [:no_environment]
  replaced = seen.filter_map(change => {
    :secret(name) = change else return none
    first = try context.baseline?.get(name)
    if sighting.environment?.get(name) == first { none } else { Doubt.secret_replaced(name) }
  })

  unmatched = seen.filter_map(change => {
    :secret(name) | :unsupported(name) = change else return none
    value = try sighting.environment?.get(name)
    if not changes.is_secret(Variable { name, value }, context.secrets) { return none }
    if context.own_environment?.get(name) == value { none } else { Doubt.secret_unmatched(name) }
  })

  replaced + unmatched
}

fn correction_doubts(sighting: Sighting, context: Context) -> List<Doubt> {
  claim result.is_empty() == is_correctable(sighting, context)
  claim every doubt in result {
    doubt is :no_own_environment | :cannot_unset(_) | :secret_unmatched(_)
  }

  fresh = context.own_environment else return [:no_own_environment]
  had = sighting.environment else return []
  stuck = corrections.lacked(fresh, had).filter(name => not changes.can_unset(name))
  var doubts = stuck.map(name => Doubt.cannot_unset(name))
  if corrections.own_path(fresh, had) is some(path) and changes.is_secret(path, context.secrets) {
    doubts.push(:secret_unmatched(path.name))
  }

  doubts
}

// This is what the shell puts in place of `<(…)`.
fn names_descriptor(argument: List<u8>) -> Bool {
  argument.contains("/dev/fd/") or argument.contains("/proc/self/fd/")
}

// This is what curl leaves of a login. An empty argument or one space is more likely to be hers.
fn is_blanked(argument: List<u8>) -> Bool {
  argument.size >= 2 and argument.all(byte => byte == ' ')
}
