// Makes a plan from what's running now: finds the terminals that she names, has them surveyed and
// searched for secrets, and assembles what's decided about each.
import ./changes
import ./commands { Sighting }
import ./jobs
import ./notes { Note }
import ./overrides { Overrides }
import ./plan { Plan, Skipped }
import ./proc
import ./projects
import ./prompts { Scene }
import ./safe_list { SafeList }
import ./secret_search
import ./secrets { Secrets }
import ./surveys { Observation, Survey }
import ./windows

pub data Policy { safe_list: SafeList, overrides: Overrides, home: List<u8>? }

pub fn record(pids: [Int], policy: Policy) -> Plan {
  // Every terminal that she names is in the plan once, or the plan has the reason why it isn't.
  claim if succeeds {
    last jobs.Tree.new returned tree
      and (every pid in pids {
        is_planned(pid, result, tree) or result.skipped.any(each => each.pid == pid)
      })
      and every each in result.skipped { pids.has(each.pid) and has_true_reason(each, tree) }
  }

  claim if succeeds {
    last surveys.take_survey returned survey and identical(result.projects, decide(survey, policy))
  }

  // The harm: a variable that she named by --secret is written with its value.
  claim if succeeds {
    every project in result.projects {
      every terminal in project.terminals { terminal.sets_none_of(policy.overrides.secret) }
    }
  }

  tree = jobs.Tree(proc.list_processes())
  (found, skipped) = find_terminals(tree, pids)
  Plan { projects: decide(surveys.take_survey(found, policy.home), policy), skipped }
}

spec fn is_planned(pid: Int, recorded: Plan, tree: jobs.Tree) -> Bool {
  any shell: Int {
    is_shell_of(shell, pid, tree) and plan.times_in(recorded.projects, shell) == 1
  }
}

spec fn is_shell_of(shell: Int, pid: Int, tree: jobs.Tree) -> Bool {
  tree.find(shell) is some(leader)
    and leader.is_shell
    and tree.find(pid) is some(process)
    and process.session == leader.session
}

spec fn has_true_reason(skipped: Skipped, tree: jobs.Tree) -> Bool {
  match skipped.reason {
    :not_running => tree.find(skipped.pid) is none
    :no_shell => tree.find(skipped.pid) is some(process) and not tree.has_shell(process.session)
  }
}

fn decide(survey: Survey, policy: Policy) -> List<plan.Project> {
  claim every shell: Int {
    plan.times_in(result, shell)
      == survey.observations.count(seen => seen.terminal.shell.pid == shell)
  }

  claim every project in result {
    found = secret_search.in_survey(survey, policy.overrides)
    every terminal in project.terminals {
      any seen in survey.observations {
        is_record_of(terminal, scene_of(survey, seen, found, policy.safe_list))
      }
    }
  }

  // A secret that's seen in any terminal is in none of them.
  claim every project in result {
    found = secret_search.in_survey(survey, policy.overrides)
    every terminal in project.terminals { terminal.is_discreet(found) }
  }

  claim every project in result {
    every terminal in project.terminals { terminal.sets_none_of(policy.overrides.secret) }
  }

  Policy { safe_list, overrides: given, home: _ } = policy
  hidden = secret_search.in_survey(survey, given)
  terminals =
    survey.observations.map(seen => plan_terminal(scene_of(survey, seen, hidden, safe_list), given))
  prove every at, seen in survey.observations { terminals[at].sets_none_of(given.secret) } by {
    secret_names_are_never_set(terminals[at], scene_of(survey, seen, hidden, safe_list), given)
  }

  projects.group(terminals)
}

// Any process stands for its whole terminal. So `pgrep bash`, which also finds scripts and inner
// shells, names each terminal once, and a helper can't be taken for a terminal of its own.
fn find_terminals(tree: jobs.Tree, pids: [Int]) -> (List<jobs.Terminal>, List<Skipped>) {
  claim every pid in pids {
    result.0.any(terminal => is_shell_of(terminal.shell.pid, pid, tree))
      or result.1.any(each => each.pid == pid)
  }

  claim every terminal in result.0 {
    result.0.count(other => other.shell.pid == terminal.shell.pid) == 1
  }

  claim result.0.all_distinct(terminal => terminal.shell.session)
  claim every each in result.1 { pids.has(each.pid) and has_true_reason(each, tree) }

  var found = List<jobs.Terminal>(), skipped = List<Skipped>()
  distinct = Set.of(pids).keys()
  for at, pid in distinct {
    invariant every terminal in found {
      terminal.shell.is_shell and tree.find(terminal.shell.pid) == terminal.shell
    }

    invariant every done in distinct[..at] {
      found.any(terminal => is_shell_of(terminal.shell.pid, done, tree))
        or skipped.any(each => each.pid == done)
    }

    process = tree.find(pid) else {
      skipped.push(Skipped { pid, reason: :not_running })
      continue
    }

    if found.any(terminal => terminal.shell.session == process.session) { continue }
    match tree.terminal(process.session) {
      some(terminal) => found.push(terminal)
      none => skipped.push(Skipped { pid, reason: :no_shell })
    }
  }

  (found, skipped)
}

fn scene_of(survey: Survey, seen: Observation, hidden: Secrets, safe_list: SafeList) -> Scene {
  Scene { seen, own_pid: survey.own_pid, context: context_of(survey, seen, hidden, safe_list) }
}

fn context_of(
  survey: Survey,
  seen: Observation,
  hidden: Secrets,
  safe_list: SafeList,
) -> commands.Context {
  claim result.safe_list == safe_list and result.shell == seen.terminal.shell
  claim identical(result.secrets, hidden) and identical(result.baseline, seen.baseline)
  claim identical(result.own_environment, survey.own_environment)
    and result.owner == seen.terminal.owner
  claim if seen.stored is :found(note) {
    identical(result.carried_names, note.carried_into(seen.terminal.shell))
  }

  claim (result.opener is none) == every other in survey.observations {
    not seen.terminal.outer_sessions.has(other.terminal.shell.session)
  }

  outer = seen.terminal.outer_sessions
  opener = survey.observations.first_where(other => outer.has(other.terminal.shell.session))
  commands.Context {
    shell: seen.terminal.shell,
    baseline: seen.baseline,
    carried_names: seen.stored.note()?.carried_into(seen.terminal.shell) else Set(),
    inner_shells: seen.inner_shells,
    safe_list,
    secrets: hidden,
    own_environment: survey.own_environment,
    opener: opener?.terminal.shell.pid,
    owner: seen.terminal.owner,
  }
}

// It has the shell's folder, what was seen of its prompt's variables, and its commands. Its window
// is named after its own note, commands and folder.
spec fn is_record_of(terminal: plan.Terminal, scene: Scene) -> Bool {
  opaque
  Scene { seen, own_pid: _, context } = scene
  terminal.pid == seen.terminal.shell.pid
    and terminal.folder == seen.folder
    and terminal.note?.text == seen.stored.note()?.shown(context.secrets)
    and terminal.note_fault == seen.stored.fault()
    and terminal.window_name == windows.name(
      terminal.note?.text else [],
      terminal.commands,
      terminal.folder,
      context.secrets,
    )
    and scene.has_exports(terminal.changes, terminal.later_changes)
    and terminal.exports_none_of(["DISPLAY".bytes, "PROMPT".bytes])
    and are_commands_of(terminal.commands, scene)
}

// There's one for each job but the one that this tool is part of.
spec fn are_commands_of(all: [commands.Command], scene: Scene) -> Bool {
  opaque
  Scene { seen, own_pid, context } = scene
  hers = seen.by_job.filter(each => every member in each.job.members { member.pid != own_pid })
  all.size == hers.size
    and every at, each in hers { all[at].is_record_of(each.job, each.members, context) }
}

fn plan_terminal(scene: Scene, given: Overrides) -> plan.Terminal {
  claim result.pid == scene.seen.terminal.shell.pid and is_record_of(result, scene)
  claim result.is_discreet(scene.context.secrets)

  Scene { seen, own_pid: _, context } = scene
  reviewed = review_jobs(scene)
  (shared, later) = scene.exports()
  note = seen.stored.note().map(found => shown_note(found, context.secrets, given))
  window_name = windows.name(note?.text else [], reviewed, seen.folder, context.secrets)
  plan.Terminal {
    pid: seen.terminal.shell.pid,
    folder: seen.folder,
    project_root: seen.project_root,
    changes: shared,
    commands: reviewed,
    later_changes: later,
    strays: seen.terminal.strays.map(stray => context.secrets.mask(stray.name)),
    note,
    note_fault: seen.stored.fault(),
    window_name,
  }
}

fn review_jobs(scene: Scene) -> List<commands.Command> {
  claim are_commands_of(result, scene)
  claim every command in result { command.is_discreet(scene.context.secrets) }

  // All of this tool's pipeline is left out, such as a `tee`, since it's only there for the plan.
  Scene { seen, own_pid, context } = scene
  hers = seen.by_job.filter(each => not each.job.has_member(own_pid))
  var reviewed = List<commands.Command>()
  for at, each in hers {
    invariant reviewed.size == at
    invariant every done in 0..at {
      reviewed[done].is_record_of(hers[done].job, hers[done].members, context)
    }

    reviewed.push(commands.review(each.job, each.members, context))
  }

  reviewed
}

fn shown_note(note: Note, hidden: Secrets, given: Overrides) -> plan.ShownNote {
  claim result.text == note.shown(hidden)

  // A recording's --not-secret takes back nothing that she told the note.
  both = note.overrides.joined_with(given)
  plan.ShownNote {
    text: note.shown(hidden),
    options: both.secret.map(name => concat(["--secret=", name]))
      + both.exempt.map(name => concat(["--not-secret=", name])),
  }
}

// Whatever a terminal sets was seen in one of its environments, where it would have been found
// secret.
proof fn secret_names_are_never_set(terminal: plan.Terminal, scene: Scene, given: Overrides) {
  require is_record_of(terminal, scene)
  require every sighting in scene.seen.members() + scene.seen.inner_shells {
    if sighting.environment is some(found) { scene.context.secrets.covers(found, given) }
  }

  require if scene.seen.stored is :found(note) { note.is_covered(scene.context.secrets, given) }
  claim terminal.sets_none_of(given.secret)

  names = given.secret
  prove every sighting in scene.seen.members() + scene.seen.inner_shells {
    shows_no_value_for(sighting, scene.context, names)
  }

  prove every each in scene.seen.by_job {
    every sighting in each.members { shows_no_value_for(sighting, scene.context, names) }
  }

  prove if scene.noted_evidence() is some(noted) {
    every change in noted.changes { changes.sets_none_of(change, names) }
  }

  prove if scene.prompt_changes() is some(all) {
    every change in all { changes.sets_none_of(change, names) }
  }

  prove terminal.exports_none_of(names)
  prove every each in scene.seen.by_job {
    every sighting in each.members {
      every change in commands.line_changes(sighting, scene.context) {
        changes.sets_none_of(change, names)
      }
    }
  }
}

spec fn shows_no_value_for(
  sighting: Sighting,
  context: commands.Context,
  names: [List<u8>],
) -> Bool {
  if commands.changes_seen(sighting, context) is some(found) {
    every change in found { changes.sets_none_of(change, names) }
  }
}
