// Makes a plan from what's running now.
import unix { Process }
import ./changes
import ./commands { Sighting }
import ./environment { Environment }
import ./jobs
import ./plan { Plan, Skipped }
import ./proc
import ./projects
import ./safe_list { SafeList }
import ./secrets { Secrets }

pub data Policy { safe_list: SafeList, secret_names: List<List<u8>>, home: List<u8>? }

// What could be seen of a terminal, before anything is decided.
data Observation {
  terminal: jobs.Terminal,
  folder: List<u8>?,
  baseline: Environment?,
  by_job: List<List<Sighting>>,
  inner_shells: List<Sighting>,
}

pub fn record(pids: [Int], policy: Policy) -> Plan {
  (found, skipped) = find_terminals(jobs.Tree(proc.list_processes()), pids)
  observations = found.map(terminal => observe(terminal))

  // A secret that shows in one place is hidden everywhere. It may be an argument of a command such
  // as sudo, whose own environment can't be read.
  var environments = observations.flat_map(seen => seen.environments())
  if proc.start_environment(Process.pid()) is some(own) { environments.push(own) }
  hidden = secrets.find(environments, policy.secret_names)

  terminals = observations.map(seen => plan_terminal(seen, found, hidden, policy))
  Plan { projects: projects.group(terminals), skipped }
}

// Any process stands for its whole terminal. So `pgrep bash`, which also finds scripts and inner
// shells, names each terminal once, and a helper can't be taken for a terminal of its own.
fn find_terminals(tree: jobs.Tree, pids: [Int]) -> (List<jobs.Terminal>, List<Skipped>) {
  var by_session = Map<Int, jobs.Terminal>(), skipped = List<Skipped>()
  for pid in Set.of(pids) {
    process = tree.find(pid) else {
      skipped.push(Skipped { pid, reason: :not_running })
      continue
    }

    if by_session.has(process.session) { continue }
    match tree.terminal(process.session) {
      some(terminal) => by_session[process.session] = terminal
      none => skipped.push(Skipped { pid, reason: :no_shell })
    }
  }

  (by_session.values(), skipped)
}

fn observe(terminal: jobs.Terminal) -> Observation {
  Observation {
    terminal,
    folder: proc.folder(terminal.current_shell().pid),
    baseline: proc.start_environment(terminal.shell.pid),
    by_job: terminal.jobs.map(job => job.members.map(member => proc.sight(member))),
    inner_shells: terminal.inner_shells.map(shell => proc.sight(shell)),
  }
}

fn Observation.members(self) -> List<Sighting> { @by_job.flat_map(members => members) }

fn Observation.environments(self) -> List<Environment> {
  var all = (@members() + @inner_shells).filter_map(sighting => sighting.environment)
  if @baseline is some(found) { all.push(found) }
  all
}

fn plan_terminal(
  seen: Observation,
  all: [jobs.Terminal],
  hidden: Secrets,
  policy: Policy,
) -> plan.Terminal {
  terminal = seen.terminal
  opener = all.first_where(other => terminal.outer_sessions.has(other.shell.session))
  context = commands.Context {
    shell: terminal.shell,
    baseline: seen.baseline,
    safe_list: policy.safe_list,
    secrets: hidden,
    opener: opener?.shell.pid,
  }

  var reviewed = List<commands.Command>()
  for at, job in terminal.jobs {
    is_this_tool = job.members.any(member => member.pid == Process.pid())
    if not is_this_tool {
      reviewed.push(commands.review(job, seen.by_job[at], context))
    }
  }

  plan.Terminal {
    pid: terminal.shell.pid,
    folder: seen.folder,
    project_root: seen.folder.map(folder => projects.find_root(folder, policy.home)),
    changes: shared_changes(seen.members(), context)
      else shared_changes(seen.inner_shells.last_items(1), context),
    commands: reviewed,
    strays: terminal.strays.map(stray => hidden.mask(stray.name)),
  }
}

// Linux doesn't show a shell's present environment, so that's inferred from what it has started.
fn shared_changes(witnesses: [Sighting], context: commands.Context) -> Set<changes.Change>? {
  seen = witnesses.filter_map(witness => commands.changes_seen(witness, context))
  if seen.is_empty() { none } else { changes.shared(seen.map(each => Set.of(each))) }
}
