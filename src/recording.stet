// Makes a plan from what's running now.
import unix { Process }
import ./changes
import ./commands { Sighting }
import ./jobs
import ./plan { Plan, Skipped }
import ./proc
import ./projects
import ./safe_list { SafeList }
import ./secrets

pub data Policy { safe_list: SafeList, secret_names: List<List<u8>>, home: List<u8>? }

pub fn record(pids: [Int], policy: Policy) -> Plan {
  (found, skipped) = find_terminals(jobs.Tree(proc.list_processes()), pids)
  terminals = found.map(terminal => record_terminal(terminal, found, policy))
  Plan { projects: projects.group(terminals), skipped }
}

// Any process stands for its whole terminal. So `pgrep bash`, which also finds scripts and inner
// shells, names each terminal once, and a helper can't be taken for a terminal of its own.
fn find_terminals(tree: jobs.Tree, pids: [Int]) -> (List<jobs.Terminal>, List<Skipped>) {
  var by_session = Map<Int, jobs.Terminal>(), skipped = List<Skipped>()
  for pid in Set.of(pids) {
    process = tree.find(pid) else {
      skipped.push(Skipped { pid, reason: :not_running })
      continue
    }

    if by_session.has(process.session) { continue }
    match tree.terminal(process.session) {
      some(terminal) => by_session[process.session] = terminal
      none => skipped.push(Skipped { pid, reason: :no_shell })
    }
  }

  (by_session.values(), skipped)
}

fn record_terminal(terminal: jobs.Terminal, all: [jobs.Terminal], policy: Policy) -> plan.Terminal {
  sightings = terminal.jobs.map(job => job.members.map(member => proc.sight(member)))

  all_sightings = sightings.flat_map(members => members)
  baseline = proc.start_environment(terminal.shell.pid)
  inner_shells = terminal.inner_shells.map(shell => proc.sight(shell))

  var environments = (all_sightings + inner_shells).filter_map(sighting => sighting.environment)
  if baseline is some(found) { environments.push(found) }

  opener = all.first_where(other => terminal.outer_sessions.has(other.shell.session))
  context = commands.Context {
    shell: terminal.shell,
    baseline,
    safe_list: policy.safe_list,
    secrets: secrets.find(environments, policy.secret_names),
    opener: opener?.shell.pid,
  }

  var reviewed = List<commands.Command>()
  for at, job in terminal.jobs {
    is_this_tool = job.members.any(member => member.pid == Process.pid())
    if not is_this_tool { reviewed.push(commands.review(job, sightings[at], context)) }
  }

  folder = proc.folder(terminal.current_shell().pid)
  plan.Terminal {
    pid: terminal.shell.pid,
    folder,
    project_root: folder.map(found => projects.find_root(found, policy.home)),
    changes: shared_changes(all_sightings, context)
      else shared_changes(inner_shells.last_items(1), context),
    commands: reviewed,
    strays: terminal.strays.map(stray => stray.name),
  }
}

// Linux doesn't show a shell's present environment, so that's inferred from what it has started.
fn shared_changes(witnesses: [Sighting], context: commands.Context) -> List<changes.Change>? {
  seen = witnesses.filter_map(witness => commands.changes_seen(witness, context))
  if seen.is_empty() { none } else { changes.shared(seen) }
}
