// Reads all that a recording needs from the machine, before anything is decided.
import unix { Process }
import ./commands { Sighting }
import ./environment { Environment, Variable }
import ./jobs
import ./note_files { Stored }
import ./proc
import ./processes
import ./projects

// What could be seen of one terminal.
pub type Observation {
  pub readonly terminal: jobs.Terminal,
  pub readonly by_job: List<JobSighting>,
  pub folder: List<u8>?,
  pub project_root: List<u8>?,
  pub baseline: Environment?,
  pub inner_shells: List<Sighting>,
  // One for each variable of its helpers and strays. They're only searched for secrets.
  pub other_environments: List<Environment>,
  pub stored: Stored,  // its note
}
  claim @by_job.map(seen => seen.job) == @terminal.jobs

pub type JobSighting { pub readonly job: jobs.Job, pub readonly members: List<Sighting> }
  claim @members.map(member => member.process) == @job.members

// This tool is in it too, since it may have been typed in one of the terminals.
pub data Survey { observations: List<Observation>, own_pid: Int, own_environment: Environment? }

pub fn take_survey(found: [jobs.Terminal], home: List<u8>?) -> Survey {
  claim if succeeds { result.observations.map(seen => seen.terminal) == found }

  var observations = List<Observation>()
  for terminal in found { observations.push(observe(terminal, home)) }
  own_pid = Process.pid()
  Survey { observations, own_pid, own_environment: proc.start_environment(own_pid) }
}

pub fn observe(terminal: jobs.Terminal, home: List<u8>?) -> Observation {
  claim if succeeds { result.terminal == terminal }
  claim if succeeds {
    last note_files.read(terminal) returned stored and result.stored == stored
  }

  folder = proc.folder(terminal.current_shell().pid)
  var by_job = List<JobSighting>()
  for job in terminal.jobs { by_job.push(sight_job(job)) }
  others = terminal.jobs.flat_map(job => job.helpers) + terminal.strays
  Observation {
    terminal,
    folder,
    project_root: folder.map(found => projects.find_root(found, home)),
    baseline: proc.start_environment(terminal.shell.pid),
    by_job,
    inner_shells: terminal.inner_shells.map(shell => proc.sight(shell)),
    other_environments: distinct_variables(others).map(variable => environment.only(variable)),
    stored: note_files.read(terminal),
  }
}

// A crowd of helpers mostly has the same ones, so keeping each one's environment would waste
// memory.
fn distinct_variables(all: [processes.Process]) -> Set<Variable> {
  var found = Set<Variable>()
  for process in all {
    if proc.start_environment(process.pid) is some(started) { found.extend(started.variables()) }
  }

  found
}

fn sight_job(job: jobs.Job) -> JobSighting {
  claim if succeeds { result.job == job }

  var members = List<Sighting>()
  for member in job.members { members.push(proc.sight(member)) }
  JobSighting { job, members }
}

pub fn Observation.members(self) -> List<Sighting> { @by_job.flat_map(seen => seen.members) }

pub fn Observation.environments(self) -> List<Environment> {
  claim if @baseline is some(found) { result.any(each => identical(each, found)) }
  claim every found in @other_environments { result.any(each => identical(each, found)) }
  claim every sighting in @members() + @inner_shells {
    if sighting.environment is some(found) { result.any(each => identical(each, found)) }
  }

  var all = (@members() + @inner_shells).filter_map(sighting => sighting.environment)
  if @baseline is some(found) { all.push(found) }
  all + @other_environments
}

pub fn Survey.environments(self) -> List<Environment> {
  claim if @own_environment is some(own) { result.any(each => identical(each, own)) }
  claim every seen in @observations {
    every found in seen.environments() { result.any(each => identical(each, found)) }
  }

  var all = @observations.flat_map(seen => seen.environments())
  if @own_environment is some(own) { all.push(own) }
  all
}

// Those of every command, in every terminal.
pub fn Survey.arguments(self) -> List<List<u8>> {
  claim every seen in @observations {
    every member in seen.members() {
      every argument in member.arguments { result.has(argument) }
    }
  }

  @observations.flat_map(seen => seen.members()).flat_map(member => member.arguments)
}
