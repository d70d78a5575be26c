// Sorts a terminal's processes into the commands that were typed and the helpers they started.
import ./processes { Process }

// One typed command line. It has several members if it's a pipeline.
pub data Job { group: Int, members: List<Process>, helpers: List<Process> }

// A helper may have a group of its own, and be handed the terminal, as gdb's program is.
pub fn Job.has_group(self, group: Int) -> Bool {
  claim result == any process in @members + @helpers { process.group == group }

  (@members + @helpers).any(process => process.group == group)
}

pub fn Job.has_member(self, pid: Int) -> Bool { @members.any(member => member.pid == pid) }
pub fn Job.is_only(self, pid: Int) -> Bool { @members.all(member => member.pid == pid) }

pub data Terminal {
  shell: Process,
  // Shells that she started by typing their names, each from the one before, such as by `zsh`.
  inner_shells: List<Process>,
  jobs: List<Job>,
  // Processes that belong to no job: the shell's own helpers, those whose owner has ended, and any
  // that own the shell.
  strays: List<Process>,
  // The nearest program in this terminal that has the shell as its helper, as vim has after :sh.
  owner: Process? = none,
  // The process that began its session, if that can be seen. It outlasts any other shell there.
  leader: Process? = none,
  // The sessions of the processes that opened this terminal.
  outer_sessions: List<Int>,
}

// The shell whose prompt she sees.
pub fn Terminal.current_shell(self) -> Process { @inner_shells.last() else @shell }

pub fn Terminal.shells(self) -> List<Process> { [@shell] + @inner_shells }

// One that has a session of its own, as in an xterm that was started here, isn't in this terminal.
pub fn Terminal.has_helper(self, pid: Int) -> Bool {
  all = @jobs.flat_map(job => job.helpers) + @strays
  all.any(process => process.pid == pid and process.session == @shell.session)
}

pub type Tree { by_pid: Map<Int, Process>, children: Map<Int, List<Process>> }
  claim every pid, process in @by_pid { process.pid == pid }

pub fn Tree.new(all: [Process]) -> Tree {
  claim every process in all {
    process.state is :ended or result.find(process.pid) is not none
  }

  claim every _, process in result.by_pid { process.state is not :ended and all.has(process) }

  var tree = Tree { by_pid: Map(), children: Map() }
  for process in all.sorted_by(process => (process.start_time, process.pid)) {
    if process.state is :ended { continue }
    tree.by_pid[process.pid] = process
    tree.children.get_or_insert(process.parent, []).push(process)
  }

  tree
}

pub fn Tree.find(self, pid: Int) -> Process? { try @by_pid.get(pid) }

pub spec fn Tree.has_shell(self, session: Int) -> Bool {
  any _, process in @by_pid { process.session == session and process.is_shell }
}

// Returns none if the session has no interactive shell.
pub fn Tree.terminal(self, session: Int) -> Terminal? {
  claim (result is not none) == @has_shell(session)
  claim if result is some(terminal) {
    terminal.shell.session == session and @find(terminal.shell.pid) == terminal.shell
  }

  // Every command was started by one of her shells, and never by another command.
  claim if result is some(terminal) {
    is_chain(terminal.shell, terminal.inner_shells) and every job in terminal.jobs {
      every member in job.members { was_typed(member, [terminal.shell] + terminal.inner_shells) }
    }
  }

  // Each process that she typed is in exactly one job, even if she typed it in an inner shell.
  claim if result is some(terminal) {
    every _, process in @by_pid {
      if process.session == session {
        not continues_chain(process, terminal.shell, terminal.inner_shells)
          and if was_typed(process, [terminal.shell] + terminal.inner_shells) {
            terminal.jobs.count(job => job.members.has(process)) == 1
          }
      }
    }
  }

  // A job is made of running processes of one group, and has each of them once.
  claim if result is some(terminal) {
    every job in terminal.jobs {
      job.members.size > 0
        and job.members.all_distinct(member => member.pid)
        and every member in job.members {
          member.group == job.group and member.session == session and @find(member.pid) == member
        }
    }
  }

  in_session = @processes_in(session)
  shell = try in_session.first_where(process => process.is_shell)  // They're oldest first.
  inner_shells = find_inner_shells(shell, in_session)
  var shells: List<Process> = [shell]
  shells.extend(inner_shells)

  typed = typed_processes(shells, in_session)
  jobs = @jobs_of(typed, in_session)

  ancestors = @ancestors_of(shell)
  openers = ancestors.filter(process => process.is_login_or_shell())
  var placed = Set.of((openers + shells + typed).map(process => process.pid))
  for job in jobs { placed.extend(job.helpers.map(process => process.pid)) }
  Terminal {
    shell,
    inner_shells,
    jobs,
    strays: in_session.filter(process => not placed.has(process.pid)),
    owner: ancestors.first_where(each => each.session == session and not each.is_login_or_shell()),
    leader: @find(session),
    outer_sessions: ancestors.map(process => process.session).filter(outer => outer != session),
  }
}

// Returns the shell of this terminal that ran a process itself, or none if that's a helper's work.
pub fn Tree.shell_that_ran(self, process: Process, terminal: Terminal) -> Process? {
  claim if result is some(shell) { terminal.owner is none and terminal.shells().has(shell) }

  if terminal.owner is not none { return none }

  // The subshell for a $(…) stays in its shell's group, where a job would have one of its own.
  starter = try @ancestors_of(process).first_where(each => not each.is_fork)
  is_direct = process.parent == starter.pid or process.group == starter.group
  if is_direct and terminal.shells().has(starter) { starter } else { none }
}

fn Tree.processes_in(self, session: Int) -> List<Process> {
  claim every _, process in @by_pid {
    if process.session == session { result.has(process) }
  }

  claim every process in result { process.session == session and @find(process.pid) == process }
  claim result.all_distinct(process => process.pid)

  @by_pid.values().filter(process => process.session == session)
}

fn Tree.jobs_of(self, typed: [Process], in_session: [Process]) -> List<Job> {
  claim every process in typed { result.count(job => job.members.has(process)) == 1 }
  claim every job in result {
    job.members.size > 0
      and every member in job.members { member.group == job.group and typed.has(member) }
  }

  claim if typed.all_distinct(process => process.pid) {
    every job in result { job.members.all_distinct(member => member.pid) }
  }

  groups = Set.of(typed.map(process => process.group)).keys()
  var jobs = List<Job>()
  for at, group in groups {
    invariant every process in typed {
      jobs.count(job => job.members.has(process))
        == if groups[..at].has(process.group) { 1 } else { 0 }
    }

    members = typed.filter(process => process.group == group)
    jobs.push(Job { group, members, helpers: @helpers_of(members, group, in_session) })
  }

  jobs
}

// Each shell is interactive, and was started by the one before it with nothing in between.
spec fn is_chain(outer: Process, inner: [Process]) -> Bool {
  outer.is_shell and every at, shell in inner {
    shell.is_shell and shell.parent == if at == 0 { outer.pid } else { inner[at - 1].pid }
  }
}

// It's a running shell that she started from the innermost one.
spec fn continues_chain(process: Process, outer: Process, inner: [Process]) -> Bool {
  process.is_shell
    and process.state is :running
    and process.pid != outer.pid
    and process.parent == (inner.last() else outer).pid
}

spec fn was_typed(process: Process, shells: [Process]) -> Bool {
  (any shell in shells { process.parent == shell.pid and process.group != shell.group })
    and every shell in shells { process.pid != shell.pid }
}

// A suspended shell counts as an ordinary job, since she has gone back to the one outside it.
fn find_inner_shells(outer: Process, in_session: [Process]) -> List<Process> {
  require outer.is_shell
  claim is_chain(outer, result)
  claim every process in in_session { not continues_chain(process, outer, result) }

  var chain = List<Process>()
  loop {
    parent = if chain.last() is some(last) { last.pid } else { outer.pid }
    inner = in_session.first_where(process => {
      process.is_shell
        and process.state is :running
        and process.parent == parent
        and process.pid != outer.pid  // See `ancestors_of`.
    }) else return chain

    chain.push(inner)
  }
}

// A shell gives each command line a process group of its own. What it starts for itself, such as a
// prompt's helper or a `<(…)`, stays in the shell's group.
fn typed_processes(shells: [Process], in_session: [Process]) -> List<Process> {
  claim every process in result { was_typed(process, shells) and in_session.has(process) }
  claim if in_session.all_distinct(process => process.pid) {
    result.all_distinct(process => process.pid)
  }

  claim every process in in_session {
    if was_typed(process, shells) { result.has(process) }
  }

  // The harm: a command and its own child are both started again.
  claim every process in result {
    every other in result { process.parent != other.pid }
  }

  in_session.filter(process => {
    shells.any(shell => process.parent == shell.pid and process.group != shell.group)
      and shells.all(shell => process.pid != shell.pid)
  })
}

// A helper may leave the job's group or session, or lose its parent. Either tie is enough.
fn Tree.helpers_of(self, members: [Process], group: Int, in_session: [Process]) -> List<Process> {
  var family = copy members
  var seen = Set.of(members.map(process => process.pid))
  for process in in_session {
    if process.group == group and seen.add(process.pid) { family.push(process) }
  }

  var next = 0
  while next < family.size {
    if @children.get(family[next].pid) is some(children) {
      for child in children {
        if seen.add(child.pid) { family.push(child) }
      }
    }

    next += 1
  }

  family.split_off(members.size)
}

// The table isn't read all at once, so a process number that's reused meanwhile can make a cycle.
fn Tree.ancestors_of(self, process: Process) -> List<Process> {
  var ancestors = List<Process>(), seen = Set.of([process.pid]), pid = process.parent
  while @by_pid.get(pid) is some(parent) and seen.add(pid) {
    ancestors.push(parent)
    pid = parent.parent
  }

  ancestors
}
