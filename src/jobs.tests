fn process(pid: Int, parent: Int, group: Int, session: Int = 10) -> Process {
  Process { pid, name: [], parent, group, session, start_time: pid }
}

fn shell(pid: Int, parent: Int, session: Int = 10) -> Process {
  Process { ..process(pid, parent, pid, session), is_shell: true }
}

fn pids(all: [Process]) -> List<Int> { all.map(each => each.pid) }

// Shell 10 leads the session.
fn terminal_with(others: [Process]) -> Terminal {
  var all = copy others
  all.push(shell(10, 1))
  Tree(all).terminal(10) else panic("it has a shell")
}

// Gives each job's members and helpers, and then the strays.
fn outline(others: [Process]) -> Text {
  terminal = terminal_with(others)
  jobs = terminal.jobs.map(job => "{pids(job.members)}+{pids(job.helpers)} ")
  "{jobs.join("")}strays {pids(terminal.strays)}"
}

test "a pipeline is one job" {
  expect outline([process(11, 10, 11), process(12, 10, 11), process(13, 10, 13)])
    == "[11, 12]+[] [13]+[] strays []"
}

test "a helper stays with its owner if it changes group or session, or loses its parent" {
  expect outline([
    process(11, 10, 11),
    process(12, 11, 12),
    process(13, 12, 13, session: 13),
    process(14, 1, 11),
  ]) == "[11]+[14, 12, 13] strays []"
}

test "the shell's own helpers, and helpers whose owner has ended, aren't commands" {
  expect outline([process(11, 10, 10), process(12, 11, 12), process(14, 1, 13)])
    == "strays [11, 12, 14]"
}

test "what she types in an inner shell is a command" {
  others = [shell(11, 10), process(12, 11, 12), process(13, 12, 12)]
  expect outline(others) == "[12]+[13] strays []"
  expect terminal_with(others).current_shell().pid == 11
}

test "a shell that a command started is its helper, and so is all that runs in it" {
  expect outline([process(11, 10, 11), shell(12, 11), process(13, 12, 13)])
    == "[11]+[12, 13] strays []"
}

test "a suspended inner shell is a job" {
  expect outline([Process { ..shell(11, 10), state: :suspended }, process(12, 11, 12)])
    == "[11]+[12] strays []"
}

test "a zombie isn't a command" {
  expect outline([Process { ..process(11, 10, 11), state: :ended }]) == "strays []"
}

test "what opened the terminal isn't a stray" {
  login = Process { ..process(10, 5, 10), name: each("login", "sh").bytes }
  tree = Tree([process(5, 1, 5, session: 4), login, shell(11, 10)])
  terminal = tree.terminal(10) else panic("it has a shell")
  expect terminal.strays.is_empty() and terminal.outer_sessions == [4]
  expect tree.terminal(4) is none
}

test "a program that owns the shell is, so it's mentioned even if no command is running" {
  terminal = Tree([process(10, 1, 10), shell(11, 10)]).terminal(10) else panic("it has a shell")
  expect terminal.owner?.pid == 10 and pids(terminal.strays) == [10]
}

test "a cycle of parents ends" {
  terminal = Tree([shell(10, 11), shell(11, 10)]).terminal(10) else panic("it has a shell")
  expect pids(terminal.inner_shells) == [11]
}

// Something that happens in a terminal. The numbers choose among the processes so far.
type Event =
  | type_command
  | extend_pipeline
  | type_shell
  | shell_helper
  | helper(of: u8, has_own_group: Bool, is_shell: Bool)

test "the jobs are just what she typed, whatever the helpers do" (events: List<Event>) {
  var all = List<Process>(), typed = List<Int>(), starters = List<Process>()
  var prompt = 10, pipeline: Int? = none
  for at, event in events {
    pid = 11 + at
    match event {
      :type_command | :extend_pipeline => {
        group = if event is :extend_pipeline { pipeline else pid } else { pid }
        pipeline = group
        typed.push(pid)
        starters.push(process(pid, prompt, group))
      }
      :type_shell => {
        all.push(shell(pid, prompt))
        prompt = pid
        pipeline = none
      }
      :shell_helper => starters.push(process(pid, prompt, prompt))
      :helper(of, has_own_group, is_shell) => if not starters.is_empty() {
        owner = starters[Int(of) % starters.size]
        group = if has_own_group { pid } else { owner.group }
        starters.push(Process { ..process(pid, owner.pid, group), is_shell })
      }
    }
  }

  terminal = terminal_with(all + starters)
  members = terminal.jobs.flat_map(job => pids(job.members))
  helpers = terminal.jobs.flat_map(job => pids(job.helpers))
  expect members == typed
  expect (members + helpers + pids(terminal.strays)).sorted() == pids(starters)
}

test "a process was run by a shell itself unless a job or another program came between" {
  fork = Process { ..process(12, 11, 11), is_fork: true }
  tree = Tree([
    shell(10, 1),
    shell(11, 10),
    fork,
    Process { ..fork, pid: 13, group: 13 },
    process(14, 11, 14),
    shell(15, 14),
  ])

  terminal = tree.terminal(10) else panic("it has a shell")
  (parent, group, expected) = each(
    (10, 20, 10),
    (11, 20, 11),
    (12, 11, 11),  // in a $(…)
    (13, 13, 0),   // in a loop that's a job
    (14, 14, 0),   // in a script
    (15, 20, 0),   // in vim's :sh
    (1, 11, 0),    // left behind by (… &)
  )
  expect (tree.shell_that_ran(process(20, parent, group), terminal)?.pid else 0) == expected
}
