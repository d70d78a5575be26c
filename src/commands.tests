import ./samples { parsed, plain_sighting }

fn process(pid: Int) -> Process {
  Process { pid, name: "vim".bytes, parent: 10, group: 11, session: 10, foreground_group: 11 }
}

fn vim() -> Sighting { plain_sighting(process(11), ["vim", "a.tex"]) }

fn context() -> Context {
  Context {
    shell: process(10),
    baseline: parsed([]),
    safe_list: safe_list.parse("less\nvim"),
    secrets: secrets.find([]),
    own_environment: parsed([]),
  }
}

fn reviewed(sightings: [Sighting], around: Context = context()) -> Command {
  members = sightings.map(sighting => sighting.process)
  review(Job { group: 11, members, helpers: [] }, sightings, around)
}

fn doubts(sighting: Sighting) -> List<Doubt> { reviewed([sighting]).doubts }

test "a command keeps its arguments and its folder" {
  command = reviewed([vim()])
  expect command.stages.map(stage => stage.arguments) == [vim().arguments]
  expect command.stages[0].folder == vim().folder and command.is_foreground
}

test "a subshell's arguments are its shell's, so they aren't kept" {
  command = reviewed([Sighting { ..vim(), process: Process { ..process(11), is_fork: true } }])
  expect command.doubts == [:subshell] and command.stages[0].arguments.is_empty()
}

test "what can't be seen or repeated is doubtful" {
  expect doubts(Sighting { ..vim(), arguments: [] }) == [:unreadable("vim".bytes)]
  expect doubts(Sighting { ..vim(), folder: none, program: none }) == [:no_folder]
  expect doubts(Sighting { ..vim(), folder: none }) == [:no_folder]
  displacement = Displacement { old_name: "/t".bytes, present: "/".bytes }
  expect doubts(Sighting { ..vim(), displacement }) == [:displaced(displacement)]
  expect doubts(Sighting { ..vim(), environment: none }) == [:no_environment]
  expect doubts(Sighting { ..vim(), arguments: ["vim".bytes, "/dev/fd/63".bytes] })
    .has(:passes_descriptor)
  expect doubts(Sighting { ..vim(), process: Process { ..process(11), state: :suspended } })
    .has(:suspended)
}

test "so is an argument of two or more spaces and nothing else, which is kept as it is" {
  argument = each("  ", "            ", "", " ", "  a", "a  ", "\t\t", " \n ")
  var sighting = vim()
  sighting.arguments.insert(each(1, 2), argument.bytes)
  command = reviewed([sighting])
  expect command.doubts.size == if argument == "  " or argument.size == 12 { 1 } else { 0 }
  expect command.stages[0].arguments == sighting.arguments
}

test "so is a command that may be another's helper" {
  expect reviewed([vim()], Context { ..context(), shell: process(1) }).doubts.has(:may_be_adopted)
  expect reviewed([vim()], Context { ..context(), opener: 5 }).doubts.has(:opened_by_command(5))
  expect reviewed([vim()], Context { ..context(), owner: process(5) }).doubts
    == [:started_by("vim".bytes)]
}

test "a command is enabled if its program is on the list by any of its names" {
  expect doubts(vim()).is_empty()
  expect doubts(Sighting { ..vim(), program: :known(["/bin/vim".bytes, "vim".bytes]) }).is_empty()
  expect doubts(Sighting { ..vim(), program: :known(["./vim".bytes]) })
    == [:unlisted("./vim".bytes)]
  expect doubts(Sighting { ..vim(), program: :replaced }) == [:replaced("vim".bytes)]
}

test "one whose first argument doesn't lead to it is doubtful, and may only have had no PATH" {
  lost = Sighting { ..vim(), program: :mismatched }
  expect doubts(lost) == [:no_path("vim".bytes)]
  expect doubts(Sighting { ..lost, environment: parsed(["PATH=/bin"]) })
    == [:mismatched("vim".bytes)]
  expect doubts(Sighting { ..lost, arguments: ["./vim".bytes] }) == [:mismatched("./vim".bytes)]
  expect doubts(Sighting { ..lost, environment: none })
    == [:mismatched("vim".bytes), :no_environment]
}

test "one unlisted program disables its whole pipeline" {
  first = Sighting { ..vim(), streams: Streams { ..vim().streams, output: :pipe(1) } }
  second = Sighting {
    ..vim(),
    process: process(12),
    streams: Streams { ..vim().streams, input: :pipe(1) },
  }

  expect reviewed([first, second]).doubts.is_empty()
  expect reviewed([first, Sighting { ..second, program: :known(["sh".bytes]) }]).doubts
    == [:unlisted("sh".bytes)]
}

test "a job whose first program has ended is doubtful, even if no pipe shows it" {
  expect doubts(Sighting { ..vim(), process: process(12) }) == [:disconnected]
}

test "a command is doubtful if a new shell would give it a different secret" {
  before = parsed(["DB_PASS=test"])
  after = parsed(["DB_PASS=live"])
  sighting = Sighting { ..vim(), environment: after }
  around = Context { ..context(), secrets: secrets.find([before, after]), own_environment: after }

  expect reviewed([sighting], around).doubts.is_empty()
  own_environment = each(before, parsed([]))
  expect reviewed([sighting], Context { ..around, own_environment }).doubts
    == [:secret_unmatched("DB_PASS".bytes)]
  expect reviewed([sighting], Context { ..around, own_environment: none }).doubts
    == [:secret_unmatched("DB_PASS".bytes), :no_own_environment]
  expect reviewed([sighting], Context { ..around, baseline: before }).doubts
    == [:secret_replaced("DB_PASS".bytes)]
}

test "a secret is masked in the name of a process or of a redirected file" {
  after = parsed(["KEY=hunter2"])
  around = Context { ..context(), secrets: secrets.find([after]) }
  named = Process { ..process(11), name: "hunter2".bytes }
  streams = Streams {
    ..vim().streams,
    input: :file("/dev/null".bytes),
    output: :file("/hunter2.log".bytes),
  }

  job = Job { group: 11, members: [named], helpers: [named] }
  command = review(job, [Sighting { ..vim(), process: named, arguments: [], streams }], around)
  expect command.helpers == ["<KEY>".bytes]
  expect command.stages[0].redirections
    == [:input_from("/dev/null".bytes), :output_to("/<KEY>.log".bytes)]
  expect command.doubts
    == [:unreadable("<KEY>".bytes), :redirected, :secret_in_arguments("KEY".bytes)]
}

// Its shell started with just what it `had`, and this tool has the `fresh` ones.
fn reviewed_beside(fresh: [Str], had: [Str]) -> Command {
  around = Context {
    ..context(),
    baseline: parsed(had),
    secrets: secrets.find([parsed(fresh), parsed(had)]),
    own_environment: parsed(fresh),
  }

  reviewed([Sighting { ..vim(), environment: parsed(had) }], around)
}

test "its line unsets what only this tool has, and sets only a PATH that differs" {
  fresh = ["A=1", "B=1", "PATH=/new", "DISPLAY=:1", "SSH_AUTH_SOCK=/a", "FORTY_PLAN=/p"]
  path = Variable { name: "PATH".bytes, value: "/old".bytes }
  command = reviewed_beside(fresh, ["B=2", "PATH=/old"])
  expect command.stages[0].changes == [:unset("A".bytes), :set(path)] and command.doubts.is_empty()
  expect reviewed_beside(fresh, ["A=1", "B=1"]).stages[0].changes == [:unset("PATH".bytes)]
  expect reviewed_beside(fresh, fresh).stages[0].changes.is_empty()
}

test "a command is doubtful if its line can't do that" {
  stuck = reviewed_beside(["a.b=1"], [])
  expect stuck.doubts == [:cannot_unset("a.b".bytes)] and stuck.stages[0].changes.is_empty()

  hidden = reviewed_beside(["KEY=hunter2"], ["KEY=hunter2", "PATH=/hunter2/bin"])
  expect hidden.doubts == [:secret_unmatched("PATH".bytes)]
  expect hidden.stages[0].changes == [:secret("PATH".bytes)]
}
