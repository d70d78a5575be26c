// These tests follow a made-up survey all the way to the script, including its comments, which no
// claim describes.
import ./environment { Variable }
import ./note_files { Stored }
import ./notes
import ./processes
import ./safe_list
import ./samples { parsed_bytes, plain_sighting }
import ./script

// Where a secret variable is set.
type Source = shell | command | helper | inner_shell | other_terminal | this_tool | note

// Where a copy of its value turns up.
type Copied =
  | nowhere
  | argument
  | unquoted_argument
  | program
  | variable
  | redirected_file
  | helper_name
  | stray_name
  | owner_name
  | unreadable_name
  | note_text
  | noted_variable

fn process(pid: Int, name: [u8] = "vim") -> processes.Process {
  processes.Process { pid, name, parent: 1, group: pid, session: pid }
}

fn idle(shell: Int) -> jobs.Terminal {
  jobs.Terminal {
    shell: process(shell),
    inner_shells: [],
    jobs: [],
    strays: [],
    outer_sessions: [],
  }
}

fn vim_with(copied: Copied, value: [u8], variables: [List<u8>]) -> Sighting {
  var sighting = plain_sighting(process(11), ["vim"])
  sighting.environment = parsed_bytes(variables)
  match copied {
    :argument => sighting.arguments.push(concat(["--with=", value]))
    :unquoted_argument => sighting.arguments.extend(value.words().map(word => copy word))
    :program => {
      sighting.arguments = [copy value]
      sighting.program = :known([copy value])
    }
    :variable => sighting.environment = parsed_bytes(variables + [concat(["FLAGS=-p", value])])
    :redirected_file => sighting.streams.output = :file(concat(["/logs/", value]))
    :unreadable_name => sighting = Sighting {
      process: process(11, value),
      environment: parsed_bytes(variables),
    }
    :nowhere | :helper_name | :stray_name | :owner_name | :note_text | :noted_variable => {}
  }

  sighting
}

// Returns terminal 20's note, which was made without --secret.
fn note_with(source: Source, copied: Copied, value: [u8]) -> Stored {
  if source is not :note and copied is not :note_text | :noted_variable { return :absent }
  var noted = List<changes.Change>()
  if source is :note { noted.push(:set(Variable { name: "LAB".bytes, value })) }
  if copied is :noted_variable {
    noted.push(:set(Variable { name: "FLAGS".bytes, value: concat(["-p", value]) }))
  }

  shell = process(20).identity()
  :found(Note {
    words: if copied is :note_text { ["try".bytes, copy value] } else { [] },
    variables: notes.Variables { changes: noted, shell, stack_address: 0, older: [shell] },
  })
}

// Terminal 10 is running vim, which is safe, and terminal 20 is idle. LAB is named by --secret.
fn script_with(source: Source, copied: Copied, value: [u8], exempt: [List<u8>] = []) -> List<u8> {
  var set_in = List.filled(Source.all.size, List<List<u8>>())
  set_in[Int(source)].push(concat(["LAB=", value]))

  vim = vim_with(copied, value, set_in[Int(Source.shell)] + set_in[Int(Source.command)])
  named = process(12, value)
  job = jobs.Job {
    group: 11,
    members: [vim.process],
    helpers: if copied is :helper_name { [named] } else { [] },
  }

  terminal = jobs.Terminal {
    ..idle(10),
    jobs: [job],
    strays: if copied is :stray_name { [named] } else { [] },
    owner: if copied is :owner_name { named } else { none },
  }

  var busy = surveys.made_up(terminal, parsed_bytes(set_in[Int(Source.shell)]), [vim])
  busy.inner_shells = [
    Sighting { process: process(13), environment: parsed_bytes(set_in[Int(Source.inner_shell)]) },
  ]
  busy.other_environments = [parsed_bytes(set_in[Int(Source.helper)])]

  var other = surveys.made_up(idle(20), parsed_bytes(set_in[Int(Source.other_terminal)]), [])
  other.stored = note_with(source, copied, value)
  survey = Survey {
    observations: [busy, other],
    own_pid: 99,
    own_environment: parsed_bytes(set_in[Int(Source.this_tool)]),
  }

  policy = Policy {
    safe_list: safe_list.parse("vim"),
    overrides: Overrides { secret: ["LAB".bytes], exempt },
    home: none,
  }

  script.write(Plan { projects: decide(survey, policy), skipped: [] })
}

test "the script is the same whatever a secret's value is, wherever that turns up" {
  (source, copied) = (each(Source.all), each(Copied.all))
  value =
    each("correct  horse\nbattery", "it's \"$quoted\"", "hunter2\n", "thèse-7", "/proc/self/fd/3")
  expect script_with(source, copied, value).utf8_lossy()
    == script_with(source, copied, "hunter3").utf8_lossy()
}

test "that holds for any value that the plan has no other reason to contain" (
  source: Source,
  copied: Copied,
  ending: List<u8>,
) {
  value = concat(["hush-hush", ending.filter(byte => byte != 0)])
  expect script_with(source, copied, value).utf8_lossy()
    == script_with(source, copied, "hunter3").utf8_lossy()
}

test "exempting a variable that holds a copy shows nothing more" {
  source = each(Source.all)
  exempted = script_with(source, :variable, "hunter2", ["FLAGS".bytes]).utf8_lossy()

  // The option itself is passed on to a restored note.
  expect exempted.replace("--secret=LAB --not-secret=FLAGS\n", "--secret=LAB\n")
    == script_with(source, :variable, "hunter2").utf8_lossy()
}

// The copy in a variable is a changed secret, and this tool doesn't have it.
test "a secret only disables the command that would need it written out" {
  copied = each(Copied.all)
  is_enabled = script_with(:shell, copied, "hunter2").contains("\n  (")
  expect is_enabled
    == (copied is :nowhere | :helper_name | :stray_name | :note_text | :noted_variable)
}
