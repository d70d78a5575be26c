import file_details
import io
import system { FakeDisk }

with Fs, Disk, FileInfo, FileControl = FakeDisk.new()

// How a script's #! line leads to /bin/perl. A shim starts it by its whole path.
type Start = directly | by_env | by_shim

fn install(path: Path, contents: Str) {
  io.save(path, contents)
  file_details.chmod(path, 0o755)
}

fn install_programs() {
  io.make_folders("/bin")
  io.make_folders("/thesis")
  for name in ["perl", "vim"] { install("/bin/{name}", "") }
  install("/thesis/perl", "")
  install("/thesis/other", "#!/bin/sh\n")
}

// Returns the shortest name by which this command could be on the safe list.
fn judged_as(arguments: [Text], running: Str) -> Text {
  lookup = Lookup { folder: "/thesis".bytes, variables: environment.parse(["PATH=/bin".bytes]) }
  program = identify(arguments.map(argument => copy argument.bytes), running.bytes, lookup)
  :known(names) = program else panic("its first argument leads to what's running")
  names[names.size - 1].utf8_lossy()
}

test "a script that's run by its #! line is judged as itself, whatever is around its name" (
  start: Start,
  before: [u8; 3],
  after: [u8; 2],
  gap: u8,
) {
  words: List<Text> = ["", "", "-w", "-I/opt/lib", "./other", "/bin/vim"]
  options = before.map(at => words[at % 6]).filter(word => not word.is_empty())
  operands = after.map(at => words[at % 6])
  gaps: List<Text> = [" ", "  ", "\t"]
  written = options.join(gaps[gap % 3])

  // The kernel passes all of a line's options as one argument, and `env -S` splits them.
  joined: List<Text> = if options.is_empty() { [] } else { [written] }
  install_programs()
  launcher = if start is :directly { "/bin/perl" } else { "/usr/bin/env -S perl" }
  install("/thesis/run", "#!{launcher} {written}\n")
  var arguments: List<Text> = [if start is :by_env { "perl" } else { "/bin/perl" }]
  arguments.extend(if start is :directly { joined } else { options })
  arguments.push("./run")
  arguments.extend(operands)
  expect judged_as(arguments, "/bin/perl") == "./run"
}

test "a program that's only given a script isn't judged as that script" {
  install_programs()
  install("/thesis/run", "#!/usr/bin/env perl\n")
  expect judged_as(["vim", "./run"], "/bin/vim") == "vim"
  expect judged_as(["perl", "-d", "./run"], "/bin/perl") == "perl"
  expect judged_as(["./perl", "./run"], "/thesis/perl") == "./perl"
}
