import shlex

// These are the fields after the name, from a real bash at its prompt.
const bash_fields = "S 2331 2372 2372 34819 2381 4194560 399 0 0 0 0 0 0 0 20 0 1 0 30022 4685824 "
  + "900 18446744073709551615 1 1 1 0 0 0 65536 3686404 1266761467 1 0 0 17 2 0 0 0 0 0\n"

fn bash() -> Process {
  parse_stat("2372 (bash) {bash_fields}") else panic("it should parse")
}

fn is_interactive(line: Str) -> Bool {
  words = shlex.split(line) else panic("a quote is open")
  is_interactive_shell(bash(), words.map(word => copy word.bytes))
}

test "a stat line is read" {
  expect bash() == Process {
    pid: 2372,
    name: "bash".bytes,
    parent: 2331,
    group: 2372,
    session: 2372,
    terminal: Device { major: 136, minor: 3 },
    foreground_group: 2381,
    start_time: 30022,
    stack_address: 1,
    ignores_sigttou: true,
  }
}

test "a process can't forge its fields by its name" {
  name = each("a) Z 1 1 1 (", "two\nlines", "", ") (")
  expect parse_stat("2372 ({name}) {bash_fields}") == Process { ..bash(), name: name.bytes }
}

test "a truncated stat line is refused" {
  line = "2372 (bash) {bash_fields}"
  expect parse_stat(line.bytes[..each(0..120)]) is none
}

test "a terminal's number may be over 255" {
  expect decode_device(0x10_882c) == Device { major: 136, minor: 300 }
}

test "strings come back as they were, even empty ones" (generated: List<List<u8>>) {
  strings = generated.map(string => string.filter(byte => byte != 0))
  expect parse_strings(strings.flat_map(string => concat([string, [0]]))) == strings
}

expect parse_strings("nginx: worker") is none

test "a shell with only options is interactive" {
  expect is_interactive(each("-bash", "bash -il", "bash --norc", "bash --rcfile cfg -o vi"))
}

test "a shell with a script or a command isn't" {
  expect not is_interactive(each("bash build.sh", "bash -ic make", "bash -o vi x", "bash ''", ""))
  expect not is_interactive("fish --command=make")
}

test "nor is a subshell, another program, or a shell without job control or a terminal" {
  process = each(
    Process { ..bash(), is_fork: true },
    Process { ..bash(), name: "vim".bytes },
    Process { ..bash(), ignores_sigttou: false },
    Process { ..bash(), terminal: none },
  )
  expect not is_interactive_shell(process, ["bash".bytes])
}
