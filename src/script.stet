// Writes a plan as a bash script. Everything that was recorded goes through `quoting`.
import ./plan { Plan, Terminal }
import ./quoting { quote }

const header = """
  #!/usr/bin/env bash
  # A plan for reopening your terminals, written by forty. Read it before you run it.
  #
  #   . ./THIS_FILE 7    restores terminal 7 in the shell where you type that
  """

const footer = """
  "terminal_$1"
  """

pub fn write(recorded: Plan) -> List<u8> {
  var lines: List<List<u8>> = [header.bytes]
  if not recorded.skipped.is_empty() { lines.push([]) }
  for skipped in recorded.skipped {
    lines.extend(comment("NOT RECORDED: process {skipped.pid} {skipped.reason.message}."))
  }

  for at, terminal in recorded.terminals { lines.extend(terminal_function(at + 1, terminal)) }
  concat([lines.join("\n"), "\n\n", footer, "\n"])
}

fn terminal_function(number: Int, terminal: Terminal) -> List<List<u8>> {
  var lines: List<List<u8>> = [[], "terminal_{number}() \{  # was shell {terminal.pid}".bytes]
  for line in terminal_body(terminal) {
    lines.push(if line.is_empty() { [] } else { concat(["  ", line]) })
  }

  lines.push("}".bytes)
  lines
}

fn terminal_body(terminal: Terminal) -> List<List<u8>> {
  match terminal.folder {
    // Some people replace `cd` with one that guesses, and nothing may run in the wrong folder.
    some(folder) => [concat(["builtin cd ", quote(folder), " || return"])]
    none => [": # Its folder was removed, or couldn't be seen.".bytes]
  }
}

fn comment(text: [u8]) -> List<List<u8>> {
  claim every line in result { is_comment(line) }

  text.split('\n').map(line => concat(["# ", line]))
}

spec fn is_comment(line: [u8]) -> Bool { line.size > 0 and line[0] == '#' and not line.has('\n') }
