// Reads which interpreter a script starts, from the beginning of its file.
import ./environment { Environment }

const max_line_size = 255  // The kernel reads no more of a #! line than this.
const blanks = ascii_set(" \t")

// Whether running the script puts `command` before its name. `variables` are those that it had.
pub fn is_started_by(beginning: [u8], command: [List<u8>], variables: Environment?) -> Bool {
  (first_line, rest) = beginning.cut('\n')
  marked = first_line.first_items(max_line_size)
  line = (marked.strip_prefix("#!") else return false).trim_chars(blanks)

  // The kernel passes all that follows the program as one argument, with its own spacing.
  program = line[..line.find_in(blanks) else line.size]
  argument = line[program.size..].trim_chars(blanks)
  if command == line.words().map(word => copy word) { return true }
  if not argument.is_empty() and command == [copy program, copy argument] { return true }
  if program.ends_with("/env") {
    return split(without_split_option(argument), variables).ends_with(command)
  }

  // If the interpreter's path is long or has a space, pip has sh start it.
  program.ends_with("/sh")
    and split((rest else return false).cut('\n').0, variables)
      == [copy "exec".bytes] + command + [copy "$0".bytes, copy "$@".bytes]
}

// The first word may be joined to the option, as in `-vSpython3`.
fn without_split_option(argument: [u8]) -> [u8] {
  if argument.strip_prefix("--split-string=") is some(words) { return words }
  if argument.starts_with("-") and argument.cut('S').1 is some(words) { words } else { argument }
}

// What the next few bytes of a line do. An unset variable doesn't even begin a word.
type Step = add(List<u8>) | end_word | skip

// Splits a line as `env -S` does, which is also how sh reads the line that pip writes.
fn split(line: [u8], variables: Environment?) -> List<List<u8>> {
  var words = List<List<u8>>(), word: List<u8>? = none, quote: u8? = none, at = 0
  while at < line.size {
    is_literal = quote == '\''
    (step, size): (Step, Int) = match line[at..] {
      ['\'' | '"', ..] if quote is none or quote == line[at] => {
        quote = if quote is none { line[at] } else { none }
        (:add([]), 1)
      }
      ['#', ..] if word is none => break
      ['\\', 'c', ..] if not is_literal => break
      ['\\', '_', ..] if quote is none => (:end_word, 2)
      ['\\', next, ..] if not is_literal or next is '\\' | '\'' => (:add([unescaped(next)]), 2)
      ['$', '{', ..] if not is_literal => {
        name = line[at + 2..].cut('}').0
        (if variables?.get(name) is some(value) { :add(value) } else { :skip }, name.size + 3)
      }
      else => (if line[at].is_space() and quote is none { :end_word } else { :add([line[at]]) }, 1)
    }

    match step {
      :add(bytes) => word = (word else []) + bytes
      :end_word => if word.take() is some(done) { words.push(done) }
      :skip => {}
    }

    at += size
  }

  if word is some(last) { words.push(last) }
  words
}

table unescaped(letter: u8) -> u8 {
  '_'  => ' '
  'f'  => 0x0c
  'n'  => '\n'
  'r'  => '\r'
  't'  => '\t'
  'v'  => 0x0b
  else => letter
}

test "a #! line names its interpreter directly, or through env" {
  expect is_started_by("#! /bin/sh  -e", ["/bin/sh".bytes, "-e".bytes], none)
  expect is_started_by("#!/usr/bin/env -S python3 -u", ["python3".bytes, "-u".bytes], none)
  expect not is_started_by("#!/usr/bin/env python3", ["vim".bytes], none)
  expect not is_started_by("#!/bin/sh vim", ["vim".bytes], none)
  expect not is_started_by("#!/bin/sh", ["/bin/sh".bytes, "".bytes], none)
  expect not is_started_by("/bin/sh", ["/bin/sh".bytes], none)
}

test "no file's beginning is too odd to read" (picks: List<u8>) {
  symbols = "\\'\"$\{}#_c \nS-".bytes
  text = picks.map(at => symbols[Int(at) % symbols.size])
  expect not is_started_by(concat([each("#!/bin/env ", "#!/bin/sh\n"), text]), ["vim".bytes], none)
}
