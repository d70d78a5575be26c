// Builds lines of bash, with claims on how bash reads them.
part proofs/code

import ./quoting
import ./script_model {
  Scanner, Token, after, is_complete, scan, statements_in, statements_of, tokens_of, word_tokens,
}
import ./shell_model { Reader, between, is_literal, read_all }

// Some tokens on one line.
pub type Code { pub readonly text: List<u8> }
  claim is_complete(@text)

pub spec fn Code.tokens(self) -> [Token] {
  opaque
  tokens_of(@text)
}

pub table Operator | text: Str {
  and_then         | "&&"
  or_else          | "||"
  pipe             | "|"
  background       | "&"
  begin            | `{`
  end              | `}`
  input_from       | "<"
  output_to        | ">>"
  error_to         | "2>>"
  error_to_output  | "2>&1"
}

pub fn empty() -> Code {
  claim result.tokens() == []

  Code { text: [] }
}

// Linux allows no NUL in an argument, a variable or a path.
pub fn words(given: [List<u8>]) -> Code {
  require every each in given { not each.has(0) }
  claim result.tokens() == word_tokens(given)

  text = quoting.join(given)
  proof words_are_scanned(text)
  Code { text }
}

pub fn word(given: [u8]) -> Code {
  claim result.tokens() == [:word(given)]

  words([copy given])
}

pub fn assignment(name: [u8], value: [u8]) -> Code {
  require not name.has(0), not value.has(0)
  claim result.tokens() == [:word(name + "=" + value)]

  text = quoting.assignment(name, value)
  proof words_are_scanned(text)
  Code { text }
}

pub fn operator(given: Operator) -> Code {
  claim result.tokens() == [:operator(given.text)]

  proof operator_is_scanned(given.text)
  Code { text: given.text.bytes }
}

// This can't be quoted, so any other name could run a command.
pub fn test_if_set(name: [u8]) -> Code {
  require name.size > 0, not name[0].is_digit()
  require every byte in name { byte.is_letter() or byte.is_digit() or byte == '_' }
  claim result.tokens() == [:test_if_set(name)]

  proof test_is_scanned(name)
  Code { text: concat([`"${`, name, `?}"`]) }
}

pub fn Code.then(take self, next: Code) -> Code {
  claim result.tokens() == (old self).tokens() + next.tokens()

  if next.text.is_empty() { return self }
  if @text.is_empty() { return next }
  proof joined_are_scanned(@text, ' ', next.text)
  var text = take @text
  text.push(' ')
  text.extend(next.text)
  Code { text }
}

pub fn Code.in_subshell(self) -> Code {
  claim result.tokens() == [:operator("(")] + @tokens() + [:operator(")")]

  proof joined_are_scanned([], '(', @text)
  proof joined_are_scanned("(" + @text, ')', [])
  Code { text: concat(["(", @text, ")"]) }
}

pub fn function_start(name: [u8]) -> Code {
  claim result.tokens() == [:word(name), :operator("("), :operator(")"), :operator(`{`)]

  start = word(name).text
  proof joined_are_scanned(start, '(', [])
  proof joined_are_scanned(start + "(", ')', [])
  Code { text: concat([start, "()"]) }.then(operator(:begin))
}

pub table Place | margin: Str {
  top           | ""
  in_function   | "  "
}

pub fn Code.line(self, place: Place) -> List<u8> {
  claim if @tokens().size > 0 { statements_of(result) == [@tokens()] }

  proof margin_is_ignored(place.margin, @text)
  concat([place.margin, @text])
}

pub fn Code.line_with_comment(self, place: Place, remark: [u8]) -> List<u8> {
  require not remark.has('\n')
  claim if @tokens().size > 0 { statements_of(result) == [@tokens()] }

  start = concat([place.margin, @text])
  proof margin_is_ignored(place.margin, @text)
  proof joined_are_scanned(start, ' ', [])
  proof comment_is_ignored(start + " ", " " + remark)
  concat([start, "  # ", remark])
}

// Whatever it holds, none of it gets out of the comment.
pub fn Code.disabled_line(self) -> List<u8> {
  claim statements_of(result) == []
  claim script_model.is_disabled(result, @tokens())

  proof joined_are_scanned([], ' ', @text)
  comment_line(:in_function, concat([" ", @text]))
}

pub fn comment(place: Place, text: [u8]) -> List<List<u8>> {
  claim statements_in(result) == []

  text.split('\n').map(line => comment_line(place, concat([" ", line])))
}

// Takes lines that each begin with "#" already.
pub fn comment_block(text: [u8]) -> List<List<u8>> {
  claim statements_in(result) == []

  text.split('\n')
    .map(line => comment_line(:top, line.strip_prefix("#") else panic("it's a comment")))
}

pub fn comment_line(place: Place, text: [u8]) -> List<u8> {
  proved require not text.has('\n')
  claim result == place.margin + "#" + text and statements_of(result) == []

  proof comment_line_is_ignored(place.margin, text)
  concat([place.margin, "#", text])
}

pub fn blank_line() -> List<u8> {
  claim result.is_empty() and statements_of(result) == []

  []
}

pub fn join_lines(lines: [List<u8>]) -> List<u8> {
  claim result == lines.join("\n") and statements_of(result) == statements_in(lines)
  claim every line in lines { line.has('\n') or result.parts('\n').has(line) }

  proof lines_are_scanned(lines)
  lines.join("\n")
}
