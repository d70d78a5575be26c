// Builds lines of bash, with claims on how bash reads them.
part proofs/code

import ./quoting
import ./script_model { Scanner, Token, after, is_complete, scan, tokens_of, word_tokens }
import ./shell_model { Reader, between, is_literal, read_all }

// Some tokens on one line.
pub type Code { pub readonly text: List<u8> }
  claim is_complete(@text)

pub spec fn Code.tokens(self) -> [Token] {
  opaque
  tokens_of(@text)
}

pub table Operator | text: Str {
  and_then         | "&&"
  or_else          | "||"
  pipe             | "|"
  background       | "&"
  begin            | `{`
  end              | `}`
  input_from       | "<"
  output_to        | ">>"
  error_to         | "2>>"
  error_to_output  | "2>&1"
}

pub fn empty() -> Code {
  claim result.tokens() == []

  Code { text: [] }
}

// Linux allows no NUL in an argument, a variable or a path.
pub fn words(given: [List<u8>]) -> Code {
  require every each in given { not each.has(0) }
  claim result.tokens() == word_tokens(given)

  text = quoting.join(given)
  proof words_are_scanned(text)
  Code { text }
}

pub fn word(given: [u8]) -> Code {
  claim result.tokens() == [:word(given)]

  words([copy given])
}

pub fn assignment(name: [u8], value: [u8]) -> Code {
  require not name.has(0), not value.has(0)
  claim result.tokens() == [:word(name + "=" + value)]

  text = quoting.assignment(name, value)
  proof words_are_scanned(text)
  Code { text }
}

pub fn operator(given: Operator) -> Code {
  claim result.tokens() == [:operator(given.text)]

  proof operator_is_scanned(given.text)
  Code { text: given.text.bytes }
}

// This can't be quoted, so any other name could run a command.
pub fn test_if_set(name: [u8]) -> Code {
  require name.size > 0, not name[0].is_digit()
  require every byte in name { byte.is_letter() or byte.is_digit() or byte == '_' }
  claim result.tokens() == [:test_if_set(name)]

  proof test_is_scanned(name)
  Code { text: concat([`"${`, name, `?}"`]) }
}

pub fn Code.then(take self, next: Code) -> Code {
  claim result.tokens() == (old self).tokens() + next.tokens()

  if next.text.is_empty() { return self }
  if @text.is_empty() { return next }
  proof joined_are_scanned(@text, ' ', next.text)
  var text = take @text
  text.push(' ')
  text.extend(next.text)
  Code { text }
}

pub fn Code.in_subshell(self) -> Code {
  claim result.tokens() == [:operator("(")] + @tokens() + [:operator(")")]

  proof joined_are_scanned([], '(', @text)
  proof joined_are_scanned("(" + @text, ')', [])
  Code { text: concat(["(", @text, ")"]) }
}

pub fn function_start(name: [u8]) -> Code {
  claim result.tokens() == [:word(name), :operator("("), :operator(")"), :operator(`{`)]

  start = word(name).text
  proof joined_are_scanned(start, '(', [])
  proof joined_are_scanned(start + "(", ')', [])
  Code { text: concat([start, "()"]) }.then(operator(:begin))
}
