// How bash splits a script into statements and tokens. Only claims use this. Like `shell_model`, it
// covers a small part of the syntax, and all the rest is an `unknown` token. That includes whatever
// could make bash read on into the next line, so each line can be read by itself.
import ./shell_model { between, read_all, words_of }

pub spec type Token =
  | word([u8])  // after its quotes are removed
  | operator([u8])
  | test_if_set([u8])  // "${NAME?}"
  | unknown

// Returns the tokens of each line that has any. So comments and blank lines are left out.
pub spec fn statements_of(script: [u8]) -> [[Token]] {
  script.parts('\n').flat_map(line => statements_in_line(line))
}

pub spec fn statements_in_line(line: [u8]) -> [[Token]] {
  if tokens_of(line).is_empty() { [] } else { [tokens_of(line)] }
}

pub spec fn tokens_of(line: [u8]) -> [Token] { all_tokens(scan(after([]), line)) }

// It's on one line and ends outside any quotes or comment, so more code can follow it.
pub spec fn is_complete(text: [u8]) -> Bool {
  scanner = scan(after([]), text)
  not text.has('\n') and not scanner.in_comment and not has_open_quote(scanner.pending)
}

// `pending` is the text so far of the token that's being read.
pub spec data Scanner { tokens: [Token], pending: [u8], in_comment: Bool }

pub spec fn after(tokens: [Token]) -> Scanner { Scanner { tokens, pending: [], in_comment: false } }

pub spec fn scan(scanner: Scanner, text: [u8]) -> Scanner {
  last = text.last() else return scanner
  scan_byte(scan(scanner, text[..text.size - 1]), last)
}

pub spec fn scan_byte(scanner: Scanner, byte: u8) -> Scanner {
  if scanner.in_comment { return scanner }
  if not has_open_quote(scanner.pending) {
    if byte == ' ' { return after(all_tokens(scanner)) }
    if byte is '(' | ')' { return after(all_tokens(scanner) + [:operator([byte])]) }
    if byte == '#' and scanner.pending.is_empty() { return Scanner { ..scanner, in_comment: true } }
  }

  Scanner { ..scanner, pending: scanner.pending + [byte] }
}

pub spec fn has_open_quote(text: [u8]) -> Bool {
  read_all(between([]), text).mode is not :between_words | :unquoted | :after_dollar | :refused
}

pub spec fn all_tokens(scanner: Scanner) -> [Token] {
  if scanner.pending.is_empty() {
    scanner.tokens
  } else {
    scanner.tokens + [token_of(scanner.pending)]
  }
}

pub spec fn token_of(text: [u8]) -> Token {
  if words_of(text) is some([word]) { return :word(word) }
  if is_operator(text) { return :operator(text) }
  if text.size > 6 {
    name = text[3..text.size - 3]
    if text == `"${` + name + `?}"` and is_name(name) { return :test_if_set(name) }
  }

  :unknown
}

pub spec fn is_operator(text: [u8]) -> Bool {
  text == "&&"
    or text == "||"
    or text == "|"
    or text == "&"
    or text == `{`
    or text == `}`
    or text == "<"
    or text == ">>"
    or text == "2>>"
    or text == "2>&1"
}

pub spec fn is_name(name: [u8]) -> Bool {
  name.size > 0
    and name[0] is not '0'..='9'
    and every byte in name { byte is 'a'..='z' | 'A'..='Z' | '0'..='9' | '_' }
}

pub spec fn word_tokens(words: [[u8]]) -> [Token] { words.map(word => Token.word(word)) }

pub spec fn statements_in(lines: [[u8]]) -> [[Token]] {
  lines.flat_map(line => statements_of(line))
}

// One of these lines is a comment, and would have these tokens without its "#".
pub spec fn has_disabled(lines: [[u8]], tokens: [Token]) -> Bool {
  any line in lines { is_disabled(line, tokens) }
}

pub spec fn is_disabled(line: [u8], tokens: [Token]) -> Bool {
  line.size >= 3 and line[..3] == "  #" and not line.has('\n') and tokens_of(line[3..]) == tokens
}
