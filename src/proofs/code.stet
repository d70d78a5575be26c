part of code

proof fn scan_in_parts(scanner: Scanner, first: [u8], second: [u8]) {
  claim scan(scanner, first + second) == scan(scan(scanner, first), second)

  if second.size > 0 { scan_in_parts(scanner, first, second[..second.size - 1]) }
}

// The tokens before a text make no difference to how it's read.
proof fn scan_after(earlier: [Token], text: [u8]) {
  spec alone = scan(after([]), text)
  claim scan(after(earlier), text) == Scanner { ..alone, tokens: earlier + alone.tokens }

  if text.size > 0 { scan_after(earlier, text[..text.size - 1]) }
}

proof fn joined_are_scanned(first: [u8], byte: u8, second: [u8]) {
  require is_complete(first), is_complete(second), byte is ' ' | '(' | ')'

  spec middle = if byte == ' ' { [] } else { [Token.operator([byte])] }
  claim is_complete(first + [byte] + second)
  claim tokens_of(first + [byte] + second) == tokens_of(first) + middle + tokens_of(second)

  scan_in_parts(after([]), first + [byte], second)
  prove scan(after([]), first + [byte]) == after(tokens_of(first) + middle)
  scan_after(tokens_of(first) + middle, second)
}

// The two models agree, as long as the one for words accepts a text.
proof fn scanner_follows_reader(text: [u8]) {
  spec reader = read_all(between([]), text)
  spec scanner = scan(after([]), text)
  claim if reader.mode is not :refused {
    not scanner.in_comment
      and scanner.tokens == word_tokens(reader.words)
      and scanner.pending.is_empty() == (reader.mode is :between_words)
      and read_all(between([]), scanner.pending) == Reader { ..reader, words: [] }
  }

  if text.size > 0 { scanner_follows_reader(text[..text.size - 1]) }
}

proof fn words_are_scanned(text: [u8]) {
  require not text.has('\n')
  claim if shell_model.words_of(text) is some(found) {
    is_complete(text) and tokens_of(text) == word_tokens(found)
  }

  scanner_follows_reader(text)
}

spec fn is_unbroken(text: [u8]) -> Bool {
  every byte in text { byte is not ' ' | '\n' | '(' | ')' | '#' | '\'' }
}

proof fn unbroken_is_one_token(text: [u8]) {
  require is_unbroken(text)

  spec mode = read_all(between([]), text).mode
  claim scan(after([]), text) == Scanner { tokens: [], pending: text, in_comment: false }
  claim not script_model.has_open_quote(text)
  claim mode is :refused or every byte in text { is_literal(byte) or byte == '$' }

  if text.size > 0 { unbroken_is_one_token(text[..text.size - 1]) }
}

proof fn operator_is_scanned(text: [u8]) {
  require script_model.is_operator(text)
  claim is_complete(text) and tokens_of(text) == [:operator(text)]

  unbroken_is_one_token(text)
}

proof fn test_is_scanned(name: [u8]) {
  require script_model.is_name(name)

  spec text = `"${` + name + `?}"`
  claim is_complete(text) and tokens_of(text) == [:test_if_set(name)]

  unbroken_is_one_token(text)
}

proof fn margin_is_ignored(margin: [u8], text: [u8]) {
  require margin == "" or margin == "  ", is_complete(text)
  claim is_complete(margin + text) and tokens_of(margin + text) == tokens_of(text)

  joined_are_scanned([], ' ', text)
  joined_are_scanned([], ' ', " " + text)
}

proof fn one_line_is_scanned(line: [u8]) {
  require not line.has('\n')
  claim statements_of(line) == script_model.statements_in_line(line)
}

proof fn comment_runs_on(tokens: [Token], text: [u8]) {
  claim scan(after(tokens), "#" + text) == Scanner { tokens, pending: [], in_comment: true }

  if text.size > 0 { comment_runs_on(tokens, text[..text.size - 1]) }
}

proof fn comment_is_ignored(text: [u8], remark: [u8]) {
  require is_complete(text), not remark.has('\n')
  claim statements_of(text + " #" + remark) == script_model.statements_in_line(text)

  scan_in_parts(after([]), text + " ", "#" + remark)
  comment_runs_on(tokens_of(text), remark)
  one_line_is_scanned(text + " #" + remark)
}

proof fn comment_line_is_ignored(margin: [u8], text: [u8]) {
  require margin == "" or margin == "  ", not text.has('\n')
  claim statements_of(margin + "#" + text) == []

  comment_runs_on([], text)
  comment_is_ignored(" ", text)
}

proof fn lines_are_scanned(lines: [[u8]]) {
  spec text = lines.join("\n")
  claim statements_of(text) == statements_in(lines)
  claim every line in lines { line.has('\n') or text.parts('\n').has(line) }

  last = lines.last() else return
  start = lines[..lines.size - 1]
  lines_are_scanned(start)
  parts_join(start.join("\n"), '\n', last)
  flat_map_join(
    start.join("\n").parts('\n'),
    last.parts('\n'),
    line => script_model.statements_in_line(line),
  )
}
