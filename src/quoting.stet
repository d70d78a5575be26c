// Writes any bytes as words that bash reads back exactly.
//
// A quoted word is always on one line and has no control characters. So a `#` disables all of a
// command, and what a reviewer sees on her screen is what the shell will read.
import ./shell_model { Reader, between, in_word, read_all, read_in_parts, words_of }

// Quotes each word, and puts spaces between them.
pub fn join(words: [List<u8>]) -> List<u8> {
  // No argument can hold a NUL, since that's what ends one.
  claim if every word in words { not word.has(0) } { words_of(result) == words }
  claim every byte in result { byte >= ' ' and byte != 0x7f }

  var line = List<u8>()
  for at, word in words {
    invariant if at == 0 { line.size == 0 }
    invariant if at > 0 and every each in words { not each.has(0) } {
      read_all(between([]), line) == in_word(words[..at - 1], words[at - 1])
    }

    if at > 0 { line.push(' ') }
    quoted = quote(word)
    proof read_in_parts(between([]), line, quoted)
    proof reads_back(between(words[..at]), word, quoted)
    line.extend(quoted)
  }

  line
}

// Writes NAME=VALUE as one word.
pub fn assignment(name: [u8], value: [u8]) -> List<u8> {
  claim if not name.has(0) and not value.has(0) { words_of(result) == [name + "=" + value] }
  claim every byte in result { byte >= ' ' and byte != 0x7f }

  (left, right) = (quote(name), quote(value))
  proof reads_back(between([]), name, left)
  proof read_in_parts(between([]), left + "=", right)
  proof reads_back(in_word([], name + "="), value, right)
  concat([left, "=", right])
}

// Quotes one word in the most readable form that's exact.
pub fn quote(word: [u8]) -> List<u8> {
  claim is_spelling(result, word)
  claim every byte in result { byte >= ' ' and byte != 0x7f }

  // zsh would expand a word that begins with =.
  if word.size > 0 and word[0] != '=' and word.all(is_plain) { return copy word }
  if word.all(byte => byte >= ' ' and byte != 0x7f and byte != '\'') and is_readable(word) {
    return concat(["'", word, "'"])
  }

  var text = copy "$'".bytes
  for at, byte in word {
    invariant text == ['$', '\''] + all_escaped(word[..at])

    text.extend(escape(byte))
  }

  text.push('\'')
  text
}

// Escapes what a terminal would act on, for a person to read and not a shell. A backslash stays as
// it is, so that doing this twice changes nothing.
pub fn printable(text: [u8]) -> List<u8> {
  claim every byte in result { byte >= ' ' and byte != 0x7f }

  var shown = List<u8>(), at = 0
  while at < text.size {
    if text.decode_char(at) is some((char, size)) and not char.is_unsafe_to_print() {
      shown.extend(text[at..at + size])
      at += size
    } else {
      shown.extend(hex_escape(text[at]))
      at += 1
    }
  }

  shown
}

fn hex_escape(byte: u8) -> List<u8> {
  match byte {
    '\n' => ['\\', 'n']
    '\t' => ['\\', 't']
    else => ['\\', 'x', hex_digit(byte / 16), hex_digit(byte % 16)]
  }
}

fn hex_digit(value: u8) -> u8 {
  if value < 10 { '0' + value } else { 'a' + value - 10 }
}

fn is_plain(byte: u8) -> Bool {
  byte.is_letter() or byte.is_digit() or byte is '%' | '+'..='/' | ':' | '=' | '@' | '_'
}

fn is_readable(word: [u8]) -> Bool {
  word.utf8() is some(text) and not text.char_list().any(char => char.is_unsafe_to_print())
}

// Octal has a fixed width in every shell, where some would let a hex escape run on.
fn escape(byte: u8) -> List<u8> {
  claim result == escaped(byte)

  match byte {
    '\n' => ['\\', 'n']
    '\t' => ['\\', 't']
    '\\' | '\'' => ['\\', byte]
    ' '..='~' => [byte]
    else => ['\\', '0' + byte / 64, '0' + byte / 8 % 8, '0' + byte % 8]
  }
}

// The rest of this file shows that the shell reads each of the three forms back.

spec fn is_spelling(text: [u8], word: [u8]) -> Bool {
  (text == word and word.size > 0 and every byte in word { shell_model.is_literal(byte) })
    or (text == ['\''] + word + ['\''] and not word.has('\''))
    or text == ['$', '\''] + all_escaped(word) + ['\'']
}

spec fn escaped(byte: u8) -> [u8] {
  match byte {
    '\n' => ['\\', 'n']
    '\t' => ['\\', 't']
    '\\' | '\'' => ['\\', byte]
    ' '..='~' => [byte]
    else => ['\\', '0' + byte / 64, '0' + byte / 8 % 8, '0' + byte % 8]
  }
}

spec fn all_escaped(word: [u8]) -> [u8] {
  last = word.last() else return []
  all_escaped(word[..word.size - 1]) + escaped(last)
}

proof fn reads_back(from: Reader, word: [u8], text: [u8]) {
  require from.mode is :between_words | :unquoted, is_spelling(text, word)
  claim if not word.has(0) {
    read_all(from, text) == in_word(from.words, from.word + word)
  }

  if word.has(0) { return }
  if text == word and word.size > 0 and every byte in word { shell_model.is_literal(byte) } {
    plain_reads_back(from, word)
  } else if text == ['\''] + word + ['\''] and not word.has('\'') {
    single_quoted_reads_back(from, word)
  } else {
    escaped_reads_back(from, word)
  }
}

proof fn plain_reads_back(from: Reader, word: [u8]) {
  require from.mode is :between_words | :unquoted
  require word.size > 0, every byte in word { shell_model.is_literal(byte) }
  claim read_all(from, word) == in_word(from.words, from.word + word)

  if word.size > 1 { plain_reads_back(from, word[..word.size - 1]) }
}

proof fn single_quoted_reads_back(from: Reader, word: [u8]) {
  require from.mode is :between_words | :unquoted, not word.has(0), not word.has('\'')
  claim read_all(from, ['\''] + word)
    == Reader { mode: :in_single_quotes, words: from.words, word: from.word + word }

  if word.size > 0 { single_quoted_reads_back(from, word[..word.size - 1]) }
}

proof fn escaped_reads_back(from: Reader, word: [u8]) {
  require from.mode is :between_words | :unquoted, not word.has(0)
  claim read_all(from, ['$', '\''] + all_escaped(word))
    == Reader { mode: :in_dollar_quotes, words: from.words, word: from.word + word }

  last = word.last() else return
  start = word[..word.size - 1]
  escaped_reads_back(from, start)
  read_in_parts(from, ['$', '\''] + all_escaped(start), escaped(last))
  escape_reads_back(from.words, from.word + start, last)
}

proof fn escape_reads_back(words: [[u8]], word: [u8], byte: u8) {
  require byte != 0
  claim read_all(Reader { mode: :in_dollar_quotes, words, word }, escaped(byte))
    == Reader { mode: :in_dollar_quotes, words, word: word + [byte] }
}
