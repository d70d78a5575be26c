// How bash splits a line into words, from the section on quoting in its manual. Only claims use
// this. It covers a small part of the syntax, and refuses anything that a shell might expand or
// treat as an operator.

pub spec type Mode =
  | between_words
  | unquoted
  | in_single_quotes
  | after_dollar
  | in_dollar_quotes
  | after_backslash
  | after_one_digit(Int)
  | after_two_digits(Int)
  | refused

pub spec data Reader { mode: Mode, words: [[u8]], word: [u8] }

// Returns the words of a line, or none if it's anything but a row of literal words.
pub spec fn words_of(line: [u8]) -> [[u8]]? {
  reader = read_all(between([]), line)
  match reader.mode {
    :between_words => reader.words
    :unquoted => reader.words + [reader.word]
    else => none
  }
}

pub spec fn between(words: [[u8]]) -> Reader { Reader { mode: :between_words, words, word: [] } }

pub spec fn in_word(words: [[u8]], word: [u8]) -> Reader { Reader { mode: :unquoted, words, word } }

pub spec fn read_all(reader: Reader, text: [u8]) -> Reader {
  last = text.last() else return reader
  read_byte(read_all(reader, text[..text.size - 1]), last)
}

pub spec fn is_literal(byte: u8) -> Bool {
  byte is 'a'..='z' | 'A'..='Z' | '0'..='9' | '_' | '-' | '.' | '/' | ',' | ':' | '+' | '@' | '%'
    | '='
}

pub spec fn read_byte(reader: Reader, byte: u8) -> Reader {
  digit = Int(byte) - Int('0')
  is_octal = 0 <= digit <= 7
  match reader.mode {
    :between_words if byte == ' ' => reader
    :unquoted if byte == ' ' => between(reader.words + [reader.word])
    :between_words | :unquoted if byte == '\'' => enter(reader, :in_single_quotes)
    :between_words | :unquoted if byte == '$' => enter(reader, :after_dollar)
    :between_words | :unquoted if is_literal(byte) => add(reader, byte, :unquoted)
    :in_single_quotes | :in_dollar_quotes if byte == '\'' => enter(reader, :unquoted)
    :in_single_quotes if byte != 0 => add(reader, byte, :in_single_quotes)
    :after_dollar if byte == '\'' => enter(reader, :in_dollar_quotes)
    :in_dollar_quotes if byte == '\\' => enter(reader, :after_backslash)
    :in_dollar_quotes if byte != 0 => add(reader, byte, :in_dollar_quotes)
    :after_backslash if byte == '\\' or byte == '\'' => add(reader, byte, :in_dollar_quotes)
    :after_backslash if byte == 'n' => add(reader, '\n', :in_dollar_quotes)
    :after_backslash if byte == 't' => add(reader, '\t', :in_dollar_quotes)
    :after_backslash if is_octal => enter(reader, :after_one_digit(digit))
    :after_one_digit(value) if is_octal => enter(reader, :after_two_digits(value * 8 + digit))
    :after_two_digits(value) if is_octal and 0 < value * 8 + digit < 256 => {
      add(reader, u8(value * 8 + digit), :in_dollar_quotes)
    }
    else => enter(reader, :refused)
  }
}

spec fn enter(reader: Reader, mode: Mode) -> Reader { Reader { ..reader, mode } }

spec fn add(reader: Reader, byte: u8, mode: Mode) -> Reader {
  Reader { mode, words: reader.words, word: reader.word + [byte] }
}

pub proof fn read_in_parts(reader: Reader, first: [u8], second: [u8]) {
  claim read_all(reader, first + second) == read_all(read_all(reader, first), second)

  if second.size > 0 { read_in_parts(reader, first, second[..second.size - 1]) }
}
