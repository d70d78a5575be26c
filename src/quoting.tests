fn quoted(word: [u8]) -> Text { quote(word).utf8_lossy() }

test "a word gets the plainest quotes that are exact" {
  expect quoted("--out=a/b.txt") == "--out=a/b.txt"
  expect quoted("") == "''"
  expect quoted("~/$HOME *") == "'~/$HOME *'"
  expect quoted("=ls") == "'=ls'"
  expect quoted("thèse") == "'thèse'"
  expect quoted("it's") == `$'it\'s'`
  expect quoted("a\n\tb\\") == `$'a\n\tb\\'`
}

test "bytes that would fool a reviewer's screen are escaped" {
  expect quoted([0x1b, '[', '2', 'K', '\r']) == `$'\033[2K\015'`
  expect quoted([0xff, '7']) == `$'\3777'`
  expect quoted([0xe2, 0x80, 0xae]) == `$'\342\200\256'`  // This reverses the text after it.
}

test "empty arguments keep their places" {
  expect join(["echo".bytes, [], "a b".bytes, []]).utf8_lossy() == "echo '' 'a b' ''"
}

test "a quoted word is always valid text" (word: List<u8>) { expect quote(word).utf8() is not none }

test "text for a person keeps all but what a terminal would act on" {
  expect printable(`l'équation $x \ 3`) == `l'équation $x \ 3`.bytes
  expect printable(['a', '\n', '\t', 0x1b, 0x7f, 0xff]) == `a\n\t\x1b\x7f\xff`.bytes
  expect printable([0xc2, 0x9b, 0xe2, 0x80, 0xae]) == `\xc2\x9b\xe2\x80\xae`.bytes
}

test "that text is safe to print, and isn't escaped twice" (text: List<u8>) {
  expect is_readable(printable(text)) and printable(printable(text)) == printable(text)
}
