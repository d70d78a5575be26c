fn quoted(word: [u8]) -> Text { quote(word).utf8_lossy() }

test "a word gets the plainest quotes that are exact" {
  expect quoted("--out=a/b.txt") == "--out=a/b.txt"
  expect quoted("") == "''"
  expect quoted("~/$HOME *") == "'~/$HOME *'"
  expect quoted("=ls") == "'=ls'"
  expect quoted("thèse") == "'thèse'"
  expect quoted("it's") == `$'it\'s'`
  expect quoted("a\n\tb\\") == `$'a\n\tb\\'`
}

test "bytes that would fool a reviewer's screen are escaped" {
  expect quoted([0x1b, '[', '2', 'K', '\r']) == `$'\033[2K\015'`
  expect quoted([0xff, '7']) == `$'\3777'`
  expect quoted([0xe2, 0x80, 0xae]) == `$'\342\200\256'`  // This reverses the text after it.
}

test "empty arguments keep their places" {
  expect join(["echo".bytes, [], "a b".bytes, []]).utf8_lossy() == "echo '' 'a b' ''"
}

test "a quoted word is always valid text" (word: List<u8>) { expect quote(word).utf8() is not none }
