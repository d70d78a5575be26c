fn masked(words: [Str], secret: [List<u8>] = []) -> Text {
  given = Overrides { secret }
  note = Note { words: words.map(word => copy word.bytes) }
  note.without_secrets(secrets.find(note.environments(given), given)).text().utf8_lossy()
}

test "a secret that's only in the text is hidden, with or without quotes" {
  expect masked(["set", "API_KEY=abcdef123456", "first"]) == "set API_KEY=<API_KEY> first"
  expect masked(["set API_KEY=abcdef123456 first"]) == "set API_KEY=<API_KEY> first"
  expect masked(["lab=correct horse", "is new"], ["lab".bytes]) == "lab=<lab> is new"
  expect masked(["KEY=<hunter2>"]) == "KEY=<KEY>"
}

test "text that was masked before isn't masked again" {
  text = each("API_KEY=<API_KEY> first", "lab=<lab> is new", "TOKEN=<OTHER_KEY>")
  expect masked([text], ["lab".bytes]) == text
}

test "a secret is hidden whether it's the text or its escapes that spell it" {
  note = Note { words: ["a one\ttwo b".bytes] }
  (value, expected) = each(("one\ttwo", "a <KEY> b"), (`one\ttwo`, "<...>"))
  key = environment.only(environment.Variable { name: "KEY".bytes, value: value.bytes })
  expect note.shown(secrets.find([key])).utf8_lossy() == expected
}
