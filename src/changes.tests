import ./samples { parsed }

fn changed(before: [Str], after: [Str]) -> List<Change> {
  (first, last, carried_names) = (parsed(before), parsed(after), Set<List<u8>>())
  Comparison { before: first, after: last, carried_names, has_zsh_prompt: false }.changes(
    secrets.find([first, last])
  )
}

fn set(name: Str, value: Str) -> Change { :set(Variable { name: name.bytes, value: value.bytes }) }

test "only differences count" {
  expect changed(["A=1", "B=1", "C=1"], ["A=1", "B=2", "D="])
    == [set("B", "2"), set("D", ""), :unset("C".bytes)]
}

test "what belongs to the old shell or login doesn't" {
  expect changed(["SHLVL=1", "PS1=$"], ["SHLVL=2", "SSH_AUTH_SOCK=/tmp/a", "PROMPT_COMMAND=rm x"])
    == []
}

test "DISPLAY and PROMPT count when they're set, and not when they're missing" {
  name = each("DISPLAY", "PROMPT")
  expect changed(["{name}=a"], ["{name}=b"]) == [set(name, "b")]
  expect changed(["{name}=a"], []) == []
  expect for_terminal([set(name, "b")]).is_empty()
  expect shared([Set.of([set(name, "b")])]).is_empty()
}

test "a secret is only named, and so is a copy of it" {
  expect changed(["OLD_KEY=hunter2"], ["OLD_KEY=hunter2", "PIN=1", "FLAGS=-p hunter2"])
    == [:secret("PIN".bytes), :secret("FLAGS".bytes)]
}

test "a name that isn't a shell's is never set or unset" {
  name = each("BASH_FUNC_f%%", "a;rm x", "a[$(x)]", "1a", "")
  expect changed([], ["{name}=1"]) == [:unsupported(name.bytes)]
  expect changed(["{name}=1"], []) == []
}

test "the terminal gets the settings that all of its commands saw" {
  gone = Change.unset("C".bytes)
  first = Set.of([set("A", "1"), set("B", "1"), gone])
  second = Set.of([set("B", "2"), set("A", "1"), gone])
  expect shared([first, second]).keys() == [set("A", "1")]
}
