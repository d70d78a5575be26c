fn shown(built: Code) -> Text { built.text.utf8_lossy() }

test "tokens are separated by spaces, except at parentheses" {
  steps = empty().then(assignment("A", "b c")).then(operator(:and_then)).then(test_if_set("KEY"))
  expect shown(steps.then(empty()).in_subshell()) == `(A='b c' && "${KEY?}")`
  expect shown(function_start("terminal_1")) == `terminal_1() {`
}

test "a word that's spelled like an operator is quoted" {
  given = each(Operator.all)
  expect shown(word(given.text)) == "'{given.text}'"
}

test "an odd name is quoted too" { expect shown(assignment("a;b", "")) == "'a;b'=''" }

test "each line of a comment is marked" {
  expect join_lines(comment(:in_function, "a\nrm x")).utf8_lossy() == "  # a\n  # rm x"
  expect word("a\nb").disabled_line().utf8_lossy() == `  # $'a\nb'`
  expect word(":").line_with_comment(:in_function, "why").utf8_lossy() == "  :  # why"
}
