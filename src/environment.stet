// The environment that a process started with.

pub data Variable { name: List<u8>, value: List<u8> }
pub type Environment { values: Map<List<u8>, List<u8>> }

// Returns none if an entry isn't NAME=VALUE, as when a process has written its title over them.
pub fn parse(entries: [List<u8>]) -> Environment? {
  claim (result is none) == any entry in entries { not entry.has('=') }
  claim if result is some(parsed) {
    (every entry in entries { parsed.get(entry.cut('=').0) is not none })
      and every name, value in parsed.values {
        entries.has(name + "=" + value) and not name.has('=')
      }
  }

  var values = Map<List<u8>, List<u8>>()
  for entry in entries {
    (name, some(value)) = entry.cut('=') else return none
    if not values.has(name) { values[name] = value }  // getenv finds the first of two.
  }

  Environment { values }
}

pub fn only(variable: Variable) -> Environment {
  claim result.variables().has(variable)

  var values = Map<List<u8>, List<u8>>()
  values[variable.name] = variable.value
  Environment { values }
}

pub fn Environment.get(self, name: [u8]) -> List<u8>? { try @values.get(name) }

pub fn Environment.variables(self) -> List<Variable> {
  claim every variable in result { @get(variable.name) == variable.value }
  claim every name, value in @values { result.has(Variable { name, value }) }

  @values.map((name, value) => Variable { name, value })
}

test "a value runs from the first = to the end" {
  parsed = parse(["A=b=c".bytes, "E=".bytes, "A=2".bytes]) else panic("it should parse")
  expect parsed.get("A") == "b=c".bytes and parsed.get("E") == "".bytes and parsed.get("X") is none
  expect parse(["A=1".bytes, "    ".bytes]) is none
}
