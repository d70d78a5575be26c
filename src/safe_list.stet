// The programs that she lets the plan start unasked.

pub data SafeList { programs: List<List<u8>> = [] }

// The file has one program on each line. Blank lines, and lines that begin with #, are ignored.
pub fn parse(contents: [u8]) -> SafeList {
  claim every program in result.programs {
    program.size > 0 and program[0] != '#' and contents.lines().any(line => line.trim() == program)
  }

  claim every line in contents.lines() {
    line.trim() is [] | ['#', ..] or result.programs.has(line.trim())
  }

  lines = contents.lines().map(line => copy line.trim())
  SafeList { programs: lines.filter(line => not line.is_empty() and not line.starts_with("#")) }
}

expect parse("# editors\n vim \r\n\n./run me.sh").programs == ["vim".bytes, "./run me.sh".bytes]
