// Groups terminals by the project that their folder is in.
import ./files
import ./plan { Project, Terminal }

const repository_markers: List<Text> = [".git", ".hg", ".jj", ".svn"]

const build_markers: List<Text> = [
  "CMakeLists.txt", "Cargo.toml", "DESCRIPTION", "Makefile", "Project.toml", "environment.yml",
  "go.mod", "latexmkrc", "package.json", "package.stet", "pom.xml", "pyproject.toml", "setup.py",
]

// Returns the nearest repository, or else the nearest folder with a build file, or else the folder.
pub fn find_root(folder: [u8], home: List<u8>?) -> List<u8> {
  candidates = enclosing_folders(folder, home)
  candidates.first_where(each => has_any(each, repository_markers))
    else candidates.first_where(each => has_any(each, build_markers))
    else copy folder
}

// Stops below her home, where a repository of dotfiles would make everything one project.
fn enclosing_folders(folder: [u8], home: List<u8>?) -> List<List<u8>> {
  var found = List<List<u8>>(), current = copy folder
  while not current.is_empty() and current != home {
    found.push(current)
    current.truncate(current.find_last('/') else 0)
  }

  found
}

fn has_any(folder: [u8], markers: [Text]) -> Bool {
  markers.any(marker => files.metadata(concat([folder, "/", marker])) is not none)
}

// Keeps the order in which she gave the terminals, as far as grouping allows.
pub fn group(terminals: [Terminal]) -> List<Project> {
  // None is lost, doubled or changed.
  claim every pid: Int {
    plan.times_in(result, pid) == terminals.count(terminal => terminal.pid == pid)
  }

  claim every project in result {
    project.terminals.size > 0 and every terminal in project.terminals {
      terminal.project_root == project.root
        and any given in terminals { identical(terminal, given) }
    }
  }

  claim result.all_distinct(project => project.root)

  // The launcher would skip a second project with the same name.
  claim result.all_distinct(project => project.name)

  var projects = List<Project>()
  for at, terminal in terminals {
    invariant every pid: Int {
      plan.times_in(projects, pid) == terminals[..at].count(each => each.pid == pid)
    }

    match projects.find_where(project => project.root == terminal.project_root) {
      some(found) => projects[found].terminals.push(terminal)
      none => {
        name = unused_name(short_name(terminal.project_root), projects)
        projects.push(Project { name, root: terminal.project_root, terminals: [terminal] })
      }
    }
  }

  projects
}

// tmux gives many characters a meaning in a name, and would even run a #(command).
fn short_name(root: List<u8>?) -> Text {
  folder = root else return "unknown"
  var name = ""
  for char in (folder.split('/').last() else folder).utf8_lossy().chars {
    is_kept = char is 'a'..='z' | 'A'..='Z' | '0'..='9' or (char == '-' and not name.is_empty())
    name.push_char(if is_kept { char } else { '_' })
  }

  if name.is_empty() { "root" } else { name }
}

fn unused_name(base: Str, projects: [Project]) -> Text {
  claim every project in projects { project.name != result }

  var name = copy base, number = 1
  while projects.any(project => project.name == name) {
    number += 1
    name = "{base}-{number}"
  }

  name
}
