// The paths that rules are written in, such as /servers/*/password.

pub type Step = name(Text) | wildcard
pub type Pattern = List<Step>

// A path that's misread would match nothing, and so leave a secret in view. That's why the syntax
// of other path languages is refused, and isn't taken for a member's name.
pub table Mistake  | advice: Str {
  not_from_top     | "must begin with /"
  empty_step       | "has an empty step"
  position         | `has a list position: write * for the items, or \ before a name that's a number`
  unknown_syntax   | `has ., .., [, ] or a partial *: write \ before it if it's part of a name`
  dangling_escape  | `ends with \`
  omits_every_item | "ends with *: omit the list or the object itself"
  pointer_escape   | `has ~0 or ~1: write \~ for a ~ in a name, and \/ for a /`
  unnamed_key      | "ends with *: name the member that's each item's key"
}

pub data BadPath { path: Text, mistake: Mistake }

pub BadPath is Shown {
  fn text(self) -> Text { "the path \"{@path}\" {@mistake.advice}" }
}

// Reads a path that begins at the top of the record.
pub fn parse(path: Str) -> Pattern fails BadPath {
  if not path.starts_with("/") { fail BadPath { path, mistake: :not_from_top } }
  parse_steps(path)
}

// Reads a path that begins either at the top, or beside the last member that `neighbor` names.
pub fn parse_beside(path: Str, neighbor: [Step]) -> Pattern fails BadPath {
  if path.starts_with("/") { return parse_steps(path) }
  neighbor[..steps_before_last_name(neighbor)] + parse_steps(path)
}

pub fn steps_before_last_name(pattern: [Step]) -> Size {
  pattern.find_last_where(step => step is :name(_)) else 0
}

fn parse_steps(path: Str) -> Pattern fails BadPath {
  var steps = List<Step>(), name = "", spelling = "", is_escaped = false
  for char in "{path.trim_prefix("/")}/".chars {
    if is_escaped {
      name.push_char(char)
      is_escaped = false
    } else if char == '/' {
      if mistake_in(spelling) is some(mistake) { fail BadPath { path, mistake } }
      steps.push(if spelling == "*" { :wildcard } else { :name(name) })
      name = ""
      spelling = ""
    } else {
      spelling.push_char(char)
      if char == '\\' { is_escaped = true } else { name.push_char(char) }
    }
  }

  // A step is left over only if a backslash escaped the slash that was added above.
  if not name.is_empty() { fail BadPath { path, mistake: :dangling_escape } }

  steps
}

// `spelling` is one step as it was written, but without the character after each backslash.
fn mistake_in(spelling: Str) -> Mistake? {
  match spelling {
    "*" => none
    "" => :empty_step
    "." | ".." => :unknown_syntax
    _ if spelling.bytes.all(byte => byte.is_digit()) => :position
    _ if spelling.bytes.any(byte => byte is '*' | '[' | ']') => :unknown_syntax
    _ if spelling.contains("~0") or spelling.contains("~1") => :pointer_escape
    else => none
  }
}

pub fn first_name(pattern: [Step]) -> Str? {
  if pattern.first() is some(:name(name)) { name } else { none }
}

// Returns what's left of a pattern inside an object's member, or none if it doesn't lead there.
pub fn inside_member(pattern: [Step], name: Str) -> [Step]? {
  if (try pattern.first()) is :name(wanted) and wanted != name { return none }
  pattern[1..]
}

// Returns what's left of a pattern inside a list's items, or none if it ends at the list. A name
// applies to each item, so a secret stays hidden where an object has become a list of them.
pub fn inside_items(pattern: [Step]) -> [Step]? {
  match try pattern.first() {
    :wildcard => pattern[1..]
    :name(_) => pattern
  }
}

// These two go on past the end of a pattern, which covers all that's within the value there.
pub fn within_member(pattern: [Step], name: Str) -> [Step]? {
  if pattern.is_empty() { pattern } else { inside_member(pattern, name) }
}

pub fn within_items(pattern: [Step]) -> [Step] { inside_items(pattern) else pattern }
