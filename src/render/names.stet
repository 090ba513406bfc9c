// How the names of tests and setups are printed.
import json
import unicode
import ../report { Step }
import ../suite { Suite }

pub fn step_name(suite: Suite, step: Step) -> Text {
  match step {
    :setup(id) => shown(suite.setups[id].name)
    :test(id) => shown(suite.tests[id].name)
  }
}

// A name is quoted if it could otherwise be taken for another.
pub fn shown(name: Str) -> Text {
  is_quoted = name.starts_with("\"") and name.ends_with("\"")
  has_unsafe = name.char_list().any(c => c.is_unsafe_to_print())
  if not is_quoted and not has_unsafe and unicode.trim(name) == name { return name }

  var text = ""
  for c in json.quote(name).chars {
    if c.is_unsafe_to_print() { text.add("\\u{Int(c).hex(4)}") } else { text.push_char(c) }
  }

  text
}
