// Which tests the patterns of --only choose.
import glob
import ./suite { Test }

pub data UnmatchedPattern { pattern: Text }

// Returns the tests whose whole names match any pattern. Fails with the first that matches none.
pub fn choose(tests: [Test], patterns: [Text]) -> Set<Size> {
  var chosen = Set<Size>()
  for pattern in patterns {
    found = matching(tests, pattern)
    if found.is_empty() { fail UnmatchedPattern { pattern } }
    chosen.extend(found)
  }

  chosen
}

fn matching(tests: [Test], pattern: Str) -> List<Size> {
  // Only a star is special here, but glob has two more such characters.
  escaped = pattern.replace(`\`, `\\`).replace("?", `\?`)
  var found = List<Size>()
  for id, own in tests {
    if glob.matches_wildcard(escaped, own.name) { found.push(id) }
  }

  found
}
