import ./samples { test_of }

fn chosen_names(names: [Text], patterns: [Text]) -> List<Text> {
  choose(names.map(name => test_of(name, 1_000)), patterns).keys().sorted().map(id => names[id])
}

const odd_names: List<Text> = ["a.b", "axb", "A.B", "a.b[1]", "a.b.b", "é?"]

test "a pattern matches a whole name, and only its stars are special" {
  expect chosen_names(odd_names, ["a.b"]) == ["a.b"]
  expect chosen_names(odd_names, ["a.b*"]) == ["a.b", "a.b[1]", "a.b.b"]
  expect chosen_names(odd_names, ["a*b"]) == ["a.b", "axb", "a.b.b"]
  expect chosen_names(odd_names, ["a*b*b"]) == ["a.b.b"]
  expect chosen_names(odd_names, ["a.b[1]", "**?"]) == ["a.b[1]", "é?"]
}

test "the first pattern that matches no test is refused" {
  expect chosen_names(odd_names, ["*", "a?b", "b"]) fails UnmatchedPattern { pattern: "a?b" }
  expect chosen_names(odd_names, [""]) fails UnmatchedPattern { pattern: "" }
  expect chosen_names([], ["*"]) fails UnmatchedPattern { pattern: "*" }
}

test "a pattern isn't refused for matching only what an earlier one did" {
  expect chosen_names(odd_names, ["a.b*", "a.b", "a.b"]) == ["a.b", "a.b[1]", "a.b.b"]
}

test "many stars don't make a long name slow to match" {
  long = "a".repeat(10_000)
  expect chosen_names([long, long + "b"], ["*a".repeat(100) + "*b*"]) == [long + "b"]
}

// A slow model, from the words of README.md.
fn model_matches(pattern: [Char], name: [Char]) -> Bool {
  first = pattern.first() else return name.is_empty()
  if first != '*' {
    return name.first() == first and model_matches(pattern[1..], name[1..])
  }

  model_matches(pattern[1..], name) or (not name.is_empty() and model_matches(pattern, name[1..]))
}

fn texts_up_to(length: Int, alphabet: [Text]) -> List<Text> {
  if length == 0 { return [""] }
  [""] + texts_up_to(length - 1, alphabet).flat_map(start => alphabet.map(last => start + last))
}

test "every short pattern matches the names that the slow model says" {
  (length, alphabet) = each((3, `a A é / ? \ [ *`), (5, "a b *"))
  texts = texts_up_to(length, alphabet.words().map(word => "{word}"))
  tests = texts.map(name => test_of(name, 1))
  for pattern in texts {
    expect matching(tests, pattern).map(id => texts[id])
      == texts.filter(name => model_matches(pattern.char_list(), name.char_list()))
  }
}
