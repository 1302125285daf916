import ./model

expect Wildcard("nightly-*").matches("nightly-oct-1") and Wildcard("nightly-*").matches("nightly-")
expect Wildcard("*").matches(".cache") and Wildcard("*é*").matches("cafés")
expect not Wildcard("a*a").matches("a") and not Wildcard("Tmp*").matches("tmp")

test "only a star is special" {
  (text, other) = each(("a?", "ab"), ("[ab]", "a"), (`\a`, "a"), (`{a,b}`, "a"), ("a.", "ab"))
  expect Wildcard(text).matches(text) and not Wildcard(text).matches(other)
}

// Every word of those letters, up to that length.
fn words(letters: [Str], length: Int) -> List<Text> {
  if length == 0 { return [""] }
  [""] + words(letters, length - 1).flat_map(word => letters.map(letter => word + letter))
}

test "every short wildcard matches just the names that it does in the model" {
  names = words(["a", "é"], 6)
  for text in words(["a", "é", "*"], 6) {
    wildcard = Wildcard(text)
    for name in names { expect wildcard.matches(name) == model.matches(text, name) }
  }
}
