// One name of a pattern, such as nightly-*, in which each * stands for any characters, or none.
// Unlike a glob, it has no other special character, and takes linear time to match.

// The text before the first star, between the stars and after the last. There's no `last` if
// there's no star.
pub type Wildcard { first: Text, middle: List<Text> = [], last: Text? = none }

pub fn Wildcard.new(text: Str) -> Wildcard {
  (first, starred) = text.cut('*')
  pieces = starred?.split('*').list() else return Wildcard { first }
  middle = pieces[..pieces.size - 1].filter(piece => not piece.is_empty())
  Wildcard { first, middle: middle.map(piece => copy piece), last: pieces[pieces.size - 1] }
}

pub fn Wildcard.matches(self, name: Str) -> Bool {
  starred = name.strip_prefix(@first) else return false
  last = @last else return starred.is_empty()
  var rest = starred.strip_suffix(last) else return false

  // The earliest place for each piece leaves the most room for the others.
  for piece in @middle { rest = rest.cut_text(piece).1 else return false }
  true
}
