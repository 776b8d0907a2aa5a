// Finds the named parts of JSON that's been damaged. A parser gives up at the first stray quote or
// brace, but this starts afresh at each name.

// `text` is all that comes after the name's colon, up to the next scrap's name.
pub data Scrap { name: Text, text: Text }

pub fn scraps_of(text: Str, is_wanted: fn(Str) -> Bool) -> List<Scrap> {
  pieces = text.split('"').list()
  var scraps = List<Scrap>()
  var index = 0
  while index < pieces.size {
    piece = pieces[index]
    if pieces.get(index + 1) is some(next)
        and next.trim().strip_prefix(":") is some(start)
        and is_wanted(piece) {
      scraps.push(Scrap { name: piece, text: start })
      index += 1
    } else if not scraps.is_empty() {
      scraps[scraps.size - 1].text.add("\"{piece}")
    }

    index += 1
  }

  scraps
}

// The object that the scrap begins with, without whatever follows it. No string that the page saves
// has a brace in it.
pub fn Scrap.object(self) -> Str {
  var depth = 0
  for at, byte in @text.bytes {
    if byte == '{' { depth += 1 }
    if byte == '}' {
      depth -= 1
      if depth == 0 { return @text[..at + 1] }
    }
  }

  @text
}

// Whether the first member of this name is true, however broken the text around it is.
pub fn says(text: Str, name: Str) -> Bool {
  member = scraps_of(text, it => it == name).first() else return false
  member.text.trim().starts_with("true")
}
