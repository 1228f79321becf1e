// Reads parts back from the text of an SVG.

pub fn between(text: Str, start: Str, end: Str) -> Str {
  (_, some(rest)) = text.cut_text(start) else panic("the SVG has each part that's looked for")
  rest.cut_text(end).0
}

pub fn number(text: Str) -> F64 { text.to_float() else panic("that's a number") }

// Returns the text that follows each of the marks.
pub fn after_each(svg: Str, mark: Str) -> List<Str> { copy svg.split_text(mark).list()[1..] }

// Returns what's inside the group whose tag has this attribute, and the groups that it uses.
pub fn group_in(svg: Str, attribute: Str) -> Text {
  var text = "", depth = 1
  for piece in after_each(svg, attribute)[0].split_text("</g>") {
    text.add(piece)
    depth += piece.count("<g ") - 1
    if depth == 0 { break }
  }

  used = after_each(text, "<use href='#").map(rest => group_in(svg, "id='{rest.cut('\'').0}'"))
  text + used.join("")
}

// Tags nest and close, their quotes pair up, and every ampersand starts an entity.
pub fn expect_well_formed(svg: Str) {
  var open = List<Str>()
  for piece in svg.split('<').list()[1..] {
    (tag, after) = piece.cut('>')
    expect after is not none and tag.count("'") % 2 == 0
    if tag.strip_prefix("/") is some(name) {
      expect open.pop() == name
    } else if not tag.ends_with("/") {
      open.push(tag.cut(' ').0)
    }
  }

  expect open.is_empty()
  for piece in svg.split('&').list()[1..] {
    expect ["amp;", "lt;", "gt;", "quot;", "#"].any(entity => piece.starts_with(entity))
  }
}
