// A model of how a viewer lays out text whose letters run in both directions.
import unicode

// Returns whether a letter is written from right to left, or none for anything else.
fn direction_of(c: Char) -> Bool? {
  if unicode.is_letter(c) { c is '\u{590}'..='\u{8ff}' } else { none }
}

// Returns the text in the order that it's seen, from left to right. This is as much of Unicode's
// bidirectional algorithm as covers letters, punctuation and isolates that aren't nested.
pub fn as_seen(text: Str, is_right_to_left: Bool = false) -> Text {
  var pieces = List<(Text, Bool?)>()
  for part in text.split_text("\u{2069}") {
    (plain, isolated) = part.cut_text("\u{2068}")
    for c in plain.chars { pieces.push(("{c}", direction_of(c))) }
    if isolated is some(inner) { pieces.push((as_seen_alone(inner), none)) }
  }

  // What isn't a letter goes the same way as the letters on both sides of it, or else as the line.
  var runs = List<(List<Text>, Bool)>()
  for at, (piece, _) in pieces {
    before = pieces[..at + 1].filter_map(each => each.1).last() else is_right_to_left
    after = pieces[at..].filter_map(each => each.1).first() else is_right_to_left
    is_backward = if before == after { before } else { is_right_to_left }
    if runs.last()?.1 != is_backward { runs.push(([], is_backward)) }
    edit run = runs[runs.size - 1].0
    run.insert(if is_backward { 0 } else { run.size }, piece)
  }

  if is_right_to_left { runs.reverse() }
  runs.map(run => run.0.join("")).join("")
}

// A name by itself goes the way of its first letter.
pub fn as_seen_alone(name: Str) -> Text {
  as_seen(name, name.char_list().filter_map(c => direction_of(c)).first() else false)
}

test "Hebrew names that aren't isolated are seen against their arrow" {
  expect as_seen("a: אב → גד") == "a: דג → בא"
}
