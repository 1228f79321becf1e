// Text for the picture, with each name kept in its place whatever its script.
import ./scene { Scene }
import ./spells { State }
import ./timetable { arrow }

// `letters` counts what's seen of the text, which may have invisible marks as well.
pub type Label { pub readonly text: Text, pub readonly letters: Int }

pub fn Label.plain(text: Str) -> Label { Label { text, letters: text.char_count() } }

pub fn Label.of_name(name: Str) -> Label {
  Label { text: isolated(name), letters: name.char_count() }
}

// Says what the timetable does, after an optional `prefix`.
pub fn Label.of_state(scene: Scene, state: State, prefix: Str = "") -> Label {
  parts = timetable.describe(scene, state)
  Label {
    text: prefix + parts.map(part => isolated(part)).join(arrow),
    letters: (prefix + parts.join(arrow)).char_count(),
  }
}

// Shrinks a long label to fit the width, going by the breadth of a typical letter.
pub fn Label.font_size(self, width: F64, usual: F64) -> F64 {
  min(usual, width / (0.58 * F64(@letters))).round_to(1)
}

// A viewer would lay out a run of Hebrew or Arabic names from right to left, against the arrows.
// Between these marks, a name goes its own way and doesn't move its neighbors.
fn isolated(name: Str) -> Text {
  if name.is_ascii() { name } else { "\u{2068}{name}\u{2069}" }
}

test "the marks around a name take no room" {
  expect Label.of_name("חצר") == Label { text: "\u{2068}חצר\u{2069}", letters: 3 }
}
