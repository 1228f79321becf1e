// The timetable, as text.
import unicode
import ./angles { Bearing, Turn }
import ./chains { Light }
import ./day { Cause, Day }
import ./motion
import ./scene { Scene }
import ./spells { Spell, State }
import ./sun { Time }

pub fn report(scene: Scene, planned: Day, stow: Bearing? = none) -> Text {
  totals = spells.totals(planned)
  var text = "{scene.title}\n\n{spell_table(scene, planned)}\n"
  text.add("{totals.lit} lit + {totals.dark} dark = {totals.lit + totals.dark} minutes\n")
  if not scene.mirrors.is_empty() { text.add("\n{mirror_table(scene, planned, stow)}") }
  text
}

// This goes between the parts of a description.
pub const arrow = " → "

// Returns a chain's names in the light's order, or a single phrase if no mirror has the job.
pub fn describe(scene: Scene, state: State) -> List<Text> {
  match state {
    :night => ["night"]
    :shade => ["no chain works"]
    :lit([]) => ["direct sun"]
    :lit(chain) => chain.map(index => scene.mirrors[index].name)
  }
}

pub fn percent(light: Light) -> Text { "{(F64(light) / 10_000.0).to_fixed(1)}%" }

fn degrees(turn: Turn) -> Text { "{angles.in_degrees(turn).round_to(1).to_fixed(1)}°" }

// A turn that's just short of a half turn clockwise would round to -180.0° too.
fn stow_degrees(turn: Turn) -> Text { degrees(turn).replace("-180.0", "180.0") }

fn span(low: Str, high: Str) -> Text {
  if low == high { low } else { "{low} to {high}" }
}

expect span("2.0%", "2.0%") == "2.0%"

table explain(cause: Cause) -> Str {
  :kept or :ended_darkness => ""
  :replaced_failed         => "the last chain failed"
  :beat_margin             => "brighter by the margin"
}

fn spell_table(scene: Scene, planned: Day) -> Text {
  var rows: List<List<Text>> = [["From", "To", "Minutes", "Room", "Light", "Chain", "Handover"]]
  for spell in spells.of_day(planned) { rows.push(spell_row(scene, planned, spell)) }
  unicode.format_table(rows, [:left, :left, :right])
}

fn spell_row(scene: Scene, planned: Day, spell: Spell) -> List<Text> {
  from = "{Time { minutes: spell.start }}"
  to = "{Time { minutes: spell.end }}"
  what = describe(scene, spell.state).join(arrow)
  first = planned[spell.start].duty else return [from, to, "{spell.minutes()}", "dark", "", what]
  lights = planned[spell.start..spell.end].filter_map(slot => slot.duty?.job.light).sorted()
  range = span(percent(lights[0]), percent(lights[lights.size - 1]))
  [from, to, "{spell.minutes()}", "lit", range, what, explain(first.job.cause)]
}

fn mirror_table(scene: Scene, planned: Day, stow: Bearing?) -> Text {
  var rows: List<List<Text>> = [["Mirror", "Minutes", "Limit", "Turned"]]
  if stow is not none { rows[0].append(["Stowed", "Stow turn"]) }
  for index, mirror in scene.mirrors {
    working = day.working_turns(planned, index)
    turns = working.filter_map(turn => turn).sorted()
    used = match turns {
      [] => "never used"
      else => span(degrees(turns[0]), degrees(turns[turns.size - 1]))
    }

    var row: List<Text> = [mirror.name, "{turns.size}", "±{degrees(mirror.swivel.limit)}", used]
    if stow is some(facing) {
      row.push("{motion.stowed_minutes(working)}")
      row.push(stow_degrees(mirror.swivel.nearest_turn(facing)))
    }

    rows.push(row)
  }

  unicode.format_table(rows, [:left, :right, :right, :left, :right, :right])
}
