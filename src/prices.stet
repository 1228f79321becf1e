// The table of what each further sum buys, as text.
import unicode
import ./choice { Rated }
import ./scene { Proposal }

// The last of `rows` is the design that's built.
pub fn report(proposal: Proposal, rows: [Rated]) -> Text {
  require not rows.is_empty()

  var cells: List<List<Text>> = [["Cost", "Lit", "Sun minutes", "Build"]]
  for row in rows {
    built = row.design.built(proposal)
    cells.push([
      "{row.design.cost}",
      "{row.score.lit}",
      "{row.score.sun_tenths / 10}.{row.score.sun_tenths % 10}",
      if built.is_empty() { "nothing" } else { names(proposal, built) },
    ])
  }

  var text = unicode.format_table(cells, [:right, :right, :right])
  chosen = rows[rows.size - 1].design.built(proposal)
  left_out = proposal.positions().filter(index => not chosen.has(index))
  if not left_out.is_empty() { text.add("\nNot built: {names(proposal, left_out)}\n") }
  text
}

fn names(proposal: Proposal, positions: [Size]) -> Text {
  positions.map(index => proposal.mounts[index].mirror.name[..]).join(", ")
}
