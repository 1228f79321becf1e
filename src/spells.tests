import ./handover { Policy }
import ./samples { yard }
import ./yards { random_yard }

const policy = Policy { minimum: 10_000, margin: 1000 }

test "a bare window is lit from when the sun has cleared its wall" {
  planned = day.plan(yard([]), policy, 4)
  expect totals(planned) == Totals { lit: 357, dark: 1083 }
  expect of_day(planned) == [
    Spell { start: 0, end: 361, state: :night },
    Spell { start: 361, end: 723, state: :shade },
    Spell { start: 723, end: 1080, state: :lit([]) },
    Spell { start: 1080, end: 1440, state: :night },
  ]
}

test "the spells add up to the totals, and each differs from the one before" (seed: u64) {
  planned = day.plan(random_yard(seed), policy, 3)
  spells = of_day(planned)
  lit = spells.filter(spell => spell.state is :lit(_)).sum(spell => spell.minutes())
  dark = spells.filter(spell => spell.state is :night | :shade).sum(spell => spell.minutes())
  expect totals(planned) == Totals { lit, dark }
  for i in 1..spells.size { expect spells[i].state != spells[i - 1].state }
}
