import ./samples { mirror, proposed_yard }
import ./sites { Layout }
import ./tenders { Outcome }

test "sun minutes are added up exactly, and then rounded to a tenth with halves up" {
  expect Score([]) == Score { lit: 0, sun_tenths: 0 }
  expect Score(List.filled(60, Light(500_000))) == Score { lit: 60, sun_tenths: 300 }
  expect Score([125_000, 124_999]) == Score { lit: 2, sun_tenths: 2 }
  expect Score([125_000, 125_000]) == Score { lit: 2, sun_tenths: 3 }
}

fn rated(extras: List<Size>, cost: designs.Budget, lit: Size, sun_tenths: Size) -> Rated {
  Rated { design: Design { extras, cost }, score: Score { lit, sun_tenths } }
}

test "the goal says which figure comes first, and the other breaks a tie" {
  (long, bright) = (rated([0], 1, 60, 100), rated([1], 1, 30, 200))
  (long_but_dim, bright_but_short) = (rated([2], 1, 60, 99), rated([3], 1, 29, 200))
  all = [long_but_dim, bright_but_short, long, bright]
  expect best_buys(all, :minutes) == [long]
  expect best_buys(all, :light) == [bright]
}

test "equal scores go to the lower cost, then fewer mirrors, then those that come first" {
  (winner, loser) = each(
    (rated([5, 6], 2, 9, 9), rated([0], 3, 9, 9)),
    (rated([5], 2, 9, 9), rated([0, 1], 2, 9, 9)),
    (rated([0, 10], 2, 9, 9), rated([1, 2], 2, 9, 9)),
    (rated([0, 2], 2, 9, 9), rated([0, 10], 2, 9, 9)),
  )

  expect best_buys(each([winner, loser], [loser, winner]), each(Goal.all)) == [winner]
}

test "a mirror that only shades isn't bought, however large the budget" {
  proposal =
    proposed_yard([mirror("awning", -4.0, 6.0, faces: 90, swivel: 0), mirror("low", -4.0, 2.0)])
  all = rate(proposal, designs.all_within(proposal, 1000), Policy { minimum: 20_000, margin: 0 }, 8)
  expect all[3].design.extras == [0, 1] and all[3].score.lit < all[2].score.lit
  expect best_buys(all, each(Goal.all)).map(row => row.design.extras) == [[], [1]]
}

type Small = Int where 0 <= it <= 9
type Percent = Int where 0 <= it <= 60

test "the rows are what each budget would choose, if every set of mounts were run by hand" (
  layout: Layout,
  seed: u64,
  spare: Small,
  goal: Goal,
  least: Percent,
  margin: Percent,
  most: Small?,
) {
  tender = tenders.generate(layout, seed)
  budget = tender.cost_of(tender.required) + spare
  policy = Policy { minimum: max(least * 5000, 1), margin: margin * 100 }
  by_hand = tender.designs(budget).map(built => tender.outcome(built, policy, most else 8))
  proposal = tender.proposal()
  all = rate(proposal, designs.all_within(proposal, budget), policy, most else 8)
  expect all.size == by_hand.size and all.all(each => by_hand.has(outcome_of(proposal, each)))
  expect best_buys(all, goal).map(row => outcome_of(proposal, row))
    == tenders.chosen_up_to(budget, by_hand, is_for_light: goal == :light)
}

fn outcome_of(proposal: Proposal, row: Rated) -> Outcome {
  Outcome {
    built: row.design.built(proposal),
    cost: row.design.cost,
    lit: row.score.lit,
    sun_tenths: row.score.sun_tenths,
  }
}
