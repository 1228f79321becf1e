import tasks
import ./samples { mirror, priced, proposed_yard }
import ./sites { Layout }
import ./tenders

fn listed(mirrors: [Text], budget: Budget) -> List<(List<Size>, Int)> {
  proposal = proposed_yard(mirrors)
  all_within(proposal, budget).map(design => (design.built(proposal), Int(design.cost))).sorted()
}

// Mounts that cost 1, and are well apart.
fn spaced(count: Size) -> List<Text> {
  List.filled_by(count, i => mirror("m{i}", -2.0 - 2.0 * F64(i), 2.0))
}

// Alternatives for one spot, below the others.
fn stacked(count: Size, x: F64) -> List<Text> {
  List.filled_by(count, i => mirror("{x} {i}", x, -5.0))
}

test "a design may be empty, and may cost the whole budget" {
  mirrors = [priced(mirror("a", -2.0, 2.0), 2), priced(mirror("b", -4.0, 2.0), 3)]
  expect listed(mirrors, 0) == [([], 0)]
  expect listed(mirrors, 4) == [([], 0), ([0], 2), ([1], 3)]
  expect listed(mirrors, 5) == [([], 0), ([0], 2), ([0, 1], 5), ([1], 3)]
  expect listed([], 5) == [([], 0)]
}

test "a required mount is in every design, and rules out those that are too close to it" {
  required = priced(mirror("b", -2.5, 2.0), 4, required: true)
  mirrors = [mirror("a", -2.0, 2.0), mirror("far", -9.0, 2.0), required, mirror("c", -3.0, 2.0)]
  expect listed(mirrors, 100) == [([1, 2], 5), ([2], 4)]
  expect listed(mirrors, 4) == [([2], 4)]
  expect listed(mirrors, 3) fails :over_budget(4)
}

test "50,000 designs are allowed, and one more isn't" {
  // That's 2 × 2 × 2 × 2 × 5 × 5 × 5 × 5 × 5 designs. `dear` only fits the budget by itself.
  mirrors = spaced(4)
    + [-2.0, -4.0, -6.0, -8.0, -10.0].flat_map(x => stacked(4, x))
    + [priced(mirror("dear", -2.0, 9.0), 10)]
  expect all_within(proposed_yard(mirrors), 9).size == 50_000
  expect all_within(proposed_yard(mirrors), 10) fails :too_many
}

test "only real designs count toward the limit, and a vast number is refused at once" {
  tasks.isolated(tasks.Limits { cpu: :total(5s) }, () => {
    expect all_within(proposed_yard(spaced(300)), 1_000_000_000) fails :too_many
    expect all_within(proposed_yard(spaced(300)), 1).size == 301
    expect all_within(proposed_yard(stacked(300, -2.0)), 1_000_000_000).size == 301

    // Each of the twenty is too close to the last, which is required.
    wide = priced(mirror("wide", -50.0, 2.0, width: 97.0), 1, required: true)
    expect all_within(proposed_yard(spaced(20) + [wide]), 1000).size == 1
  })
}

type Small = Int where 0 <= it <= 12

test "the designs are just the sets of mounts that are affordable, and are accepted as scenes" (
  layout: Layout,
  seed: u64,
  budget: Small,
) {
  tender = tenders.generate(layout, seed)
  expected = tender.designs(budget).map(built => (copy built, tender.cost_of(built))).sorted()
  proposal = tender.proposal()
  found = all_within(proposal, budget) catch e {
    expect expected.is_empty() and e == :over_budget(tender.cost_of(tender.required))
    return
  }

  expect found.map(design => (design.built(proposal), Int(design.cost))).sorted() == expected
}
