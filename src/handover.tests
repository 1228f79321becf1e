const ten_percent = Policy { minimum: 100, margin: 1000 }

test "a chain is kept until a rival reaches the margin" {
  expect ten_percent.choose([1000, 1099], 0) == 0
  expect ten_percent.choose([1000, 1100], 0) == 1
  expect ten_percent.choose([1000, 1100, 1101], 0) == 2
}

test "a chain that fails hands over, even to one that's barely brighter" {
  expect ten_percent.choose([100, 101], 0) == 0
  expect ten_percent.choose([99, 100], 0) == 1
  expect ten_percent.choose([99, 99], 0) is none
}

test "a tie never causes a handover, even with no margin" {
  eager = Policy { minimum: 100, margin: 0 }
  expect eager.choose([500, 500], 1) == 1
  expect eager.choose([501, 500], 1) == 0
}

test "after darkness the job goes to the first of the brightest, which has the fewest mirrors" {
  expect ten_percent.choose([200, 500, 500], none) == 1
  expect ten_percent.choose([], none) is none
}
