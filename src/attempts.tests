const pass = Attempt { outcome: :passed }
const failure = Attempt { outcome: :failed(Failure {}) }
const skip = Attempt { outcome: :skipped("") }

test "a test that both failed and passed is flaky, in either order" {
  expect status_of([failure, pass]) == :flaky
  expect status_of([pass, skip, failure]) == :flaky
}

test "a skip hides neither a failure nor a pass" {
  expect status_of([failure, skip]) == :failed
  expect status_of([skip, pass]) == :passed
  expect status_of([skip, skip]) == :skipped
}

expect status_of([failure, failure]) == :failed
expect status_of([]) == :never_ran
