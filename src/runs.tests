import ./samples { failing, passing, run_of, skipping, suite }

fn statuses(run: Run) -> List<Text> {
  run.tests.map((id, attempts) => "{id.label()}: {status_of(attempts).name}")
}

fn first_try() -> Text {
  suite("shard-1", suite("Cart", passing("adds") + failing("totals")))
}

test "a failure that passes on a retry is flaky, and the run passes" {
  run = run_of([first_try(), suite("Cart", passing("totals"))])
  expect statuses(run) == ["Cart > adds: passed", "Cart > totals: flaky"]
  expect run.verdict == :passed
}

test "flaky tests can be made to fail the run" {
  retry = suite("Cart", passing("totals"))
  expect run_of([first_try(), retry], Rules { fails_on_flaky: true }).verdict == :failed
}

test "a failure stands if its retry fails, is skipped or is of another test" {
  retry = each(failing("totals"), skipping("totals"), passing("other"))
  expect run_of([first_try(), suite("Cart", retry)]).verdict == :failed
}

test "a truncated report stops a pass, even if another report has all of its tests" {
  whole = suite("Cart", passing("adds"))
  expect run_of([whole, whole]).verdict == :passed
  for size in 0..whole.size { expect run_of([whole, whole[..size]]).verdict == :incomplete }
}

test "a failure outranks a truncated report" {
  run = run_of([first_try(), ""])
  expect run.verdict == :failed and run.damage.map(damage => damage.report) == ["2.xml"]
}

test "a run in which nothing ran is incomplete" {
  expect run_of([]).verdict == :incomplete
  expect run_of([suite("Cart", each("", skipping("adds")))]).verdict == :incomplete
}
