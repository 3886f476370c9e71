// The terms that the proofs in plans.stet use.
part of plans

spec fn is_unsettled(attempts: [Attempt]) -> Bool {
  attempts.is_empty() or (ever_failed(attempts) and not ever_passed(attempts))
}

spec fn is_due(attempts: [Attempt], discardable: Set<Text>) -> Bool {
  is_unsettled(attempts) or is_unsettled(attempts.filter(each => not discardable.has(each.report)))
}

// Whether a due test failed in the report `name`, and in no whole report.
spec fn needs_report(attempts: [Attempt], name: Text, discardable: Set<Text>) -> Bool {
  is_due(attempts, discardable)
    and (any each in attempts { each.outcome is :failed(_) and each.report == name })
    and not any each in attempts {
      each.outcome is :failed(_) and not discardable.has(each.report)
    }
}

spec fn Candidate.describes(self, attempts: [Attempt], run: Run, discardable: Set<Text>) -> Bool {
  @is_due == is_due(attempts, discardable)
    and (@role == :unclearable_setup)
      == (is_setup_failure(@id, attempts, run.last_good) and not run.clearable.has(@id))
}

spec fn Retry.reruns(self, id: TestId) -> Bool {
  @suites == id.suites and @class == id.class_name and (@name is none or @name == id.name)
}

spec fn Batch.reruns(self, name: Text?, id: TestId) -> Bool {
  @class == id.class() and (name is none or name == id.name)
}

spec fn Retry.is_from(self, batch: Batch, name: Text?) -> Bool {
  @suites == batch.class.suites and @class == batch.class.name and @name == name
}
