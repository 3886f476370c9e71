// The terms that the proofs in plans.stet use.
part of plans

spec fn Candidate.describes(self, attempts: [Attempt], run: Run, discardable: Set<Text>) -> Bool {
  @is_due == results.is_due(attempts, discardable)
    and (@role == :unclearable_setup)
      == (is_setup_failure(@id, attempts, run.last_good) and not run.clearable.has(@id))
}

spec fn Retry.reruns(self, id: TestId) -> Bool {
  @suites == id.suites and @class == id.class_name and (@name is none or @name == id.name)
}

spec fn Batch.reruns(self, name: Text?, id: TestId) -> Bool {
  @class == id.class() and (name is none or name == id.name)
}

spec fn Retry.is_from(self, batch: Batch, name: Text?) -> Bool {
  @suites == batch.class.suites and @class == batch.class.name and @name == name
}
