// Plans the retry of a run: what to run again, what no retry can mend, and which reports to leave
// out of the next merge. It only reads the run.
import ./attempts { status_of }
import ./identity { Class, TestId }
import ./reports { Report }
import ./runs { Run, Test, Verdict }
import ./setups { is_setup_failure }

pub data Plan { verdict: Verdict, retry: List<Retry>, stuck: List<TestId>, discard: List<Text> }

// With no `name`, it's a retry of the whole class.
pub data Retry { suites: List<Text>, class: Text, name: Text? }

pub fn Retry.label(self) -> Text {
  id = TestId { suites: @suites, class_name: @class, name: @name else "" }
  if @name is none { "{id.label()} (whole class)" } else { id.label() }
}

// A test, and what the plan has to know of it.
data Candidate { id: TestId, role: Role, is_due: Bool }

type Role = ordinary | clearable_setup | unclearable_setup

// `reports` are those that the run was merged from.
pub fn plan(run: Run, reports: [Report]) -> Plan {
  discarded = discarded_names(run, reports)
  candidates = run.sorted_tests().map(test => candidate_of(test, run, discarded))
  stuck = candidates.filter(each => each.is_due and each.role == :unclearable_setup)
  Plan {
    verdict: run.verdict,
    retry: candidates.chunks_by(each => each.id.class()).flat_map(retries_of),
    stuck: stuck.map(each => each.id),
    discard: discarded.keys(),
  }
}

// With no tests in the baseline, nothing would show what a discarded report had lost.
fn discarded_names(run: Run, reports: [Report]) -> Set<Text> {
  if run.last_good.is_empty() { return Set() }
  Set.of(reports.filter_map(report => if report.is_whole() { none } else { report.name }))
}

fn candidate_of(test: Test, run: Run, discarded: Set<Text>) -> Candidate {
  role: Role = if not is_setup_failure(test.id, test.attempts, run.last_good) {
    :ordinary
  } else if run.clearable.has(test.id) {
    :clearable_setup
  } else {
    :unclearable_setup
  }

  kept = test.attempts.filter(attempt => not discarded.has(attempt.report))
  is_due = test.status is :failed | :never_ran or status_of(kept) is :failed | :never_ran
  Candidate { id: test.id, role, is_due }
}

// The members all have one class, or none.
fn retries_of(members: [Candidate]) -> List<Retry> {
  class = members[0].id.class()
  if is_retried_whole(class, members) {
    return [Retry { suites: class.suites, class: class.name, name: none }]
  }

  members
    .filter(each => each.is_due and each.role == :ordinary)
    .map(each => Retry { suites: class.suites, class: class.name, name: each.id.name })
}

fn is_retried_whole(class: Class, members: [Candidate]) -> Bool {
  if class.name.is_empty() { return false }
  members.any(each => each.is_due and each.role == :clearable_setup)
    or (members.any(each => each.role == :ordinary)
      and members.all(each => each.is_due or each.role != :ordinary))
}
