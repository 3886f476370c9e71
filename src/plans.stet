// Plans the retry of a run: what to run again, what no retry can mend, and which reports to leave
// out of the next merge. It only reads the run.
import json { Json }
import ./attempts { ms_of, status_of }
import ./identity { Class, TestId }
import ./reports { Report }
import ./runs { Run, Test, Verdict }
import ./setups { is_setup_failure }
import ./workers { Worker, share_out }

pub data Plan { verdict: Verdict, retry: List<Retry>, stuck: List<TestId>, discard: List<Text> }

Plan is Json

pub fn Plan.json(self) -> Text { "{json.pretty(json.encode(self))}\n" }

// With no `name`, it's a retry of the whole class.
pub data Retry { worker: Worker, suites: List<Text>, class: Text, name: Text? }

Retry is Json { writes_null = true }

pub fn Retry.label(self) -> Text {
  id = TestId { suites: @suites, class_name: @class, name: @name else "" }
  if @name is none { "{id.label()} (whole class)" } else { id.label() }
}

// A test, and what the plan has to know of it.
data Candidate { id: TestId, role: Role, is_due: Bool, weight: Int }

type Role = ordinary | clearable_setup | unclearable_setup

// The retries that go to one worker together. A name is none for the whole class.
data Batch { class: Class, names: List<Text?>, weight: i128 }

// `reports` are those that the run was merged from.
pub fn plan(run: Run, reports: [Report], worker_count: Worker) -> Plan {
  discarded = discarded_names(run, reports)
  candidates = run.sorted_tests().map(test => candidate_of(test, run, discarded))
  stuck = candidates.filter(each => each.is_due and each.role == :unclearable_setup)
  batches = candidates.chunks_by(each => each.id.class()).flat_map(batches_of)
  Plan {
    verdict: run.verdict,
    retry: assigned(batches, worker_count),
    stuck: stuck.map(each => each.id),
    discard: discarded.keys(),
  }
}

// With no tests in the baseline, nothing would show what a discarded report had lost.
fn discarded_names(run: Run, reports: [Report]) -> Set<Text> {
  if run.last_good.is_empty() { return Set() }
  Set.of(reports.filter_map(report => if report.is_whole() { none } else { report.name }))
}

fn candidate_of(test: Test, run: Run, discarded: Set<Text>) -> Candidate {
  role: Role = if not is_setup_failure(test.id, test.attempts, run.last_good) {
    :ordinary
  } else if run.clearable.has(test.id) {
    :clearable_setup
  } else {
    :unclearable_setup
  }

  kept = test.attempts.filter(attempt => not discarded.has(attempt.report))
  is_due = test.status is :failed | :never_ran or status_of(kept) is :failed | :never_ran
  weight = max(ms_of(run.last_good.get(test.id) else test.attempts), 1)
  Candidate { id: test.id, role, is_due, weight }
}

// The members all have one class, or none.
fn batches_of(members: [Candidate]) -> List<Batch> {
  class = members[0].id.class()
  ordinary = members.filter(each => each.role == :ordinary)
  if is_retried_whole(class, members) {
    return [Batch { class, names: [none], weight: weight_of(ordinary) }]
  }

  due = ordinary.filter(each => each.is_due)
  if class.name.is_empty() {
    return due.map(each => Batch { class, names: [each.id.name], weight: each.weight })
  }

  if due.is_empty() { return [] }
  [Batch { class, names: due.map(each => some(each.id.name)), weight: weight_of(due) }]
}

fn is_retried_whole(class: Class, members: [Candidate]) -> Bool {
  if class.name.is_empty() { return false }
  members.any(each => each.is_due and each.role == :clearable_setup)
    or (members.any(each => each.role == :ordinary)
      and members.all(each => each.is_due or each.role != :ordinary))
}

fn weight_of(tests: [Candidate]) -> i128 { tests.sum(each => i128(each.weight)) }

// The batches are in the merged report's order, which each worker's retries keep.
fn assigned(batches: [Batch], worker_count: Worker) -> List<Retry> {
  chosen = share_out(batches.map(batch => batch.weight), worker_count)
  var retries = List<Retry>()
  for at, batch in batches {
    for name in batch.names {
      retries.push(Retry {
        worker: chosen[at],
        suites: batch.class.suites,
        class: batch.class.name,
        name,
      })
    }
  }

  retries.sort_by(retry => retry.worker)
  retries
}
