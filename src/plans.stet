// Plans the retry of a run: what to run again, what no retry can mend, and which reports to leave
// out of the next merge. It only reads the run.
part plans_terms

import json { Json }
import ./attempts { Attempt, ever_failed, ever_passed, ms_of, status_of }
import ./identity { Class, TestId }
import ./meaning
import ./reports { Report }
import ./results
import ./runs { Run, Test, Tests, Verdict }
import ./setups { is_setup_failure }
import ./workers { Worker, share_out }

pub data Plan { verdict: Verdict, retry: List<Retry>, stuck: List<TestId>, discard: List<Text> }

Plan is Json

pub fn Plan.json(self) -> Text { "{json.pretty(json.encode(self))}\n" }

// With no `name`, it's a retry of the whole class.
pub data Retry { worker: Worker, suites: List<Text>, class: Text, name: Text? }

Retry is Json { writes_null = true }

pub fn Retry.label(self) -> Text {
  id = TestId { suites: @suites, class_name: @class, name: @name else "" }
  if @name is none { "{id.label()} (whole class)" } else { id.label() }
}

// A test, and what the plan has to know of it.
type Candidate { id: TestId, role: Role, is_due: Bool, weight: Int }
  claim @role == :ordinary or not @id.class_name.is_empty()

type Role = ordinary | clearable_setup | unclearable_setup

// The retries that go to one worker together. A name is none for the whole class.
data Batch { class: Class, names: List<Text?>, weight: i128 }

// `reports` are those that the run was merged from.
pub fn plan(run: Run, reports: [Report], worker_count: Worker) -> Plan {
  // **Every test that's called failed or never ran is retried or stuck,** and so is any that would
  // be without the discardable reports.
  claim every id, attempts in run.tests {
    if results.is_due(attempts, discardable_names(run, reports)) {
      result.stuck.has(id) or any retry in result.retry { retry.reruns(id) }
    }
  }

  // **A test that failed and never passed keeps a report in which it failed.** Otherwise the next
  // merge could pass without it.
  claim every _, attempts in run.tests {
    if ever_failed(attempts) and not ever_passed(attempts) {
      any each in attempts {
        each.outcome is :failed(_) and not result.discard.has(each.report)
      }
    }
  }

  // Giving up isn't an answer for anything else.
  claim every id: TestId {
    result.stuck.has(id)
      == (run.tests.get(id) is some(attempts)
        and results.is_due(attempts, discardable_names(run, reports))
        and is_setup_failure(id, attempts, run.last_good)
        and not run.clearable.has(id))
  }

  // **Nothing is retried without cause.**
  claim every retry in result.retry {
    any id, attempts in run.tests {
      retry.reruns(id) and results.is_due(attempts, discardable_names(run, reports))
    }
  }

  claim every name: Text {
    result.discard.has(name)
      == (discardable_names(run, reports).has(name) and not any _, attempts in run.tests {
        results.keeps(attempts, name, discardable_names(run, reports))
      })
  }

  discardable = discardable_names(run, reports)
  kept = kept_names(run.tests, discardable)
  prove every _, attempts in run.tests {
    if ever_failed(attempts) and not ever_passed(attempts) {
      any each in attempts {
        each.outcome is :failed(_)
          and (not discardable.has(each.report)
            or results.keeps(attempts, each.report, discardable))
      }
    }
  }

  candidates = candidates_of(run, discardable)
  Plan {
    verdict: run.verdict,
    retry: retries_of(candidates, worker_count),
    stuck: candidates
      .filter(each => each.is_due and each.role == :unclearable_setup)
      .map(each => each.id),
    discard: discardable.keys().filter(name => not kept.has(name)),
  }
}

// With no tests in the baseline, nothing would show what a discarded report had lost.
fn discardable_names(run: Run, reports: [Report]) -> Set<Text> {
  claim every name: Text {
    result.has(name)
      == (not run.last_good.is_empty()
        and any report in reports { report.name == name and not meaning.is_whole(report) })
  }

  if run.last_good.is_empty() { return Set() }
  names: List<Text> =
    reports.filter_map(report => if report.is_whole() { none } else { report.name })
  Set.of(names)
}

// A discardable report is kept if the next merge would otherwise not know that a due test had
// failed.
fn kept_names(tests: Tests, discardable: Set<Text>) -> Set<Text> {
  claim every name: Text {
    result.has(name) == any _, attempts in tests { results.keeps(attempts, name, discardable) }
  }

  var kept = Set<Text>()
  for _, attempts in tests { kept.extend(kept_by(attempts, discardable)) }
  kept
}

fn kept_by(attempts: [Attempt], discardable: Set<Text>) -> List<Text> {
  claim every name: Text {
    result.has(name) == results.keeps(attempts, name, discardable)
  }

  failed = attempts.filter(each => each.outcome is :failed(_))
  if failed.any(each => not discardable.has(each.report)) or not is_due(attempts, discardable) {
    return []
  }

  failed.map(each => each.report)
}

// They're in the merged report's order.
fn candidates_of(run: Run, discardable: Set<Text>) -> List<Candidate> {
  claim every id, _ in run.tests {
    any each in result { each.id == id }
  }

  claim every each in result {
    run.tests.get(each.id) is some(attempts) and each.describes(attempts, run, discardable)
  }

  run.sorted_tests().map(test => candidate_of(test, run, discardable))
}

fn candidate_of(test: Test, run: Run, discardable: Set<Text>) -> Candidate {
  role: Role = if not is_setup_failure(test.id, test.attempts, run.last_good) {
    :ordinary
  } else if run.clearable.has(test.id) {
    :clearable_setup
  } else {
    :unclearable_setup
  }

  weight = max(ms_of(run.last_good.get(test.id) else test.attempts), 1)
  Candidate { id: test.id, role, is_due: is_due(test.attempts, discardable), weight }
}

fn is_due(attempts: [Attempt], discardable: Set<Text>) -> Bool {
  claim result == results.is_due(attempts, discardable)

  remaining = attempts.filter(attempt => not discardable.has(attempt.report))
  status_of(attempts) is :failed | :never_ran or status_of(remaining) is :failed | :never_ran
}

fn retries_of(candidates: [Candidate], worker_count: Worker) -> List<Retry> {
  claim every each in candidates {
    if each.is_due and each.role != :unclearable_setup {
      any retry in result { retry.reruns(each.id) }
    }
  }

  claim every retry in result {
    any each in candidates { each.is_due and retry.reruns(each.id) }
  }

  classes = candidates.chunks_by(each => each.id.class())
  prove every members in classes {
    every each in members { each.id.class() == members[0].id.class() }
  }

  prove every each in candidates {
    any members in classes { members.has(each) }
  }

  prove every members in classes {
    every each in members { candidates.has(each) }
  }

  batches = classes.flat_map(batches_of)
  prove every each in candidates {
    if each.is_due and each.role != :unclearable_setup {
      any batch in batches {
        any name in batch.names { batch.reruns(name, each.id) }
      }
    }
  }

  prove every batch in batches {
    every name in batch.names {
      any each in candidates { each.is_due and batch.reruns(name, each.id) }
    }
  }

  assigned(batches, worker_count)
}

// The members all have one class, or none.
fn batches_of(members: [Candidate]) -> List<Batch> {
  spec is_one_class = every each in members { each.id.class() == members[0].id.class() }
  claim if is_one_class {
    every each in members {
      if each.is_due and each.role != :unclearable_setup {
        any batch in result {
          any name in batch.names { batch.reruns(name, each.id) }
        }
      }
    }
  }

  claim if is_one_class {
    every batch in result {
      every name in batch.names {
        any each in members { each.is_due and batch.reruns(name, each.id) }
      }
    }
  }

  class = members[0].id.class()
  ordinary = members.filter(each => each.role == :ordinary)
  if is_retried_whole(class, members) {
    return [Batch { class, names: [none], weight: weight_of(ordinary) }]
  }

  due = ordinary.filter(each => each.is_due)
  if class.name.is_empty() {
    return due.map(each => Batch { class, names: [each.id.name], weight: each.weight })
  }

  if due.is_empty() { return [] }
  [Batch { class, names: due.map(each => some(each.id.name)), weight: weight_of(due) }]
}

fn is_retried_whole(class: Class, members: [Candidate]) -> Bool {
  if class.name.is_empty() { return false }
  members.any(each => each.is_due and each.role == :clearable_setup)
    or (members.any(each => each.role == :ordinary)
      and members.all(each => each.is_due or each.role != :ordinary))
}

fn weight_of(tests: [Candidate]) -> i128 { tests.sum(each => i128(each.weight)) }

// The batches are in the merged report's order, which each worker's retries keep.
fn assigned(batches: [Batch], worker_count: Worker) -> List<Retry> {
  claim every batch in batches {
    every name in batch.names {
      any retry in result { retry.is_from(batch, name) }
    }
  }

  claim every retry in result {
    any batch in batches {
      any name in batch.names { retry.is_from(batch, name) }
    }
  }

  chosen = share_out(batches.map(batch => batch.weight), worker_count)
  var retries = List<Retry>()
  for at, batch in batches {
    for name in batch.names {
      retries.push(Retry {
        worker: chosen[at],
        suites: batch.class.suites,
        class: batch.class.name,
        name,
      })
    }
  }

  retries.sort_by(retry => retry.worker)
  retries
}
