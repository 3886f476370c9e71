// What a parsed report means, in the words of README.md and NOTES.md. Only claims use this. It
// shares nothing with reports.stet, so that one slip can't change both.
import ./junit { Case, Child }

pub spec fn is_node_entry(case: Case) -> Bool { case.class_name == "test" and case.exact != "true" }

pub spec fn is_todo(case: Case) -> Bool {
  is_node_entry(case)
    and any child in case.children { child.tag == "skipped" and child.kind == "todo" }
}

// This is how a merged report lists a test that never ran.
pub spec fn is_placeholder(case: Case) -> Bool {
  case.children is [only] and only.tag == "error" and only.kind == "merge-reports.NeverRan"
}

spec fn is_final_failure(tag: Str) -> Bool {
  tag is "failure" | "error" | "rerunFailure" | "rerunError"
}

pub spec fn has_failure(children: [Child]) -> Bool {
  any child in children {
    is_final_failure(child.tag) or child.tag is "flakyFailure" | "flakyError"
  }
}

// If no element says how the last try ended, the `status` attribute does.
pub spec fn has_ending(children: [Child]) -> Bool {
  any child in children { is_final_failure(child.tag) or child.tag == "skipped" }
}

spec fn has_failing_status(case: Case) -> Bool {
  ["fail", "failed", "failure", "error"].has(case.status.lower_ascii())
}

spec fn has_skipping_status(case: Case) -> Bool {
  ["notrun", "disabled", "ignored", "skip", "skipped"].has(case.status.lower_ascii())
}

pub spec fn records_failure(case: Case) -> Bool {
  not is_todo(case)
    and not is_placeholder(case)
    and (has_failure(case.children) or (not has_ending(case.children) and has_failing_status(case)))
}

pub spec fn records_pass(case: Case) -> Bool {
  not has_ending(case.children) and not has_failing_status(case) and not has_skipping_status(case)
}
