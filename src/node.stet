// What's particular to the reports of `node --test`.
import ./junit { Case, Child, Document }
import ./marks

// Node's runner gives every test this classname, which tells none of them apart.
pub const node_classname = "test"

pub fn is_node(case: Case) -> Bool {
  case.class_name == node_classname and not marks.says_exact(case)
}

// Returns the skip that marks a Node test as to-do. Such a test is run, but is expected to fail.
pub fn todo_of(case: Case) -> read Child? {
  if not is_node(case) { return none }
  case.children.first_where(child => child.tag == "skipped" and child.kind == "todo")
}

// Node's runner gives the totals of a whole run only in the comments that close its report.
pub fn closes_with_failure(document: Document) -> Bool {
  document.comments.any(declares_failure) and document.cases.any(is_node)
}

// The count isn't parsed, since one that's too large for an Int is still above 0.
fn declares_failure(comment: Text) -> Bool {
  comment.words().list() is ["fail" | "cancelled", count]
    and count.bytes.all(byte => byte.is_digit())
    and count.bytes.any(byte => byte != '0')
}
