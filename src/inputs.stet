// Reads the reports that the command line names.
import cli
import io
import ./reports { Report }

// `ignored` has the names of the other XML files that were in folders, in the order read.
pub data Inputs { reports: List<Report> = [], ignored: List<Text> = [] }

// A folder stands for every .xml file below it, apart from those that are ignored.
pub fn read_all(files: [cli.File]) -> Inputs {
  // Only other XML is left out, so any other file's damage still stops a pass.
  claim if succeeds {
    every Report.read returned report { report.is_other_xml or result.reports.has(report) }
  }

  // **A file that lists a test is never ignored.**
  claim if succeeds {
    every Report.read returned report { report.entries.is_empty() or result.reports.has(report) }
  }

  named = Set.of(files.filter_map(file => file_id(file.path())))
  var inputs = Inputs {}
  for file in files {
    if io.stat(file.path()) is some(stat) and stat.kind == :folder {
      found = read_folder(file.text(), file.path(), named)
      inputs.reports.append(found.reports)
      inputs.ignored.append(found.ignored)
    } else {
      inputs.reports.push(read_file(file.text(), file.path()))
    }
  }

  inputs
}

// A link is in the folder that its path spells, and in the one that it leads to.
pub fn are_files_in_one_folder(a: Path, b: Path) -> Bool {
  if not is_file(a) or not is_file(b) { return false }
  folder_in(a.display()) == folder_in(b.display())
    or (real_folder(a) is some(folder) and real_folder(b) == folder)
}

fn is_file(path: Path) -> Bool { io.stat(path) is some(stat) and stat.kind == :file }

// /dev/stdin may lead to a file that's been deleted, which is in no folder.
fn real_folder(file: Path) -> Text? {
  path = io.real_path(file) catch io.Error { reason: :missing, .. } { return none }
  folder_in(path)
}

fn folder_in(path: Str) -> Text { path[..(path.find_last('/') else -1) + 1] }

// A device and an inode, which are the same however a file's path is spelled.
type FileId = (Int, Int)

fn file_id(path: Path) -> FileId? { io.stat(path).map(stat => (stat.device, stat.inode)) }

// The user meant the `named` files as reports, so they aren't ignored here either.
fn read_folder(folder_name: Str, folder: Path, named: Set<FileId>) -> Inputs {
  // A folder can't drop out of the run, however many of its files are ignored.
  claim if succeeds { not result.reports.is_empty() }

  var reports = List<Report>(), ignored = List<Text>()
  for entry in io.walk(folder, enter: _ => true) {
    name = "{folder_name.trim_suffix("/")}/{entry.name}"
    if entry.stat.kind == :link and leads_out(entry.path) {
      reports.push(Report { name, damage: "it's a link that leads out of the folder" })
    } else if entry.stat.kind != :folder and entry.name.lower_ascii().ends_with(".xml") {
      report = read_file(name, entry.path)
      is_ignored = report.is_other_xml and not (file_id(entry.path) is some(id) and named.has(id))
      if is_ignored { ignored.push(name) } else { reports.push(report) }
    }
  }

  if reports.is_empty() {
    damage = if ignored.is_empty() { "it has no .xml files" } else { "it has no test reports" }
    reports.push(Report { name: folder_name, damage })
  }

  Inputs { reports, ignored }
}

// Such a link can't be followed, and may hide a whole folder of reports.
fn leads_out(link: Path) -> Bool {
  _ = io.stat(link) catch io.Error { reason: :denied, .. } { return true }
  false
}

// A worker that died may have left no file, which is no better than half of one.
fn read_file(name: Str, path: Path) -> Report {
  xml = io.reader(path).read_all() catch io.Error { reason: :missing, .. } {
    return Report { name, damage: "no such file or folder" }
  }

  Report.read(name, xml)
}
