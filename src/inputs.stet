// Reads the reports that the command line names.
import cli
import io
import ./reports { Report }

// A folder stands for every .xml file below it.
pub fn read_all(files: [cli.File]) -> List<Report> {
  var reports = List<Report>()
  for file in files {
    if io.stat(file.path()) is some(stat) and stat.kind == :folder {
      reports.append(read_folder(file.text(), file.path()))
    } else {
      reports.push(read_file(file.text(), file.path()))
    }
  }

  reports
}

fn read_folder(folder_name: Str, folder: Path) -> List<Report> {
  var reports = List<Report>()
  for entry in io.walk(folder, enter: _ => true) {
    name = "{folder_name.trim_suffix("/")}/{entry.name}"
    if entry.stat.kind == :link and leads_out(entry.path) {
      reports.push(Report { name, damage: "it's a link that leads out of the folder" })
    } else if entry.stat.kind != :folder and entry.name.lower_ascii().ends_with(".xml") {
      reports.push(read_file(name, entry.path))
    }
  }

  if reports.is_empty() {
    return [Report { name: folder_name, damage: "it has no .xml files" }]
  }

  reports
}

// Such a link can't be followed, and may hide a whole folder of reports.
fn leads_out(link: Path) -> Bool {
  _ = io.stat(link) catch io.Error { reason: :denied, .. } { return true }
  false
}

// A worker that died may have left no file, which is no better than half of one.
fn read_file(name: Str, path: Path) -> Report {
  xml = io.reader(path).read_all() catch io.Error { reason: :missing, .. } {
    return Report { name, damage: "no such file or folder" }
  }

  Report.read(name, xml)
}
