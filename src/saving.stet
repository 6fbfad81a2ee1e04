// Writes the finished templates to a file.
import io
import ./app { App }
import ./report
import ./sentence { Sentence }

pub data Files { log: Path, out: Path }

// Saves the templates of the whole log, wherever the user is in it. If the file is one that this
// session didn't write, it asks first, unless `may_replace` is true.
pub fn save(edit app: App, files: Files, may_replace: Bool) {
  claim before io.save(path, _, _) { last io.is_same_file(files.log, path) returned false }
  claim never uses files except [files.read, io.save, io.save_new]

  contents = report.of(app.grouping).to_json()
  {
    if io.is_same_file(files.log, files.out) {
      app.notice =
        Sentence("Not saved: that would overwrite the log. Choose another file with --out.")
      return
    }

    if may_replace or app.has_saved {
      io.save(files.out, contents)
    } else {
      io.save_new(files.out, contents)
    }
  } catch e {
    if e.reason is :exists {
      app.dialog = :replace_file
    } else {
      app.notice = Sentence("Not saved: {e}")
    }

    return
  }

  app.mark_saved()
  templates = app.grouping.templates.size.with_noun("template", "templates")
  lines = app.grouping.lines.size.with_noun("line", "lines")
  app.notice = Sentence("Saved {templates} from {lines} in {files.out.display()}.")
}
