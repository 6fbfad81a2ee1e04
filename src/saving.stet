// Writes the finished templates to a file.
import io
import json
import ./app { App }
import ./grouping { Grouping }
import ./report { Report }
import ./sentence { Sentence }

pub type Files { pub readonly log: Path, pub readonly out: Path }

pub fn Files.new(take log: Path, take out: Path) -> Files { Files { log, out } }

spec fn is_report(contents: [u8], grouping: Grouping) -> Bool {
  any saved: Report {
    json.means(contents, saved) and grouping.is_finished() and saved.describes(grouping)
  }
}

// A file that can't be read may be anyone's. A device isn't read, since that could wait forever.
fn still_holds(path: Path, contents: Str) -> Bool {
  {
    io.stat(path)?.kind == :file and io.read(path, max_bytes: contents.size) == contents
  } catch _ {
    false
  }
}

// Saves the templates of the whole log, wherever the user is in it. If the file is one that this
// session didn't write, it asks first, unless `may_replace` is true.
pub fn save(edit app: App, files: Files, may_replace: Bool) {
  claim before io.save(path, _, _) { last io.is_same_file(files.log, path) returned false }

  // No file is replaced unless the caller allows it, or it was found to hold this session's last
  // save.
  claim before io.save(path, _, _) {
    may_replace or any io.read(read_path, _) returned found {
      read_path == path and (old app).saved is some(own) and found == own
    }
  }

  // Nothing is written to a device or a pipe, which wouldn't keep it. `io.save_new` writes only
  // where there's nothing yet, and `io.save` refuses a folder.
  claim before io.save(path, _, _) {
    any io.stat(seen) returned found {
      seen == path and if found is some(stat) { stat.kind is :file | :folder }
    }
  }

  // What's written is JSON for a true report of the session's grouping, and goes to the --out file.
  claim before io.save(path, data, _) { path == files.out and is_report(data, old app.grouping) }
  claim before io.save_new(path, data, _) {
    path == files.out and is_report(data, old app.grouping)
  }

  // It counts as saved only once it has been, and the session remembers just what was written.
  claim if io.save returned _ or io.save_new returned _ {
    app.saved is some(own)
      and ((any io.save(_, data, _) returned _ { data == own })
        or any io.save_new(_, data, _) returned _ { data == own })
  } else {
    app.saved == old app.saved
  }

  claim never uses files except [files.read, io.save, io.save_new]

  contents = report.of(app.grouping).to_json()
  {
    if io.is_same_file(files.log, files.out) {
      app.notice =
        Sentence("Not saved: that would overwrite the log. Choose another file with --out.")
      return
    }

    if may_replace or (app.saved is some(own) and still_holds(files.out, own)) {
      // `io.save` would write to anything in /dev, and call that a success.
      if io.stat(files.out) is some(stat) and stat.kind is not :file | :folder {
        fail io.error(files.out, :not_file)
      }

      io.save(files.out, contents)
    } else {
      io.save_new(files.out, contents)
    }
  } catch e {
    if e.reason is :exists {
      app.dialog = :replace_file
    } else {
      app.notice = Sentence("Not saved: {e}")
    }

    return
  }

  app.mark_saved(contents)
  templates = app.grouping.templates.size.with_noun("template", "templates")
  lines = app.grouping.lines.size.with_noun("line", "lines")
  app.notice = Sentence("Saved {templates} from {lines} in {files.out.display()}.")
}
