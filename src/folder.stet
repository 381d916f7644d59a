// The output folder: report.html, the previews that it links to, and broken.json, which carries
// the broken articles over to the next run.
import error
import io
import json { Json }
import markup
import ./board { Board, Broken }
import ./pages
import ./report
import ./survey { PageId, Revision }

// `drafts` has the draft that broke each article. A file from an earlier version doesn't say.
data Saved { broken_articles: List<PageId>, drafts: Map<PageId, Revision> = Map() }
Saved is Json { is_saved = true }

pub type Folder {
  path: Path,
  wiki: Url,
  _lock: io.Lock,
  pub readonly broken: Broken,  // as broken.json has them
  previews: Set<Text> = Set(),  // the names of those that this run has written
}

pub fn open(path: Path, wiki: Url) -> Folder {
  io.make_folders("{path}/previews")
  lock = io.lock("{path}/", 0s) catch io.Error { reason: :busy, .. } {
    fail error.other("another previewer is using {path.display()}")
  }

  Folder { broken: read_broken("{path}/broken.json"), path, wiki, _lock: lock }
}

fn read_broken(file: Path) -> Broken {
  contents = io.read(file) catch io.Error { reason: :missing, .. } { return Map() }
  saved = json.decode_saved<Saved>(contents) catch e {
    fail error.other("{file.display()} is damaged, so mend or remove it: {e}")
  }

  Map.of(saved.broken_articles, id => (id, saved.drafts.get(id) else board.earlier_draft))
}

// The order matters. Whatever the report shows as broken has been saved by then, and whatever it
// links to exists. The pages aren't synced, since every run writes them again.
pub fn Folder.publish(edit self, state: Board, report_page: Html) {
  if state.broken != @broken {
    saved = Saved { broken_articles: state.broken.keys(), drafts: state.broken }
    io.save("{@path}/broken.json", json.encode(saved))
    @broken = state.broken
  }

  var linked = Set<Text>()
  for entry in state.entries {
    pair = report.comparison_of(entry) else continue
    name = pages.preview_name(entry.job)
    linked.add(name)
    if @previews.has(name) { continue }
    @save_preview("{name}.before.html", pages.rendering_page(pair.before.html, @wiki))
    @save_preview("{name}.after.html", pages.rendering_page(pair.after.html, @wiki))
    @save_preview("{name}.html", pages.preview_page(entry.job).text())
  }

  io.save("{@path}/report.html", report_page.text(), durable: false)
  @previews = linked
  for file in io.list_names("{@path}/previews") {
    if pages.is_preview_file(file) and not @previews.has(file.cut('.').0) {
      io.remove("{@path}/previews/{file}", durable: false)
    }
  }
}

fn Folder.save_preview(self, file: Str, page: Str) {
  io.save("{@path}/previews/{file}", page, durable: false)
}
