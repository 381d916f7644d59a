// The output folder: report.html, the previews that it links to, and broken.json, which carries
// the broken articles over to the next run.
import error
import io
import json { Json }
import markup
import ./board { Board, Broken }
import ./followed { Followed, Sighting }
import ./pages
import ./survey { PageId, Revision }

// `drafts` has the draft that broke each article. A file from an earlier version doesn't say.
pub data Saved {
  broken_articles: List<PageId>,
  drafts: Map<PageId, Revision> = Map(),
  parts: SavedParts? = none,
}

Saved is Json { is_saved = true }

// This lets the next run tell that the draft has changed, even if its own page hasn't.
pub data SavedParts { draft: Revision, pages: Map<Text, Sighting> }

fn Saved.new(state: Board) -> Saved {
  sightings = state.followed.draft_sightings()
  is_needed = not state.broken.is_empty() and not sightings.is_empty()
  Saved {
    broken_articles: state.broken.keys(),
    drafts: state.broken,
    parts: if is_needed {
      SavedParts { draft: state.followed.draft, pages: sightings }
    } else {
      none
    },
  }
}

pub fn Saved.broken(self) -> Broken {
  Map.of(@broken_articles, id => (id, @drafts.get(id) else board.earlier_draft))
}

pub fn Saved.known_parts(self) -> Followed {
  if @parts is some(known) {
    Followed(known.draft, known.pages)
  } else {
    Followed(board.earlier_draft)
  }
}

pub type Folder {
  path: Path,
  wiki: Url,
  _lock: io.Lock,
  pub readonly saved: Saved,    // what broken.json has
  previews: Set<Text> = Set(),  // the names of those that this run has written
}

pub fn open(path: Path, wiki: Url) -> Folder {
  io.make_folders("{path}/previews")
  lock = io.lock("{path}/", 0s) catch io.Error { reason: :busy, .. } {
    fail error.other("another previewer is using {path.display()}")
  }

  Folder { saved: read_saved("{path}/broken.json"), path, wiki, _lock: lock }
}

fn read_saved(file: Path) -> Saved {
  contents = io.read(file) catch io.Error { reason: :missing, .. } {
    return Saved { broken_articles: [] }
  }

  json.decode_saved<Saved>(contents) catch e {
    fail error.other("{file.display()} is damaged, so mend or remove it: {e}")
  }
}

// The order matters. Whatever the report shows as broken has been saved by then, and whatever it
// links to exists. The pages aren't synced, since every run writes them again.
pub fn Folder.publish(edit self, state: Board, report_page: Html) {
  saved = Saved(state)
  if state.broken != @saved.broken() or saved.parts != @saved.parts {
    io.save("{@path}/broken.json", json.encode(saved))
    @saved = saved
  }

  var linked = Set<Text>()
  for entry in state.entries {
    pair = entry.comparison() else continue
    name = pages.preview_name(entry.job)
    linked.add(name)
    if @previews.has(name) { continue }
    @save_preview("{name}.before.html", pages.rendering_page(pair.before.html, @wiki))
    @save_preview("{name}.after.html", pages.rendering_page(pair.after.html, @wiki))
    @save_preview("{name}.html", pages.preview_page(entry.job).text())
  }

  io.save("{@path}/report.html", report_page.text(), durable: false)
  @previews = linked
  for file in io.list_names("{@path}/previews") {
    if pages.is_preview_file(file) and not @previews.has(file.cut('.').0) {
      io.remove("{@path}/previews/{file}", durable: false)
    }
  }
}

fn Folder.save_preview(self, file: Str, page: Str) {
  io.save("{@path}/previews/{file}", page, durable: false)
}
