import system { FakeDisk }
import ./samples { board_of, draft, error_page, run_next, see }

with Fs, Disk, FileInfo, FileControl = FakeDisk.new()

fn open_out() -> Folder { open("out", "https://wiki.example/w/api.php") }

test "previews are written with the report, and only they are removed when they're out of date" {
  var out = open_out(), state = board_of(["a", "b"])
  io.save("out/previews/article-notes.html", "mine")
  _ = run_next(edit state, "<p>new</p>")
  out.publish(state, "report")
  name = "article1-live100-draft1"
  expect io.read_text("out/report.html") == "report"
  expect io.read_text("out/previews/{name}.before.html").ends_with("\nsame")
  expect io.read_text("out/previews/{name}.after.html").ends_with("\n<p>new</p>")
  expect io.read_text("out/previews/{name}.html").contains("./{name}.after.html")

  state.set_templates(draft(2))
  out.publish(state, "report")
  expect io.list_names("out/previews") == ["article-notes.html"]
}

test "an edit to a module replaces the previews, even if it's rendered before the next report" {
  var out = open_out(), state = board_of(["a"])
  _ = run_next(edit state, "same", ["M"])
  for revision in [1, 2] {
    see(edit state, "M", :at(revision))
    _ = run_next(edit state, "module {revision}", ["M"])
    out.publish(state, "report")
  }

  expect io.list_names("out/previews").size == 3
  expect io.read_text("out/previews/article1-live100-draft1-parts2.after.html")
    .ends_with("module 2")
}

test "broken articles outlast a power cut" {
  var out = open_out(), state = board_of(["a", "b"])
  for html in ["same", error_page] { _ = run_next(edit state, html) }
  out.publish(state, "report")
  _ = take out
  Disk.restart(each(0..9))
  expect open_out().saved.broken() == Map.of_pairs([(2, 1)])
}

test "an article that's been mended is no longer broken after a restart" {
  var out = open_out(), state = board_of(["a"])
  _ = run_next(edit state, error_page)
  out.publish(state, "report")
  state.set_templates(draft(2))
  _ = run_next(edit state, "same")
  out.publish(state, "report")
  _ = take out
  expect open_out().saved.broken().is_empty()
}

test "a saved file that doesn't name the drafts still has its broken articles" {
  io.make_folders("out")
  io.save("out/broken.json", `{"broken_articles":[2,9]}`)
  expect open_out().saved.broken().keys() == [2, 9]
}

test "a saved file that doesn't name the draft's other pages still has its drafts" {
  io.make_folders("out")
  io.save("out/broken.json", `{"broken_articles":[3],"drafts":[[3,9000002]]}`)
  expect open_out().saved.broken() == Map.of_pairs([(3, 9000002)])
}

test "a part that's found after an article broke is saved too" {
  var out = open_out(), state = board_of(["a", "b"])
  _ = run_next(edit state, error_page)
  out.publish(state, "report")
  _ = run_next(edit state, "same", ["M"])
  sighting = each(Sighting.at(7), Sighting.missing, Sighting.unanswered)
  see(edit state, "M", sighting)
  out.publish(state, "report")
  _ = take out
  known = open_out().saved.known_parts()
  expect known.draft == 1 and known.draft_sightings() == Map.of_pairs([("M", sighting)])
}

test "a page that only the live template uses isn't saved as a part of the draft" {
  var out = open_out(), state = board_of(["a", "b"])
  _ = run_next(edit state, error_page)
  _ = run_next(edit state, "same", ["M"], live_used: ["L"])
  for title in ["L", "M"] { see(edit state, title, :at(7)) }
  out.publish(state, "report")
  _ = take out
  expect open_out().saved.known_parts().of_draft.keys() == ["M"]
}

test "a folder that's in use, or whose saved file is damaged, is refused" {
  first = open_out()
  expect open_out() fails error.Error { .. }
  _ = take first
  io.save("out/broken.json", "[")
  expect open_out() fails error.Error { .. }
  expect io.read_text("out/broken.json") == "["
}
