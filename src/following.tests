// Scenes about following the modules and templates that only one side uses.
import server/scenarios { Peers, becomes_true, read_file, start_command, wait }
import ./fake_wiki { breaks, includes, only_in }
import ./samples { error_page }
import ./scenes {
  command, last_line, once, report_text, river_wiki, rivers, rows_under, save_draft, save_live,
  shows, stop, tried_with, with_tool,
}

with scenarios
with Peers = river_wiki()

const live_module = "Module:River"
const draft_module = "Module:River/sandbox"

// The draft differs from the live template only in the module that it uses.
const live_text = "Name" + includes("Template:Shared") + includes(live_module)
const draft_text = "Name" + includes("Template:Shared") + includes(draft_module)

const all_unchanged = "draft 6: 0 broke, 0 changed, 3 unchanged, 0 inconclusive, 0 pending"

// Both modules start empty.
fn use_modules(live: Str = live_text, draft: Str = draft_text) {
  Peers.reset(rivers, live, draft)
  Peers.save(live_module, "")
  Peers.save(draft_module, "")
}

fn includes_parts(count: Size) -> Text {
  List.filled_by(count, at => includes("Template:Part {at}")).join("")
}

// The draft's side of the preview that the report links to.
fn draft_preview(revision: Int) -> Text { preview(revision, "after") }

fn preview(revision: Int, side: Str) -> Text {
  rest = report_text().cut_text("previews/article{revision}-").1 else panic("there's no link")
  read_file("out/previews/article{revision}-{rest.cut('.').0}.{side}.html")
    else panic("there's no preview")
}

fn has_saved(broken: Str) -> Bool {
  (read_file("out/broken.json") else "").contains("\"broken_articles\":[{broken}]")
}

table Module   | title: Str {
  common       | "Module:River/sandbox"
  for_cam      | "Module:Image"
  live         | "Module:River"
  live_for_cam | "Module:Picture"
}

table Flaw   | text: Str {
  nothing    | ""
  breaks_cam | breaks("Cam")
  breaks_dee | breaks("Dee")
}

// `save` with no text deletes the page.
type Edit = save(Module, Flaw?) | save_draft | save_live
type Pause = Int where 0 <= it < 16
type Edits = List<(Pause, Edit)> where it.size <= 6

const one_unchanged = "draft 3: 0 broke, 0 changed, 1 unchanged"

// There's one article, and the live template just shows its module, which holds `html`.
fn use_live_module(html: Str, draft: Str) {
  Peers.reset([("Aire", `{{Box|length=5}}`)], includes(live_module), draft)
  Peers.save(live_module, html)
}

// The draft shows a module of its own, which holds the same.
fn use_twin_modules(html: Str) {
  use_live_module(html, draft: includes(draft_module))
  Peers.save(draft_module, html)
}

// ## The draft's other pages

test "an edit to the draft's module makes a new draft" {
  with_tool(() => {
    use_modules()
    process = start_command(command("--jobs 1"))
    expect shows(process, 20s, all_unchanged)
    Peers.renders.clear()
    wait(20s)
    expect Peers.renders.is_empty()

    Peers.save(draft_module, breaks("Dee"))
    expect shows(process, 20s, "draft 6: 1 broke, 0 changed, 2 unchanged")
    expect draft_preview(4).contains("Lua error") and has_saved("3")

    Peers.renders.clear()
    Peers.save(draft_module, "")
    expect shows(process, 20s, all_unchanged)
    expect tried_with(draft_text) == [4, 3, 1] and has_saved("")
    expect report_text().contains(draft_module)
    stop(process)
  })
}

test "an edit during the first render to use a module isn't missed" {
  with_tool(() => {
    use_modules()
    Peers.save(draft_module, error_page)
    process = start_command(command("--jobs 3 --poll 1h"))
    expect becomes_true(1s, () => Peers.renders.size == 6)
    Peers.save(draft_module, "")
    expect shows(process, 10s, all_unchanged) and read_file("out/broken.json") is none
    stop(process)
  })
}

test "an edit to a module cancels the renders in hand" {
  with_tool(() => {
    use_modules()
    Peers.hung.add(4)
    process = start_command(command("--timeout 1h"))
    expect shows(process, 10s, "draft 6: 0 broke, 0 changed, 2 unchanged")
    Peers.hung.clear()
    Peers.save(draft_module, error_page)
    expect shows(process, 10s, "draft 6: 3 broke")
    stop(process)
  })
}

test "many pages are watched, as often as the draft, and those that both sides use aren't" {
  with_tool(() => {
    use_modules(draft: draft_text + includes_parts(98))
    process = start_command(command())
    expect shows(process, 20s, all_unchanged)
    Peers.asked.clear()
    Peers.renders.clear()
    Peers.save("Template:Shared", error_page)
    wait(20s)
    expect Peers.asked.count(titles => titles.has("Template:Box/sandbox")) == 4
    expect Peers.asked.count(titles => titles.size == 50) == 8 and Peers.asked.size == 16
    expect Peers.renders.is_empty() and not report_text().contains("Template:Shared")
    stop(process)
  })
}

test "a page that can't be looked at gets a warning, and hides no edit to the others" {
  with_tool(() => {
    use_modules(draft: draft_text + includes_parts(50))
    process = start_command(command())
    expect shows(process, 20s, all_unchanged)
    (refused, edited) = each(
      ("Template:Part 49", draft_module),
      (draft_module, "Template:Part 49"),
      ("Template:Box/sandbox", draft_module),
    )
    Peers.refused.add(refused)
    expect becomes_true(10s, () => report_text().contains("This may be out of date"))
    expect report_text().contains(all_unchanged)

    Peers.save(edited, breaks("Dee"))
    expect shows(process, 20s, "draft 6: 1 broke, 0 changed, 2 unchanged")
    expect report_text().contains("out of date") and process.stderr().count("ratelimited") == 1
    Peers.renders.clear()
    Peers.refused.clear()
    expect becomes_true(10s, () => not report_text().contains("out of date"))
    expect Peers.renders.is_empty()
    stop(process)
  })
}

test "a single pass doesn't miss an edit to a module during its last render" {
  with_tool(() => {
    use_modules()
    process = start_command(command("--once --jobs 1 --poll 1h"))
    expect becomes_true(10s, () => tried_with(draft_text).size == 4)
    Peers.save(draft_module, error_page)
    expect process.wait_for_exit(10s) == 1 and last_line(process.stdout()).contains("3 broke")
  })
}

test "a single pass that can't look at a module warns, and exits by its results" {
  with_tool(() => {
    use_modules()
    Peers.refused.add(draft_module)
    run = once()
    expect run.exit_code == 0 and last_line(run.stdout).starts_with(all_unchanged)
    expect run.stderr.contains(draft_module) and report_text().contains("This may be out of date")
  })
}

test "a module that's edited between runs makes a new draft, and a restart alone doesn't" {
  with_tool(() => {
    use_modules()
    Peers.save(draft_module, breaks("Dee"))
    expect once().exit_code == 1

    // Dee is now broken on both sides, so it's unchanged.
    Peers.save("Module:River", breaks("Dee"))
    expect once().exit_code == 0 and has_saved("3")

    Peers.save(draft_module, "")
    Peers.renders.clear()
    expect once("--jobs 1").exit_code == 0 and has_saved("")

    // The first render finds the live template's module, which isn't saved, so it's done again.
    expect tried_with(draft_text) == [4, 4, 3, 1]
  })
}

test "a module that only exists between two polls leaves no result behind" {
  with_tool(() => {
    use_modules()
    Peers.latest.swap_remove(draft_module)
    process = start_command(command("--jobs 1 --poll 1h"))
    expect becomes_true(10s, () => tried_with(draft_text) == [3, 3])
    Peers.save(draft_module, breaks("Dee"))
    expect becomes_true(10s, () => tried_with(draft_text).has(4))
    Peers.latest.swap_remove(draft_module)
    expect shows(process, 10s, all_unchanged)
    stop(process)
  })
}

test "whenever either side's pages are edited, the report settles on what they now hold" (
  edits: Edits,
) {
  with_tool(() => {
    live = live_text + only_in("Cam", includes(Module.live_for_cam.title))
    draft = draft_text + only_in("Cam", includes(Module.for_cam.title))
    use_modules(live, draft)
    Peers.render_ms = 1000
    process = start_command(command("--poll 1500ms"))
    var flaws = Map<Module, Flaw?>()
    for (pause, change) in edits {
      wait(300ms * (pause + 1))
      match change {
        :save(page, some(flaw)) => Peers.save(page.title, flaw.text)
        :save(page, none) => Peers.latest.swap_remove(page.title)
        :save_draft => save_draft(draft)
        :save_live => save_live(live)
      }

      if change is :save(page, flaw) { flaws[page] = flaw }
    }

    wait(8s)
    Peers.renders.clear()
    wait(4s)
    expect Peers.renders.is_empty()
    sides: List<(Str, Module, Module)> = [
      ("before", :live, :live_for_cam),
      ("after", :common, :for_cam),
    ]
    for (side, common, for_cam) in sides {
      expect not preview(1, side).contains("Lua error")
      expect preview(3, side).contains("Lua error")
        == [common, for_cam].any(page => flaws.get(page) is some(some(:breaks_cam)))
      expect preview(4, side).contains("Lua error")
        == (flaws.get(common) is some(some(:breaks_dee)))
    }

    stop(process)
  })
}

// ## The live template's other pages

test "an edit to the live template's module is followed" {
  with_tool(() => {
    (html, summary) = each(("Length 5 mi", "0 broke, 1 changed"), (error_page, "1 broke"))
    use_twin_modules(html)
    process = start_command(command())
    expect shows(process, 10s, one_unchanged)
    Peers.save(live_module, "Length 8 km")
    expect shows(process, 10s, "draft 3: {summary}")
    expect rows_under("Other pages of the draft") == [[draft_module, "5"]]
    expect rows_under("Other pages of the live template") == [[live_module, "6"]]
    stop(process)
  })
}

test "an edit to the live template's module forgives no broken article, in this run or the next" {
  with_tool(() => {
    use_twin_modules(error_page)
    Peers.save(live_module, "Length 5 mi")
    process = start_command(command())
    expect shows(process, 10s, "draft 3: 1 broke")
    Peers.save(live_module, error_page)
    expect shows(process, 10s, one_unchanged) and has_saved("0")
    stop(process)

    Peers.save(live_module, error_page)
    expect once().exit_code == 0 and has_saved("0")
  })
}

test "a single pass doesn't miss an edit to the live template's module during its last render" {
  with_tool(() => {
    use_live_module(error_page, draft: error_page)
    process = start_command(command("--once --poll 1h"))
    expect becomes_true(10s, () => Peers.renders.size == 4)
    Peers.save(live_module, "Length 8 km")
    expect process.wait_for_exit(10s) == 1
  })
}

test "a single pass that can't look at the live template's module warns, and exits by its results" {
  with_tool(() => {
    use_live_module("Length 5 mi", draft: "Length 5 mi")
    Peers.refused.add(live_module)
    run = once()
    expect run.exit_code == 0 and last_line(run.stdout).starts_with(one_unchanged)
    expect run.stderr.contains("can't read Module:River, which the live template uses")
    expect report_text().contains("This may be out of date")
  })
}
