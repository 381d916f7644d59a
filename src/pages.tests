import ./samples { article, board_of, draft, error_page, run_next }
import ./survey { Article, Survey }

fn page_of(state: Board, is_live: Bool = true, problems: [Text] = []) -> Text {
  heading = Heading { template: "Template:Box", written_at: Moment.epoch(), is_live, problems }
  report_page(state, report.coverage(state), heading).into_text()
}

fn after(page: Str, heading: Str) -> Str {
  rest = page.cut_text("<h2>{heading}").1 else panic("there's no section {heading}")
  rest.cut_text("<h2>").0
}

test "each difference is shown once, with links to its articles' previews" {
  var state = board_of(["a", "b", "c"])
  for html in ["same!", error_page, "same!"] { _ = run_next(edit state, html) }
  page = page_of(state)
  link = "<a href='previews/article1-live100-draft1.html'>Article"
  expect page.count("<ins>!</ins>") == 1
  expect after(page, "Differences").contains("In 2 articles: {link} 1</a> · {link} 3</a>")
  expect after(page, "What the draft breaks").contains("Lua error</pre><p>In 1 article: {link} 2")
}

test "every pattern is in one of the two tables, and a timeout says so" {
  var state = board_of(["a", "b", "c", "d"], limit: 3)
  _ = run_next(edit state, "same")
  _ = run_next(edit state, none)
  page = page_of(state)
  expect after(page, "Represented patterns (1)").contains("|a<")
  untested = after(page, "Untested patterns (3)")
  expect untested.contains(each("|b<", "|c<", "|d<"))
  expect after(page, "Chosen articles").contains("</span>: with the draft, the render timed out")
}

test "the report says when it can't be trusted to be current" {
  state = board_of([])
  expect page_of(state).contains("refresh") and not page_of(state).contains("out of date")
  expect page_of(state, problems: ["no wiki"]).contains("This may be out of date: no wiki")
  expect page_of(state).contains("Written at 1970-01-01 00:00:00 UTC.")
  stopped = page_of(state, is_live: false)
  expect stopped.contains("has stopped") and not stopped.contains("refresh")
}

test "nothing from the wiki becomes markup in the report" {
  var state = Board(25)
  state.set_templates(draft(1))
  hostile = Article { ..article(1, "a"), title: "<script>", patterns: [:direct("|<script>")] }
  withheld = Article { ..article(2, ""), title: "<script> unread" }
  state.set_survey(Frozen.of(Survey([hostile, withheld])))
  _ = run_next(edit state, "<b class=error>&lt;script></b><script>")
  page = page_of(state, problems: ["<script>"])
  expect not page.contains("<script") and page.contains("&lt;script&gt; unread")
}
