import ./model { Answer, Column, Letter, Model, Name }
import ./patterns { Pattern }
import ./samples { article, board_of, draft, error_page, finish, run_next, see, texts, titles_of }
import ./survey { Article, Survey }

fn page_of(state: Board, is_running: Bool = true, problems: [Text] = []) -> Text {
  heading = Heading { template: "Template:Box", written_at: Moment.epoch(), is_running, problems }
  report_page(state, coverage.rows(state), parameters.rows(state), heading).into_text()
}

fn after(page: Str, heading: Str) -> Str {
  rest = page.cut_text("<h2>{heading}").1 else panic("there's no section {heading}")
  rest.cut_text("<h2>").0
}

test "each difference is shown once, with links to its articles' previews" {
  var state = board_of(["a", "b", "c"])
  for html in ["same!", error_page, "same!"] { _ = run_next(edit state, html) }
  page = page_of(state)
  link = "<a href='previews/article1-live100-draft1.html'>Article"
  expect page.count("<ins>!</ins>") == 1
  expect after(page, "Differences").contains("In 2 articles: {link} 1</a> · {link} 3</a>")
  expect after(page, "What the draft breaks").contains("Lua error</pre><p>In 1 article: {link} 2")
}

test "every pattern is in one of the two tables, and a timeout says so" {
  var state = board_of(["a", "b", "c", "d"], limit: 3)
  _ = run_next(edit state, "same")
  _ = run_next(edit state, none)
  page = page_of(state)
  expect after(page, "Represented patterns (1)").contains("|a<")
  untested = after(page, "Untested patterns (3)")
  expect untested.contains(each("|b<", "|c<", "|d<"))
  expect after(page, "Chosen articles").contains("</span>: with the draft, the render timed out")
}

test "a pattern links to the article that represents it" {
  var state = board_of(["a", "b"])
  for _ in 0..2 { _ = run_next(edit state, "same") }
  page = page_of(state)
  rows = after(page, "Represented").lines()
  expect rows.any(row => row.contains("|a<") and row.contains("Article 1</a>"))
  expect rows.any(row => row.contains("|b<") and row.contains("Article 2</a>"))
}

test "a dropped parameter is listed before any render, and stays above the differences" {
  var state = board_of(["a", "ab"])
  expect not page_of(state).contains("No longer read")
  state.set_templates(texts(`{{{a}}} {{{b}}}`, `{{{b}}}`))
  expect after(page_of(state), "No longer read (1)").contains("<code>a</code></td><td>2<")

  _ = run_next(edit state, "other")
  page = page_of(state)
  headings = ["No longer read", "Differences", "Parameters", "Represented"]
  expect headings.map(title => page.find_bytes("<h2>{title}") else panic("no {title}")).is_sorted()
}

test "nothing is said about a touched parameter until the articles have been read" {
  var state = Board(25)
  state.set_templates(texts("", `{{{a}}}`))
  expect not page_of(state).contains("no such article")
  state.set_survey(Frozen.of(Survey([])))
  expect after(page_of(state), "Parameters (1)").count("no such article") == 3
}

test "titles that match no article come just below the chosen articles" {
  var state = board_of([])
  state.set_survey(Frozen.of(Survey([article(1, "a")], skip: ["Thames"])))
  _ = run_next(edit state, "same", ["M"])
  headings = page_of(state).split_text("<h2>").list()[1..4].map(rest => rest.cut_text(" (").0)
  expect headings
    == ["Chosen articles", "Titles to skip that match no article", "Other pages of the draft"]
}

test "a preview puts each side under its own heading" {
  page = preview_page(Job { article: article(1, "a"), templates: draft(1) }).into_text()
  side = each("Before", "After")
  expect after(page, side).contains("article1-live100-draft1.{side.lower_ascii()}.html")
}

test "the report says when it can't be trusted to be current" {
  state = board_of([])
  expect page_of(state).contains("refresh") and not page_of(state).contains("out of date")
  expect page_of(state, problems: ["no wiki"]).contains("This may be out of date: no wiki")
  expect page_of(state).contains("Written at 1970-01-01 00:00:00 UTC.")
  stopped = page_of(state, is_running: false)
  expect stopped.contains("has stopped") and not stopped.contains("refresh")
}

test "nothing from the wiki becomes markup in the report" {
  var state = Board(25)
  state.set_templates(draft(1))
  hostile = Article { ..article(1, "a"), title: "<script>", patterns: [:direct("|<script>")] }
  withheld = Article { ..article(2, ""), title: "<script> unread" }
  state.set_survey(Frozen.of(Survey([hostile, withheld], skip: ["<script> unmatched"])))
  _ = run_next(edit state, "<b class=error>&lt;script></b><script>")
  page = page_of(state, problems: ["<script>"])
  expect not page.contains("<script") and page.contains("&lt;script&gt; unread")
}

// ## Against a model

// `answer` says which of the unanswered jobs it's for, and that may be an outdated one.
type Step =
  | save_draft
  | save_module
  | save_live_module
  | save_article(Name, List<Letter>)
  | unlist(Name)
  | skip(Name)  // as when it's renamed to a title that's skipped
  | start
  | answer(u8, Answer)
  | run(Answer)
  | retry

// `current` has those of the `unanswered` jobs that are still up to date, and `informed` those that
// began once the module was known.
type Trial {
  state: Board,
  model: Model = Model {},
  unanswered: List<Job> = [],
  current: List<Job> = [],
  informed: List<Job> = [],
  module_revision: Int = 1,
  live_module_revision: Int = 1,
}

fn Trial.poll(edit self) {
  @state.set_templates(draft(@model.draft))
  listed = @model.articles.map((id, saved) => Article {
    ..article(id, "", saved.revision),
    patterns: saved.calls().map(call => Pattern.direct(call.pattern)),
  })

  @state.set_survey(Frozen.of(Survey(listed, titles_of(@model.skipped))))

  // Which unskipped articles are chosen is checked in survey.tests.
  chosen = @state.entries.map(entry => entry.job.article.id)
  for id in @model.skipped.filter(id => @model.articles.has(id)) {
    expect chosen.has(id) == (@model.suspects.has(id) or @model.broken.has(id))
  }

  @model.keep_only(chosen)
  @current = @current.filter(
    job => job.templates.draft.revision == @model.draft
      and listed.has(job.article)
      and chosen.has(job.article.id)
  )
}

fn Trial.start(edit self) -> Job? {
  job = try @state.start_next()
  expect @model.may_start(job.article.id, @current.map(other => other.article.id))
  @current.push(job)
  if @model.knows_module { @informed.push(job) }
  job
}

fn Trial.answer(edit self, job: Job, answer: Answer) {
  expect @state.is_wanted(job) == @current.has(job)
  if model.needs_module(job.article.id) {
    finish(edit @state, job, answer.html, ["Shared", "M"], live_used: ["Shared", "L"])
  } else {
    finish(edit @state, job, answer.html, ["Shared"], live_used: ["Shared"])
  }

  see(edit @state, "L", :at(@live_module_revision))
  see(edit @state, "M", :at(@module_revision))
  if @current.has(job) { @model.record(job.article.id, answer, @informed.has(job)) }
  @current.retain(other => other != job)
}

fn Trial.apply(edit self, step: Step) {
  match step {
    :save_draft => @model.save_draft()
    :save_module => {
      @module_revision += 1
      @model.save_module()
      if @model.knows_module { @current.clear() }
      see(edit @state, "M", :at(@module_revision))
    }
    :save_live_module => {
      @live_module_revision += 1
      @model.save_live_module()
      if @model.knows_module { @current.clear() }
      see(edit @state, "L", :at(@live_module_revision))
    }
    :save_article(name, letters) =>
      @model.save_article(Int(name), letters.map(letter => letter.name).join(""))
    :unlist(name) => @model.articles.swap_remove(Int(name))
    :skip(name) => @model.skipped.push_unique(Int(name))
    :start => if @start() is some(job) { @unanswered.push(job) }
    :answer(which, answer) => if not @unanswered.is_empty() {
      job = @unanswered.remove(which % @unanswered.size)
      @answer(job, answer)
    }
    :run(answer) => if @start() is some(job) { @answer(job, answer) }
    :retry => {
      answered = @model.articles.count((_, saved) => saved.answer is not none)
      if answered + @current.size == @state.entries.size { @model.forget_timeouts() }
      @state.retry()
    }
  }

  if step is not :start | :answer(_, _) | :run(_) | :retry { @poll() }
}

fn section_or_nothing(page: Str, heading: Str) -> Str {
  if page.contains("<h2>{heading}") { after(page, heading) } else { "" }
}

// The articles that are named in the paragraph after `finding`.
fn listed_under(page: Str, finding: Str) -> List<Int> {
  rest = page.cut_text(finding).1 else return []
  names = rest.cut_text("</p>").0.split_text(">Article ").list()
  names[1..].map(name => name.cut('<').0.to_int() else panic("a bad title")).sorted()
}

fn check_page(page: Str, expected: Model) {
  for letter in Letter.all {
    users = expected.users_of(letter).size
    expect page.count("<code>{letter.pattern}</code>") == min(users, 1)
    heading = if expected.is_represented(letter) { "Represented" } else { "Untested" }
    if users > 0 {
      expect after(page, heading).contains("|{letter.name}</code></td><td>{users}<")
    }
  }

  for answer in Answer.all {
    added = answer.added else continue
    expect page.count("<ins>{added}</ins>") == min(expected.answered(answer).size, 1)
    expect listed_under(page, "<ins>{added}</ins>") == expected.answered(answer)
  }

  expect listed_under(page, "What the draft breaks") == expected.answered(:braces)
  for id, saved in expected.articles {
    expect page.contains("Article {id}: its patterns are unknown") == saved.uses.is_empty()
    row = section_or_nothing(page, "Chosen")
        .lines()
        .first_where(line => line.contains("Article {id}<"))
      else ""
    if saved.answer is some(answer) {
      expect row.contains(">{answer.verdict}<") and row.contains("<td>{saved.revision}</td>")
    } else {
      expect row.is_empty() or row.contains("class='pending'")
    }
  }
}

fn check_parameters(page: Str, expected: Model, focus: Letter?, chosen: [Int]) {
  rows = section_or_nothing(page, "Parameters").lines()
  for letter in Letter.all {
    users = expected.users_of(letter).size
    found = rows.filter(row => row.contains("<code>{letter.name}</code></td><td>{users}<"))
    expect found.size == if users > 0 or focus == letter { 1 } else { 0 }
    row = found.first() else continue

    testers = Column.all.map(column => expected.tester_of(letter, column, chosen))
    if users > 0 and not expected.is_represented(letter) {
      untested = after(page, "Untested").lines().filter(line => line.contains("|{letter.name}<"))
      for reason in ["skipped", "over the limit"] {
        expect untested[0].contains(reason) == testers[0].contains(reason)
      }
    }

    cells = row.split_text("<td").list()
    for at, said in testers {
      expect cells[4 + at].contains(if at == 0 or focus == letter { ">{said}<" } else { "></td>" })
    }

    is_closed = testers.all(said => said.starts_with("Article") or said == "no such article")
    expect cells[3].contains("touched") == (focus == letter)
    expect cells[3].contains("open") == (focus == letter and not is_closed)
  }
}

type Limit = Int where 1 <= it <= 3

test "after each step, the page says what a plain model does" (
  limit: Limit,
  focus: Letter?,
  first: [Answer; 4],
  steps: List<Step>,
) {
  var trial = Trial { state: Board(limit, if focus is some(letter) { [letter.name] } else { [] }) }
  for id, uses in ["ab", "ac", "d"] { trial.model.save_article(id, uses) }
  trial.poll()
  for step in first.map(answer => Step.run(answer)) + steps {
    trial.apply(step)
    page = page_of(trial.state)
    check_page(page, trial.model)
    check_parameters(
      page,
      trial.model,
      focus,
      trial.state.entries.map(entry => entry.job.article.id),
    )
    expect Set.of(trial.state.broken.keys()) == trial.model.broken
  }
}
