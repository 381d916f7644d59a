// The tasks that run side by side: three that poll the wiki, the workers that render, one that
// retries, and one that publishes the report.
import io
import tasks
import ./board { Board }
import ./coverage
import ./folder { Folder }
import ./followed { Sighting }
import ./pages
import ./parameters
import ./renderer { Renderer }
import ./scanner { Scanner }
import ./shared_state { Shared, State, changed }
import ./summary
import ./wiki { Wiki }

pub data Plan {
  template: Text,
  draft: Text?,
  article_limit: Int,
  focus: List<Text>,
  skip: List<Text>,
  jobs: Size,
  poll: Duration,
  rescan: Duration,
  is_once: Bool,
}

const retry_interval = 1m
const rescan_after_failure = 30s

// The report is written no more often than the first of these, and no less often than the second.
const publish_pause = 500ms
const heartbeat = 50s

// Runs until it's canceled, or until a single pass is over. Fails if the report can't be written.
pub fn run(plan: Plan, source: Wiki, service: Renderer, take out: Folder) -> Board {
  resumed = Board(plan.article_limit, plan.focus, out.saved.broken(), out.saved.known_parts())
  var publisher = Publisher { plan, out }
  with Shared = State(resumed) {
    tasks.cancel_when(
      () => publisher.follow(),
      () => {
        _ = tasks.all(
          () => poll_templates(plan, source),
          () => poll_followed(plan, source),
          () => poll_articles(plan, source),
          () => tasks.each_index(plan.jobs, _ => work(service)),
          () => while tasks.sleep(retry_interval) is :woke {
            if not plan.is_once { Shared.retry() }
          },
        )
      },
    ) catch e {
      // A signal makes a save fail too, and the last one is still to come.
      if not tasks.is_canceled() { fail e }
    }

    last = Shared.snapshot()
    as_cleanup(() => publisher.publish(last, is_running: false))
    last.board
  }
}

fn poll_templates(plan: Plan, source: Wiki) {
  loop {
    Shared.set_templates(Frozen.of(source.templates(plan.template, plan.draft))) catch e {
      if tasks.is_canceled() { return }
      Shared.set_problem(:templates, "can't read the template or its draft: {e.operator_message()}")
    }

    if tasks.sleep(plan.poll) is not :woke { return }
  }
}

fn poll_followed(plan: Plan, source: Wiki) {
  while not tasks.is_canceled() {
    look_at_followed(source)
    _ = changed.wait_until(plan.poll, () => Shared.is_look_due())
  }
}

// Each answer goes to the board as it comes, so that a request that fails can't hide an edit that
// another has seen.
fn look_at_followed(source: Wiki) {
  known = Shared.begin_look()
  titles = known.pages.keys()
  var is_complete = true
  for batch in titles.chunks(wiki.batch_size) {
    var why = "the wiki's answer left it out"
    sightings = source.look_at(batch) catch e {
      if tasks.is_canceled() { return }
      why = "{e.operator_message()}"
      Map.of(batch, title => (copy title, Sighting.unanswered))
    }

    if is_complete and batch.first_where(title => sightings[title] is :unanswered) is some(title) {
      user = if known.of_draft.has(title) { "the draft" } else { "the live template" }
      Shared.set_problem(:followed, "can't read {title}, which {user} uses: {why}")
      is_complete = false
    }

    Shared.see_followed(sightings)
  }

  Shared.end_look(is_complete)
}

fn poll_articles(plan: Plan, source: Wiki) {
  var articles = Scanner()
  loop {
    var pause = plan.rescan
    Shared.set_survey(Frozen.of(articles.scan(source, plan.template, plan.skip))) catch e {
      if tasks.is_canceled() { return }
      Shared.set_problem(:articles, "can't read the articles: {e.operator_message()}")
      pause = min(pause, rescan_after_failure)
    }

    if tasks.sleep(pause) is not :woke { return }
  }
}

// Renders one job after another. A job's requests are dropped as soon as it's out of date.
fn work(service: Renderer) {
  // The board is only told what the service answered for that job, with the sides in their order.
  claim before Shared.finish(finished, live_side, draft_side) {
    any Renderer.render_both(_, rendered) returned sides {
      rendered == finished and sides.0 == live_side and sides.1 == draft_side
    }
  }

  while not tasks.is_canceled() and changed.wait_for_item(() => Shared.start_next()) is :ok(job) {
    tasks.cancel_when(
      () => {
        (before, after) = service.render_both(job)
        if not tasks.is_canceled() { Shared.finish(job, before, after) }
      },
      () => {
        _ = changed.wait_until(forever, () => not Shared.is_wanted(job))
      },
    )
  }
}

// `summary` and `problems` are the ones that were last printed.
type Publisher { plan: Plan, out: Folder, summary: Text = "", problems: List<Text> = [] }

fn Publisher.follow(edit self) {
  loop {
    state = Shared.snapshot()
    if @plan.is_once and state.is_over() { return }
    @publish(state, is_running: true)
    if tasks.sleep(publish_pause) is not :woke { return }
    _ = changed.wait_until(heartbeat, () => Shared.version() != state.changes)
  }
}

fn Publisher.publish(edit self, state: State, is_running: Bool) {
  rows = coverage.rows(state.board)
  parameter_rows = parameters.rows(state.board)
  problems = state.problems.values()
  heading = pages.Heading {
    template: @plan.template,
    written_at: Clock.now(),
    is_running,
    problems,
  }

  @out.publish(state.board, pages.report_page(state.board, rows, parameter_rows, heading))

  for problem in problems {
    if not @problems.has(problem) { io.print_error("previewer: {problem}") }
  }

  @problems = problems
  line = summary.of(state.board, rows, parameter_rows)
  if line != @summary { io.write_stdout("{line}\n") }
  @summary = line
}
