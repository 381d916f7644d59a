// The state that the previewer's tasks share. Each change wakes those that are waiting on
// `changed`.
import tasks
import ./board { Board, Job, Templates }
import ./followed { Followed, Sighting }
import ./rendering { Attempt }
import ./survey { Survey }

pub const changed = tasks.Notify.new()

pub shared port Shared = State {
  snapshot,
  version,
  set_templates,
  is_look_due,
  begin_look,
  see_followed,
  end_look,
  set_survey,
  set_problem,
  start_next,
  is_wanted,
  finish,
  retry,
}

pub type Poll = templates | followed | articles

// How far a look at the followed pages has got, of those that began after the latest render.
type Look = owed | under_way | done

pub type State {
  pub readonly board: Board,
  // Why each poll failed, if its latest attempt did.
  pub readonly problems: Map<Poll, Text> = Map(),
  pub readonly changes: Int = 0,
  look: Look = :done,
}

pub fn State.new(take board: Board) -> State { State { board } }

// The survey and the renderings are frozen, so this copies little.
fn State.snapshot(self) -> State { self }

fn State.version(self) -> Int { @changes }

fn State.announce(edit self) {
  @changes += 1
  changed.wake_all()
}

fn State.set_templates(edit self, take templates: Frozen<Templates>) {
  // A new draft always reaches the board, and wakes the workers so that they drop the old one.
  claim @board.templates == old templates
  claim if old @board.templates != old templates { State.announce called }

  had_problem = @problems.swap_remove(:templates) is not none
  if @board.templates == templates and not had_problem { return }
  @board.set_templates(templates)
  @announce()
}

// Whether work is waiting on a look at the pages that only one side uses.
fn State.is_look_due(self) -> Bool { @board.followed.needs_look() or @needs_last_look() }

// Each render reads those pages for itself, so a pass could otherwise end with two drafts' results.
fn State.needs_last_look(self) -> Bool {
  @look is not :done and not @board.followed.pages.is_empty() and @board.is_settled()
}

// Returns the pages to look at.
fn State.begin_look(edit self) -> Followed {
  if @look is :owed { @look = :under_way }
  @board.followed
}

fn State.see_followed(edit self, sightings: Map<Text, Sighting>) {
  // An edit to one of those pages always reaches the board, and wakes the workers.
  claim Board.see_followed(_, sightings) called
  claim if @board.entries != old @board.entries { State.announce called }

  has_news = sightings.any((title, now) => @board.followed.news(title, now) is not :nothing)
  was_awaited = @board.followed.needs_look()
  @board.see_followed(sightings)
  if has_news or was_awaited { @announce() }
}

fn State.end_look(edit self, is_complete: Bool) {
  was_awaited = @needs_last_look()
  if @look is :under_way { @look = :done }
  has_recovered = is_complete and @problems.swap_remove(:followed) is not none
  if was_awaited or has_recovered { @announce() }
}

fn State.set_survey(edit self, take survey: Frozen<Survey>) {
  // A new survey always reaches the board, and wakes the workers.
  claim @board.survey == old survey and State.announce called

  @problems.swap_remove(:articles)
  @board.set_survey(survey)
  @announce()
}

fn State.set_problem(edit self, poll: Poll, problem: Str) {
  if @problems.get(poll) == problem { return }
  @problems[poll] = problem
  @announce()
}

fn State.start_next(edit self) -> Job? {
  job = try @board.start_next()
  @announce()
  job
}

fn State.is_wanted(self, job: Job) -> Bool { @board.is_wanted(job) }

fn State.finish(edit self, job: Job, take before: Attempt, take after: Attempt) {
  // The board gets that job's two sides, in their order.
  claim Board.finish called
  claim before Board.finish(_, finished, live_side, draft_side) {
    finished == job and live_side == old before and draft_side == old after
  }

  @board.finish(job, before, after)
  @look = :owed
  @announce()
}

fn State.retry(edit self) {
  @board.retry()
  @announce()
}

// Whether a single pass has got as far as it can.
pub fn State.is_over(self) -> Bool {
  (@board.is_settled() and not @needs_last_look())
    or (@board.templates is none and @problems.has(:templates))
    or (not @board.is_surveyed and @problems.has(:articles))
}
