// All that the previewer knows, and the rules for what to render next. It uses no ports.
import ./comparison { Comparison, Outcome, Verdict }
import ./followed { Followed, Sighting }
import ./reads { Reads }
import ./rendering { Attempt, only_in }
import ./survey { Article, PageId, Revision, Survey }

pub data Page { title: Text, revision: Revision, text: Text }
pub data Templates { live: Page, draft: Page }

// All that a comparison depends on. If any of it changes, the comparison is out of date.
pub data Job {
  article: Article,
  templates: Frozen<Templates>,
  followed_version: Int = 0,  // as it was when the job last started
  // whether an earlier try disagreed with the wiki on which followed pages exist
  has_disputed: Bool = false,
}

pub type Progress = waiting | rendering | done(Frozen<Outcome>)
pub data Entry { job: Job, progress: Progress }

pub fn Entry.verdict(self) -> Verdict? {
  if @progress is :done(outcome) { outcome.verdict() } else { none }
}

pub fn Entry.comparison(self) -> read Comparison? {
  if @progress is :done(outcome) and outcome.value is :compared(pair) { pair } else { none }
}

// The articles that broke, each with the revision of the latest draft that broke it.
pub type Broken = Map<PageId, Revision>

// Stands for a draft that can't be the current one. A wiki's revisions are numbered from 1.
pub const earlier_draft = 0

pub type Board {
  pub readonly limit: Int,
  // The parameters that count as touched under every draft.
  pub readonly focus: List<Text>,
  pub readonly templates: Frozen<Templates>? = none,
  pub readonly reads: Frozen<Reads>,
  pub readonly followed: Followed,
  pub readonly survey: Frozen<Survey> = Frozen.of(Survey([])),
  pub readonly is_surveyed: Bool = false,
  // The chosen articles.
  pub readonly entries: List<Entry> = [],
  // An article stays here until it passes under some other draft.
  pub readonly broken: Broken,
  // Those that were broken when this draft arrived.
  pub readonly suspects: Set<PageId> = Set(),
}
  // Nothing is kept, whether it's a result or work in hand, for an older draft or article.
  claim every entry in @entries {
    @templates == entry.job.templates
      and @survey.articles.get(entry.job.article.id) == entry.job.article
  }
  claim every entry in @entries { is_of_its_revision(entry) }
  // Nor is a comparison that began before the latest sighting of a page that it used. Only a page
  // that both of its sides used can go unseen.
  claim every entry in @entries { is_of_latest_sightings(entry, @followed) }
  claim every entry in @entries { entry.job.followed_version <= @followed.version }
  claim if @templates is some(templates) { @followed.draft == templates.draft.revision }
  // The touched parameters are those of the current texts.
  claim if @templates is some(templates) {
    @reads.value == Reads(templates.live.text, templates.draft.text, @focus)
  }
  claim every name in @focus { @reads.touched.has(name) }
  claim every name in @reads.live { @reads.draft.has(name) or @reads.touched.has(name) }
  // No article is chosen twice, and no step can drop one that has to go first, or that broke.
  claim @entries.all_distinct(entry => entry.job.article.id)
  claim if @templates is not none {
    every id in @suspects { is_chosen_if_listed(id, @survey, @entries) }
  }
  claim if @templates is not none {
    every id, _ in @broken { is_chosen_if_listed(id, @survey, @entries) }
  }
  // A skipped article is only ever chosen because it broke, under an earlier draft or this one.
  claim every entry in @entries {
    if @survey.skip.has(entry.job.article.title) {
      @suspects.has(entry.job.article.id) or @broken.has(entry.job.article.id)
    }
  }
  claim if @templates is some(templates) {
    every id, draft in @broken { @suspects.has(id) or draft == templates.draft.revision }
  }
  // An article that's shown as broken is remembered for the next draft.
  claim every entry in @entries {
    if entry.progress is :done(outcome) and outcome.verdict() is :broke {
      @broken.get(entry.job.article.id) == entry.job.templates.draft.revision
    }
  }

// An article can only be chosen while the wiki lists it as using the template.
pub spec fn is_chosen_if_listed(id: PageId, listed: Survey, entries: [Entry]) -> Bool {
  if listed.articles.has(id) { entries.any(entry => entry.job.article.id == id) }
}

pub spec fn is_of_its_revision(entry: Entry) -> Bool {
  if entry.progress is :done(outcome) and outcome.value is :compared(pair) {
    pair.before.revision == entry.job.article.revision
  } else {
    true
  }
}

pub spec fn is_of_latest_sightings(entry: Entry, known: Followed) -> Bool {
  if entry.progress is :done(outcome) and outcome.value is :compared(pair) {
    every title: Text {
      if known.seen(title) is some(seen) {
        seen.since <= entry.job.followed_version
          or not (pair.before.templates.has(title) or pair.after.templates.has(title))
      } else {
        pair.before.templates.has(title) == pair.after.templates.has(title)
      }
    }
  } else {
    true
  }
}

// `broken` and `followed` come from the previous run.
pub fn Board.new(
  limit: Int,
  take focus: List<Text> = [],
  take broken: Broken = Map(),
  take followed: Followed = Followed(earlier_draft),
) -> Board {
  Board { limit, reads: Frozen.of(Reads("", "", focus)), focus, broken, followed }
}

pub fn Board.set_templates(edit self, take templates: Frozen<Templates>) {
  claim @templates == old templates
  claim @broken == old @broken
  claim if old @templates == old templates { identical(self, old self) }

  claim if old @templates != old templates { @has_started_over() }

  // A page is followed, and stays a part of the draft, until the draft's own page changes.
  claim if old @followed.draft == old templates.draft.revision {
    identical(@followed, old @followed)
  }

  if @templates == templates { return }
  if @followed.draft != templates.draft.revision { @followed = Followed(templates.draft.revision) }
  @reads = Frozen.of(Reads(templates.live.text, templates.draft.text, @focus))
  (@suspects, @entries) = fresh_start(templates, @reads, @survey, @broken, @limit)
  @templates = templates
}

// Returns the suspects and the entries to start over with, after an edit to either side.
fn fresh_start(
  templates: Frozen<Templates>,
  reads: Reads,
  survey: Survey,
  broken: Broken,
  limit: Int,
) -> (Set<PageId>, List<Entry>) {
  suspects = broken.keys()
  (Set.of(suspects), plan(templates, reads, survey, suspects, limit, []))
}

// There's no result and no work in hand, and each article that's broken is waiting for its turn as
// a suspect.
pub spec fn Board.has_started_over(self) -> Bool {
  @entries.all(entry => entry.progress is :waiting) and every id, _ in @broken {
    @suspects.has(id) and is_chosen_if_listed(id, @survey, @entries)
  }
}

pub fn Board.see_followed(edit self, sightings: Map<Text, Sighting>) {
  claim @templates == old @templates and @survey == old @survey
  claim every title: Text {
    @followed.pages.has(title) == (old @followed).pages.has(title)
  }

  claim @followed.of_draft == old @followed.of_draft
  claim every id: PageId { @broken.has(id) == (old @broken).has(id) }

  // Each answer is kept, for the next one to be compared with.
  claim every title, now in sightings {
    if @followed.pages.has(title) {
      @followed.seen(title) is some(seen) and (seen.sighting == now or now is :unanswered)
    }
  }

  // An edit to a page of either side leaves no result and no work in hand.
  claim if any title, now in sightings { (old @followed).news(title, now) is :edited } {
    @templates is none or @has_started_over()
  }

  // An edit to a part of the draft makes a new draft, which can forgive any article. Nothing else
  // does that.
  claim if any title, now in sightings {
    (old @followed).news(title, now) is :edited and (old @followed).of_draft.has(title)
  } {
    every _, draft in @broken { draft == earlier_draft }
  } else {
    @broken == old @broken
  }

  // A quiet wiki costs no work, and the first look at a page only costs the comparisons that used
  // it.
  claim if every title, now in sightings {
    (old @followed).news(title, now) is :nothing | :first_sighting
  } {
    @suspects == old @suspects
      and @entries.size == old @entries.size
      and every index, entry in old @entries {
        @entries[index]
          == if is_outdated(entry, @followed) {
            Entry { ..entry, progress: :waiting }
          } else {
            entry
          }
      }
  }

  is_stale = sightings.any((title, now) => @followed.news(title, now) is :edited | :perhaps_edited)
  is_new_draft = sightings.any(
    (title, now) => @followed.news(title, now) is :edited and @followed.of_draft.has(title)
  )
  version = @followed.version
  @followed.record(sightings)
  if is_new_draft { @broken = Map.of(@broken.keys(), id => (id, earlier_draft)) }
  if is_stale and @templates is some(templates) {
    (@suspects, @entries) = fresh_start(templates, @reads, @survey, @broken, @limit)
  } else if @followed.version > version {
    for edit entry in @entries {
      if is_outdated(entry, @followed) { entry.progress = :waiting }
    }
  }
}

// One article can use a page on both sides, before another shows that it has to be followed.
fn is_outdated(entry: Entry, known: Followed) -> Bool {
  entry.progress is :done(outcome)
    and outcome.value is :compared(pair)
    and (known.has_seen_since(entry.job.followed_version, pair.before.templates)
      or known.has_seen_since(entry.job.followed_version, pair.after.templates))
}

pub fn Board.set_survey(edit self, take survey: Frozen<Survey>) {
  claim @survey == old survey and @is_surveyed and @templates == old @templates
  claim @broken == old @broken
    and @suspects == old @suspects
    and identical(@followed, old @followed)

  // The choice and its order stay as they are, unless the articles' use of the template changed.
  claim if (old @survey).has_same_uses(@survey) {
    @entries.size == old @entries.size
      and every at, entry in old @entries { @entries[at].job.article.id == entry.job.article.id }
  }

  // An article that's still chosen, and hasn't been edited, keeps its result or its work in hand.
  claim every entry in old @entries {
    every kept in @entries {
      if kept.job.article == entry.job.article { kept == entry }
    }
  }

  // Choosing again would put the articles that have broken since first, and so displace others.
  if @survey.differs_only_in_revisions(survey) {
    @entries = @entries.map(entry => entry.at_revision_in(survey))
  } else if @templates is some(templates) {
    @entries = plan(templates, @reads, survey, @suspects.keys() + @broken.keys(), @limit, @entries)
  }

  @survey = survey
  @is_surveyed = true
}

fn Entry.at_revision_in(self, survey: Survey) -> Entry {
  article = survey.articles[@job.article.id]
  if article == @job.article { return self }
  Entry { job: Job { article, templates: @job.templates }, progress: :waiting }
}

// Chooses the articles, and keeps the progress of each job that's still the same.
fn plan(
  templates: Frozen<Templates>,
  reads: Reads,
  survey: Survey,
  first: [PageId],
  limit: Int,
  earlier: [Entry],
) -> List<Entry> {
  claim every entry in result {
    entry.job.templates == templates
      and survey.articles.get(entry.job.article.id) == entry.job.article
      and ((entry.progress is :waiting and entry.job.followed_version == 0) or earlier.has(entry))
  }

  claim every id in first { is_chosen_if_listed(id, survey, result) }
  claim every entry in result {
    first.has(entry.job.article.id) or not survey.skip.has(entry.job.article.title)
  }

  survey.choose(first, limit, reads).map(article => {
    earlier.first_where(entry => entry.job.article == article and entry.job.templates == templates)
      else Entry { job: Job { article, templates }, progress: :waiting }
  })
}

pub fn Board.start_next(edit self) -> Job? {
  claim identical(self, Board { ..old self, entries: @entries })
  claim (result is none)
    == (@followed.needs_look() or (old @entries).all(entry => entry.progress is not :waiting))
  claim if result is some(job) {
    job.followed_version == @followed.version
      and (old @entries).any(
        entry => entry.job.article == job.article and entry.progress is :waiting
      )
  }

  // That job's entry is the only one that changes.
  claim @entries.size == old @entries.size
  claim every index, entry in old @entries {
    if result is some(job) and job.article == entry.job.article {
      @entries[index] == Entry { job, progress: :rendering }
    } else {
      @entries[index] == entry
    }
  }

  // No other article starts while one that broke under the previous draft is waiting.
  claim if result is some(job) and not @suspects.has(job.article.id) {
    every entry in old @entries {
      if @suspects.has(entry.job.article.id) { entry.progress is not :waiting }
    }
  }

  // A render that used a page before the look that it's waiting for would only have to be done
  // again.
  if @followed.needs_look() { return none }

  at = @entries.find_where(
    entry => entry.progress is :waiting and @suspects.has(entry.job.article.id)
  ) else try @entries.find_where(entry => entry.progress is :waiting)
  @entries[at].job.followed_version = @followed.version
  @entries[at].progress = :rendering
  @entries[at].job
}

// Whether a job that was started should go on.
pub fn Board.is_wanted(self, job: Job) -> Bool {
  claim result == @entries.has(Entry { job, progress: :rendering })
  claim if result { @templates == job.templates }

  @find_started(job) is not none
}

fn Board.find_started(self, job: Job) -> Int? {
  @entries.find_where(entry => entry.progress is :rendering and entry.job == job)
}

pub fn Board.finish(edit self, job: Job, take before: Attempt, take after: Attempt) {
  // A late answer changes nothing, since no job for an older draft or revision is wanted.
  claim if not (old self).is_wanted(job) { identical(self, old self) }

  // Exactly the pages that only one side used are followed from now on.
  claim if (old self).is_wanted(job) {
    every title: Text {
      @followed.pages.has(title)
        == ((old @followed).pages.has(title)
          or only_in(old before, old after).has(title)
          or only_in(old after, old before).has(title))
    }
  }

  // Exactly those that only the draft's side used become parts of the draft.
  claim if (old self).is_wanted(job) {
    every title: Text {
      @followed.of_draft.has(title)
        == ((old @followed).of_draft.has(title) or only_in(old after, old before).has(title))
    }
  }

  // A job that's still wanted gets its result, unless it may have missed an edit to one of those
  // pages, and then it's queued again. Every other entry is left alone.
  claim identical(self, Board {
    ..old self,
    entries: @entries,
    broken: @broken,
    followed: @followed,
  })

  claim @entries.size == old @entries.size
  claim every index, entry in old @entries {
    if entry != (Entry { job, progress: :rendering }) {
      @entries[index] == entry
    } else if not may_have_missed_an_edit(job, old before, old after, old @followed) {
      @entries[index].job == job
        and @entries[index].progress is :done(recorded)
        and recorded.value == comparison.compare(job.article.revision, old before, old after)
    } else {
      @entries[index].job.article == job.article
        and @entries[index].progress is :waiting
        and @broken == old @broken
    }
  }

  // An article is only forgiven by passing its own comparison. So it's never forgiven by a timeout,
  // or by a page that still breaks.
  claim every id, _ in old @broken {
    if not @broken.has(id) {
      outcome = comparison.compare(job.article.revision, old before, old after)
      id == job.article.id and outcome.verdict() is :changed | :unchanged
    }
  }

  // Nothing that happens under the draft that broke it costs it its place under the next one.
  claim every id, draft in old @broken {
    if draft == job.templates.draft.revision { @broken.get(id) == draft }
  }

  at = @find_started(job) else return
  must_redo = may_have_missed_an_edit(job, before, after, @followed)

  // Even a result that's kept can show that a page of the live template is part of the draft too.
  @followed.watch(only_in(before, after), only_in(after, before))
  if must_redo {
    disputed = @followed.disputed_by(before) + @followed.disputed_by(after)
    @followed.doubt(disputed)
    if not disputed.is_empty() { @entries[at].job.has_disputed = true }
    @entries[at].progress = :waiting
    return
  }

  (article, this_draft) = (job.article.id, job.templates.draft.revision)
  outcome = comparison.compare(job.article.revision, before, after)
  match outcome.verdict() {
    :broke => @broken[article] = this_draft
    :changed | :unchanged => if @broken.get(article) != this_draft { @broken.swap_remove(article) }
    :inconclusive => {}
  }

  @entries[at].progress = :done(Frozen.of(outcome))
}

fn may_have_missed_an_edit(job: Job, before: Attempt, after: Attempt, known: Followed) -> Bool {
  is_in_doubt(before, after, job, known) or is_in_doubt(after, before, job, known)
}

// Only a render can show that a page came and went between two polls. But the service may always
// disagree with the wiki about a page, so a job's second dispute doesn't count.
fn is_in_doubt(side: Attempt, other: Attempt, job: Job, known: Followed) -> Bool {
  only_in(side, other).any(title => known.seen(title) is none)
    or (side is :rendered(page) and known.has_seen_since(job.followed_version, page.templates))
    or (not job.has_disputed and not known.disputed_by(side).is_empty())
}

spec fn is_inconclusive(entry: Entry) -> Bool {
  entry.progress is :done(outcome) and outcome.value is :inconclusive(_)
}

// Queues the inconclusive articles again. It waits until every article has had its turn, or a few
// that always time out could keep the others from ever starting.
pub fn Board.retry(edit self) {
  claim identical(self, Board { ..old self, entries: @entries })

  // Each inconclusive article is queued, and no article or comparison is lost.
  claim @entries.size == old @entries.size
  claim every index, earlier in old @entries {
    if is_inconclusive(earlier) and (old @entries).all(other => other.progress is not :waiting) {
      @entries[index] == Entry { ..earlier, progress: :waiting }
    } else {
      @entries[index] == earlier
    }
  }

  if @entries.any(entry => entry.progress is :waiting) { return }
  for edit entry in @entries {
    if entry.progress is :done(outcome) and outcome.value is :inconclusive(_) {
      entry.progress = :waiting
    }
  }
}

// With no verdict, this counts the articles that are still pending.
pub fn Board.count(self, verdict: Verdict?) -> Int {
  @entries.count(entry => entry.verdict() == verdict)
}

// Whether there's nothing left to do until something changes.
pub fn Board.is_settled(self) -> Bool {
  @templates is not none and @is_surveyed and @entries.all(entry => entry.progress is :done(_))
}
