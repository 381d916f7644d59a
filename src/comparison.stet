// The verdict on one article, from the two attempts to render it.
import ./differences { Difference }
import ./faults
import ./survey { Revision }

// `revision` is the one that the service says it rendered.
pub data Rendering {
  revision: Revision,
  html: Text,
  templates: List<Text> = [],  // all the templates and modules that it used or looked for
  missing_templates: List<Text> = [],
  is_out_of_script_time: Bool = false,
  exceeded_limit: Text? = none,  // the first line of its limit report that's over
}

// A wiki writes these in English, whatever its language.
const template_omitted = "<!-- WARNING: template omitted"
const argument_omitted = "<!-- WARNING: argument omitted"

spec fn Rendering.is_cut_short(self) -> Bool {
  @is_out_of_script_time
    or @exceeded_limit is not none
    or @html.contains(template_omitted)
    or @html.contains(argument_omitted)
    or faults.in_html(@html).any(fault => faults.is_limit_error(fault))
}

// Says which of the wiki's limits kept it from finishing the page, if it reported one other than
// by an error message.
fn Rendering.limit_reached(self) -> Text? {
  if @is_out_of_script_time { return "the page's scripts ran out of time" }
  if @html.contains(template_omitted) { return "the page is too large to expand all its templates" }
  if @html.contains(argument_omitted) { return "the page is too large to expand all its arguments" }
  @exceeded_limit.map(name => "the page is over the wiki's limit {name}")
}

pub type Attempt = rendered(Rendering) | timed_out | failed(Text)

// The pages that are listed for one side and not for the other. It takes both to tell.
pub fn only_in(side: Attempt, other: Attempt) -> List<Text> {
  claim every title: Text {
    result.has(title)
      == (side is :rendered(ours)
        and other is :rendered(theirs)
        and ours.templates.has(title)
        and not theirs.templates.has(title))
  }

  :rendered(ours) = side else return []
  :rendered(theirs) = other else return []
  in_theirs = Set.of(theirs.templates)
  ours.templates.filter(title => not in_theirs.has(title))
}

// Only `compare` makes one of these.
pub type Comparison {
  pub readonly before: Rendering,
  pub readonly after: Rendering,
  pub readonly differences: List<Difference>,
  pub readonly new_faults: List<Text>,
}
  // Both sides of a comparison use the same article revision.
  claim @before.revision == @after.revision
  // Nothing is found twice in one article.
  claim @differences.all_distinct(difference => difference.change)
  claim @new_faults.all_distinct(fault => fault)

// `inconclusive` holds the reason, for an editor to read.
pub type Outcome = compared(Comparison) | inconclusive(Text)

pub type Verdict = broke | changed | unchanged | inconclusive

pub fn Outcome.verdict(self) -> Verdict {
  // The other claims lean on this one.
  claim (result is :inconclusive) == (self is :inconclusive(_))
  claim if self is :compared(sides) { (result is :broke) == (sides.new_faults.size > 0) }

  :compared(pair) = self else return :inconclusive
  if not pair.new_faults.is_empty() { return :broke }
  if pair.before.html == pair.after.html { :unchanged } else { :changed }
}

// `before` was rendered with the live template, and `after` with the draft.
pub fn compare(revision: Revision, take before: Attempt, take after: Attempt) -> Outcome {
  claim if result is :compared(pair) {
    old before == :rendered(pair.before)
      and old after == :rendered(pair.after)
      and pair.before.revision == revision
      and pair.differences == differences.between(pair.before.html, pair.after.html)
      and pair.new_faults == faults_added(pair.before, pair.after)
  }

  // A timeout never counts as unchanged, and nor does anything but two equal pages.
  claim if result.verdict() is :unchanged {
    old before is :rendered(live) and old after is :rendered(draft) and live.html == draft.html
  }

  // Nor does a draft pass on a page whose own scripts may not have finished.
  claim if result.verdict() is :changed | :unchanged {
    old after is :rendered(draft) and not faults.may_have_timed_out(draft.html)
  }

  // Nor if the wiki says that it gave up on part of either page, whatever readers would see.
  claim if result.verdict() is :changed | :unchanged {
    old before is :rendered(live)
      and old after is :rendered(draft)
      and not live.is_cut_short()
      and not draft.is_cut_short()
  }

  // The draft is never blamed for a page that's cut short without it.
  claim if old before is :rendered(live) and live.is_cut_short() { result is :inconclusive(_) }

  // Two finished renderings of the revision always get a verdict.
  claim if old before is :rendered(live) and old after is :rendered(draft) {
    result is :compared(_)
      or live.revision != revision
      or draft.revision != revision
      or faults_of(live).any(fault => faults.is_script_timeout(fault))
      or faults.may_have_timed_out(draft.html)
      or live.is_cut_short()
      or draft.limit_reached() is not none
  }

  live = usable(before, revision) catch e {
    return :inconclusive("with the live template, {e.why}")
  }

  draft = usable(after, revision) catch e { return :inconclusive("with the draft, {e.why}") }

  // If only the draft's page is cut short, that's a new fault like any other.
  if live.limit_reached() is some(why) { return :inconclusive("with the live template, {why}") }
  live_faults = faults_of(live)
  if live_faults.any(fault => faults.is_script_timeout(fault)) {
    return :inconclusive("with the live template, the page's scripts timed out")
  }

  if live_faults.first_where(fault => faults.is_limit_error(fault)) is some(message) {
    return :inconclusive("with the live template, the page says: {message}")
  }

  new_faults = faults_added(live, draft)
  if new_faults.is_empty() {
    if draft.limit_reached() is some(why) { return :inconclusive("with the draft, {why}") }
    if faults.may_have_timed_out(draft.html) {
      return :inconclusive("the page has a script error, which may be a timeout")
    }
  }

  :compared(Comparison {
    differences: differences.between(live.html, draft.html),
    new_faults,
    before: live,
    after: draft,
  })
}

type Unusable { why: Text }

fn usable(take attempt: Attempt, revision: Revision) -> Rendering {
  match take attempt {
    :rendered(rendering) => {
      if rendering.revision != revision {
        fail Unusable { why: "revision {rendering.revision} was rendered instead of {revision}" }
      }

      rendering
    }
    :timed_out => fail Unusable { why: "the render timed out" }
    :failed(why) => fail Unusable { why }
  }
}

// The faults that a page shows by itself.
fn faults_of(rendering: Rendering) -> List<Text> {
  var found = faults.in_html(rendering.html)
  if rendering.limit_reached() is some(limit) { found.push(limit) }
  found
}

fn faults_added(live: Rendering, draft: Rendering) -> List<Text> {
  claim result.all_distinct(fault => fault)
  claim every fault: Text {
    result.has(fault)
      == (faults_of(draft).count_of(fault) > faults_of(live).count_of(fault)
        or missing_and_linked_more(live, draft).any(title => fault == missing_fault(title)))
  }

  var added = Set.of(faults.introduced(faults_of(live), faults_of(draft)))
  added.extend(missing_and_linked_more(live, draft).map(title => missing_fault(title)))
  added.keys()
}

fn missing_fault(title: Str) -> Text { "{title} doesn't exist" }

// Scripts often look for optional pages, so a missing one only counts where readers see its link.
fn missing_and_linked_more(live: Rendering, draft: Rendering) -> List<Text> {
  claim every title: Text {
    result.has(title)
      == ((live.missing_templates.has(title) or draft.missing_templates.has(title))
        and faults.link_texts(draft.html).count_of(title)
          > faults.link_texts(live.html).count_of(title))
  }

  missing = Set.of(live.missing_templates + draft.missing_templates)
  if missing.is_empty() { return [] }
  faults.introduced(faults.link_texts(live.html), faults.link_texts(draft.html))
    .filter(title => missing.has(title))
}
