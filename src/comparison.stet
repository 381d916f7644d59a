// The verdict on one article, from the two attempts to render it.
import ./differences { Difference }
import ./faults
import ./rendering { Attempt, Rendering }
import ./survey { Revision }
import ./unfinished

// Only `compare` makes one of these.
pub type Comparison {
  pub readonly before: Rendering,
  pub readonly after: Rendering,
  pub readonly differences: List<Difference>,
  pub readonly new_faults: List<Text>,
}
  // Both sides of a comparison use the same article revision.
  claim @before.revision == @after.revision
  // Nothing is found twice in one article.
  claim @differences.all_distinct(difference => difference.change)
  claim @new_faults.all_distinct(fault => fault)

// `inconclusive` holds the reason, for an editor to read.
pub type Outcome = compared(Comparison) | inconclusive(Text)

pub type Verdict = broke | changed | unchanged | inconclusive

pub fn Outcome.verdict(self) -> Verdict {
  // The other claims lean on this one.
  claim (result is :inconclusive) == (self is :inconclusive(_))
  claim if self is :compared(sides) { (result is :broke) == (sides.new_faults.size > 0) }

  :compared(pair) = self else return :inconclusive
  if not pair.new_faults.is_empty() { return :broke }
  if pair.before.html == pair.after.html { :unchanged } else { :changed }
}

// `before` was rendered with the live template, and `after` with the draft.
pub fn compare(revision: Revision, take before: Attempt, take after: Attempt) -> Outcome {
  claim if result is :compared(pair) {
    old before == :rendered(pair.before)
      and old after == :rendered(pair.after)
      and pair.before.revision == revision
      and pair.differences == differences.between(pair.before.html, pair.after.html)
      and pair.new_faults == faults_added(pair.before, pair.after)
  }

  // A timeout never counts as unchanged, and nor does anything but two equal pages.
  claim if result.verdict() is :unchanged {
    old before is :rendered(live) and old after is :rendered(draft) and live.html == draft.html
  }

  // Nor does a draft pass on a page whose own scripts may not have finished.
  claim if result.verdict() is :changed | :unchanged {
    old after is :rendered(draft) and not unfinished.may_have_timed_out(draft.html)
  }

  // Nor if the wiki says that it gave up on part of either page, whatever readers would see.
  claim if result.verdict() is :changed | :unchanged {
    old before is :rendered(live)
      and old after is :rendered(draft)
      and not unfinished.is_cut_short(live)
      and not unfinished.is_cut_short(draft)
  }

  // The draft is never blamed for a page that's cut short without it.
  claim if old before is :rendered(live) and unfinished.is_cut_short(live) {
    result is :inconclusive(_)
  }

  // Two finished renderings of the revision always get a verdict.
  claim if old before is :rendered(live) and old after is :rendered(draft) {
    result is :compared(_)
      or live.revision != revision
      or draft.revision != revision
      or faults_of(live).any(fault => unfinished.is_script_timeout(fault))
      or unfinished.may_have_timed_out(draft.html)
      or unfinished.is_cut_short(live)
      or unfinished.silent_sign(draft) is not none
  }

  live = usable(before, revision) catch e {
    return :inconclusive("with the live template, {e.why}")
  }

  draft = usable(after, revision) catch e { return :inconclusive("with the draft, {e.why}") }

  if unfinished.live_reason(live) is some(why) { return :inconclusive(why) }

  // If only the draft's page is cut short, that's a new fault like any other.
  new_faults = faults_added(live, draft)
  if new_faults.is_empty() and unfinished.draft_reason(draft) is some(why) {
    return :inconclusive(why)
  }

  :compared(Comparison {
    differences: differences.between(live.html, draft.html),
    new_faults,
    before: live,
    after: draft,
  })
}

type Unusable { why: Text }

fn usable(take attempt: Attempt, revision: Revision) -> Rendering {
  match take attempt {
    :rendered(rendering) => {
      if rendering.revision != revision {
        fail Unusable { why: "revision {rendering.revision} was rendered instead of {revision}" }
      }

      rendering
    }
    :timed_out => fail Unusable { why: "the render timed out" }
    :failed(why) => fail Unusable { why }
  }
}

// The faults that a page has by itself.
fn faults_of(rendering: Rendering) -> List<Text> {
  var found = faults.in_html(rendering.html)
  if unfinished.silent_sign(rendering) is some(limit) { found.push(limit) }
  found
}

fn faults_added(live: Rendering, draft: Rendering) -> List<Text> {
  claim result.all_distinct(fault => fault)
  claim every fault: Text {
    result.has(fault)
      == (faults_of(draft).count_of(fault) > faults_of(live).count_of(fault)
        or missing_and_linked_more(live, draft).any(title => fault == missing_fault(title)))
  }

  var added = Set.of(faults.introduced(faults_of(live), faults_of(draft)))
  added.extend(missing_and_linked_more(live, draft).map(title => missing_fault(title)))
  added.keys()
}

fn missing_fault(title: Str) -> Text { "{title} doesn't exist" }

// Scripts often look for optional pages, so a missing one only counts where readers see its link.
fn missing_and_linked_more(live: Rendering, draft: Rendering) -> List<Text> {
  claim every title: Text {
    result.has(title)
      == ((live.missing_templates.has(title) or draft.missing_templates.has(title))
        and faults.link_texts(draft.html).count_of(title)
          > faults.link_texts(live.html).count_of(title))
  }

  missing = Set.of(live.missing_templates + draft.missing_templates)
  if missing.is_empty() { return [] }
  faults.introduced(faults.link_texts(live.html), faults.link_texts(draft.html))
    .filter(title => missing.has(title))
}
