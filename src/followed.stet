// The followed pages: the templates and modules that some article uses on only one side. One that's
// used only with the draft is also a *part* of the draft, so that editing it makes a new draft.
import ./rendering { Attempt }
import ./survey { Revision }

// What came of asking the wiki for a page's latest revision.
pub type Sighting = at(Revision) | missing | unanswered

// `since` is the first version of the Followed that had this sighting.
pub data Seen { sighting: Sighting, since: Int }

// `version` goes up with each new sighting, so it tells what was known when a render began.
pub type Followed {
  pub readonly draft: Revision,                  // of the draft's own page
  pub readonly pages: Map<Text, Seen?> = Map(),  // none until the wiki has been asked
  pub readonly of_draft: Set<Text> = Set(),      // the pages that are part of the draft
  pub readonly version: Int = 0,
  doubted: Set<Text> = Set(),  // those to ask about again
}
  claim @version >= 0

// `sightings` are of the draft's parts, and come from the previous run.
pub fn Followed.new(draft: Revision, sightings: Map<Text, Sighting> = Map()) -> Followed {
  var pages = Map<Text, Seen?>()
  for title, sighting in sightings { pages[title] = Seen { sighting, since: 0 } }
  Followed { draft, pages, of_draft: Set.of(sightings.keys()) }
}

pub fn Followed.draft_sightings(self) -> Map<Text, Sighting> {
  Map.of_pairs(
    @of_draft.filter_map(title => @seen(title).map(latest => (copy title, latest.sighting)))
  )
}

pub fn Followed.watch(edit self, live_only: [Text], draft_only: [Text]) {
  claim @draft == old @draft and @version == old @version
  claim every title: Text {
    @pages.has(title) == ((old @pages).has(title) or live_only.has(title) or draft_only.has(title))
  }

  claim every title: Text {
    @of_draft.has(title) == ((old @of_draft).has(title) or draft_only.has(title))
  }

  claim every title: Text { @seen(title) == (old self).seen(title) }

  @of_draft.extend(draft_only)
  for title in draft_only + live_only {
    if not @pages.has(title) { @pages[title] = none }
  }
}

pub fn Followed.seen(self, title: Str) -> Seen? { try @pages.get(title) }

pub fn Followed.doubt(edit self, titles: [Text]) { @doubted.extend(titles) }

pub fn Followed.needs_look(self) -> Bool {
  not @doubted.is_empty() or @pages.any((_, seen) => seen is none)
}

// The pages that a render found and the latest look didn't, or the other way around.
pub fn Followed.disputed_by(self, attempt: Attempt) -> List<Text> {
  :rendered(rendering) = attempt else return []
  missing = Set.of(rendering.missing_templates)
  rendering.templates.filter(title => match @seen(title)?.sighting {
    some(:at(_)) => missing.has(title)
    some(:missing) => not missing.has(title)
    some(:unanswered) | none => false
  })
}

// Whether any of these pages got its sighting after a render began at `version`. If so, an edit
// could have come between that render and the sighting, and no later one would show it.
pub fn Followed.has_seen_since(self, version: Int, titles: [Text]) -> Bool {
  titles.any(title => @seen(title) is some(seen) and seen.since > version)
}

// A page is `perhaps_edited` if it's been rendered before the wiki would say anything about it.
pub type News = nothing | first_sighting | perhaps_edited | edited

pub fn Followed.news(self, title: Str, now: Sighting) -> News {
  // Editing, creating and deleting a page all count, and a failure to answer never does.
  claim (result is :edited)
    == (@seen(title) is some(was)
      and was.sighting is :at(_) | :missing
      and now is :at(_) | :missing
      and now != was.sighting)

  watched = @pages.get(title) else return :nothing
  earlier = watched else return :first_sighting
  if now is :unanswered or now == earlier.sighting { return :nothing }
  if earlier.sighting is :unanswered { :perhaps_edited } else { :edited }
}

pub fn Followed.record(edit self, sightings: Map<Text, Sighting>) {
  claim @draft == old @draft and @version >= old @version and @of_draft == old @of_draft
  claim every title: Text { @pages.has(title) == (old @pages).has(title) }
  claim every title: Text {
    if sightings.get(title) is some(now) and (old self).news(title, now) is not :nothing {
      @seen(title) is some(seen) and seen.sighting == now and old @version < seen.since <= @version
    } else {
      @seen(title) == (old self).seen(title)
    }
  }

  for title, sighting in sightings {
    @doubted.swap_remove(title)
    if @news(title, sighting) is :nothing { continue }
    @version += 1
    @pages[title] = Seen { sighting, since: @version }
  }
}
