// What editors are told about each pattern: which article represents it, or why none does.
import ./board { Board, Entry }
import ./patterns { Pattern }
import ./survey { Usage }

// `represented` holds the index of an entry on the board.
pub type Status = represented(Int) | untested(Reason)

pub table Reason | text: Str {
  not_chosen     | "over the limit on articles"
  skipped        | "every such article is skipped"
  pending        | "not rendered yet"
  inconclusive   | "its comparison was inconclusive"
  unreadable     | "its calls can't be read"
}

pub data Coverage { pattern: Pattern, usage: Usage, status: Status }

// Only a `direct` pattern comes from a call that was read.
spec fn represents(entry: Entry, pattern: Pattern) -> Bool {
  pattern is :direct(_)
    and entry.job.article.patterns.has(pattern)
    and entry.progress is :done(outcome)
    and outcome.value is :compared(_)
}

spec fn is_passed_over(pattern: Pattern, state: Board) -> Bool {
  pattern is :direct(_)
    and (every entry in state.entries { not entry.job.article.patterns.has(pattern) })
    and every _, article in state.survey.articles {
      if article.patterns.has(pattern) { state.survey.skip.has(article.title) }
    }
}

// Returns a row for each pattern, with the most used first.
pub fn rows(state: Board) -> List<Coverage> {
  // Every pattern of every article is either represented or listed as untested.
  claim every _, article in state.survey.articles {
    every pattern in article.patterns { result.any(row => row.pattern == pattern) }
  }

  claim result.all_distinct(row => row.pattern)

  // A pattern is represented exactly when a compared article's own text has a call with it.
  claim every row in result {
    match row.status {
      :represented(at) =>
        0 <= at < state.entries.size and represents(state.entries[at], row.pattern)
      :untested(_) => every entry in state.entries { not represents(entry, row.pattern) }
    }
  }

  // No further render could test calls that can't be read, so no other reason is given for them.
  claim every row in result {
    if row.pattern is :indirect { row.status is :untested(:unreadable) }
  }

  // Skipping is the reason exactly when all of its articles are skipped, and none is chosen anyway.
  claim every row in result {
    (row.status is :untested(:skipped)) == is_passed_over(row.pattern, state)
  }

  compared = representatives(state.entries)
  reasons = reasons_among(state.entries)
  var found = List<Coverage>()
  for pattern, usage in state.survey.usage {
    status: Status = if compared.get(pattern) is some(at) {
      :represented(at)
    } else if pattern is :indirect {
      :untested(:unreadable)
    } else {
      :untested(
        reasons.get(pattern) else if usage.are_all_skipped { :skipped } else { :not_chosen }
      )
    }

    found.push(Coverage { pattern, usage, status })
  }

  found.sort_by(row => -row.usage.articles)
  found
}

// Finds the first compared entry that has a call with each pattern.
fn representatives(entries: [Entry]) -> Map<Pattern, Int> {
  claim every pattern, at in result { 0 <= at < entries.size and represents(entries[at], pattern) }
  claim every entry in entries {
    every pattern in entry.job.article.patterns {
      if represents(entry, pattern) { result.has(pattern) }
    }
  }

  var found = Map<Pattern, Int>()
  for at, entry in entries {
    if entry.comparison() is none { continue }
    for pattern in entry.job.article.patterns {
      if pattern is :direct(_) and not found.has(pattern) { found[pattern] = at }
    }
  }

  found
}

// Says why each chosen article that hasn't been compared leaves its patterns untested.
fn reasons_among(entries: [Entry]) -> Map<Pattern, Reason> {
  claim every _, reason in result { reason is :pending | :inconclusive }
  claim every pattern: Pattern {
    result.has(pattern) == any entry in entries {
      entry.comparison() is none and entry.job.article.patterns.has(pattern)
    }
  }

  var reasons = Map<Pattern, Reason>()
  for entry in entries {
    if entry.comparison() is not none { continue }
    for pattern in entry.job.article.patterns {
      reasons[pattern] = if entry.progress is :done(_) { :inconclusive } else { :pending }
    }
  }

  reasons
}
