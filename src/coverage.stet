// What editors are told about each pattern: which article represents it, or why none does.
import ./board { Board, Entry }
import ./patterns { Pattern }
import ./status { Status }
import ./survey { Usage }

pub data Coverage { pattern: Pattern, usage: Usage, status: Status }

// Only a `direct` pattern comes from a call that was read.
spec fn has_call(entry: Entry, pattern: Pattern) -> Bool {
  pattern is :direct(_) and entry.job.article.patterns.has(pattern)
}

spec fn represents(entry: Entry, pattern: Pattern) -> Bool {
  has_call(entry, pattern) and entry.progress is :done(outcome) and outcome.value is :compared(_)
}

spec fn is_passed_over(pattern: Pattern, state: Board) -> Bool {
  pattern is :direct(_)
    and (every entry in state.entries { not entry.job.article.patterns.has(pattern) })
    and every _, article in state.survey.articles {
      if article.patterns.has(pattern) { state.survey.skip.has(article.title) }
    }
}

// Returns a row for each pattern, with the most used first.
pub fn rows(state: Board) -> List<Coverage> {
  // Every pattern of every article is either represented or listed as untested.
  claim every _, article in state.survey.articles {
    every pattern in article.patterns { result.any(row => row.pattern == pattern) }
  }

  claim result.all_distinct(row => row.pattern)

  // A pattern is represented exactly when a compared article's own text has a call with it.
  claim every row in result {
    match row.status {
      :tested(at) => 0 <= at < state.entries.size and represents(state.entries[at], row.pattern)
      :untested(_) => every entry in state.entries { not represents(entry, row.pattern) }
    }
  }

  // No further render could test calls that can't be read, so no other reason is given for them.
  claim every row in result {
    if row.pattern is :indirect { row.status is :untested(:unreadable) }
  }

  // Skipping is the reason exactly when all of its articles are skipped, and none is chosen anyway.
  claim every row in result {
    (row.status is :untested(:skipped)) == is_passed_over(row.pattern, state)
  }

  // Every pattern comes from some article.
  claim every row in result { row.status is not :untested(:no_article) }

  chosen = chosen_statuses(state.entries)
  var found = List<Coverage>()
  for pattern, usage in state.survey.usage {
    status: Status = if pattern is :indirect {
      :untested(:unreadable)
    } else {
      chosen.get(pattern) else Status.of_unchosen(usage.has_unskipped_article)
    }

    found.push(Coverage { pattern, usage, status })
  }

  found.sort_by(row => -row.usage.articles)
  found
}

// Each of the chosen articles' patterns gets the first compared entry that has it. If there's none,
// the last entry that has it gives the reason, even if an earlier one is pending.
fn chosen_statuses(entries: [Entry]) -> Map<Pattern, Status> {
  claim every pattern: Pattern {
    result.has(pattern) == any entry in entries { has_call(entry, pattern) }
  }

  claim every pattern, status in result {
    match status {
      :tested(at) => 0 <= at < entries.size and represents(entries[at], pattern)
      :untested(reason) => reason is :pending | :inconclusive
    }
  }

  claim every entry in entries {
    every pattern in entry.job.article.patterns {
      if represents(entry, pattern) { result.get(pattern) is some(:tested(_)) }
    }
  }

  var statuses = Map<Pattern, Status>()
  for at, entry in entries {
    for pattern in entry.job.article.patterns {
      if pattern is :indirect or statuses.get(pattern) is some(:tested(_)) { continue }
      statuses[pattern] = Status.of_entry(entry, at)
    }
  }

  statuses
}
