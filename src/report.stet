// What editors are told about the board: which patterns are tested, and what the draft changes.
import ./board { Board, Entry }
import ./comparison { Comparison, Verdict }
import ./differences { Change, Difference }
import ./parameters { Parameter }
import ./patterns { Pattern }
import ./survey { Usage }

// `represented` holds the index of an entry on the board.
pub type Status = represented(Int) | untested(Reason)

pub table Reason | text: Str {
  not_chosen     | "over the limit on articles"
  skipped        | "every such article is skipped"
  pending        | "not rendered yet"
  inconclusive   | "its comparison was inconclusive"
  unreadable     | "its calls can't be read"
}

pub data Coverage { pattern: Pattern, usage: Usage, status: Status }

// Only a `direct` pattern comes from a call that was read.
spec fn represents(entry: Entry, pattern: Pattern) -> Bool {
  pattern is :direct(_)
    and entry.job.article.patterns.has(pattern)
    and entry.progress is :done(outcome)
    and outcome.value is :compared(_)
}

spec fn is_passed_over(pattern: Pattern, state: Board) -> Bool {
  pattern is :direct(_)
    and (every entry in state.entries { not entry.job.article.patterns.has(pattern) })
    and every _, article in state.survey.articles {
      if article.patterns.has(pattern) { state.survey.skip.has(article.title) }
    }
}

// Returns a row for each pattern, with the most used first.
pub fn coverage(state: Board) -> List<Coverage> {
  // Every pattern of every article is either represented or listed as untested.
  claim every _, article in state.survey.articles {
    every pattern in article.patterns { result.any(row => row.pattern == pattern) }
  }

  claim result.all_distinct(row => row.pattern)

  // A pattern is represented exactly when a compared article's own text has a call with it.
  claim every row in result {
    match row.status {
      :represented(at) =>
        0 <= at < state.entries.size and represents(state.entries[at], row.pattern)
      :untested(_) => every entry in state.entries { not represents(entry, row.pattern) }
    }
  }

  // No further render could test calls that can't be read, so no other reason is given for them.
  claim every row in result {
    if row.pattern is :indirect { row.status is :untested(:unreadable) }
  }

  // Skipping is the reason exactly when all of its articles are skipped, and none is chosen anyway.
  claim every row in result {
    (row.status is :untested(:skipped)) == is_passed_over(row.pattern, state)
  }

  compared = representatives(state.entries)
  reasons = reasons_among(state.entries)
  var rows = List<Coverage>()
  for pattern, usage in state.survey.usage {
    status: Status = if compared.get(pattern) is some(at) {
      :represented(at)
    } else if pattern is :indirect {
      :untested(:unreadable)
    } else {
      :untested(
        reasons.get(pattern) else if usage.are_all_skipped { :skipped } else { :not_chosen }
      )
    }

    rows.push(Coverage { pattern, usage, status })
  }

  rows.sort_by(row => -row.usage.articles)
  rows
}

// Finds the first compared entry that has a call with each pattern.
fn representatives(entries: [Entry]) -> Map<Pattern, Int> {
  claim every pattern, at in result { 0 <= at < entries.size and represents(entries[at], pattern) }
  claim every entry in entries {
    every pattern in entry.job.article.patterns {
      if represents(entry, pattern) { result.has(pattern) }
    }
  }

  var found = Map<Pattern, Int>()
  for at, entry in entries {
    if comparison_of(entry) is none { continue }
    for pattern in entry.job.article.patterns {
      if pattern is :direct(_) and not found.has(pattern) { found[pattern] = at }
    }
  }

  found
}

// Says why each chosen article that hasn't been compared leaves its patterns untested.
fn reasons_among(entries: [Entry]) -> Map<Pattern, Reason> {
  claim every _, reason in result { reason is :pending | :inconclusive }
  claim every pattern: Pattern {
    result.has(pattern) == any entry in entries {
      comparison_of(entry) is none and entry.job.article.patterns.has(pattern)
    }
  }

  var reasons = Map<Pattern, Reason>()
  for entry in entries {
    if comparison_of(entry) is not none { continue }
    for pattern in entry.job.article.patterns {
      reasons[pattern] = if entry.progress is :done(_) { :inconclusive } else { :pending }
    }
  }

  reasons
}

pub fn verdict_of(entry: Entry) -> Verdict? {
  if entry.progress is :done(outcome) { outcome.verdict() } else { none }
}

pub fn comparison_of(entry: Entry) -> read Comparison? {
  if entry.progress is :done(outcome) and outcome.value is :compared(pair) { pair } else { none }
}

// Something that was found, and the indexes of the entries that have it.
pub data Group<T> { finding: T, entries: List<Int> }

spec fn has_change(entry: Entry, change: Change) -> Bool {
  entry.progress is :done(outcome)
    and outcome.value is :compared(pair)
    and pair.differences.any(difference => difference.change == change)
}

// Each group has the context from its first article. The largest groups come first.
pub fn difference_groups(entries: [Entry]) -> List<Group<Difference>> {
  // Every difference is shown, and only once.
  claim every entry in entries {
    if entry.progress is :done(outcome) and outcome.value is :compared(pair) {
      every difference in pair.differences {
        result.any(group => group.finding.change == difference.change)
      }
    }
  }

  claim result.all_distinct(group => group.finding.change)

  // A group has exactly the articles that have its difference, once each.
  claim every group in result {
    group.entries.size > 0 and group.entries.all_distinct(at => at)
  }

  claim every group in result {
    every at: Int {
      group.entries.has(at)
        == (0 <= at < entries.size and has_change(entries[at], group.finding.change))
    }
  }

  found = entries.map(entry => if comparison_of(entry) is some(sides) {
    copy sides.differences
  } else {
    []
  })

  grouped(found, difference => copy difference.change)
}

spec fn has_fault(entry: Entry, fault: Text) -> Bool {
  entry.progress is :done(outcome)
    and outcome.value is :compared(pair)
    and pair.new_faults.has(fault)
}

pub fn fault_groups(entries: [Entry]) -> List<Group<Text>> {
  claim every entry in entries {
    every fault: Text {
      if has_fault(entry, fault) { result.any(group => group.finding == fault) }
    }
  }

  claim result.all_distinct(group => group.finding)
  claim every group in result {
    every at: Int {
      group.entries.has(at) == (0 <= at < entries.size and has_fault(entries[at], group.finding))
    }
  }

  found = entries.map(entry => if comparison_of(entry) is some(sides) {
    copy sides.new_faults
  } else {
    []
  })

  grouped(found, fault => copy fault)
}

// `found` has each entry's findings. Those with the same key make a group.
fn grouped<T: Copy, K: Key + Copy>(found: [List<T>], key: fn(T) -> K) -> List<Group<T>> {
  proved require every findings in found { findings.all_distinct(key) }
  claim every findings in found {
    every finding in findings { result.any(group => key(group.finding) == key(finding)) }
  }

  claim result.all_distinct(group => key(group.finding))
  claim every group in result {
    group.entries.size > 0 and group.entries.all_distinct(at => at)
  }

  claim every group in result {
    every at in group.entries {
      0 <= at < found.size and found[at].any(finding => key(finding) == key(group.finding))
    }
  }

  claim every group in result {
    every at, findings in found {
      every finding in findings {
        if key(finding) == key(group.finding) { group.entries.has(at) }
      }
    }
  }

  var groups = Map<K, Group<T>>()
  for at, findings in found {
    invariant every common, group in groups {
      key(group.finding) == common
        and group.entries.size > 0
        and group.entries.all_distinct(member => member)
    }

    invariant every common, group in groups {
      every member in group.entries {
        0 <= member < at and found[member].any(other => key(other) == common)
      }
    }

    invariant every member in 0..at {
      every other in found[member] {
        groups.has(key(other)) and groups[key(other)].entries.has(member)
      }
    }

    for done, finding in findings {
      invariant every common, group in groups {
        key(group.finding) == common
          and group.entries.size > 0
          and group.entries.all_distinct(member => member)
      }

      invariant every common, group in groups {
        every member in group.entries {
          0 <= member <= at and found[member].any(other => key(other) == common)
        }
      }

      invariant every common, group in groups {
        if group.entries.has(at) {
          any earlier in 0..done { key(findings[earlier]) == common }
        }
      }

      invariant every member in 0..at {
        every other in found[member] {
          groups.has(key(other)) and groups[key(other)].entries.has(member)
        }
      }

      invariant every other in findings[..done] {
        groups.has(key(other)) and groups[key(other)].entries.has(at)
      }

      groups.get_or_insert(key(finding), Group { finding, entries: [] }).entries.push(at)
    }
  }

  groups.values().sorted_by(group => -group.entries.size)
}

pub fn count(state: Board, verdict: Verdict?) -> Int {
  state.entries.count(entry => verdict_of(entry) == verdict)
}

// The whole report in one line.
pub fn summary(state: Board, rows: [Coverage], parameter_rows: [Parameter]) -> Text {
  templates = state.templates else return "waiting for the template and its draft"
  if not state.is_surveyed {
    return "draft {templates.draft.revision}: reading the articles"
  }

  var counts = Verdict.all.map(verdict => "{count(state, verdict)} {verdict.name}")
  counts.push("{count(state, none)} pending")
  represented = rows.count(row => row.status is :represented(_))
  var line = "draft {templates.draft.revision}: {counts.join(", ")}"
  line.add("; {represented} of {rows.size.with_noun("pattern", "patterns")} represented")
  line.add("; {parameter_counts(parameter_rows)}")
  if state.survey.unread.size > 0 {
    line.add("; {state.survey.unread.size.with_noun("article", "articles")} unread")
  }

  line
}

fn parameter_counts(rows: [Parameter]) -> Text {
  tested = rows.count(row => row.filling is :tested(_))
  filled = rows.count(row => row.articles > 0)
  (open, dropped) = (rows.count(row => row.is_open()), rows.count(row => row.is_dropped))
  var counts = "{tested} of {filled.with_noun("parameter", "parameters")} tested"
  if open > 0 { counts.add(", {open} open") }
  if dropped > 0 { counts.add(", {dropped} dropped") }
  counts
}
