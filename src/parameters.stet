// What editors are told about each parameter: which article tests it, or why none does.
import ./board { Board, Entry }
import ./patterns { Calls, Way }
import ./status { Status }
import ./survey { Survey }

const unchosen = Status.untested(:not_chosen)

// Whether some article could test it, and none has.
fn is_gap(status: Status) -> Bool { status is :untested(reason) and reason is not :no_article }

pub data Unfilled { blank: Status, omitted: Status }

pub data Parameter {
  name: Text,
  articles: Int,  // how many fill it
  filling: Status,
  unfilled: Unfilled?,  // only for one that's touched
  is_dropped: Bool,
}

pub fn Parameter.is_touched(self) -> Bool { @unfilled is not none }

pub fn Parameter.is_open(self) -> Bool {
  @unfilled is some(unfilled)
    and (is_gap(@filling) or is_gap(unfilled.blank) or is_gap(unfilled.omitted))
}

spec fn is_compared(entry: Entry) -> Bool {
  entry.progress is :done(outcome) and outcome.value is :compared(_)
}

spec fn some_article_does(state: Board, way: Way, name: Text) -> Bool {
  any _, article in state.survey.articles { article.does(way, name) }
}

// Each article that does that is skipped, and none of them was chosen because it broke.
spec fn are_all_passed_over(state: Board, way: Way, name: Text) -> Bool {
  (every entry in state.entries { not entry.job.article.does(way, name) })
    and every _, article in state.survey.articles {
      if article.does(way, name) { state.survey.skip.has(article.title) }
    }
}

spec fn tests(entry: Entry, way: Way, name: Text) -> Bool {
  is_compared(entry) and entry.job.article.does(way, name)
}

spec fn is_right(status: Status, state: Board, way: Way, name: Text) -> Bool {
  if not some_article_does(state, way, name) {
    status is :untested(:no_article)
  } else if are_all_passed_over(state, way, name) {
    status is :untested(:skipped)
  } else {
    sums_up(status, state.entries, state.entries.size, way, name)
  }
}

// Going by the first `count` entries, a status names the earliest compared one that does that, or
// else gives the first reason.
spec fn sums_up(status: Status, entries: [Entry], count: Int, way: Way, name: Text) -> Bool {
  0 <= count <= entries.size and match status {
    :tested(at) => 0 <= at < count
      and tests(entries[at], way, name)
      and every earlier in 0..at { not tests(entries[earlier], way, name) }
    :untested(reason) => reason is :pending | :inconclusive | :not_chosen
      and (every at in 0..count { not tests(entries[at], way, name) })
      and (reason is :pending) == (any at in 0..count {
        entries[at].job.article.does(way, name) and entries[at].progress is not :done(_)
      })
      and (reason is :not_chosen)
        == (every at in 0..count { not entries[at].job.article.does(way, name) })
  }
}

spec fn are_calls_of(chosen: [Calls], entries: [Entry]) -> Bool {
  chosen.size == entries.size and every at in 0..entries.size {
    every way: Way {
      every name: Text {
        chosen[at].do(way, name) == entries[at].job.article.does(way, name)
      }
    }
  }
}

// Returns the touched parameters first, then the most filled, and then by name.
pub fn rows(state: Board) -> List<Parameter> {
  // Each parameter that's filled or touched has one row, and no other has any.
  claim every name: Text {
    result.any(row => row.name == name)
      == (some_article_does(state, :fill, name) or state.reads.touched.has(name))
  }

  claim result.all_distinct(row => row.name)
  claim every row in result { describes(row, state) }

  chosen = state.entries.map(entry => Calls(entry.job.article.patterns))
  filling = filling_statuses(state.entries, chosen)
  names = state.reads.touched.union(state.survey.calls.filled).keys()
  prove every name: Text {
    state.survey.calls.do(:fill, name) == some_article_does(state, :fill, name)
  }

  prove every name: Text {
    names.has(name) == (some_article_does(state, :fill, name) or state.reads.touched.has(name))
  }

  var found = names.map(name => row_for(name, state, chosen, filling.get(name) else unchosen))
  prove every name in names { found.any(row => row.name == name) }
  found.sort_by(row => (not row.is_touched(), -row.articles, row.name[..]))
  found
}

spec fn describes(row: Parameter, state: Board) -> Bool {
  name = row.name
  row.articles == state.survey.articles.values().count(article => article.does(:fill, name))
    and is_right(row.filling, state, :fill, name)
    and (row.unfilled is not none) == state.reads.touched.has(name)
    and (if row.unfilled is some(unfilled) {
      is_right(unfilled.blank, state, :leave_blank, name)
        and is_right(unfilled.omitted, state, :omit, name)
    })
    and row.is_dropped
      == (some_article_does(state, :fill, name)
        and state.reads.live.has(name)
        and not state.reads.draft.has(name))
}

// Each touched parameter is filled by a compared article, left blank by one and omitted by one, as
// far as there are such articles.
pub spec fn are_touched_tested(state: Board) -> Bool {
  every name in state.reads.touched { is_tested_every_way(state, name) }
}

spec fn is_tested_every_way(state: Board, name: Text) -> Bool {
  every way: Way {
    if some_article_does(state, way, name) {
      any entry in state.entries { tests(entry, way, name) }
    }
  }
}

pub fn has_open(state: Board) -> Bool {
  claim result == not are_touched_tested(state)

  // A draft that drops a parameter can't pass until an article that fills it has been compared.
  claim if not result {
    every _, article in state.survey.articles {
      every name in state.reads.live {
        if article.does(:fill, name) and not state.reads.draft.has(name) {
          any entry in state.entries { tests(entry, :fill, name) }
        }
      }
    }
  }

  found = rows(state)
  prove every row in found {
    row.is_open()
      == (state.reads.touched.has(row.name) and not is_tested_every_way(state, row.name))
  }

  found.any(row => row.is_open())
}

// `chosen` has each entry's calls, and `filling` is what those do for this parameter.
fn row_for(name: Text, state: Board, chosen: [Calls], filling: Status) -> Parameter {
  proved require are_calls_of(chosen, state.entries)
  proved require sums_up(filling, state.entries, state.entries.size, :fill, name)
  claim result.name == name and describes(result, state)

  reads = state.reads
  unfilled: Unfilled? = if reads.touched.has(name) {
    Unfilled {
      blank: status_of(:leave_blank, name, state, chosen),
      omitted: status_of(:omit, name, state, chosen),
    }
  } else {
    none
  }

  is_filled = state.survey.calls.do(:fill, name)
  Parameter {
    name,
    articles: state.survey.articles_filling(name),
    filling: explained(filling, state.survey, :fill, name),
    unfilled,
    is_dropped: is_filled and reads.live.has(name) and not reads.draft.has(name),
  }
}

// If no chosen article could test the parameter that way, the survey says why.
fn explained(status: Status, found: Survey, way: Way, name: Text) -> Status {
  if status != unchosen { return status }
  if not found.calls.do(way, name) { return :untested(:no_article) }
  Status.of_unchosen(found.unskipped_calls.do(way, name))
}

// Articles can fill any number of misspelled names, so one pass settles them all.
fn filling_statuses(entries: [Entry], chosen: [Calls]) -> Map<Text, Status> {
  proved require are_calls_of(chosen, entries)
  claim every name: Text {
    sums_up(result.get(name) else unchosen, entries, entries.size, :fill, name)
  }

  var statuses = Map<Text, Status>()
  for at, entry in entries {
    invariant every other: Text {
      sums_up(statuses.get(other) else unchosen, entries, at, :fill, other)
    }

    names = chosen[at].filled.keys()
    for done, name in names {
      invariant every other: Text {
        sums_up(
          statuses.get(other) else unchosen,
          entries,
          if names[done..].has(other) { at } else { at + 1 },
          :fill,
          other,
        )
      }

      statuses[name] = with_entry(statuses.get(name) else unchosen, entry, at)
    }
  }

  statuses
}

fn status_of(way: Way, name: Text, state: Board, chosen: [Calls]) -> Status {
  proved require are_calls_of(chosen, state.entries)
  claim is_right(result, state, way, name)

  var status = unchosen
  for at, entry in state.entries {
    invariant sums_up(status, state.entries, at, way, name)

    if chosen[at].do(way, name) { status = with_entry(status, entry, at) }
  }

  explained(status, state.survey, way, name)
}

// Takes account of one more entry whose article could test the parameter. Unlike a pattern, it's
// pending while any such entry is, unless one has been compared.
fn with_entry(status: Status, entry: Entry, at: Int) -> Status {
  if status is :tested(_) { return status }
  next = Status.of_entry(entry, at)
  if status is :untested(:pending) and next is :untested(_) { status } else { next }
}
