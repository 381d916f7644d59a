import ./samples { error_page, run_next, start, survey_of_calls, texts }

// The first `count` articles are chosen, in order, since they broke in an earlier run.
fn board_with(calls: [Str], count: Size, live: Str = "", draft: Str = "") -> Board {
  broken = Map.of_pairs(List.filled_by(count, at => (at + 1, board.earlier_draft)))
  var state = Board(count, broken: broken)
  state.set_survey(Frozen.of(survey_of_calls(calls)))
  state.set_templates(texts(live, draft))
  state
}

test "touched parameters come first, then the most filled, and then by name" {
  state = board_with(
    ["|b|blank=|t|z", "|a|z"],
    1,
    `{{{unused}}}`,
    `{{{unused}}}` + "\n" + `{{{new}}} {{{t}}}`,
  )
  expect rows(state).map(row => (row.name, row.articles, row.is_touched()))
    == [("t", 1, true), ("new", 0, true), ("z", 2, false), ("a", 1, false), ("b", 1, false)]
}

test "a row names the earliest compared article, or gives the first reason" {
  var state = board_with(["|a|b|c|d=", "|a", "|a", "|a|b", "|b", "|a|b|c|d"], 5)
  _ = run_next(edit state, none)
  for after in [error_page, "same"] { _ = run_next(edit state, after) }
  _ = start(edit state)
  _ = run_next(edit state, none)
  expect rows(state).map(row => row.filling)
    == [:tested(1), :untested(:pending), :untested(:inconclusive), :untested(:not_chosen)]
  expect not rows(state).any(row => row.is_open())
}

test "a touched parameter is open until it's been compared each way, and again under a new draft" {
  var state = board_with(["|t", "?", "|t=", "-"], 4, draft: `{{{t}}}`)
  for _ in 0..4 {
    expect rows(state)[0].is_open()
    _ = run_next(edit state, "same")
  }

  expect not rows(state)[0].is_open()
  expect rows(state)[0].unfilled == Unfilled { blank: :tested(2), omitted: :tested(3) }
  state.set_templates(texts("", `{{{t}}}`, revision: 2))
  expect rows(state)[0].is_open()
}

test "one article is enough if it does all three, or if no article does the rest" {
  (tested, nobody) = (Status.tested(0), Status.untested(:no_article))
  (calls, filling, blank, omitted) = each(
    ("|t |t= -", tested, tested, tested),
    ("|t -", tested, nobody, tested),
    ("|t", tested, nobody, nobody),
    ("|t=", nobody, tested, nobody),
    ("-", nobody, nobody, tested),
    ("?", nobody, nobody, nobody),
  )
  var state = board_with([calls, "?", ""], 1, draft: `{{{t}}}`)
  _ = run_next(edit state, "same")
  row = rows(state)[0]
  expect row.filling == filling
    and row.unfilled == (Unfilled { blank, omitted })
    and not row.is_open()
}

test "a parameter is only dropped if it's filled, and no line of the draft reads it" {
  state = board_with(["|a|b|c=|d"], 1, `{{{a}}} {{{b}}} {{{c}}}`, `{{{b}}} <!-- {{{a}}} -->`)
  expect rows(state).filter(row => row.is_dropped).map(row => row.name) == ["a"]
}
