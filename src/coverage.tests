import ./parameters
import ./samples { board_of, draft, error_page, finish, run_next, start, survey_of_calls }
import ./status { Reason }
import ./summary

fn statuses(state: Board) -> List<(Text, Status)> {
  rows(state).map(row => (row.pattern.label(), row.status))
}

test "each pattern is represented, or untested for a reason" {
  var state = board_of(["d", "c", "c", "b", "b", "b", "a", "a", "a", "a"], limit: 3)
  _ = run_next(edit state, error_page)
  _ = run_next(edit state, none)
  expect statuses(state) == [
    ("|a", :tested(0)),
    ("|b", :untested(:inconclusive)),
    ("|c", :untested(:pending)),
    ("|d", :untested(:not_chosen)),
  ]
  expect summary.of(state, rows(state), parameters.rows(state))
    == "draft 1: 1 broke, 0 changed, 0 unchanged, 1 inconclusive, 1 pending; 1 of 4 patterns represented; 1 of 4 parameters tested"
}

test "a pattern is only put down to skipping if all of its articles are skipped" {
  var state = board_of([], limit: 1)
  state.set_survey(Frozen.of(survey_of_calls(["|a", "|a", "|b", "|b", "|c", "?"], skip: [3, 5, 6])))
  expect statuses(state) == [
    ("|a", :untested(:pending)),
    ("|b", :untested(:not_chosen)),
    ("|c", :untested(:skipped)),
    ("(through another template)", :untested(:unreadable)),
  ]
}

test "a pattern takes its reason from its last article, and a parameter from any that's pending" {
  var state = board_of(["ab", "ac"])
  jobs = [start(edit state), start(edit state)]
  (timed_out, reason) = each((0, Reason.pending), (1, Reason.inconclusive))
  finish(edit state, jobs[timed_out], none)
  expect statuses(state)[0] == ("|a", :untested(reason))
  expect parameters.rows(state)[0].filling == :untested(:pending)
}

test "one comparison is enough for a pattern, but only until the draft changes" {
  var state = board_of(["ab", "ac"])
  _ = run_next(edit state, "same")
  _ = run_next(edit state, none)
  expect statuses(state)[0] == ("|a", :tested(0))
  state.set_templates(draft(2))
  expect rows(state).all(row => row.status == :untested(:pending))
}
