import ./rendering { Rendering }
import ./samples { board_of, error_page, run_next, start }

test "identical differences are grouped, whatever else differs" {
  var state = board_of(["a", "b", "c", "d", "e"])
  for after in ["? same", "same!", "same", "# same!"] { _ = run_next(edit state, after) }
  groups = of_differences(state.entries).map(group => (group.finding.change.added, group.entries))
  expect groups == [("!", [1, 3]), ("? ", [0]), ("# ", [3])]
}

test "identical faults are grouped" {
  var state = board_of(["a", "b", "c"])
  for after in [error_page, "other", "Ann" + error_page] { _ = run_next(edit state, after) }
  expect of_faults(state.entries) == [Group { finding: "Lua error", entries: [0, 2] }]
}

test "a row that the draft adds is one difference, whatever follows it in each article" {
  var state = board_of(["a", "b", "c"])
  row = "<tr><th>Status</th><td>Draft</td></tr>"
  for rest in ["", "<tr><th>Died</th><td>1852</td></tr>", "<tr><td colspan=2>Map</td></tr>"] {
    state.finish(
      start(edit state),
      :rendered(Rendering { revision: 1, html: "<table>{rest}</table>" }),
      :rendered(Rendering { revision: 1, html: "<table>{row}{rest}</table>" }),
    )
  }

  expect of_differences(state.entries).map(group => (group.finding.change, group.entries))
    == [(Change { removed: "", added: row }, [0, 1, 2])]
}
