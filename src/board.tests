import ./samples {
  article, board_of, draft, error_page, finish, run_next, see, start, survey_of, texts,
}

fn start_all(edit state: Board) -> List<Int> {
  var order = List<Int>()
  while state.start_next() is some(job) { order.push(job.article.id) }
  order
}

// A render has shown that the draft uses `used`, and the live template `live_used`. Each of those
// pages has had this sighting, and nothing has been compared yet.
fn board_following(sighting: Sighting, used: [Text] = [], live_used: [Text] = []) -> Board {
  var state = board_of(["a", "b", "c"])
  _ = run_next(edit state, "same", used, live_used)
  for title in used + live_used { see(edit state, title, sighting) }
  state
}

test "nothing starts until both the templates and the articles are known" {
  var state = Board(25)
  state.set_templates(draft(1))
  expect state.start_next() is none and not state.is_settled()
  state.set_survey(Frozen.of(survey_of(["a"])))
  expect run_next(edit state, "same") == 1 and state.is_settled()
}

test "a new draft drops the old one's work, and the same draft again doesn't" {
  var state = board_of(["a", "b"])
  _ = run_next(edit state, "same")
  late = start(edit state)
  state.set_templates(draft(1))
  expect state.is_wanted(late) and state.start_next() is none

  state.set_templates(draft(2))
  expect start_all(edit state) == [1, 2] and not state.is_wanted(late)
  finish(edit state, late, error_page)
  expect state.broken.is_empty() and state.entries.all(entry => entry.progress is :rendering)
}

test "an edit to one article only redoes that article" {
  var state = board_of(["a", "b", "c"])
  _ = run_next(edit state, "same")
  edited = start(edit state)
  untouched = start(edit state)
  state.set_survey(Frozen.of(Survey([
    article(1, "a"),
    article(2, "b", revision: 2),
    article(3, "c"),
  ])))
  expect state.is_wanted(untouched) and not state.is_wanted(edited)
  expect start_all(edit state) == [2]
}

test "a scan only chooses again if an article came, went, was renamed or has other patterns" {
  (first, second, spare) = (article(1, "ab"), article(2, "c"), article(3, "ab"))
  var state = board_of(["ab", "c", "ab"])
  for after in ["same", error_page] { _ = run_next(edit state, after) }
  rescans: List<(List<Article>, List<Int>)> = [
    ([spare, second, first], [1, 2]),
    ([first, second, article(3, "ba", revision: 2)], [1, 2]),
    ([first, second, spare, article(4, "a")], [2, 1]),
    ([first, second], [2, 1]),
    ([first, second, article(4, "ab")], [2, 1]),
    ([first, second, Article { ..spare, title: "Renamed" }], [2, 1]),
    ([first, second, article(3, "")], [2, 1]),
    ([first, second, article(3, "a", revision: 2)], [2, 1]),
  ]
  (listed, chosen) = rescans[each(0..rescans.size)]
  state.set_survey(Frozen.of(Survey(listed)))
  expect state.entries.map(entry => entry.job.article.id) == chosen and state.is_settled()
}

test "an article that broke goes first until it's seen to work" {
  var state = board_of(["a", "b", "c"])
  for after in ["same", "other", error_page] { _ = run_next(edit state, after) }

  state.set_templates(draft(2))  // This draft is replaced before anything is rendered.
  state.set_templates(draft(3))
  expect run_next(edit state, none) == 3

  state.set_templates(draft(4))
  expect run_next(edit state, "same") == 3

  state.set_templates(draft(5))
  expect start_all(edit state) == [1, 2, 3]
}

test "an article that broke stays chosen when a better representative appears" {
  var state = board_of(["a"], limit: 1)
  _ = run_next(edit state, error_page)
  state.set_survey(Frozen.of(survey_of(["a", "abc"])))
  expect state.is_settled()
  state.set_templates(draft(2))
  expect start_all(edit state) == [1]
}

test "an article that broke goes first after its text is withheld, and no other unread one is tried" {
  var state = board_of(["a", "b"])
  for after in ["same", error_page] { _ = run_next(edit state, after) }
  state.set_survey(Frozen.of(Survey([
    article(1, "a"),
    article(2, "", revision: 2),
    article(3, ""),
  ])))
  state.set_templates(draft(2))
  expect start_all(edit state) == [2, 1]
}

test "articles that broke in the previous run go first" {
  var state = Board(25, broken: Map.of_pairs([(2, 1), (9, 1)]))
  state.set_templates(draft(1))
  state.set_survey(Frozen.of(survey_of(["a", "a", "b"])))
  expect start_all(edit state) == [2, 3]
}

test "the choice follows the touched parameters when either text or the articles change" {
  var state = board_of(["a", "a", "b", "c"], limit: 1)
  state.set_templates(texts("", `{{{b}}}`))
  expect start_all(edit state) == [3]
  state.set_templates(texts(`{{{b}}}` + "\n" + `{{{c}}}`, `{{{b}}}`))
  expect start_all(edit state) == [4]
  state.set_survey(Frozen.of(survey_of(["a", "c", "b", "a"])))
  expect start_all(edit state) == [2]
}

test "a timeout is tried again, but not before the others have had a turn" {
  var state = board_of(["a", "b"])
  _ = run_next(edit state, none)
  state.retry()
  expect run_next(edit state, "same") == 2 and state.is_settled()
  state.retry()
  expect start_all(edit state) == [1]
}

// ## The draft's other pages

test "a render only counts if it began after the first look at each part that it used" {
  var state = board_of(["a", "b", "c"])
  _ = run_next(edit state, "same", ["Shared"], live_used: ["Shared"])
  slow = start(edit state)
  _ = run_next(edit state, error_page, ["Shared", "M"], live_used: ["Shared"])
  expect state.followed.pages.keys() == ["M"] and state.start_next() is none

  see(edit state, "M", :at(1))
  finish(edit state, slow, error_page, ["M"])
  expect state.broken.is_empty()
  for id in [2, 3] { expect run_next(edit state, "same", ["M"]) == id }
  see(edit state, "M", each(Sighting.at(1), Sighting.unanswered))
  see(edit state, "Shared", :at(2))
  expect state.is_settled()
}

test "a page that becomes a part has the articles redone that had used it on both sides" {
  var state = board_of(["a", "b", "c"])
  finish(edit state, start(edit state), "same", ["M"], live_used: ["M"])
  slow = start(edit state)
  _ = run_next(edit state, "same", ["M"])
  see(edit state, "M", :at(1))
  finish(edit state, slow, "same", ["M"], live_used: ["M"])
  expect start_all(edit state) == [1, 2, 3]
}

test "editing, creating or deleting a part makes a new draft" {
  (was, now) = each(
    (Sighting.at(1), Sighting.at(2)),
    (Sighting.missing, Sighting.at(2)),
    (Sighting.at(1), Sighting.missing),
  )
  var state = board_following(was, used: ["M"])
  late = start(edit state)
  for after in ["same", error_page] { _ = run_next(edit state, after) }
  see(edit state, "M", :unanswered)
  see(edit state, "M", now)
  used: List<Text> = if now is :missing { [] } else { ["M"] }
  expect run_next(edit state, "same", used) == 3 and state.broken.is_empty()

  see(edit state, "M", was)
  expect start_all(edit state) == [1, 2, 3] and not state.is_wanted(late)
}

test "results from before the wiki first answered about a part are redone, as the same draft's" {
  var state = board_following(:unanswered, used: ["M"])
  for after in ["same", "same", error_page] { _ = run_next(edit state, after, ["M"]) }
  expect state.is_settled()
  see(edit state, "M", :at(1))
  expect run_next(edit state, "same", ["M"]) == 3 and state.broken.has(3)
  expect start_all(edit state) == [1, 2]
}

test "a render that finds a missing part is redone after another look, but only once" {
  var state = board_following(:missing, used: ["M"])
  for id in [1, 2, 3] {
    expect run_next(edit state, "same", ["M"]) == id and state.start_next() is none
    see(edit state, "M", each(Sighting.missing, Sighting.unanswered))
    expect run_next(edit state, "same", ["M"]) == id
  }

  expect state.is_settled()
}

test "a page stays a part until the draft's own page changes" {
  var state = board_following(:at(1), used: ["M"])
  late = start(edit state)
  state.set_templates(Frozen.of(Templates { live: draft(2).draft, draft: draft(1).draft }))
  state.set_survey(Frozen.of(survey_of([])))
  expect state.followed.pages.keys() == ["M"]
  state.set_templates(draft(2))
  finish(edit state, late, "same", ["M"])
  expect state.followed.pages.is_empty()
}

// ## The live template's other pages

test "editing, creating or deleting a live page redoes everything, and forgives nothing" {
  (was, now) = each(
    (Sighting.at(1), Sighting.at(2)),
    (Sighting.missing, Sighting.at(2)),
    (Sighting.at(1), Sighting.missing),
  )
  var state = board_following(was, live_used: ["L"])
  late = start(edit state)
  for after in ["same", error_page] { _ = run_next(edit state, after) }
  see(edit state, "L", now)
  expect run_next(edit state, "same") == 3 and state.broken.has(3)
  expect start_all(edit state) == [1, 2] and not state.is_wanted(late)
}

test "a live page is part of the draft too, once some article uses it only with the draft" {
  var state = board_following(:at(1), live_used: ["L"])
  expect run_next(edit state, error_page, ["L"]) == 1 and state.broken.has(1)
  expect run_next(edit state, "same", live_used: ["L"]) == 2
  see(edit state, "L", :at(2))
  expect run_next(edit state, "same", ["L"]) == 1 and state.broken.is_empty()
}

test "a render that finds a missing live page is redone after another look, but only once" {
  var state = board_following(:missing, live_used: ["L"])
  expect run_next(edit state, "same", live_used: ["L"]) == 1 and state.start_next() is none
  see(edit state, "L", :missing)
  for id in [1, 2] { expect run_next(edit state, "same", live_used: ["L"]) == id }
}
