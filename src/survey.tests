import ./samples { article, survey_of, survey_of_calls }

fn choice(uses: [Str], first: [Int] = [], limit: Int = 25) -> List<Int> {
  survey_of(uses).choose(first, limit).map(chosen => chosen.id)
}

test "one article stands for all those with its patterns" {
  expect choice(["a", "a", "b", "ab", "c"]) == [4, 5]
  expect choice([]).is_empty()
}

test "under a limit, the most used patterns win, and then the oldest article" {
  expect choice(["a", "b", "c", "c", "b", "c"], limit: 2) == [3, 2]
}

test "articles that must go first do, even if they add nothing or exceed the limit" {
  expect choice(["a", "a", "b", "a"], first: [4, 2]) == [4, 2, 3]
  expect choice(["a", "a", "b", "a"], first: [4, 2], limit: 1) == [4, 2]
  expect choice(["a", "b"], first: [9, 2, 2], limit: 2) == [2, 1]
}

test "an article that's listed twice counts once" {
  expect Survey([article(1, "a"), article(1, "a")]).usage[:direct("|a")].articles == 1
}

test "an article counts once for a parameter, however many of its calls fill it" {
  found = survey_of_calls(["|a|b= |a|c", "|a|b=", "?", ""])
  expect ["a", "b", "c"].map(name => found.articles_filling(name)) == [2, 0, 1]
}

test "a blank or absent value leaves a parameter out, but an indirect or unread article doesn't" {
  calls = survey_of_calls(["|a|b= |a|b=|c", "?", ""]).calls
  expect ["a", "b", "c", "d"].map(name => calls.do(:leave_out, name)) == [false, true, true, true]
  expect not survey_of_calls(["?", ""]).calls.do(each(Way.all), "a")
}

test "a call with no parameters fills none, unlike one whose parameter has no name" {
  expect survey_of_calls(["-", "|="]).calls.filled.is_empty()
  expect survey_of_calls(["|"]).calls.filled.keys() == [""]
}

type Letter = a | b | c | d | e | f

test "the choice matches a plain greedy search" (articles: List<List<Letter>>, limit: u8) {
  uses = articles.map(letters => letters.map(letter => letter.name).join(""))
  var left = Letter.all.map(letter => letter.name), expected = List<Int>()
  while expected.size < limit % 7 {
    gains = uses.map(
      own => left
        .filter(name => own.contains(name))
        .sum(name => uses.count(other => other.contains(name)))
    )
    best = gains.max() else break
    if best == 0 { break }
    at = gains.find(best) else panic("the best gain is one of them")
    expected.push(at + 1)
    left.retain(name => not uses[at].contains(name))
  }

  expect choice(uses.map(own => own[..]), limit: limit % 7) == expected
}
