import ./samples { article, survey_of, survey_of_calls }

fn choice(uses: [Str], first: [Int] = [], limit: Int = 25, skip: [Int] = []) -> List<Int> {
  survey_of(uses, skip).choose(first, limit, Reads("", "", [])).map(chosen => chosen.id)
}

test "one article stands for all those with its patterns" {
  expect choice(["a", "a", "b", "ab", "c"]) == [4, 5]
  expect choice([]).is_empty()
}

test "under a limit, the most used patterns win, and then the oldest article" {
  expect choice(["a", "b", "c", "c", "b", "c"], limit: 2) == [3, 2]
}

test "articles that must go first do, even if they add nothing or exceed the limit" {
  expect choice(["a", "a", "b", "a"], first: [4, 2]) == [4, 2, 3]
  expect choice(["a", "a", "b", "a"], first: [4, 2], limit: 1) == [4, 2]
  expect choice(["a", "b"], first: [9, 2, 2], limit: 2) == [2, 1]
}

test "a skipped article is passed over, and uses up none of the limit" {
  expect choice(["abc", "ab", "c"], limit: 2, skip: [1]) == [2, 3]
  expect choice(["a", "b"], skip: [1, 2]).is_empty()
}

test "skipped articles still count in the weights" {
  expect choice(["a", "a", "b", "b", "b"], skip: [3, 4]) == [5, 1]
}

test "a skipped article that must go first does, and what it has isn't new" {
  expect choice(["a", "a", "b"], first: [2], skip: [2]) == [2, 3]
}

test "an article that's listed twice counts once" {
  expect Survey([article(1, "a"), article(1, "a")]).usage[:direct("|a")].articles == 1
}

test "an article counts once for a parameter, however many of its calls fill it" {
  found = survey_of_calls(["|a|b= |a|c", "|a|b=", "?", ""])
  expect ["a", "b", "c"].map(name => found.articles_filling(name)) == [2, 0, 1]
}

test "each call fills a parameter, leaves it blank or omits it, unless it's indirect or unread" {
  calls = survey_of_calls(["|a|b=|e= |a|b=|c", "?", ""]).calls
  expect ["a", "b", "c", "d", "e"].map(name => Way.all.filter(way => calls.do(way, name)))
    == [[:fill], [:leave_blank], [:fill, :omit], [:omit], [:leave_blank, :omit]]
  expect not survey_of_calls(["?", ""]).calls.do(each(Way.all), "a")
}

test "a call with no parameters fills none, unlike one whose parameter has no name" {
  expect survey_of_calls(["-", "|="]).calls.filled.is_empty()
  expect survey_of_calls(["|"]).calls.filled.keys() == [""]
}

type Letter = a | b | c | d | e | f

test "the choice matches a plain greedy search" (articles: List<List<Letter>>, limit: u8) {
  uses = articles.map(letters => letters.map(letter => letter.name).join(""))
  var left = Letter.all.map(letter => letter.name), expected = List<Int>()
  while expected.size < limit % 7 {
    gains = uses.map(
      own => left
        .filter(name => own.contains(name))
        .sum(name => uses.count(other => other.contains(name)))
    )
    best = gains.max() else break
    if best == 0 { break }
    at = gains.find(best) else panic("the best gain is one of them")
    expected.push(at + 1)
    left.retain(name => not uses[at].contains(name))
  }

  expect choice(uses.map(own => own[..]), limit: limit % 7) == expected
}

// ## Choosing by parameters

// Both texts are `text`.
fn picks(calls: [Str], text: Str = "", touched: [Text] = [], first: [Int] = []) -> List<Int> {
  survey_of_calls(calls).choose(first, 25, Reads(text, text, touched)).map(chosen => chosen.id)
}

test "touched parameters are filled first, then omitted, and then come the others and patterns" {
  calls: List<Str> = ["|t", "|t", "|t", "|a|t", "-", "|t|u"]
  expect picks(calls, touched: ["t", "u"]) == [6, 5, 4, 1]
}

test "leaving a touched parameter blank counts one, and so does omitting it" {
  expect picks(["|t", "|t=", "|t=", "-", "|a|t"], touched: ["t"]) == [5, 2, 4, 1]
  expect picks(["|t", "|t=", "|t=", "|t= -"], touched: ["t"]) == [1, 4]
}

test "a parameter that neither text reads only counts if they read none" {
  calls: List<Str> = ["|a", "|a", "|a|typo"]
  expect picks(calls, `{{{a}}}`) == [1, 3] and picks(calls) == [3, 1]
}

test "what a broken article fills or omits isn't new" {
  calls: List<Str> = ["|a|t", "|t", "|b", "|b", "-"]
  expect picks(calls, touched: ["t"], first: [2]) == [2, 3, 1, 5]
}

table Shape | text: Str | fills: Str | blanks: Str {
  indirect  | "?"       | ""         | ""
  bare      | "-"       | ""         | ""
  blank     | "|a="     | ""         | "a"
  a         | "|a"      | "a"        | ""
  ab        | "|a|b"    | "ab"       | ""
  b         | "|a=|b"   | "b"        | "a"
  bc        | "|b|c"    | "bc"       | ""
  acd       | "|a|c|d"  | "acd"      | ""
  d         | "|c=|d"   | "d"        | "c"
}

fn fills(calls: [Shape], letter: Letter) -> Bool {
  calls.any(call => call.fills.contains(letter.name))
}

fn leaves_blank(calls: [Shape], letter: Letter) -> Bool {
  calls.any(call => call.blanks.contains(letter.name))
}

fn omits(calls: [Shape], letter: Letter) -> Bool {
  calls.any(call => call is not :indirect and not call.text.contains(letter.name))
}

type Shapes = List<Shape> where it.size <= 3
type Letters = List<Letter> where it.size <= 3
type Id = Int where 1 <= it <= 8
type Ids = List<Id> where it.size <= 3

fn names_of(letters: [Letter]) -> Set<Text> { Set.of(letters.map(letter => copy letter.name)) }

test "the choice matches a plain search by all four measures" (
  articles: [Shapes; 8],
  live: Letters,
  draft: Letters,
  touched: Letters,
  is_last_broken: Bool,
  skip: Ids,
  limit: u8,
) {
  first: List<Int> = if is_last_broken { [8] } else { [] }
  var expected = copy first
  while expected.size < limit % 9 {
    had = expected.flat_map(id => articles[id - 1])
    gains = List.filled_by(articles.size, index => {
      if skip.has(index + 1) { return (0, 0, 0, 0) }
      own = articles[index]
      new = Letter.all.filter(letter => fills(own, letter) and not fills(had, letter))
      read = live + draft
      watched = Letter.all.filter(letter => touched.has(letter))
      (
        new
          .filter(letter => touched.has(letter))
          .sum(letter => articles.count(other => fills(other, letter))),
        watched.count(letter => leaves_blank(own, letter) and not leaves_blank(had, letter))
          + watched.count(letter => omits(own, letter) and not omits(had, letter)),
        new
          .filter(letter => not touched.has(letter) and (read.has(letter) or read.is_empty()))
          .sum(letter => articles.count(other => fills(other, letter))),
        Shape.all
          .filter(shape => own.has(shape) and not had.has(shape))
          .sum(shape => articles.count(other => other.has(shape))),
      )
    })

    at = gains.find_where(gain => gains.all(other => gain >= other)) else panic("one is the best")
    if gains[at] == (0, 0, 0, 0) { break }
    expected.push(at + 1)
  }

  written = articles.map(own => own.map(shape => shape.text).join(" "))
  reads = Reads { live: names_of(live), draft: names_of(draft), touched: names_of(touched) }
  chosen = survey_of_calls(written.map(own => own[..]), skip.map(id => Int(id)))
    .choose(first, limit % 9, reads)
  expect chosen.map(pick => pick.id) == expected
}
