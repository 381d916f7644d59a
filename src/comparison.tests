fn page(html: Str, revision: Int = 7) -> Attempt { :rendered(Rendering { revision, html }) }

fn verdict(before: Attempt, after: Attempt) -> Verdict { compare(7, before, after).verdict() }

const lua_error = `<strong class="error">Lua error</strong>`
const lua_timeout = `<b class="error">The time allocated for running scripts has expired.</b>`

test "two pages are unchanged, changed or broken" {
  expect verdict(page("a"), page("a")) == :unchanged
  expect verdict(page("a"), page("a ")) == :changed
  expect verdict(page("a"), page(lua_error)) == :broke
  expect verdict(page(lua_error), page(lua_error)) == :unchanged
  expect verdict(page(lua_error), page("a")) == :changed
}

test "a link to a missing template breaks the page" {
  after = Rendering {
    revision: 7,
    html: "<a>Template:Q&amp;A</a>",
    missing_templates: ["Template:Q&A", "Module:Optional"],
  }

  expect compare(7, page("a"), :rendered(after)) is :compared(pair)
    and pair.new_faults == ["Template:Q&A doesn't exist"]
}

test "there's no verdict unless both sides rendered the revision that was asked for" {
  bad = each(Attempt.timed_out, Attempt.failed("refused"), page("a", revision: 8))
  expect verdict(bad, page("a")) == :inconclusive
  expect verdict(page("a"), bad) == :inconclusive
  expect verdict(bad, bad) == :inconclusive
}

test "the reason says which side went wrong" {
  expect compare(7, page("a"), :timed_out) == :inconclusive("with the draft, the render timed out")
  expect compare(7, page("a", revision: 8), page("a"))
    == :inconclusive("with the live template, revision 8 was rendered instead of 7")
}

test "a timeout inside the page isn't unchanged either" {
  expect verdict(page(lua_timeout), page(lua_timeout)) == :inconclusive
  expect verdict(page("a"), page(lua_timeout)) == :broke
}
