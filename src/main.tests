// These tests run the real main against a fake wiki, on a simulated network, disk and clock.
import html
import sim
import server/scenarios {
  CommandResult, Peers, becomes_true, peer_address, read_file, run_command, set_disk_fault,
  set_peer, start_command, wait,
}
import ./fake_wiki { breaks, comment, includes, only_in }
import ./samples { error_page, german_timeout, script_error }
import ./scenes {
  chosen_revisions, chosen_titles, command, last_line, once, report_text, river_wiki, rivers,
  rows_under, save_draft, save_live, shows, stop, take_wiki_down, tried_with, unmatched_titles,
  with_tool,
}

with scenarios
with Peers = river_wiki()

const one_article: [(Str, Str)] = [("Avon", `{{Box}}`)]

test "one pass previews an article for each pattern, and groups their difference" {
  with_tool(() => {
    run = once()
    expect run.exit_code == 0 and run.stderr == ""
    expect last_line(run.stdout)
      == "draft 6: 0 broke, 3 changed, 0 unchanged, 0 inconclusive, 0 pending; 3 of 3 patterns represented; 3 of 3 parameters tested"
    expect Peers.renders.map(render => render.revision).sorted() == [1, 1, 3, 3, 4, 4]
    expect report_text().count("<del>Name</del><ins>Title</ins>") == 1
    expect report_text().contains("In 3 articles")
    expect (read_file("out/previews/article3-live5-draft6.after.html") else "").contains("<p>Title")
  })
}

test "patterns over the limit are listed as untested" {
  with_tool(() => {
    expect last_line(once("--articles 1").stdout)
      .ends_with("1 of 3 patterns represented; 2 of 3 parameters tested")
    expect report_text().contains("Untested patterns (2)")
  })
}

test "a < in a tag's attribute doesn't add a parameter" {
  with_tool(() => {
    Peers.reset(
      [("Avon", `{{Box|name=Avon<ref name="a<b">Atlas|page=3</ref>}}`)],
      "Name",
      "Name" + comment,
    )
    expect last_line(once().stdout).ends_with("1 of 1 pattern represented; 1 of 1 parameter tested")
    expect report_text().contains("<code>|name</code>")
  })
}

test "calls through other templates are untested, even once one of their articles is compared" {
  with_tool(() => {
    articles: [(Str, Str)] = [
      ("Avon", `{{Box|name=x}}`),
      ("Beck", `{{Infobox stream}}`),
      ("Canal", `{{Infobox canal|locks=2}}`),
    ]
    Peers.reset(articles, "Name", "Name" + breaks("Canal"))
    run = once()
    expect run.exit_code == 0 and tried_with("Name" + breaks("Canal")).sorted() == [1, 2]
    expect last_line(run.stdout).ends_with(
      "2 unchanged, 0 inconclusive, 0 pending; 1 of 2 patterns represented; 1 of 1 parameter tested"
    )
    untested = html.unescape(report_text().cut_text("Untested patterns (1)").1 else "")
    expect untested.contains("(through another template)</code></td><td>2</td>")
      and untested.contains("<td>its calls can't be read</td>")
  })
}

test "a missing template doesn't break an article that only has its name inside another" {
  with_tool(() => {
    live = `<a title="Template:Flags of Europe">v</a>`
    Peers.reset(one_article, live, live + includes("Template:Flag"))
    run = once()
    expect run.exit_code == 0 and last_line(run.stdout).contains("1 unchanged")
  })
}

test "a second link to a missing template breaks an article" {
  with_tool(() => {
    link = `<a class="new">Template:Flag</a>`
    live = link + includes("Template:Flag")
    Peers.reset(one_article, live, link + live)
    expect once().exit_code == 1
    expect html.unescape(report_text()).contains(">Template:Flag doesn't exist<")
  })
}

test "a draft that breaks an article exits with 1" {
  with_tool(() => {
    Peers.save("Template:Other", "Name" + breaks("Dee"))
    run = once("--draft Other")
    expect run.exit_code == 1 and last_line(run.stdout).contains("1 broke, 0 changed, 2 unchanged")
  })
}

test "a broken article exits with 1 even if another timed out" {
  with_tool(() => {
    save_draft("Name" + breaks("Dee"))
    Peers.hung.add(3)
    run = once()
    expect run.exit_code == 1
    expect last_line(run.stdout).contains("1 broke, 0 changed, 1 unchanged, 1 inconclusive")
  })
}

test "a timeout is inconclusive, even for a draft that changes nothing" {
  with_tool(() => {
    save_draft("Name")
    Peers.hung.add(3)
    run = once()
    expect run.exit_code == 3
    expect last_line(run.stdout).ends_with(
      "2 unchanged, 1 inconclusive, 0 pending; 2 of 3 patterns represented; 2 of 3 parameters tested"
    )
    expect report_text().contains("the render timed out")
  })
}

test "scripts that time out on a German wiki are inconclusive too" {
  with_tool(() => {
    text = "Name" + only_in("Cam", script_error(german_timeout))
    Peers.reset(rivers, live: text, draft: text)
    run = once()
    expect run.exit_code == 3
    expect last_line(run.stdout).ends_with(
      "2 unchanged, 1 inconclusive, 0 pending; 2 of 3 patterns represented; 2 of 3 parameters tested"
    )
  })
}

test "scripts that time out are inconclusive even if a template hides the error" {
  with_tool(() => {
    save_draft("Name")
    Peers.out_of_time.add(3)
    run = once()
    expect run.exit_code == 3
    expect last_line(run.stdout).ends_with(
      "2 unchanged, 1 inconclusive, 0 pending; 2 of 3 patterns represented; 2 of 3 parameters tested"
    )
  })
}

test "a page that the wiki says it didn't finish is inconclusive, unless that's only its prose" {
  with_tool(() => {
    (markup, code, verdict) = each(
      (`<span class="error">Node-count limit exceeded</span>`, 3, "1 inconclusive"),
      (`<span class="error">Expansion depth limit exceeded</span>`, 3, "1 inconclusive"),
      ("<!-- WARNING: argument omitted, expansion size too large -->", 3, "1 inconclusive"),
      ("<p>Node-count limit exceeded</p>", 0, "1 unchanged"),
    )
    Peers.reset(one_article, markup, markup + comment)
    run = once()
    expect run.exit_code == code and last_line(run.stdout).contains(verdict)
  })
}

test "a page that's over a limit is inconclusive, or broke if only the draft's is" {
  with_tool(() => {
    (live, draft, code, verdict) = each(
      (1_000_207, 1_000_207, 3, "1 inconclusive"),
      (100, 1_000_207, 1, "1 broke"),
      (1_000_000, 1_000_000, 0, "1 unchanged"),
    )
    Peers.reset(one_article, "Name", "Name" + comment)
    Peers.nodes = Map.of_pairs([("Name", live), ("Name" + comment, draft)])
    run = once()
    expect run.exit_code == code and last_line(run.stdout).contains(verdict)
  })
}

test "an article whose text is withheld is listed, and keeps a pass from succeeding" {
  with_tool(() => {
    Peers.withheld.add(4)
    run = once()
    expect run.exit_code == 3
    expect last_line(run.stdout)
      .ends_with("2 of 2 patterns represented; 2 of 2 parameters tested; 1 article unread")
    expect report_text().contains("Dee: its patterns are unknown and untested")
    expect tried_with("Title").sorted() == [1, 3]
  })
}

test "an article that broke goes first even if its text is withheld now" {
  with_tool(() => {
    save_draft("A" + breaks("Dee"))
    expect once().exit_code == 1

    Peers.save("Dee", `{{Box|name=Dee|mouth=Dee Estuary}}`)
    Peers.withheld.add(8)
    save_draft("B" + breaks("Dee"))
    run = once("--jobs 1")
    expect tried_with("B" + breaks("Dee")) == [8, 3, 1]
    expect run.exit_code == 1 and last_line(run.stdout).ends_with("1 article unread")
  })
}

test "a single pass gives up if the draft is missing or the wiki is down" {
  with_tool(() => {
    missing = once("--draft Nothing")
    expect missing.exit_code == 3
      and missing.stderr.contains("the wiki has no page Template:Nothing")
    take_wiki_down()
    expect once().exit_code == 3 and report_text().contains("This may be out of date")
  })
}

test "a single pass gives up if only the articles can't be listed" {
  with_tool(() => {
    Peers.refuses_listing = true
    run = once()
    expect run.exit_code == 3 and run.stderr.contains("the wiki refused: ratelimited")
  })
}

test "a single pass tries each article once, however long it takes" {
  with_tool(() => {
    Peers.hung.extend([1, 3, 4])
    expect once("--timeout 45s").exit_code == 3
    expect tried_with("Title").sorted() == [1, 3, 4]
  })
}

test "the wiki renders unless another service is named" {
  with_tool(() => {
    expect run_command("Template:Box --wiki {peer_address("wiki")} --out out --once").exit_code == 0
    expect tried_with("Title").sorted() == [1, 3, 4]
  })
}

// ## Parameters

const infobox = [
  `Name {{{name|}}}`,
  `Length {{{length|}}}`,
  `Mouth {{{mouth|}}}`,
  `Image {{{image|}}}`,
].join("\n")

// Article n is at revision n.
const six_articles: [(Str, Str)] = [
  ("Article 1", `{{Box|name=a}}`),
  ("Article 2", `{{Box|name=a}}`),
  ("Article 3", `{{Box|name=a}}`),
  ("Article 4", `{{Box|name=a|length=1}}`),
  ("Article 5", `{{Box|name=a|length=1|mouth=b}}`),
  ("Article 6", `{{Box|name=a|length=|image=c|typo=d}}`),
]

test "if nothing is touched, the articles that fill the most are chosen" {
  with_tool(() => {
    Peers.reset(six_articles, infobox, "{infobox}\nFooter")
    run = once("--articles 3")
    expect run.exit_code == 0 and chosen_revisions() == ["5", "6", "1"]
    expect last_line(run.stdout).ends_with("3 of 4 patterns represented; 5 of 5 parameters tested")
  })
}

test "a touched parameter is filled and omitted, and a pass exits with 3 while it's open" {
  with_tool(() => {
    Peers.reset(six_articles, infobox, infobox.replace("image|", "image"))
    short = once("--articles 1")
    expect short.exit_code == 3 and chosen_revisions() == ["6"]
    expect last_line(short.stdout)
      .ends_with("1 of 4 patterns represented; 3 of 5 parameters tested, 1 open")
    expect rows_under("Parameters")[0] == [
      "image",
      "1",
      "touched, open",
      "[Article 6]",
      "no such article",
      "over the limit on articles",
    ]

    expect once("--articles 2").exit_code == 1 and chosen_revisions() == ["6", "5"]
    expect rows_under("Chosen articles").map(row => copy row[2]) == ["unchanged", "broke"]
  })
}

test "a broken article exits with 1 even if a parameter is open" {
  with_tool(() => {
    Peers.reset(six_articles, infobox, infobox.replace("length|", "lenght"))
    run = once("--articles 1")
    expect run.exit_code == 1 and last_line(run.stdout).ends_with("tested, 1 open, 1 dropped")
  })
}

test "a typo drops a parameter, which is listed but changes no exit code" {
  with_tool(() => {
    Peers.reset(six_articles, infobox, infobox.replace("length", "lenght"))
    run = once("--articles 2")
    expect run.exit_code == 3 and chosen_revisions() == ["5", "6"]  // Neither omits length.
    expect last_line(run.stdout)
      .ends_with("2 of 4 patterns represented; 5 of 5 parameters tested, 1 open, 1 dropped")
    expect rows_under("No longer read") == [["length", "2"]]
    expect rows_under("Parameters") == [
      ["length", "2", "touched, open", "[Article 5]", "[Article 6]", "over the limit on articles"],
      ["lenght", "0", "touched", "no such article", "no such article", "[Article 5]"],
      ["name", "6", "", "[Article 5]", "", ""],
      ["image", "1", "", "[Article 6]", "", ""],
      ["mouth", "1", "", "[Article 5]", "", ""],
      ["typo", "1", "", "[Article 6]", "", ""],
    ]

    complete = once("--articles 3")
    expect complete.exit_code == 0 and last_line(complete.stdout).ends_with("tested, 1 dropped")
  })
}

const two_rows = `{{{name|}}}` + "\n" + `{{{length|}}}`

// The draft breaks Dee, which is the only article with no length at all.
fn use_lengths() {
  articles: List<(Str, Str)> = [
    ("Aire", `{{Box|name=a|length=1}}`),
    ("Bann", `{{Box|name=a|length=}}`),
    ("Clyde", `{{Box|name=a|length=}}`),
    ("Dee", `{{Box|name=a}}`),
  ]
  Peers.reset(articles, two_rows, two_rows.replace("length|", "length"))
}

test "an article that leaves a parameter blank doesn't stand for one that omits it" {
  with_tool(() => {
    use_lengths()
    short = once("--articles 2")
    expect short.exit_code == 3 and chosen_titles() == ["Aire", "Bann"]
    expect last_line(short.stdout).ends_with("2 of 2 parameters tested, 1 open")
    expect rows_under("Parameters")[0]
      == ["length", "1", "touched, open", "[Aire]", "[Bann]", "over the limit on articles"]
    expect report_text().contains("<th>Filled in</th><th>Blank in</th><th>Omitted in</th></tr>")

    expect once("--articles 3").exit_code == 1 and chosen_titles() == ["Aire", "Bann", "Dee"]
    expect rows_under("Parameters")[0] == ["length", "1", "touched", "[Aire]", "[Bann]", "[Dee]"]
  })
}

// Everything that a template can tell about a parameter, short of looking at its value.
table Given | text: Str {
  filled    | "|length=1"
  blank     | "|length= "
  absent    | ""
}

type Call { length: Given, has_mouth: Bool }
type Users = List<(Call, Call?)> where 1 <= it.size <= 5
type Room = Int where 1 <= it <= 3

test "a draft that breaks on one way of giving a touched parameter never passes" (
  users: Users,
  fatal: Given,
  room: Room,
) {
  with_tool(() => {
    Peers.reset([], "Name", "Title")
    var draft = "Title", has_victim = false
    for at, (first, second) in users {
      calls: List<Call> = if second is some(other) { [first, other] } else { [first] }
      texts = calls.map(
        call => "\{\{Box{call.length.text}{if call.has_mouth { "|mouth=b" } else { "" }}\}\}"
      )
      Peers.save("Article {at}", texts.join(""))
      if calls.any(call => call.length == fatal) {
        draft.add(breaks("Article {at}"))
        has_victim = true
      }
    }

    save_draft(draft)
    code = once("--focus length --articles {room}").exit_code
    if has_victim { expect code is 1 | 3 } else { expect code is 0 | 3 }

    // There's room for an article of each kind.
    if room == Given.all.size { expect code != 3 }
  })
}

test "--focus touches a parameter that only a module reads" {
  with_tool(() => {
    Peers.reset(six_articles, `{{#invoke:River|box}}`, `{{#invoke:River|box}}`)
    expect once("--articles 2").exit_code == 0 and chosen_revisions() == ["5", "6"]
    expect once("--articles 2 --focus ' typo '").exit_code == 0 and chosen_revisions() == ["6", "5"]
  })
}

// ## Skipping articles

// The articles are at revisions 1 to 7, and every render of Blue Nile times out.
fn use_slow_river() {
  articles: [(Str, Str)] = [
    ("Aire", `{{Box|name=a}}`),
    ("Bann", `{{Box|name=a}}`),
    ("Blue Nile", `{{Box|name=a|length=1|mouth=b}}`),
    ("Congo", `{{Box|name=a|length=1|mouth=b}}`),
    ("Dee", `{{Box|name=a|length=1|mouth=b}}`),
    ("Elbe", `{{Box|name=a|image=c}}`),
    ("Foyle", `{{Box|name=a|image=c}}`),
  ]
  Peers.reset(articles, infobox, "{infobox}\nFooter")
  Peers.hung.add(Peers.latest["Blue Nile"])
}

test "--skip gives a slow article's place to the best of the others, for one run" {
  with_tool(() => {
    use_slow_river()
    run = once("--skip 'Blue Nile'")
    expect run.exit_code == 0 and chosen_titles() == ["Congo", "Elbe", "Aire"]
    expect last_line(run.stdout).ends_with("3 of 3 patterns represented; 4 of 4 parameters tested")
    expect Peers.renders.all(render => render.revision != 3)
    expect not report_text().contains("match no article")

    expect once().exit_code == 3 and chosen_titles() == ["Blue Nile", "Elbe", "Aire"]
  })
}

test "a title to skip is trimmed, and may have underscores or be repeated" {
  with_tool(() => {
    use_slow_river()
    expect once("--skip ' Blue_Nile |Congo|Aire|Congo'").exit_code == 0
    expect chosen_titles() == ["Dee", "Elbe", "Bann"]
  })
}

test "skipped articles use up none of --articles, even for a touched parameter" {
  with_tool(() => {
    use_slow_river()
    run = once("--skip 'Blue Nile|Elbe' --focus image --articles 2")
    expect run.exit_code == 0 and chosen_titles() == ["Foyle", "Congo"]
    expect last_line(run.stdout).ends_with("2 of 3 patterns represented; 4 of 4 parameters tested")
  })
}

test "titles that match no article are listed once each, as they were matched" {
  with_tool(() => {
    use_slow_river()
    run = once("--skip 'Thames|blue_nile|Thames'")
    expect run.exit_code == 3 and chosen_titles() == ["Blue Nile", "Elbe", "Aire"]
    expect unmatched_titles() == ["Thames", "blue nile"]
  })
}

test "a title that matches no article changes neither the summary nor the exit code" {
  with_tool(() => {
    run = once("--skip Thames")
    expect run.exit_code == 0 and last_line(run.stdout) == last_line(once().stdout)
  })
}

test "an unread article matches its title, and is still unread" {
  with_tool(() => {
    Peers.withheld.add(4)
    run = once("--skip Dee")
    expect run.exit_code == 3 and last_line(run.stdout).ends_with("1 article unread")
    expect unmatched_titles().is_empty()
  })
}

test "what only skipped articles could test says so, and stays open if it's touched" {
  with_tool(() => {
    use_slow_river()
    why = "every such article is skipped"
    expect once("--skip 'Blue Nile|Elbe|Foyle'").exit_code == 0
    expect rows_under("Untested patterns") == [["|image|name", "2", "Elbe", why]]

    run = once("--skip 'Blue Nile|Elbe|Foyle' --focus image")
    expect run.exit_code == 3
      and last_line(run.stdout).ends_with("3 of 4 parameters tested, 1 open")
    expect rows_under("Parameters")[0]
      == ["image", "2", "touched, open", why, "no such article", "[Congo]"]

    expect once("--skip 'Aire|Bann|Blue Nile|Congo|Dee' --focus image").exit_code == 3
    expect rows_under("Parameters")[0]
      == ["image", "2", "touched, open", "[Elbe]", "no such article", why]
  })
}

test "if every article is skipped, nothing is rendered, and a pass exits with 3" {
  with_tool(() => {
    expect once("--skip 'Avon|Bure|Cam|Dee' --focus name").exit_code == 3
    run = once("--skip 'Avon|Bure|Cam|Dee|Esk'")
    expect run.exit_code == 3 and Peers.renders.is_empty() and unmatched_titles() == ["Esk"]
    expect last_line(run.stdout).ends_with("0 of 3 patterns represented; 0 of 3 parameters tested")
  })
}

test "a pass that compares no article exits with 3, even if the draft is the same as the template" {
  with_tool(() => {
    use_lengths()
    save_draft(two_rows)
    expect once("--skip 'Aire|Bann' --skip 'Clyde|Dee'").exit_code == 3
    expect chosen_titles().is_empty()

    Peers.reset([], two_rows, two_rows)
    expect once().exit_code == 3
  })
}

test "every --skip counts, in the order given" {
  with_tool(() => {
    use_slow_river()
    run = once("--skip 'Blue Nile|Volga' --skip Congo --skip 'Thames|Volga'")
    expect run.exit_code == 0 and chosen_titles() == ["Dee", "Elbe", "Aire"]
    expect unmatched_titles() == ["Volga", "Thames"]
  })
}

test "every --focus counts, and only the last of any other option does" {
  with_tool(() => {
    use_slow_river()
    Peers.hung.clear()
    run = once("--focus length --articles 3 --focus name --articles 1")
    expect run.exit_code == 3 and chosen_titles() == ["Blue Nile"]
    expect rows_under("Parameters")[..2].map(row => (copy row[0], copy row[2]))
      == [("name", "touched"), ("length", "touched, open")]
  })
}

test "an article that broke goes first even if it's skipped, until it has passed" {
  with_tool(() => {
    save_draft("A" + breaks("Dee"))
    expect once().exit_code == 1
    expect once("--skip Dee").exit_code == 1

    for text in ["Mended", "Later"] {
      save_draft(text)
      expect once("--skip Dee --jobs 1").exit_code == 0
    }

    expect tried_with("Mended") == [4, 3, 1] and tried_with("Later") == [3, 1]
  })
}

// The fake numbers its pages by their places, so this one keeps its id.
fn rename(from: Str, to: Str) {
  pages = Peers.latest.map((title, revision) => (title.replace(from, to), revision))
  Peers.latest = Map.of_pairs(pages)
}

test "skipping holds under a new draft, and follows articles that are renamed or new" {
  with_tool(() => {
    use_slow_river()
    process = start_command(command("--skip 'Blue Nile|Zaire|Aire|Volga' --rescan 10s"))
    expect shows(process, 10s, "draft 9: 0 broke, 3 changed")
    save_draft(infobox)
    expect shows(process, 15s, "draft 10: 0 broke, 0 changed, 3 unchanged")
    expect chosen_titles() == ["Congo", "Elbe", "Bann"]
    expect unmatched_titles() == ["Zaire", "Volga"]

    rename("Congo", "Zaire")
    rename("Aire", "River Aire")
    Peers.save("Volga", `{{Box|name=a|length=1|mouth=b|image=c}}`)
    expect becomes_true(15s, () => report_text().contains("of 4 patterns"))
    expect chosen_titles() == ["Dee", "Elbe", "River Aire"] and unmatched_titles() == ["Aire"]
    stop(process)
  })
}

// ## While it keeps running

test "a new draft cancels the old one's renders, and their late answers are never shown" {
  with_tool(() => {
    breaks_all = "Old" + error_page
    save_draft(breaks_all)
    Peers.render_ms = 40_000
    process = start_command(command())
    expect becomes_true(
      5s,
      () => tried_with(breaks_all) == [3, 4] or tried_with(breaks_all) == [4, 3],
    )

    // Both workers are busy, so this only finishes early if they drop what they're doing.
    Peers.render_ms = 1000
    save_draft("New")
    expect shows(process, 10s, "draft 8: 0 broke, 3 changed")
    wait(1m)
    expect tried_with(breaks_all).size == 2
    expect report_text().contains("<ins>New</ins>") and not report_text().contains("Lua error")
    stop(process)
  })
}

test "articles that broke are tried first under the next draft, and after a restart" {
  with_tool(() => {
    Peers.save("Esk", `{{Box|name=Esk|source=Westerdale}}`)
    save_draft("A" + breaks("Dee"))
    process = start_command(command("--jobs 1"))
    expect shows(process, 20s, "draft 8: 1 broke, 3 changed")
    save_draft("B" + breaks("Esk"))
    expect shows(process, 20s, "draft 9: 1 broke, 3 changed")
    process.signal(:kill)

    save_draft("C")
    expect once("--jobs 1").exit_code == 0
    expect tried_with("A" + breaks("Dee")) == [3, 4, 7, 1]
    expect tried_with("B" + breaks("Esk")) == [4, 3, 7, 1]
    expect tried_with("C") == [7, 3, 4, 1]
  })
}

test "an article that a draft broke is tried first under the next, even if that draft went live" {
  with_tool(() => {
    save_draft("A" + breaks("Dee"))
    process = start_command(command("--jobs 1"))
    expect shows(process, 20s, "draft 7: 1 broke")

    // Dee is now broken on both sides, so it's unchanged, in this run and in the next.
    save_live("A" + breaks("Dee"))
    expect shows(process, 20s, "draft 7: 0 broke, 0 changed, 3 unchanged")
    stop(process)
    expect once().exit_code == 0

    save_draft("Mended")
    expect once("--jobs 1").exit_code == 0
    expect tried_with("Mended") == [4, 3, 1]
  })
}

test "an article that's edited during its render is done again, with both sides at the new revision" {
  with_tool(() => {
    Peers.hung.add(3)
    process = start_command(command("--rescan 10s"))
    expect shows(process, 8s, "draft 6: 0 broke, 2 changed")
    Peers.save("Cam", `{{Box|name=Cam|source=Ashwell}}`)
    expect shows(process, 15s, "draft 6: 0 broke, 3 changed")
    expect tried_with("Name").sorted() == [1, 3, 4, 7]
      and tried_with("Title").sorted() == [1, 3, 4, 7]
    expect report_text().contains("|name|source") and not report_text().contains("|image")
    stop(process)
  })
}

test "a rescan leaves the choice alone after an article broke, even if some prose was edited" {
  with_tool(() => {
    live = "abcdef".char_list().map(name => `{{{` + "{name}" + `|}}}`).join("\n")
    articles: List<(Str, Str)> = [
      ("1", `{{Box|c=x|d=x|e=x}}`),
      ("2", `{{Box|b=x|d=x|f=x}}`),
      ("3", `{{Box|c=x}}`),
      ("4", `{{Box|a=x|b=x|f=x}}`),
      ("5", `{{Box|c=x}}`),
    ]
    Peers.reset(articles, live, "{live}\nFooter" + breaks("3"))
    process = start_command(command("--articles 3 --rescan 2s"))
    for edited in ["", "2", "4"] {
      if Peers.latest.get(edited) is some(revision) {
        Peers.save(edited, "It floods. {Peers.texts[revision]}")
      }

      wait(10s)
      expect chosen_titles() == ["1", "4", "3"]
      expect last_line(process.stdout()).ends_with("6 of 6 parameters tested")
      expect tried_with(live).sorted() == if edited == "4" { [1, 3, 4, 9] } else { [1, 3, 4] }
    }

    stop(process)
  })
}

test "an edit to the live template renews the previews too" {
  with_tool(() => {
    process = start_command(command())
    expect shows(process, 10s, "draft 6: 0 broke, 3 changed")
    save_live("Title")
    expect shows(process, 15s, "draft 6: 0 broke, 0 changed, 3 unchanged")
    before = read_file("out/previews/article3-live7-draft6.before.html") else ""
    expect before.contains("<p>Title") and not report_text().contains("-live5-")
    stop(process)
  })
}

test "a render that timed out is tried again" {
  with_tool(() => {
    Peers.hung.add(4)
    process = start_command(command("--timeout 10s"))
    expect shows(process, 20s, "draft 6: 0 broke, 2 changed, 0 unchanged, 1 inconclusive")
    Peers.hung.clear()
    expect shows(process, 1m, "draft 6: 0 broke, 3 changed")
    stop(process)
  })
}

test "while the wiki is down, the report keeps its results and warns that they may be old" {
  with_tool(() => {
    process = start_command(command())
    expect shows(process, 10s, "draft 6: 0 broke, 3 changed")
    set_peer("wiki", :status(500))
    expect becomes_true(3m, () => report_text().count("This may be out of date") == 2)
    expect report_text().contains("In 3 articles")
    set_peer("wiki", :ok)
    expect becomes_true(1m, () => not report_text().contains("out of date"))
    expect Peers.renders.size == 6
    stop(process)
  })
}

test "a signal stops the renders, and the report says that the previewer has stopped" {
  with_tool(() => {
    Peers.hung.add(1)
    process = start_command(command())
    expect shows(process, 10s, "draft 6: 0 broke, 2 changed")
    expect once()
      == CommandResult { exit_code: 2, stderr: "previewer: another previewer is using out\n" }
    stop(process)
    expect report_text().contains("has stopped")
      and report_text().contains("0 inconclusive, 1 pending")
  })
}

test "it stops if it can't keep the report current" {
  with_tool(() => {
    process = start_command(command())
    expect shows(process, 10s, "draft 6: 0 broke, 3 changed")
    set_disk_fault(:full, checks_next_run: false)
    expect process.wait_for_exit(1m) == 2
  })
}

// ## The draft's other pages

const live_module = "Module:River"
const draft_module = "Module:River/sandbox"

// The draft differs from the live template only in the module that it uses.
const live_text = "Name" + includes("Template:Shared") + includes(live_module)
const draft_text = "Name" + includes("Template:Shared") + includes(draft_module)

const all_unchanged = "draft 6: 0 broke, 0 changed, 3 unchanged, 0 inconclusive, 0 pending"

// Both modules start empty.
fn use_modules(live: Str = live_text, draft: Str = draft_text) {
  Peers.reset(rivers, live, draft)
  Peers.save(live_module, "")
  Peers.save(draft_module, "")
}

fn includes_parts(count: Size) -> Text {
  List.filled_by(count, at => includes("Template:Part {at}")).join("")
}

// The draft's side of the preview that the report links to.
fn draft_preview(revision: Int) -> Text { preview(revision, "after") }

fn preview(revision: Int, side: Str) -> Text {
  rest = report_text().cut_text("previews/article{revision}-").1 else panic("there's no link")
  read_file("out/previews/article{revision}-{rest.cut('.').0}.{side}.html")
    else panic("there's no preview")
}

fn has_saved(broken: Str) -> Bool {
  (read_file("out/broken.json") else "").contains("\"broken_articles\":[{broken}]")
}

test "an edit to the draft's module makes a new draft" {
  with_tool(() => {
    use_modules()
    process = start_command(command("--jobs 1"))
    expect shows(process, 20s, all_unchanged)
    Peers.renders.clear()
    wait(20s)
    expect Peers.renders.is_empty()

    Peers.save(draft_module, breaks("Dee"))
    expect shows(process, 20s, "draft 6: 1 broke, 0 changed, 2 unchanged")
    expect draft_preview(4).contains("Lua error") and has_saved("3")

    Peers.renders.clear()
    Peers.save(draft_module, "")
    expect shows(process, 20s, all_unchanged)
    expect tried_with(draft_text) == [4, 3, 1] and has_saved("")
    expect report_text().contains(draft_module)
    stop(process)
  })
}

test "an edit during the first render to use a module isn't missed" {
  with_tool(() => {
    use_modules()
    Peers.save(draft_module, error_page)
    process = start_command(command("--jobs 3 --poll 1h"))
    expect becomes_true(1s, () => Peers.renders.size == 6)
    Peers.save(draft_module, "")
    expect shows(process, 10s, all_unchanged) and read_file("out/broken.json") is none
    stop(process)
  })
}

test "an edit to a module cancels the renders in hand" {
  with_tool(() => {
    use_modules()
    Peers.hung.add(4)
    process = start_command(command("--timeout 1h"))
    expect shows(process, 10s, "draft 6: 0 broke, 0 changed, 2 unchanged")
    Peers.hung.clear()
    Peers.save(draft_module, error_page)
    expect shows(process, 10s, "draft 6: 3 broke")
    stop(process)
  })
}

test "many pages are watched, as often as the draft, and those that both sides use aren't" {
  with_tool(() => {
    use_modules(draft: draft_text + includes_parts(98))
    process = start_command(command())
    expect shows(process, 20s, all_unchanged)
    Peers.asked.clear()
    Peers.renders.clear()
    Peers.save("Template:Shared", error_page)
    wait(20s)
    expect Peers.asked.count(titles => titles.has("Template:Box/sandbox")) == 4
    expect Peers.asked.count(titles => titles.size == 50) == 8 and Peers.asked.size == 16
    expect Peers.renders.is_empty() and not report_text().contains("Template:Shared")
    stop(process)
  })
}

test "a page that can't be looked at gets a warning, and hides no edit to the others" {
  with_tool(() => {
    use_modules(draft: draft_text + includes_parts(50))
    process = start_command(command())
    expect shows(process, 20s, all_unchanged)
    (refused, edited) = each(
      ("Template:Part 49", draft_module),
      (draft_module, "Template:Part 49"),
      ("Template:Box/sandbox", draft_module),
    )
    Peers.refused.add(refused)
    expect becomes_true(10s, () => report_text().contains("This may be out of date"))
    expect report_text().contains(all_unchanged)

    Peers.save(edited, breaks("Dee"))
    expect shows(process, 20s, "draft 6: 1 broke, 0 changed, 2 unchanged")
    expect report_text().contains("out of date") and process.stderr().count("ratelimited") == 1
    Peers.renders.clear()
    Peers.refused.clear()
    expect becomes_true(10s, () => not report_text().contains("out of date"))
    expect Peers.renders.is_empty()
    stop(process)
  })
}

test "a single pass doesn't miss an edit to a module during its last render" {
  with_tool(() => {
    use_modules()
    process = start_command(command("--once --jobs 1 --poll 1h"))
    expect becomes_true(10s, () => tried_with(draft_text).size == 4)
    Peers.save(draft_module, error_page)
    expect process.wait_for_exit(10s) == 1 and last_line(process.stdout()).contains("3 broke")
  })
}

test "a single pass that can't look at a module warns, and exits by its results" {
  with_tool(() => {
    use_modules()
    Peers.refused.add(draft_module)
    run = once()
    expect run.exit_code == 0 and last_line(run.stdout).starts_with(all_unchanged)
    expect run.stderr.contains(draft_module) and report_text().contains("This may be out of date")
  })
}

test "a module that's edited between runs makes a new draft, and a restart alone doesn't" {
  with_tool(() => {
    use_modules()
    Peers.save(draft_module, breaks("Dee"))
    expect once().exit_code == 1

    // Dee is now broken on both sides, so it's unchanged.
    Peers.save("Module:River", breaks("Dee"))
    expect once().exit_code == 0 and has_saved("3")

    Peers.save(draft_module, "")
    Peers.renders.clear()
    expect once("--jobs 1").exit_code == 0 and has_saved("")

    // The first render finds the live template's module, which isn't saved, so it's done again.
    expect tried_with(draft_text) == [4, 4, 3, 1]
  })
}

test "a module that only exists between two polls leaves no result behind" {
  with_tool(() => {
    use_modules()
    Peers.latest.swap_remove(draft_module)
    process = start_command(command("--jobs 1 --poll 1h"))
    expect becomes_true(10s, () => tried_with(draft_text) == [3, 3])
    Peers.save(draft_module, breaks("Dee"))
    expect becomes_true(10s, () => tried_with(draft_text).has(4))
    Peers.latest.swap_remove(draft_module)
    expect shows(process, 10s, all_unchanged)
    stop(process)
  })
}

table Module   | title: Str {
  common       | "Module:River/sandbox"
  for_cam      | "Module:Image"
  live         | "Module:River"
  live_for_cam | "Module:Picture"
}

table Flaw   | text: Str {
  nothing    | ""
  breaks_cam | breaks("Cam")
  breaks_dee | breaks("Dee")
}

// `save` with no text deletes the page.
type Edit = save(Module, Flaw?) | save_draft | save_live
type Pause = Int where 0 <= it < 16
type Edits = List<(Pause, Edit)> where it.size <= 6

test "whenever either side's pages are edited, the report settles on what they now hold" (
  edits: Edits,
) {
  with_tool(() => {
    live = live_text + only_in("Cam", includes(Module.live_for_cam.title))
    draft = draft_text + only_in("Cam", includes(Module.for_cam.title))
    use_modules(live, draft)
    Peers.render_ms = 1000
    process = start_command(command("--poll 1500ms"))
    var flaws = Map<Module, Flaw?>()
    for (pause, change) in edits {
      wait(300ms * (pause + 1))
      match change {
        :save(page, some(flaw)) => Peers.save(page.title, flaw.text)
        :save(page, none) => Peers.latest.swap_remove(page.title)
        :save_draft => save_draft(draft)
        :save_live => save_live(live)
      }

      if change is :save(page, flaw) { flaws[page] = flaw }
    }

    wait(8s)
    Peers.renders.clear()
    wait(4s)
    expect Peers.renders.is_empty()
    sides: List<(Str, Module, Module)> = [
      ("before", :live, :live_for_cam),
      ("after", :common, :for_cam),
    ]
    for (side, common, for_cam) in sides {
      expect not preview(1, side).contains("Lua error")
      expect preview(3, side).contains("Lua error")
        == [common, for_cam].any(page => flaws.get(page) is some(some(:breaks_cam)))
      expect preview(4, side).contains("Lua error")
        == (flaws.get(common) is some(some(:breaks_dee)))
    }

    stop(process)
  })
}

// ## The live template's other pages

const one_unchanged = "draft 3: 0 broke, 0 changed, 1 unchanged"

// There's one article, and the live template just shows its module, which holds `html`.
fn use_live_module(html: Str, draft: Str) {
  Peers.reset([("Aire", `{{Box|length=5}}`)], includes(live_module), draft)
  Peers.save(live_module, html)
}

// The draft shows a module of its own, which holds the same.
fn use_twin_modules(html: Str) {
  use_live_module(html, draft: includes(draft_module))
  Peers.save(draft_module, html)
}

test "an edit to the live template's module is followed" {
  with_tool(() => {
    (html, summary) = each(("Length 5 mi", "0 broke, 1 changed"), (error_page, "1 broke"))
    use_twin_modules(html)
    process = start_command(command())
    expect shows(process, 10s, one_unchanged)
    Peers.save(live_module, "Length 8 km")
    expect shows(process, 10s, "draft 3: {summary}")
    expect rows_under("Other pages of the draft") == [[draft_module, "5"]]
    expect rows_under("Other pages of the live template") == [[live_module, "6"]]
    stop(process)
  })
}

test "an edit to the live template's module forgives no broken article, in this run or the next" {
  with_tool(() => {
    use_twin_modules(error_page)
    Peers.save(live_module, "Length 5 mi")
    process = start_command(command())
    expect shows(process, 10s, "draft 3: 1 broke")
    Peers.save(live_module, error_page)
    expect shows(process, 10s, one_unchanged) and has_saved("0")
    stop(process)

    Peers.save(live_module, error_page)
    expect once().exit_code == 0 and has_saved("0")
  })
}

test "a single pass doesn't miss an edit to the live template's module during its last render" {
  with_tool(() => {
    use_live_module(error_page, draft: error_page)
    process = start_command(command("--once --poll 1h"))
    expect becomes_true(10s, () => Peers.renders.size == 4)
    Peers.save(live_module, "Length 8 km")
    expect process.wait_for_exit(10s) == 1
  })
}

test "a single pass that can't look at the live template's module warns, and exits by its results" {
  with_tool(() => {
    use_live_module("Length 5 mi", draft: "Length 5 mi")
    Peers.refused.add(live_module)
    run = once()
    expect run.exit_code == 0 and last_line(run.stdout).starts_with(one_unchanged)
    expect run.stderr.contains("can't read Module:River, which the live template uses")
    expect report_text().contains("This may be out of date")
  })
}

// ## When things fail

test "whatever fails, a change is never called unchanged, and a later run is complete" {
  with_tool(() => {
    save_draft("Title" + breaks("Dee"))
    run = simulate(() => once())
    expect run.exit_code != 0
      and run.stdout.lines().all(line => line.count("unchanged") == line.count(" 0 unchanged"))
    expect not report_text().contains("class='unchanged'")

    was_shown_broken = report_text().contains("What the draft breaks")
    save_draft("Mended")
    expect once("--jobs 1").exit_code == 0
    if was_shown_broken { expect tried_with("Mended")[0] == 4 }
  })
}

test "however edits and a flaky renderer interleave, the report ends up right" {
  with_tool(() => {
    process = start_command(command("--poll 1s --rescan 3s --timeout 5s"))
    set_peer("renderer", :flaky(30), optional: true)
    simulate(only: [], () => {
      for at, text in ["A" + error_page, "Name", "B" + breaks("Cam")] {
        wait(500ms * Sim.below(8))
        save_draft(text)
        Peers.save("Dee", "\{\{Box|mouth={at}\}\}")
      }
    })

    // A quick recovery leaves few polls to simulate, so that all of the runs fit in their steps.
    Peers.render_ms = 100
    set_peer("renderer", :ok, optional: true)
    expect shows(
      process,
      2m,
      "draft 11: 1 broke, 2 changed, 0 unchanged, 0 inconclusive, 0 pending",
    )
    expect becomes_true(10s, () => report_text().contains("article12-live5-draft11"))
    expect report_text().count("<del>") == 2 and report_text().contains("<ins>B</ins>")
    stop(process)
  })
}
