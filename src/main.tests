// Scenes of a single pass, and of a run in which things fail. scenes.tests has the helpers, and
// lists the files with the other scenes.
import html
import sim
import server/scenarios {
  Peers, becomes_true, peer_address, read_file, run_command, set_peer, start_command, wait,
}
import ./fake_wiki { breaks, comment, includes, only_in }
import ./samples { error_page, german_timeout, script_error }
import ./scenes {
  command, last_line, once, report_text, river_wiki, rivers, save_draft, shows, stop,
  take_wiki_down, tried_with, with_tool,
}

with scenarios
with Peers = river_wiki()

const one_article: [(Str, Str)] = [("Avon", `{{Box}}`)]

// ## A single pass

test "one pass previews an article for each pattern, and groups their difference" {
  with_tool(() => {
    run = once()
    expect run.exit_code == 0 and run.stderr == ""
    expect last_line(run.stdout)
      == "draft 6: 0 broke, 3 changed, 0 unchanged, 0 inconclusive, 0 pending; 3 of 3 patterns represented; 3 of 3 parameters tested"
    expect Peers.renders.map(render => render.revision).sorted() == [1, 1, 3, 3, 4, 4]
    expect report_text().count("<del>Name</del><ins>Title</ins>") == 1
    expect report_text().contains("In 3 articles")
    expect (read_file("out/previews/article3-live5-draft6.after.html") else "").contains("<p>Title")
  })
}

test "patterns over the limit are listed as untested" {
  with_tool(() => {
    expect last_line(once("--articles 1").stdout)
      .ends_with("1 of 3 patterns represented; 2 of 3 parameters tested")
    expect report_text().contains("Untested patterns (2)")
  })
}

test "a < in a tag's attribute doesn't add a parameter" {
  with_tool(() => {
    Peers.reset(
      [("Avon", `{{Box|name=Avon<ref name="a<b">Atlas|page=3</ref>}}`)],
      "Name",
      "Name" + comment,
    )
    expect last_line(once().stdout).ends_with("1 of 1 pattern represented; 1 of 1 parameter tested")
    expect report_text().contains("<code>|name</code>")
  })
}

test "calls through other templates are untested, even once one of their articles is compared" {
  with_tool(() => {
    articles: [(Str, Str)] = [
      ("Avon", `{{Box|name=x}}`),
      ("Beck", `{{Infobox stream}}`),
      ("Canal", `{{Infobox canal|locks=2}}`),
    ]
    Peers.reset(articles, "Name", "Name" + breaks("Canal"))
    run = once()
    expect run.exit_code == 0 and tried_with("Name" + breaks("Canal")).sorted() == [1, 2]
    expect last_line(run.stdout).ends_with(
      "2 unchanged, 0 inconclusive, 0 pending; 1 of 2 patterns represented; 1 of 1 parameter tested"
    )
    untested = html.unescape(report_text().cut_text("Untested patterns (1)").1 else "")
    expect untested.contains("(through another template)</code></td><td>2</td>")
      and untested.contains("<td>its calls can't be read</td>")
  })
}

test "a missing template doesn't break an article that only has its name inside another" {
  with_tool(() => {
    live = `<a title="Template:Flags of Europe">v</a>`
    Peers.reset(one_article, live, live + includes("Template:Flag"))
    run = once()
    expect run.exit_code == 0 and last_line(run.stdout).contains("1 unchanged")
  })
}

test "a second link to a missing template breaks an article" {
  with_tool(() => {
    link = `<a class="new">Template:Flag</a>`
    live = link + includes("Template:Flag")
    Peers.reset(one_article, live, link + live)
    expect once().exit_code == 1
    expect html.unescape(report_text()).contains(">Template:Flag doesn't exist<")
  })
}

test "a draft that breaks an article exits with 1" {
  with_tool(() => {
    Peers.save("Template:Other", "Name" + breaks("Dee"))
    run = once("--draft Other")
    expect run.exit_code == 1 and last_line(run.stdout).contains("1 broke, 0 changed, 2 unchanged")
  })
}

test "a broken article exits with 1 even if another timed out" {
  with_tool(() => {
    save_draft("Name" + breaks("Dee"))
    Peers.hung.add(3)
    run = once()
    expect run.exit_code == 1
    expect last_line(run.stdout).contains("1 broke, 0 changed, 1 unchanged, 1 inconclusive")
  })
}

test "a timeout is inconclusive, even for a draft that changes nothing" {
  with_tool(() => {
    save_draft("Name")
    Peers.hung.add(3)
    run = once()
    expect run.exit_code == 3
    expect last_line(run.stdout).ends_with(
      "2 unchanged, 1 inconclusive, 0 pending; 2 of 3 patterns represented; 2 of 3 parameters tested"
    )
    expect report_text().contains("the render timed out")
  })
}

test "scripts that time out on a German wiki are inconclusive too" {
  with_tool(() => {
    text = "Name" + only_in("Cam", script_error(german_timeout))
    Peers.reset(rivers, live: text, draft: text)
    run = once()
    expect run.exit_code == 3
    expect last_line(run.stdout).ends_with(
      "2 unchanged, 1 inconclusive, 0 pending; 2 of 3 patterns represented; 2 of 3 parameters tested"
    )
  })
}

test "scripts that time out are inconclusive even if a template hides the error" {
  with_tool(() => {
    save_draft("Name")
    Peers.out_of_time.add(3)
    run = once()
    expect run.exit_code == 3
    expect last_line(run.stdout).ends_with(
      "2 unchanged, 1 inconclusive, 0 pending; 2 of 3 patterns represented; 2 of 3 parameters tested"
    )
  })
}

test "a page that the wiki says it didn't finish is inconclusive, unless that's only its prose" {
  with_tool(() => {
    (markup, code, verdict) = each(
      (`<span class="error">Node-count limit exceeded</span>`, 3, "1 inconclusive"),
      (`<span class="error">Expansion depth limit exceeded</span>`, 3, "1 inconclusive"),
      ("<!-- WARNING: argument omitted, expansion size too large -->", 3, "1 inconclusive"),
      ("<p>Node-count limit exceeded</p>", 0, "1 unchanged"),
    )
    Peers.reset(one_article, markup, markup + comment)
    run = once()
    expect run.exit_code == code and last_line(run.stdout).contains(verdict)
  })
}

test "a page that's over a limit is inconclusive, or broke if only the draft's is" {
  with_tool(() => {
    (live, draft, code, verdict) = each(
      (1_000_207, 1_000_207, 3, "1 inconclusive"),
      (100, 1_000_207, 1, "1 broke"),
      (1_000_000, 1_000_000, 0, "1 unchanged"),
    )
    Peers.reset(one_article, "Name", "Name" + comment)
    Peers.nodes = Map.of_pairs([("Name", live), ("Name" + comment, draft)])
    run = once()
    expect run.exit_code == code and last_line(run.stdout).contains(verdict)
  })
}

test "an article whose text is withheld is listed, and keeps a pass from succeeding" {
  with_tool(() => {
    Peers.withheld.add(4)
    run = once()
    expect run.exit_code == 3
    expect last_line(run.stdout)
      .ends_with("2 of 2 patterns represented; 2 of 2 parameters tested; 1 article unread")
    expect report_text().contains("Dee: its patterns are unknown and untested")
    expect tried_with("Title").sorted() == [1, 3]
  })
}

test "an article that broke goes first even if its text is withheld now" {
  with_tool(() => {
    save_draft("A" + breaks("Dee"))
    expect once().exit_code == 1

    Peers.save("Dee", `{{Box|name=Dee|mouth=Dee Estuary}}`)
    Peers.withheld.add(8)
    save_draft("B" + breaks("Dee"))
    run = once("--jobs 1")
    expect tried_with("B" + breaks("Dee")) == [8, 3, 1]
    expect run.exit_code == 1 and last_line(run.stdout).ends_with("1 article unread")
  })
}

test "a single pass gives up if the draft is missing or the wiki is down" {
  with_tool(() => {
    missing = once("--draft Nothing")
    expect missing.exit_code == 3
      and missing.stderr.contains("the wiki has no page Template:Nothing")
    take_wiki_down()
    expect once().exit_code == 3 and report_text().contains("This may be out of date")
  })
}

test "a single pass gives up if only the articles can't be listed" {
  with_tool(() => {
    Peers.refuses_listing = true
    run = once()
    expect run.exit_code == 3 and run.stderr.contains("the wiki refused: ratelimited")
  })
}

test "a single pass tries each article once, however long it takes" {
  with_tool(() => {
    Peers.hung.extend([1, 3, 4])
    expect once("--timeout 45s").exit_code == 3
    expect tried_with("Title").sorted() == [1, 3, 4]
  })
}

test "the wiki renders unless another service is named" {
  with_tool(() => {
    expect run_command("Template:Box --wiki {peer_address("wiki")} --out out --once").exit_code == 0
    expect tried_with("Title").sorted() == [1, 3, 4]
  })
}

// ## When things fail

test "whatever fails, a change is never called unchanged, and a later run is complete" {
  with_tool(() => {
    save_draft("Title" + breaks("Dee"))
    run = simulate(() => once())
    expect run.exit_code != 0
      and run.stdout.lines().all(line => line.count("unchanged") == line.count(" 0 unchanged"))
    expect not report_text().contains("class='unchanged'")

    was_shown_broken = report_text().contains("What the draft breaks")
    save_draft("Mended")
    expect once("--jobs 1").exit_code == 0
    if was_shown_broken { expect tried_with("Mended")[0] == 4 }
  })
}

test "however edits and a flaky renderer interleave, the report ends up right" {
  with_tool(() => {
    process = start_command(command("--poll 1s --rescan 3s --timeout 5s"))
    set_peer("renderer", :flaky(30), optional: true)
    simulate(only: [], () => {
      for at, text in ["A" + error_page, "Name", "B" + breaks("Cam")] {
        wait(500ms * Sim.below(8))
        save_draft(text)
        Peers.save("Dee", "\{\{Box|mouth={at}\}\}")
      }
    })

    // A quick recovery leaves few polls to simulate, so that all of the runs fit in their steps.
    Peers.render_ms = 100
    set_peer("renderer", :ok, optional: true)
    expect shows(
      process,
      2m,
      "draft 11: 1 broke, 2 changed, 0 unchanged, 0 inconclusive, 0 pending",
    )
    expect becomes_true(10s, () => report_text().contains("article12-live5-draft11"))
    expect report_text().count("<del>") == 2 and report_text().contains("<ins>B</ins>")
    stop(process)
  })
}
