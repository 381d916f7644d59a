// Scenes about --skip, and about giving it or --focus more than once.
import server/scenarios { Peers, becomes_true, start_command }
import ./fake_wiki { breaks }
import ./scenes {
  chosen_titles, command, infobox, last_line, once, report_text, river_wiki, rows_under, save_draft,
  shows, stop, tried_with, two_rows, unmatched_titles, use_lengths, with_tool,
}

with scenarios
with Peers = river_wiki()

// The articles are at revisions 1 to 7, and every render of Blue Nile times out.
fn use_slow_river() {
  articles: [(Str, Str)] = [
    ("Aire", `{{Box|name=a}}`),
    ("Bann", `{{Box|name=a}}`),
    ("Blue Nile", `{{Box|name=a|length=1|mouth=b}}`),
    ("Congo", `{{Box|name=a|length=1|mouth=b}}`),
    ("Dee", `{{Box|name=a|length=1|mouth=b}}`),
    ("Elbe", `{{Box|name=a|image=c}}`),
    ("Foyle", `{{Box|name=a|image=c}}`),
  ]
  Peers.reset(articles, infobox, "{infobox}\nFooter")
  Peers.hung.add(Peers.latest["Blue Nile"])
}

// The fake numbers its pages by their places, so this one keeps its id.
fn rename(from: Str, to: Str) {
  pages = Peers.latest.map((title, revision) => (title.replace(from, to), revision))
  Peers.latest = Map.of_pairs(pages)
}

test "--skip gives a slow article's place to the best of the others, for one run" {
  with_tool(() => {
    use_slow_river()
    run = once("--skip 'Blue Nile'")
    expect run.exit_code == 0 and chosen_titles() == ["Congo", "Elbe", "Aire"]
    expect last_line(run.stdout).ends_with("3 of 3 patterns represented; 4 of 4 parameters tested")
    expect Peers.renders.all(render => render.revision != 3)
    expect not report_text().contains("match no article")

    expect once().exit_code == 3 and chosen_titles() == ["Blue Nile", "Elbe", "Aire"]
  })
}

test "a title to skip is trimmed, and may have underscores or be repeated" {
  with_tool(() => {
    use_slow_river()
    expect once("--skip ' Blue_Nile |Congo|Aire|Congo'").exit_code == 0
    expect chosen_titles() == ["Dee", "Elbe", "Bann"]
  })
}

test "skipped articles use up none of --articles, even for a touched parameter" {
  with_tool(() => {
    use_slow_river()
    run = once("--skip 'Blue Nile|Elbe' --focus image --articles 2")
    expect run.exit_code == 0 and chosen_titles() == ["Foyle", "Congo"]
    expect last_line(run.stdout).ends_with("2 of 3 patterns represented; 4 of 4 parameters tested")
  })
}

test "titles that match no article are listed once each, as they were matched" {
  with_tool(() => {
    use_slow_river()
    run = once("--skip 'Thames|blue_nile|Thames'")
    expect run.exit_code == 3 and chosen_titles() == ["Blue Nile", "Elbe", "Aire"]
    expect unmatched_titles() == ["Thames", "blue nile"]
  })
}

test "a title that matches no article changes neither the summary nor the exit code" {
  with_tool(() => {
    run = once("--skip Thames")
    expect run.exit_code == 0 and last_line(run.stdout) == last_line(once().stdout)
  })
}

test "an unread article matches its title, and is still unread" {
  with_tool(() => {
    Peers.withheld.add(4)
    run = once("--skip Dee")
    expect run.exit_code == 3 and last_line(run.stdout).ends_with("1 article unread")
    expect unmatched_titles().is_empty()
  })
}

test "what only skipped articles could test says so, and stays open if it's touched" {
  with_tool(() => {
    use_slow_river()
    why = "every such article is skipped"
    expect once("--skip 'Blue Nile|Elbe|Foyle'").exit_code == 0
    expect rows_under("Untested patterns") == [["|image|name", "2", "Elbe", why]]

    run = once("--skip 'Blue Nile|Elbe|Foyle' --focus image")
    expect run.exit_code == 3
      and last_line(run.stdout).ends_with("3 of 4 parameters tested, 1 open")
    expect rows_under("Parameters")[0]
      == ["image", "2", "touched, open", why, "no such article", "[Congo]"]

    expect once("--skip 'Aire|Bann|Blue Nile|Congo|Dee' --focus image").exit_code == 3
    expect rows_under("Parameters")[0]
      == ["image", "2", "touched, open", "[Elbe]", "no such article", why]
  })
}

test "if every article is skipped, nothing is rendered, and a pass exits with 3" {
  with_tool(() => {
    expect once("--skip 'Avon|Bure|Cam|Dee' --focus name").exit_code == 3
    run = once("--skip 'Avon|Bure|Cam|Dee|Esk'")
    expect run.exit_code == 3 and Peers.renders.is_empty() and unmatched_titles() == ["Esk"]
    expect last_line(run.stdout).ends_with("0 of 3 patterns represented; 0 of 3 parameters tested")
  })
}

test "a pass that compares no article exits with 3, even if the draft is the same as the template" {
  with_tool(() => {
    use_lengths()
    save_draft(two_rows)
    expect once("--skip 'Aire|Bann' --skip 'Clyde|Dee'").exit_code == 3
    expect chosen_titles().is_empty()

    Peers.reset([], two_rows, two_rows)
    expect once().exit_code == 3
  })
}

test "every --skip counts, in the order given" {
  with_tool(() => {
    use_slow_river()
    run = once("--skip 'Blue Nile|Volga' --skip Congo --skip 'Thames|Volga'")
    expect run.exit_code == 0 and chosen_titles() == ["Dee", "Elbe", "Aire"]
    expect unmatched_titles() == ["Volga", "Thames"]
  })
}

test "every --focus counts, and only the last of any other option does" {
  with_tool(() => {
    use_slow_river()
    Peers.hung.clear()
    run = once("--focus length --articles 3 --focus name --articles 1")
    expect run.exit_code == 3 and chosen_titles() == ["Blue Nile"]
    expect rows_under("Parameters")[..2].map(row => (copy row[0], copy row[2]))
      == [("name", "touched"), ("length", "touched, open")]
  })
}

test "an article that broke goes first even if it's skipped, until it has passed" {
  with_tool(() => {
    save_draft("A" + breaks("Dee"))
    expect once().exit_code == 1
    expect once("--skip Dee").exit_code == 1

    for text in ["Mended", "Later"] {
      save_draft(text)
      expect once("--skip Dee --jobs 1").exit_code == 0
    }

    expect tried_with("Mended") == [4, 3, 1] and tried_with("Later") == [3, 1]
  })
}

test "skipping holds under a new draft, and follows articles that are renamed or new" {
  with_tool(() => {
    use_slow_river()
    process = start_command(command("--skip 'Blue Nile|Zaire|Aire|Volga' --rescan 10s"))
    expect shows(process, 10s, "draft 9: 0 broke, 3 changed")
    save_draft(infobox)
    expect shows(process, 15s, "draft 10: 0 broke, 0 changed, 3 unchanged")
    expect chosen_titles() == ["Congo", "Elbe", "Bann"]
    expect unmatched_titles() == ["Zaire", "Volga"]

    rename("Congo", "Zaire")
    rename("Aire", "River Aire")
    Peers.save("Volga", `{{Box|name=a|length=1|mouth=b|image=c}}`)
    expect becomes_true(15s, () => report_text().contains("of 4 patterns"))
    expect chosen_titles() == ["Dee", "Elbe", "River Aire"] and unmatched_titles() == ["Aire"]
    stop(process)
  })
}
