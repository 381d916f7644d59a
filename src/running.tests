// Scenes in which the wiki is edited, or goes wrong, while the previewer keeps running.
import server/scenarios {
  CommandResult, Peers, becomes_true, read_file, set_disk_fault, set_peer, start_command, wait,
}
import ./fake_wiki { breaks }
import ./samples { error_page }
import ./scenes {
  chosen_titles, command, last_line, once, report_text, river_wiki, save_draft, save_live, shows,
  stop, tried_with, with_tool,
}

with scenarios
with Peers = river_wiki()

test "a new draft cancels the old one's renders, and their late answers are never shown" {
  with_tool(() => {
    breaks_all = "Old" + error_page
    save_draft(breaks_all)
    Peers.render_ms = 40_000
    process = start_command(command())
    expect becomes_true(
      5s,
      () => tried_with(breaks_all) == [3, 4] or tried_with(breaks_all) == [4, 3],
    )

    // Both workers are busy, so this only finishes early if they drop what they're doing.
    Peers.render_ms = 1000
    save_draft("New")
    expect shows(process, 10s, "draft 8: 0 broke, 3 changed")
    wait(1m)
    expect tried_with(breaks_all).size == 2
    expect report_text().contains("<ins>New</ins>") and not report_text().contains("Lua error")
    stop(process)
  })
}

test "articles that broke are tried first under the next draft, and after a restart" {
  with_tool(() => {
    Peers.save("Esk", `{{Box|name=Esk|source=Westerdale}}`)
    save_draft("A" + breaks("Dee"))
    process = start_command(command("--jobs 1"))
    expect shows(process, 20s, "draft 8: 1 broke, 3 changed")
    save_draft("B" + breaks("Esk"))
    expect shows(process, 20s, "draft 9: 1 broke, 3 changed")
    process.signal(:kill)

    save_draft("C")
    expect once("--jobs 1").exit_code == 0
    expect tried_with("A" + breaks("Dee")) == [3, 4, 7, 1]
    expect tried_with("B" + breaks("Esk")) == [4, 3, 7, 1]
    expect tried_with("C") == [7, 3, 4, 1]
  })
}

test "an article that a draft broke is tried first under the next, even if that draft went live" {
  with_tool(() => {
    save_draft("A" + breaks("Dee"))
    process = start_command(command("--jobs 1"))
    expect shows(process, 20s, "draft 7: 1 broke")

    // Dee is now broken on both sides, so it's unchanged, in this run and in the next.
    save_live("A" + breaks("Dee"))
    expect shows(process, 20s, "draft 7: 0 broke, 0 changed, 3 unchanged")
    stop(process)
    expect once().exit_code == 0

    save_draft("Mended")
    expect once("--jobs 1").exit_code == 0
    expect tried_with("Mended") == [4, 3, 1]
  })
}

test "an article that's edited during its render is done again, with both sides at the new revision" {
  with_tool(() => {
    Peers.hung.add(3)
    process = start_command(command("--rescan 10s"))
    expect shows(process, 8s, "draft 6: 0 broke, 2 changed")
    Peers.save("Cam", `{{Box|name=Cam|source=Ashwell}}`)
    expect shows(process, 15s, "draft 6: 0 broke, 3 changed")
    expect tried_with("Name").sorted() == [1, 3, 4, 7]
      and tried_with("Title").sorted() == [1, 3, 4, 7]
    expect report_text().contains("|name|source") and not report_text().contains("|image")
    stop(process)
  })
}

test "a rescan leaves the choice alone after an article broke, even if some prose was edited" {
  with_tool(() => {
    live = "abcdef".char_list().map(name => `{{{` + "{name}" + `|}}}`).join("\n")
    articles: List<(Str, Str)> = [
      ("1", `{{Box|c=x|d=x|e=x}}`),
      ("2", `{{Box|b=x|d=x|f=x}}`),
      ("3", `{{Box|c=x}}`),
      ("4", `{{Box|a=x|b=x|f=x}}`),
      ("5", `{{Box|c=x}}`),
    ]
    Peers.reset(articles, live, "{live}\nFooter" + breaks("3"))
    process = start_command(command("--articles 3 --rescan 2s"))
    for edited in ["", "2", "4"] {
      if Peers.latest.get(edited) is some(revision) {
        Peers.save(edited, "It floods. {Peers.texts[revision]}")
      }

      wait(10s)
      expect chosen_titles() == ["1", "4", "3"]
      expect last_line(process.stdout()).ends_with("6 of 6 parameters tested")
      expect tried_with(live).sorted() == if edited == "4" { [1, 3, 4, 9] } else { [1, 3, 4] }
    }

    stop(process)
  })
}

test "an edit to the live template renews the previews too" {
  with_tool(() => {
    process = start_command(command())
    expect shows(process, 10s, "draft 6: 0 broke, 3 changed")
    save_live("Title")
    expect shows(process, 15s, "draft 6: 0 broke, 0 changed, 3 unchanged")
    before = read_file("out/previews/article3-live7-draft6.before.html") else ""
    expect before.contains("<p>Title") and not report_text().contains("-live5-")
    stop(process)
  })
}

test "a render that timed out is tried again" {
  with_tool(() => {
    Peers.hung.add(4)
    process = start_command(command("--timeout 10s"))
    expect shows(process, 20s, "draft 6: 0 broke, 2 changed, 0 unchanged, 1 inconclusive")
    Peers.hung.clear()
    expect shows(process, 1m, "draft 6: 0 broke, 3 changed")
    stop(process)
  })
}

test "while the wiki is down, the report keeps its results and warns that they may be old" {
  with_tool(() => {
    process = start_command(command())
    expect shows(process, 10s, "draft 6: 0 broke, 3 changed")
    set_peer("wiki", :status(500))
    expect becomes_true(3m, () => report_text().count("This may be out of date") == 2)
    expect report_text().contains("In 3 articles")
    set_peer("wiki", :ok)
    expect becomes_true(1m, () => not report_text().contains("out of date"))
    expect Peers.renders.size == 6
    stop(process)
  })
}

test "a signal stops the renders, and the report says that the previewer has stopped" {
  with_tool(() => {
    Peers.hung.add(1)
    process = start_command(command())
    expect shows(process, 10s, "draft 6: 0 broke, 2 changed")
    expect once()
      == CommandResult { exit_code: 2, stderr: "previewer: another previewer is using out\n" }
    stop(process)
    expect report_text().contains("has stopped")
      and report_text().contains("0 inconclusive, 1 pending")
  })
}

test "it stops if it can't keep the report current" {
  with_tool(() => {
    process = start_command(command())
    expect shows(process, 10s, "draft 6: 0 broke, 3 changed")
    set_disk_fault(:full, checks_next_run: false)
    expect process.wait_for_exit(1m) == 2
  })
}
