// These tests run the real main against a fake wiki, on a simulated network, disk and clock.
import server/scenarios { CommandResult, Peers, peer_address, read_file, run_command, set_peer }
import ./fake_wiki { FakeWiki }

with scenarios

// The articles are at revisions 1 to 4, and the draft is at 6.
fn rivers() -> FakeWiki {
  var fake = FakeWiki {}
  fake.save("Avon", `{{Box|name=Avon}}`)
  fake.save("Bure", `{{Box|name=Bure}}`)
  fake.save("Cam", `{{Box|name=Cam|image=cam.jpg}}`)
  fake.save("Dee", `{{Box|name=Dee|mouth=Irish Sea}}`)
  fake.save("Template:Box", "Name")
  fake.save("Template:Box/sandbox", "Title")
  fake
}

with Peers = rivers()

fn with_tool(scene: fn()) { scenarios.run(main, autostart: false, scene) }

fn command(options: Str = "") -> Text {
  "Box --wiki {peer_address("wiki")} --renderer {peer_address("renderer")} --out out {options}".trim()
}

fn once(options: Str = "") -> CommandResult { run_command(command("--once {options}")) }

fn last_line(output: Str) -> Text { output.lines().last() else "" }

fn report_text() -> Text { read_file("out/report.html") else "" }

test "one pass previews an article for each pattern, and groups their difference" {
  with_tool(() => {
    run = once()
    expect run.exit_code == 0 and run.stderr == ""
    expect last_line(run.stdout)
      == "draft 6: 0 broke, 3 changed, 0 unchanged, 0 inconclusive, 0 pending; 3 of 3 patterns represented"
    expect Peers.renders.map(render => render.revision).sorted() == [1, 1, 3, 3, 4, 4]
    expect report_text().count("<del>Name</del><ins>Title</ins>") == 1
    expect report_text().contains("In 3 articles")
    expect (read_file("out/previews/article3-live5-draft6.after.html") else "").contains(
      "<th>Title"
    )
  })
}

test "patterns over the limit are listed as untested" {
  with_tool(() => {
    expect last_line(once("--articles 1").stdout).ends_with("1 of 3 patterns represented")
    expect report_text().contains("Untested patterns (2)")
  })
}

test "a draft that breaks an article exits with 1" {
  with_tool(() => {
    Peers.save("Template:Other", "Name mouth")
    run = once("--draft Other")
    expect run.exit_code == 1 and last_line(run.stdout).contains("1 broke, 0 changed, 2 unchanged")
  })
}

test "a timeout is inconclusive, even for a draft that changes nothing" {
  with_tool(() => {
    Peers.save("Template:Box/sandbox", "Name")
    Peers.hung.add(3)
    run = once()
    expect run.exit_code == 3
    expect last_line(run.stdout)
      .ends_with("2 unchanged, 1 inconclusive, 0 pending; 2 of 3 patterns represented")
    expect report_text().contains("the render timed out")
  })
}

test "a single pass gives up if the draft is missing or the wiki is down" {
  with_tool(() => {
    missing = once("--draft Nothing")
    expect missing.exit_code == 3
      and missing.stderr.contains("the wiki has no page Template:Nothing")
    set_peer("wiki", :down)
    expect once().exit_code == 3 and report_text().contains("This may be out of date")
  })
}

test "a wrong command line exits with 2" {
  with_tool(() => {
    expect run_command("Box --wiki ftp://wiki --out out").exit_code == 2
    expect once(each("--jobs 0", "--articles 0", "--poll 0s", "--draft A|B")).exit_code == 2
  })
}
