// Helpers for scenes, which are tests that run the real main against a fake wiki, on a simulated
// network, disk and clock. The scenes are in main.tests, starting.tests, running.tests,
// touching.tests, skipping.tests and following.tests.
import server/scenarios {
  CommandResult, HostProcess, Peers, becomes_true, peer_address, read_file, run_command, set_peer,
}
import ./fake_wiki { FakeWiki }
import ./main as tool

with scenarios
with Peers = river_wiki()

// ## Setting up the wiki

pub const rivers: [(Str, Str)] = [
  ("Avon", `{{Box|name=Avon}}`),
  ("Bure", `{{Box|name=Bure}}`),
  ("Cam", `{{Box|name=Cam|image=cam.jpg}}`),
  ("Dee", `{{Box|name=Dee|mouth=Irish Sea}}`),
]

// Every scene starts with this. The articles are at revisions 1 to 4, and the draft is at 6.
pub fn river_wiki() -> FakeWiki {
  var fake = FakeWiki {}
  fake.reset(rivers, live: "Name", draft: "Title")
  fake
}

pub const infobox = [
  `Name {{{name|}}}`,
  `Length {{{length|}}}`,
  `Mouth {{{mouth|}}}`,
  `Image {{{image|}}}`,
].join("\n")

pub const two_rows = `{{{name|}}}` + "\n" + `{{{length|}}}`

// The draft breaks Dee, which is the only article with no length at all.
pub fn use_lengths() {
  articles: List<(Str, Str)> = [
    ("Aire", `{{Box|name=a|length=1}}`),
    ("Bann", `{{Box|name=a|length=}}`),
    ("Clyde", `{{Box|name=a|length=}}`),
    ("Dee", `{{Box|name=a}}`),
  ]
  Peers.reset(articles, two_rows, two_rows.replace("length|", "length"))
}

pub fn save_live(text: Str) { Peers.save("Template:Box", text) }

pub fn save_draft(text: Str) { Peers.save("Template:Box/sandbox", text) }

pub fn take_wiki_down() {
  _ = peer_address("wiki")  // A peer has to have an address before it can be down.
  set_peer("wiki", :down)
}

// ## Running the previewer

pub fn with_tool(scene: fn()) { scenarios.run(tool.main, autostart: false, scene) }

pub fn command(options: Str = "") -> Text {
  "Box --wiki {peer_address("wiki")} --renderer {peer_address("renderer")} --out out {options}".trim()
}

pub fn once(options: Str = "") -> CommandResult { run_command(command("--once {options}")) }

pub fn stop(process: HostProcess) {
  process.signal(:term)
  expect process.wait_for_exit(5s) == 143
}

// ## Seeing what it did

pub fn last_line(output: Str) -> Text { output.lines().last() else "" }

pub fn shows(process: HostProcess, time: Duration, summary: Str) -> Bool {
  becomes_true(time, () => last_line(process.stdout()).starts_with(summary))
}

// The article revisions that were rendered with this text as the template, in order.
pub fn tried_with(template: Str) -> List<Int> {
  Peers.renders.filter(render => render.template == template).map(render => render.revision)
}

pub fn report_text() -> Text { read_file("out/report.html") else "" }

// The cells of each row in one of the report's tables. A link is shown in square brackets.
pub fn rows_under(heading: Str) -> List<List<Text>> {
  rest = report_text().cut_text("<h2>{heading} (").1 else return []
  rest.cut_text("</table>").0.lines()[2..].map(row => {
    cells = row.replace("<a ", "[<a ").replace("</a>", "]").split_text("</td>").list()
    cells[..cells.size - 1].map(
      cell => cell.split('<').map(piece => piece.cut('>').1 else piece).join("")
    )
  })
}

pub fn chosen_revisions() -> List<Text> { rows_under("Chosen articles").map(row => copy row[1]) }

pub fn chosen_titles() -> List<Text> {
  rows_under("Chosen articles").map(row => copy row[0].trim_prefix("[").trim_suffix("]"))
}

pub fn unmatched_titles() -> List<Text> {
  rows_under("Titles to skip that match no article").map(row => copy row[0])
}
