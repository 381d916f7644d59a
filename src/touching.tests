// Scenes about the parameters that a draft touches, or that --focus names.
import server/scenarios { Peers }
import ./fake_wiki { breaks }
import ./scenes {
  chosen_revisions, chosen_titles, infobox, last_line, once, report_text, river_wiki, rows_under,
  save_draft, use_lengths, with_tool,
}

with scenarios
with Peers = river_wiki()

// Article n is at revision n.
const six_articles: [(Str, Str)] = [
  ("Article 1", `{{Box|name=a}}`),
  ("Article 2", `{{Box|name=a}}`),
  ("Article 3", `{{Box|name=a}}`),
  ("Article 4", `{{Box|name=a|length=1}}`),
  ("Article 5", `{{Box|name=a|length=1|mouth=b}}`),
  ("Article 6", `{{Box|name=a|length=|image=c|typo=d}}`),
]

// Everything that a template can tell about a parameter, short of looking at its value.
table Given | text: Str {
  filled    | "|length=1"
  blank     | "|length= "
  absent    | ""
}

type Call { length: Given, has_mouth: Bool }
type Users = List<(Call, Call?)> where 1 <= it.size <= 5
type Room = Int where 1 <= it <= 3

test "if nothing is touched, the articles that fill the most are chosen" {
  with_tool(() => {
    Peers.reset(six_articles, infobox, "{infobox}\nFooter")
    run = once("--articles 3")
    expect run.exit_code == 0 and chosen_revisions() == ["5", "6", "1"]
    expect last_line(run.stdout).ends_with("3 of 4 patterns represented; 5 of 5 parameters tested")
  })
}

test "a touched parameter is filled and omitted, and a pass exits with 3 while it's open" {
  with_tool(() => {
    Peers.reset(six_articles, infobox, infobox.replace("image|", "image"))
    short = once("--articles 1")
    expect short.exit_code == 3 and chosen_revisions() == ["6"]
    expect last_line(short.stdout)
      .ends_with("1 of 4 patterns represented; 3 of 5 parameters tested, 1 open")
    expect rows_under("Parameters")[0] == [
      "image",
      "1",
      "touched, open",
      "[Article 6]",
      "no such article",
      "over the limit on articles",
    ]

    expect once("--articles 2").exit_code == 1 and chosen_revisions() == ["6", "5"]
    expect rows_under("Chosen articles").map(row => copy row[2]) == ["unchanged", "broke"]
  })
}

test "a broken article exits with 1 even if a parameter is open" {
  with_tool(() => {
    Peers.reset(six_articles, infobox, infobox.replace("length|", "lenght"))
    run = once("--articles 1")
    expect run.exit_code == 1 and last_line(run.stdout).ends_with("tested, 1 open, 1 dropped")
  })
}

test "a typo drops a parameter, which is listed but changes no exit code" {
  with_tool(() => {
    Peers.reset(six_articles, infobox, infobox.replace("length", "lenght"))
    run = once("--articles 2")
    expect run.exit_code == 3 and chosen_revisions() == ["5", "6"]  // Neither omits length.
    expect last_line(run.stdout)
      .ends_with("2 of 4 patterns represented; 5 of 5 parameters tested, 1 open, 1 dropped")
    expect rows_under("No longer read") == [["length", "2"]]
    expect rows_under("Parameters") == [
      ["length", "2", "touched, open", "[Article 5]", "[Article 6]", "over the limit on articles"],
      ["lenght", "0", "touched", "no such article", "no such article", "[Article 5]"],
      ["name", "6", "", "[Article 5]", "", ""],
      ["image", "1", "", "[Article 6]", "", ""],
      ["mouth", "1", "", "[Article 5]", "", ""],
      ["typo", "1", "", "[Article 6]", "", ""],
    ]

    complete = once("--articles 3")
    expect complete.exit_code == 0 and last_line(complete.stdout).ends_with("tested, 1 dropped")
  })
}

test "an article that leaves a parameter blank doesn't stand for one that omits it" {
  with_tool(() => {
    use_lengths()
    short = once("--articles 2")
    expect short.exit_code == 3 and chosen_titles() == ["Aire", "Bann"]
    expect last_line(short.stdout).ends_with("2 of 2 parameters tested, 1 open")
    expect rows_under("Parameters")[0]
      == ["length", "1", "touched, open", "[Aire]", "[Bann]", "over the limit on articles"]
    expect report_text().contains("<th>Filled in</th><th>Blank in</th><th>Omitted in</th></tr>")

    expect once("--articles 3").exit_code == 1 and chosen_titles() == ["Aire", "Bann", "Dee"]
    expect rows_under("Parameters")[0] == ["length", "1", "touched", "[Aire]", "[Bann]", "[Dee]"]
  })
}

test "a draft that breaks on one way of giving a touched parameter never passes" (
  users: Users,
  fatal: Given,
  room: Room,
) {
  with_tool(() => {
    Peers.reset([], "Name", "Title")
    var draft = "Title", has_victim = false
    for at, (first, second) in users {
      calls: List<Call> = if second is some(other) { [first, other] } else { [first] }
      texts = calls.map(
        call => "\{\{Box{call.length.text}{if call.has_mouth { "|mouth=b" } else { "" }}\}\}"
      )
      Peers.save("Article {at}", texts.join(""))
      if calls.any(call => call.length == fatal) {
        draft.add(breaks("Article {at}"))
        has_victim = true
      }
    }

    save_draft(draft)
    code = once("--focus length --articles {room}").exit_code
    if has_victim { expect code is 1 | 3 } else { expect code is 0 | 3 }

    // There's room for an article of each kind.
    if room == Given.all.size { expect code != 3 }
  })
}

test "--focus touches a parameter that only a module reads" {
  with_tool(() => {
    Peers.reset(six_articles, `{{#invoke:River|box}}`, `{{#invoke:River|box}}`)
    expect once("--articles 2").exit_code == 0 and chosen_revisions() == ["5", "6"]
    expect once("--articles 2 --focus ' typo '").exit_code == 0 and chosen_revisions() == ["6", "5"]
  })
}
