// Scenes about which command lines and output folders a run starts with.
import server/scenarios { Peers, run_command, write_file }
import ./scenes { once, river_wiki, take_wiki_down, unmatched_titles, with_tool }

with scenarios
with Peers = river_wiki()

// A run that does start then ends at once.
fn with_wiki_down(scene: fn()) {
  with_tool(() => {
    take_wiki_down()
    scene()
  })
}

fn expect_start(options: Str = "") {
  run = once(options)
  expect run.exit_code == 3 and run.stderr.contains("read")
  expect run.stdout == "waiting for the template and its draft\n"
}

fn expect_refusal(options: Str, blaming: Str) {
  run = once(options)
  expect run.exit_code == 2 and run.stdout == "" and run.stderr.contains(blaming)
}

test "with no wiki, a pass exits with 3 whichever version saved broken.json, or 2 if it's damaged" {
  with_wiki_down(() => {
    saved = each(
      "",
      `{"broken_articles":[2,9]}`,
      `{"broken_articles":[3],"drafts":[[3,9000002]]}`,
      `{"broken_articles":[3],"drafts":[[3,9000002]],"parts":{"draft":9000002,"pages":{"Module:River/sandbox":{"at":9000003},"Module:Gone":"missing"}}}`,
    )
    if not saved.is_empty() { write_file("out/broken.json", saved) }
    expect_start()

    write_file("out/broken.json", `{"broken_articles":[3],"drafts":[[3,`)
    expect_refusal("", blaming: "damaged")
  })
}

test "a file in the output folder's place is refused" {
  with_tool(() => {
    write_file("out", "a file, not a folder")
    expect_refusal("", blaming: "out")
  })
}

test "a wrong command line exits with 2" {
  with_wiki_down(() => {
    expect_start("--jobs 256 --articles 1 --poll 1ms")

    expect run_command("Box --wiki ftp://wiki --out out").exit_code == 2
    (option, value) = each(
      ("jobs", "0"),
      ("jobs", "257"),
      ("articles", "0"),
      ("poll", "0s"),
      ("draft", "A|B"),
      ("draft", "Infobox river/a|Infobox river/b"),
      ("renderer", "ftp://127.0.0.1/w/api.php"),
    )
    expect_refusal("--{option} '{value}'", blaming: option)
  })
}

test "--focus refuses a name that's empty or has an =" {
  with_wiki_down(() => {
    expect_start("--focus ' length | basin size|1'")

    given = each("", " ", "length||mouth", "length|", "mouth|length=3")
    expect_refusal("--focus '{given}'", blaming: "focus")
  })
}

test "--skip only refuses an empty title" {
  with_wiki_down(() => {
    for given in ["' Blue_Nile |Congo|Congo'", "'E=mc2|Rivers: A History' --focus length"] {
      expect_start("--skip {given}")
      expect unmatched_titles().is_empty()  // The articles haven't been read.
    }

    for given in ["Blue Nile|", " _ ", "", "Aire||Bann"] {
      expect_refusal("--skip '{given}'", blaming: "skip")
    }

    expect run_command("--help").stdout.contains("--skip TITLES")
  })
}

test "a bad name in any --skip or --focus is refused" {
  with_wiki_down(() => {
    expect_start("--skip 'Blue Nile' --focus length --skip 'Congo|Blue Nile' --focus mouth")

    expect_refusal("--skip 'Blue Nile|' --skip Congo", blaming: "skip")
    expect_refusal("--focus length=3 --focus mouth", blaming: "focus")
    expect_refusal("--skip Aire --skip ' _ ' --skip Congo", blaming: "skip")
  })
}
