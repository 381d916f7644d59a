#!/usr/bin/env python3
"""Runs the built previewer against the toy wiki, over real sockets and at a realistic size."""
import itertools
import os
import re
import signal
import subprocess
import time
from collections import Counter
from contextlib import contextmanager
from pathlib import Path

import demo_wiki

PORTS = itertools.count(int(os.environ["PORT"]))
HARMLESS_DRAFT = demo_wiki.LIVE + "!"


def wait_for(what, test):
    deadline = time.monotonic() + 60
    while not test():
        assert time.monotonic() < deadline, f"gave up waiting for {what}"
        time.sleep(0.05)


class Scene:
    """A toy wiki that renders at once, with a port and an output folder of its own."""

    def __init__(self, draft, **wiki_options):
        port = next(PORTS)
        self.draft, self.out = draft, Path(f"out-{port}")
        self.wiki = demo_wiki.Wiki(port, lambda: self.draft, **wiki_options)
        self.wiki.render_seconds = 0
        demo_wiki.start(self.wiki)
        url = f"http://127.0.0.1:{port}/w/api.php"
        self.command = [os.environ["PROGRAM"], "Infobox river", "--wiki", url, "--out", self.out]

    def once(self, *options):
        command = [*self.command, "--once", *options]
        return subprocess.run(command, capture_output=True, text=True, timeout=300)

    @contextmanager
    def running(self, *options):
        process = subprocess.Popen([*self.command, *options], stdout=subprocess.DEVNULL)
        try:
            yield process
        finally:
            process.kill()

    def report(self):
        page = self.out / "report.html"
        return page.read_text() if page.exists() else ""

    def wait_for_report(self, text):
        wait_for(f"{text!r} in the report", lambda: text in self.report())


def a_new_draft_hangs_up_on_the_old_renders():
    scene = Scene("abandoned")
    wiki = scene.wiki
    wiki.render_seconds = 300
    with scene.running("--poll", "100ms", "--timeout", "10m", "--articles", "40") as process:
        wait_for("two articles to start", lambda: len(wiki.renders_begun) == 4)
        wiki.render_seconds = 0
        scene.draft = demo_wiki.SAMPLE_DRAFT
        wait_for("the hang-ups", lambda: len(wiki.renders_dropped) == 4)
        scene.wait_for_report("32 of 32 patterns represented")
        process.send_signal(signal.SIGINT)
        assert process.wait(30) == -signal.SIGINT

    text = scene.report()
    assert "16 broke, 16 changed, 0 unchanged" in text and "has stopped" in text
    assert text.count("<del>Mouth</del><ins>Flows into</ins>") == 1 and "In 32 articles" in text
    assert wiki.renders_begun.count("abandoned") == 2
    links = set(re.findall(r"href='(previews/[^']+)'", text))
    assert len(links) == 32 and all((scene.out / link).exists() for link in links)


def one_deletion_among_thousands_of_modules_is_followed():
    scene = Scene(HARMLESS_DRAFT)
    wiki = scene.wiki
    wiki.modules = {f"Module:Part {n}": 10_000 + n for n in range(2000)}
    with scene.running("--poll", "200ms"):
        scene.wait_for_report("25 changed")
        wiki.modules["Module:Part 1999"] = None
        scene.wait_for_report("25 broke")

    assert scene.report().count("<td>Module:Part ") == 2000
    # Two drafts of 25 articles, and each worker's first again, with two sides each.
    assert len(wiki.renders_begun) == (2 * 25 + 2) * 2


def a_large_rescan_costs_no_render_and_a_live_module_is_followed():
    scene = Scene(demo_wiki.SAMPLE_DRAFT, articles=20_000)
    wiki = scene.wiki
    wiki.live_modules = {f"Module:Part {n}": 30_000 + n for n in range(2000)}
    scans, query = [], wiki.query

    def count_scans(form):
        if "generator" in form and "geicontinue" not in form:
            scans.append(form)
        return query(form)

    wiki.query = count_scans
    with scene.running("--poll", "200ms", "--rescan", "200ms"):
        scene.wait_for_report(" 0 pending")
        assert "What the draft breaks" in scene.report()
        earlier = len(scans)
        wait_for("two whole rescans", lambda: len(scans) >= earlier + 3)
        # 25 articles, and each worker's first again, with two sides each.
        assert len(wiki.renders_begun) == (25 + 2) * 2
        wiki.live_modules["Module:Part 1999"] = None
        scene.wait_for_report("<del>&lt;a&gt;Module:Part 1999")

    assert scene.report().count("<td>Module:Part ") == 2000


def every_pattern_of_a_much_used_template_is_listed():
    parameters = [f"parameter_{n}" for n in range(20)]
    prose = "It joins the [[Sea|sea]].<ref>{{cite web|url=x|title=y}}</ref>\n" * 100
    scene = Scene(HARMLESS_DRAFT, articles=20_000, parameters=parameters, prose=prose)
    run = scene.once()
    patterns = {tuple(sorted(scene.wiki.arguments(n))) for n in range(1, 20_001)}
    assert run.returncode == 0, run.stderr
    ending = f"; 25 of {len(patterns):,} patterns represented; 21 of 21 parameters tested\n"
    assert run.stdout.endswith(ending), run.stdout
    listed = re.findall(r"<code>\|(.*?)</code>", scene.report())
    assert sorted(listed) == sorted("|".join(names) for names in patterns)


def a_row_that_no_common_pattern_fills_is_tested():
    def arguments(article):
        # Most articles share 32 plain patterns, and the rest have rare ones with a map.
        given = {f"plain_{n}": "x" for n in range(5) if article >> n & 1}
        if article > 14_000:
            given |= {f"rare_{article % 51}": "x", "map": "<b class='error'>No map</b>"}
        return {"name": "x", "length": "x", "mouth": "x", **given}

    draft = demo_wiki.LIVE.replace("length", "lenght") + "\n{{{map|}}}"
    scene = Scene(draft, articles=20_000)
    scene.wiki.arguments = arguments
    run = scene.once()
    assert run.returncode == 1, run.stderr
    assert run.stdout.endswith(" of 60 parameters tested, 1 dropped\n"), run.stdout
    text = scene.report()
    dropped, *rows = re.findall(r"<code>(\w+)</code></td><td>(\d+)", text)
    filled = Counter(name for n in range(1, 20_001) for name in arguments(n))
    assert dropped == ("length", "20000")
    assert {name: int(count) for name, count in rows} == {**filled, "lenght": 0}


def thousands_of_articles_can_be_skipped():
    scene = Scene(HARMLESS_DRAFT, articles=20_000)
    # Linux allows 128 KiB in one argument.
    titles = [f"River_{n}" for n in range(1, 10_001)] + ["E=mc2", "Rivers: A History"]
    for options in [["--skip", "|".join(titles)], [f"--skip={title}" for title in titles]]:
        run = scene.once(*options)
        assert run.returncode == 0, run.stderr
        text = scene.report()
        chosen = {int(n) for n in re.findall(r">River (\d+)</a>", text)}
        assert len(chosen) == 25 and min(chosen) > 10_000
        assert re.findall(r"<tr><td>([^<]*)</td></tr>", text) == titles[-2:]


a_new_draft_hangs_up_on_the_old_renders()
one_deletion_among_thousands_of_modules_is_followed()
a_large_rescan_costs_no_render_and_a_live_module_is_followed()
every_pattern_of_a_much_used_template_is_listed()
a_row_that_no_common_pattern_fills_is_tested()
thousands_of_articles_can_be_skipped()
