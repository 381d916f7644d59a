#!/usr/bin/env python3
"""Runs the built previewer against the toy wiki, over real sockets and at a realistic size."""
import os
import re
import signal
import subprocess
import time
from collections import Counter
from pathlib import Path

import demo_wiki

PORT = int(os.environ["PORT"])


def command(port, out, *options):
    url = f"http://127.0.0.1:{port}/w/api.php"
    return [os.environ["PROGRAM"], "Infobox river", "--wiki", url, "--out", out, *options]


def wait_for(what, test):
    deadline = time.monotonic() + 60
    while not test():
        assert time.monotonic() < deadline, f"gave up waiting for {what}"
        time.sleep(0.05)


def a_new_draft_hangs_up_on_the_old_renders():
    drafts = ["abandoned"]
    wiki = demo_wiki.Wiki(PORT, lambda: drafts[-1])
    wiki.render_seconds = 300
    demo_wiki.start(wiki)
    options = ["--poll", "100ms", "--timeout", "10m", "--articles", "40"]
    process = subprocess.Popen(command(PORT, "hang-ups", *options), stdout=subprocess.DEVNULL)
    try:
        wait_for("two articles to start", lambda: len(wiki.renders_begun) == 4)
        wiki.render_seconds = 0
        drafts.append(demo_wiki.SAMPLE_DRAFT)
        wait_for("the hang-ups", lambda: len(wiki.renders_dropped) == 4)
        report = Path("hang-ups/report.html")
        wait_for("the report", lambda: "32 of 32 patterns represented" in report.read_text())
        process.send_signal(signal.SIGINT)
        assert process.wait(30) == -signal.SIGINT
    finally:
        process.kill()

    text = report.read_text()
    assert "16 broke, 16 changed, 0 unchanged" in text and "has stopped" in text
    assert text.count("<del>Mouth</del><ins>Flows into</ins>") == 1 and "In 32 articles" in text
    assert wiki.renders_begun.count("abandoned") == 2
    links = set(re.findall(r"href='(previews/[^']+)'", text))
    assert len(links) == 32 and all(Path("hang-ups", link).exists() for link in links)


def one_deletion_among_thousands_of_modules_is_followed():
    wiki = demo_wiki.Wiki(PORT + 2, lambda: demo_wiki.LIVE + "!")
    wiki.modules = {f"Module:Part {n}": 10_000 + n for n in range(2000)}
    wiki.render_seconds = 0
    demo_wiki.start(wiki)
    watch = command(PORT + 2, "parts", "--poll", "200ms")
    process = subprocess.Popen(watch, stdout=subprocess.DEVNULL)
    report = Path("parts/report.html")
    try:
        wait_for("the report", lambda: report.exists() and "25 changed" in report.read_text())
        wiki.modules["Module:Part 1999"] = None
        wait_for("the deletion", lambda: "25 broke" in report.read_text())
    finally:
        process.kill()

    assert report.read_text().count("<td>Module:Part ") == 2000
    # Two drafts of 25 articles, and each worker's first again, with two sides each.
    assert len(wiki.renders_begun) == (2 * 25 + 2) * 2


def a_large_rescan_costs_no_render_and_a_live_module_is_followed():
    wiki = demo_wiki.Wiki(PORT + 5, lambda: demo_wiki.SAMPLE_DRAFT, 20_000)
    wiki.live_modules = {f"Module:Part {n}": 30_000 + n for n in range(2000)}
    wiki.render_seconds = 0
    scans, query = [], wiki.query

    def count_scans(form):
        if "generator" in form and "geicontinue" not in form:
            scans.append(form)
        return query(form)

    wiki.query = count_scans
    demo_wiki.start(wiki)
    watch = command(PORT + 5, "rescans", "--poll", "200ms", "--rescan", "200ms")
    process = subprocess.Popen(watch, stdout=subprocess.DEVNULL)
    report = Path("rescans/report.html")
    try:
        wait_for("the report", lambda: report.exists() and " 0 pending" in report.read_text())
        assert "What the draft breaks" in report.read_text()
        earlier = len(scans)
        wait_for("two whole rescans", lambda: len(scans) >= earlier + 3)
        # 25 articles, and each worker's first again, with two sides each.
        assert len(wiki.renders_begun) == (25 + 2) * 2
        wiki.live_modules["Module:Part 1999"] = None
        deleted = "<del>&lt;a&gt;Module:Part 1999"
        wait_for("the deletion", lambda: deleted in report.read_text())
    finally:
        process.kill()

    assert report.read_text().count("<td>Module:Part ") == 2000


def every_pattern_of_a_much_used_template_is_listed():
    parameters = [f"parameter_{n}" for n in range(20)]
    prose = "It joins the [[Sea|sea]].<ref>{{cite web|url=x|title=y}}</ref>\n" * 100
    wiki = demo_wiki.Wiki(PORT + 1, lambda: demo_wiki.LIVE + "!", 20_000, parameters, prose)
    wiki.render_seconds = 0
    demo_wiki.start(wiki)
    once = command(PORT + 1, "large", "--once")
    run = subprocess.run(once, capture_output=True, text=True, timeout=300)
    patterns = {tuple(sorted(wiki.arguments(n))) for n in range(1, 20_001)}
    assert run.returncode == 0, run.stderr
    ending = f"; 25 of {len(patterns):,} patterns represented; 21 of 21 parameters tested\n"
    assert run.stdout.endswith(ending), run.stdout
    listed = re.findall(r"<code>\|(.*?)</code>", Path("large/report.html").read_text())
    assert sorted(listed) == sorted("|".join(names) for names in patterns)


def a_row_that_no_common_pattern_fills_is_tested():
    def arguments(article):
        # Most articles share 32 plain patterns, and the rest have rare ones with a map.
        given = {f"plain_{n}": "x" for n in range(5) if article >> n & 1}
        if article > 14_000:
            given |= {f"rare_{article % 51}": "x", "map": "<b class='error'>No map</b>"}
        return {"name": "x", "length": "x", "mouth": "x", **given}

    draft = demo_wiki.LIVE.replace("length", "lenght") + "\n{{{map|}}}"
    wiki = demo_wiki.Wiki(PORT + 3, lambda: draft, 20_000)
    wiki.arguments, wiki.render_seconds = arguments, 0
    demo_wiki.start(wiki)
    once = command(PORT + 3, "rare", "--once")
    run = subprocess.run(once, capture_output=True, text=True, timeout=300)
    assert run.returncode == 1, run.stderr
    assert run.stdout.endswith(" of 60 parameters tested, 1 dropped\n"), run.stdout
    text = Path("rare/report.html").read_text()
    dropped, *rows = re.findall(r"<code>(\w+)</code></td><td>(\d+)", text)
    filled = Counter(name for n in range(1, 20_001) for name in arguments(n))
    assert dropped == ("length", "20000")
    assert {name: int(count) for name, count in rows} == {**filled, "lenght": 0}


def thousands_of_articles_can_be_skipped():
    wiki = demo_wiki.Wiki(PORT + 4, lambda: demo_wiki.LIVE + "!", 20_000)
    wiki.render_seconds = 0
    demo_wiki.start(wiki)
    # Linux allows 128 KiB in one argument.
    titles = [f"River_{n}" for n in range(1, 10_001)] + ["E=mc2", "Rivers: A History"]
    for options in [["--skip", "|".join(titles)], [f"--skip={title}" for title in titles]]:
        once = command(PORT + 4, "skip", "--once", *options)
        run = subprocess.run(once, capture_output=True, text=True, timeout=300)
        assert run.returncode == 0, run.stderr
        text = Path("skip/report.html").read_text()
        chosen = {int(n) for n in re.findall(r">River (\d+)</a>", text)}
        assert len(chosen) == 25 and min(chosen) > 10_000
        assert re.findall(r"<tr><td>([^<]*)</td></tr>", text) == titles[-2:]


a_new_draft_hangs_up_on_the_old_renders()
one_deletion_among_thousands_of_modules_is_followed()
a_large_rescan_costs_no_render_and_a_live_module_is_followed()
every_pattern_of_a_much_used_template_is_listed()
a_row_that_no_common_pattern_fills_is_tested()
thousands_of_articles_can_be_skipped()
