"""A toy wiki with one template, for trying the previewer and for test/run.py.

    python3 test/demo_wiki.py PORT FILE

The draft is whatever FILE holds, which starts as a sample. The wiki stops after 15 minutes.
"""
import html
import json
import random
import re
import select
import sys
import threading
import time
from http.server import BaseHTTPRequestHandler, ThreadingHTTPServer
from pathlib import Path
from urllib.parse import parse_qsl

TEMPLATE = "Template:Infobox river"
LIVE = """<table border="1"><caption>{{{name}}}</caption>
<tr><th>Length</th><td>{{{length|unknown}}}</td></tr>
<tr><th>Mouth</th><td>{{{mouth|unknown}}}</td></tr></table>"""
SAMPLE_DRAFT = LIVE.replace("Mouth", "Flows into").replace("length|unknown", "length")
PARAMETERS = ["length", "mouth", "source", "image", "basin"]


class Wiki(ThreadingHTTPServer):
    """Article n is at revision n. The template's revisions are numbered after the articles'."""

    request_queue_size = 64

    def __init__(self, port, read_draft, articles=2000, parameters=PARAMETERS, prose="A river."):
        super().__init__(("127.0.0.1", port), Handler)
        self.read_draft, self.articles = read_draft, articles
        self.parameters, self.prose = parameters, prose
        self.template_revisions = [LIVE]
        self.modules = {}  # the revisions of the draft's own modules, with None for a missing one
        self.live_modules = {}  # the same for the live template's
        self.render_seconds = 1.0
        self.renders_begun, self.renders_dropped = [], []

    def arguments(self, article):
        chance = random.Random(article)
        given = {name: f"{name} {article}" for name in self.parameters if chance.random() < 0.7}
        return {"name": f"River {article}", **given}

    def wikitext(self, article):
        arguments = "".join(f"\n| {k} = {v}" for k, v in self.arguments(article).items())
        return "{{infobox river" + arguments + "\n}}" + self.prose

    def query(self, form):
        if "generator" in form:
            first = int(form.get("geicontinue", 1))
            end = min(first + 500, self.articles + 1)
            pages = [{"pageid": n, "title": f"River {n}", "lastrevid": n} for n in range(first, end)]
            if end <= self.articles:
                return {"continue": {"geicontinue": str(end)}, "query": {"pages": pages}}
        elif "revids" in form:
            ids = map(int, form["revids"].split("|"))
            pages = [page(f"River {n}", 0, n, self.wikitext(n)) for n in ids]
        elif form["titles"] == TEMPLATE:
            pages = [page(TEMPLATE, 10, self.articles + 1, LIVE)]
        elif form["titles"] == TEMPLATE + "/sandbox":
            draft = self.read_draft()
            if draft != self.template_revisions[-1]:
                self.template_revisions.append(draft)
            pages = [page(form["titles"], 10, self.articles + len(self.template_revisions), draft)]
        else:
            pages = [self.module(title) for title in form["titles"].split("|")]
        return {"batchcomplete": True, "query": {"pages": pages}}

    def module(self, title):
        revision = self.modules.get(title) or self.live_modules.get(title)
        return page(title, 828, revision, "") if revision else {"title": title, "missing": True}

    def parse(self, form):
        article = int(form["oldid"])
        given = self.arguments(article)
        box = re.sub(
            r"\{\{\{(\w+)(?:\|([^{}]*))?\}\}\}",
            lambda use: given.get(use[1], use[0] if use[2] is None else use[2]),
            form["templatesandboxtext"],
        )
        prose = re.sub(r"\{\{.*?\}\}", "", self.prose)
        modules = self.live_modules if form["templatesandboxtext"] == LIVE else self.modules
        used = [{"title": title, "exists": bool(revision)} for title, revision in modules.items()]
        links = "".join(f"<a>{each['title']}</a>" for each in used if not each["exists"])
        text = f"{box}{links}<p>{html.escape(prose)}</p>"
        return {"parse": {"revid": article, "text": text, "templates": used}}


def page(title, namespace, revision, text):
    revisions = [{"revid": revision, "slots": {"main": {"content": text}}}]
    return {"pageid": 1, "ns": namespace, "title": title, "revisions": revisions}


class Handler(BaseHTTPRequestHandler):
    def do_POST(self):
        wiki = self.server
        form = dict(parse_qsl(self.rfile.read(int(self.headers["content-length"])).decode(), True))
        if form["action"] == "parse":
            seconds = wiki.render_seconds
            wiki.renders_begun.append(form["templatesandboxtext"])
            # The socket only becomes readable if the caller hangs up.
            if select.select([self.connection], [], [], seconds)[0]:
                return wiki.renders_dropped.append(form["templatesandboxtext"])
        answer = wiki.parse(form) if form["action"] == "parse" else wiki.query(form)
        body = json.dumps(answer).encode()
        self.send_response(200)
        self.send_header("content-length", len(body))
        self.end_headers()
        self.wfile.write(body)

    def log_message(self, *_):
        pass


def start(wiki):
    threading.Thread(target=wiki.serve_forever, daemon=True).start()


if __name__ == "__main__":
    port, draft_file = int(sys.argv[1]), Path(sys.argv[2])
    if not draft_file.exists():
        draft_file.write_text(SAMPLE_DRAFT)
    start(Wiki(port, draft_file.read_text))
    time.sleep(15 * 60)
