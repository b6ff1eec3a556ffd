#!/usr/bin/env python3
"""Times each screen of the built page, in Chromium, with 250 graves and 2,000 related people.

A screen may add three seconds to working out the answers. On a machine that takes over eight
seconds for those, it gets as much longer. A page test can't say this, since its clock stands still.
"""
import fcntl, http.server, json, os, random, shutil, subprocess, sys, tempfile, threading, time

KIN = "spouse children grandchildren parents siblings nieces_and_nephews".split()

# Each screen, with something that shows once it's drawn.
SCREENS = [
    ("/", "#wanted li"),
    ("/graves", 'td a[href^="/graves/"]'),
    ("/people", 'td a[href^="/people/"]'),
    ("/rules", "#consequences"),
    ("/", "#wanted li"),
]


def year(number):
    return {"earliest": f"{number}-01-01", "latest": f"{number}-12-31"}


def village(blank_births, blank_deaths, couples=250):
    """Like village in site/src/rules/helpers.tests, but a fixed number of years before today."""
    rng, now = random.Random(1), time.localtime().tm_year
    people, marriages, buyers, pairs = [], [], [], []
    for generation in range(4):
        ids = []
        for n in range(2 * couples):
            born = now - 147 + 28 * generation + rng.randrange(5)
            end = born + 45 + rng.randrange(40)
            death = {} if rng.randrange(100) < blank_deaths else year(end)
            person = {
                "name": f"Villager {generation}.{n}",
                "born": {} if rng.randrange(100) < blank_births else year(born),
                "fate": "living" if end >= now else {"died": death},
            }
            if pairs:
                person["mother"], person["father"] = pairs[n // 2]
            ids.append(len(people) + 1)
            people.append([ids[-1], person])
        rng.shuffle(ids)
        pairs = list(zip(ids[::2], ids[1::2]))
        marriages += [{"one": one, "other": other} for one, other in pairs]
        buyers = buyers or ids[1::2]
    graves = [
        [len(people) + n, {"section": "Yew", "number": n, "spaces": 4,
                           "deed": {"date": year(now - 107), "grantees": [buyer]}}]
        for n, buyer in enumerate(buyers, 1)
    ]
    order = [{"kin": kin, "turn": "own"} for kin in KIN]
    order.append({"kin": "other_holders", "turn": "excluded"})
    return {
        "name": "Village", "bylaws": {"order": order, "children_stand_in": True},
        "people": people, "marriages": marriages, "graves": graves, "last_id": graves[-1][0],
    }


class Site(http.server.SimpleHTTPRequestHandler):
    def __init__(self, *args):
        super().__init__(*args, directory=os.environ["SITE"])

    def do_GET(self):
        if not os.path.isfile(self.translate_path(self.path)):
            self.path = "/index.html"
        super().do_GET()

    def log_message(self, *args):
        pass


class Tab:
    """Chromium takes commands on descriptor 3, and answers on descriptor 4."""

    def __init__(self, chromium, profile):
        (commands, sent), (received, answers) = os.pipe(), os.pipe()
        ends = [fcntl.fcntl(end, fcntl.F_DUPFD, 10) for end in (commands, answers)]
        self.process = subprocess.Popen(
            ["bash", "-c", f'exec "$@" 3<&{ends[0]} 4>&{ends[1]}', "bash", chromium, "--headless",
             "--no-sandbox", "--remote-debugging-pipe", f"--user-data-dir={profile}"],
            pass_fds=ends, stderr=subprocess.DEVNULL)
        for end in [commands, answers, *ends]:
            os.close(end)
        self.sent, self.received = open(sent, "wb"), open(received, "rb")
        self.count, self.session = 0, {}
        target = self.call("Target.createTarget", url="about:blank")
        self.session = self.call("Target.attachToTarget", flatten=True, **target)

    def call(self, method, **params):
        self.count += 1
        command = {"id": self.count, "method": method, "params": params, **self.session}
        self.sent.write(json.dumps(command).encode() + b"\0")
        self.sent.flush()
        while True:
            reply = json.loads(b"".join(iter(lambda: self.received.read(1) or b"\0", b"\0")))
            if reply.get("id") == self.count:
                return reply.get("result", {})

    def run(self, script):
        reply = self.call("Runtime.evaluate", expression=script, awaitPromise=True)
        return reply.get("result", {}).get("value")

    def wait_for(self, selector):
        deadline = time.monotonic() + 300
        while not self.run(f"document.querySelector({json.dumps(selector)}) != null"):
            assert time.monotonic() < deadline, f"{selector} never appeared"
            time.sleep(0.02)
        self.run("new Promise(done => requestAnimationFrame(() => setTimeout(done)))")


def check(tab, address, blank_births, blank_deaths):
    tab.call("Page.navigate", url=f"{address}/stone.svg")
    tab.wait_for("svg:root")
    register = json.dumps(village(blank_births, blank_deaths))
    tab.run(f"localStorage.setItem('stet-account/:unsent/register', {json.dumps(register)})")

    # Rules works out every answer, and draws little.
    start = time.monotonic()
    tab.call("Page.navigate", url=f"{address}/rules")
    tab.wait_for("#consequences")
    answers = time.monotonic() - start
    print(f"{blank_births}% of births and {blank_deaths}% of deaths blank: answers {answers:.1f} s")

    for screen, landmark in SCREENS:
        start = time.monotonic()
        tab.run(f"document.querySelector('nav a[href=\"{screen}\"]').click()")
        tab.wait_for(landmark)
        taken = time.monotonic() - start
        print(f"  {screen} {taken:.1f} s", flush=True)
        assert taken <= 3 * max(1, answers / 8), f"{screen} took {taken:.1f} s"
    assert tab.run("document.querySelectorAll('.plot').length") == 250
    assert tab.run("document.querySelectorAll('#wanted li').length") > 100


def main():
    chromium = os.environ.get("CHROME_PATH") or shutil.which("chromium") or sys.exit("no Chromium")
    server = http.server.ThreadingHTTPServer(("127.0.0.1", 0), Site)
    threading.Thread(target=server.serve_forever, daemon=True).start()
    with tempfile.TemporaryDirectory(ignore_cleanup_errors=True) as profile:
        tab = Tab(chromium, profile)
        try:
            for blanks in [(30, 10), (100, 10), (100, 3)]:
                check(tab, f"http://127.0.0.1:{server.server_port}", *blanks)
        finally:
            tab.process.terminate()
            tab.process.wait()


main()
