#!/usr/bin/env python3
"""Plays three years of weekly games through the built server, and checks its totals and its speed."""
import http.client, json, os, random, socket, subprocess, sys, tempfile, time, uuid

SESSIONS_EACH = 150
ENTRIES_EACH = 5
FACTIONS = ["ashen_court", "gull_runners", "iron_company", "lantern_order", "reed_clans", "tide_guild"]
PLACES = ["harbor", "crown_hill", "salt_road", "mirefen", "old_light", "cinderdeep"]


class Client:
    def __init__(self, port):
        self.connection = http.client.HTTPConnection("127.0.0.1", port, timeout=30)
        self.headers = {"content-type": "application/json", "origin": f"http://127.0.0.1:{port}"}
        self.slowest = 0

    def call(self, name, **arguments):
        started = time.monotonic()
        headers = {**self.headers, "idempotency-key": str(uuid.uuid4())}
        self.connection.request("POST", f"/_calls/{name}", json.dumps(arguments), headers)
        reply = self.connection.getresponse()
        body = reply.read()
        assert reply.status < 300, (name, reply.status, body)
        if cookie := reply.getheader("set-cookie"):
            self.headers["cookie"] = cookie.split(";")[0]
        self.slowest = max(self.slowest, time.monotonic() - started)
        return json.loads(body) if body else None


def play(client):
    """Returns the scores that should count: all that were sent, less those that were rejected."""
    dice, sent = random.Random(412), {}
    [organizer] = client.call("parties/game_masters")
    for party in range(1, 5):
        client.call("parties/add", details={"name": f"Party {party}", "game_master_id": organizer["id"]})

    for week in range(SESSIONS_EACH):
        for party in range(1, 5):
            first_day, places = week * 6 + party * 2, dice.sample(PLACES, 2)
            session = {"title": "A session", "first_day": first_day, "last_day": first_day + 3, "places": places, "recap": ""}
            session_id = client.call("sessions/add", party=party, session=session)
            for number in range(ENTRIES_EACH):
                score = {
                    "day": first_day + dice.randrange(4),
                    "faction": dice.choice(FACTIONS),
                    "points": dice.choice([-3, -2, -1, 1, 2, 3, 4]),
                    "place": dice.choice(places),
                    "note": f"Entry {week}.{party}.{number}",
                    "is_secret": dice.random() < 0.2,
                }
                client.call("entries/add", session=session_id, score=score)
                sent[score["note"]] = score

        while waiting := client.call("rulings/waiting"):
            petition, is_approved = waiting[0]["petition"], dice.random() < 0.5
            client.call("rulings/rule", seen=petition, is_approved=is_approved, reason="")
            if not is_approved:
                del sent[petition["fact"]["score"]["note"]]
    return sent


def expose_all(client):
    """Exposes every secret twice, the later day first, and checks that players count each once."""
    first_day = SESSIONS_EACH * 6 + 20
    session = {"title": "All comes out", "first_day": first_day, "last_day": first_day + 1, "places": PLACES, "recap": ""}
    session_id, secrets = client.call("sessions/add", party=2, session=session), client.call("exposures/secrets")
    truth, lagging = scores_for(client, None), scores_for(client, 3)
    for day in (first_day + 1, first_day):
        for secret in secrets:
            client.call("exposures/add", session=session_id, secret=secret["id"], details={"day": day, "account": "It came out"})

    assert len(client.call("exposures/of_session", session=session_id)) == 2 * len(secrets) > 1000
    assert len(client.call("sessions/one", id=session_id)["exposed"]) == len(secrets)
    assert len(client.call("history/of_session", session=session_id)) == 2 * len(secrets)
    own = secrets[0]["id"]["session"]
    assert len(client.call("exposures/of_entries", session=own)) == 2 * sum(it["id"]["session"] == own for it in secrets)
    assert (scores_for(client, None), scores_for(client, 3)) == (truth, lagging)
    assert scores_for(client, 2) == [{**it, "day": first_day, "is_secret": False} if it["is_secret"] else it for it in truth]


def scores_for(client, party):
    return sorted((event["score"] for event in client.call("story/so_far", as_party=party)["events"]), key=lambda it: it["note"])


def skip_years(client, party, years):
    """Records the longest sessions that are allowed, each of which names every place."""
    for year in years:
        session = {"title": "A year passes", "first_day": year * 240, "last_day": year * 240 + 239, "places": PLACES, "recap": ""}
        client.call("sessions/add", party=party, session=session)


def pile_up(client):
    """Sends late entries that nobody rules on. The list of rulings works each one out afresh."""
    for number in range(60):
        score = {"day": 2, "faction": FACTIONS[number % 6], "points": 3, "place": PLACES[number // 10], "note": "Late", "is_secret": False}
        client.call("entries/add", session={"party": 1, "number": 1}, score=score)


def approve_backlog(client):
    """Presses "Approve all" once on the first session's backlog. The server refuses a call that takes 10 s."""
    shown, rulings = [it["petition"] for it in client.call("rulings/waiting")], len(client.call("history/rulings"))
    started = time.monotonic()
    tally = client.call("rulings/approve_all", session={"party": 1, "number": 1}, seen=shown, reason="r" * 500)
    print(f"approving {tally['approved']} of {len(shown)} changes in one go took {time.monotonic() - started:.2f} s")
    assert tally["approved"] > 0 and tally["approved"] + tally["left_waiting"] == len(shown)
    assert client.call("rulings/count") == tally["left_waiting"]
    assert len(client.call("history/rulings")) == rulings + tally["approved"]


def reopen_all(client, party):
    """Reopens each of a party's sessions, and then closes them all at once by recording another."""
    [journal] = [it for it in client.call("sessions/journals") if it["party"] == party]
    [latest] = client.call("closings/still_open", party=party)
    for listed in journal["sessions"]:
        if listed != latest:
            client.call("closings/set_closed", seen=listed, is_closed=False)
    assert len(client.call("closings/still_open", party=party)) == len(journal["sessions"])
    newest = client.call("sessions/add", party=party, session=latest["session"])
    assert [it["id"] for it in client.call("closings/still_open", party=party)] == [newest]


def check(client):
    client.call("account/sign_in", email="organizer@example.com", password="a-long-password")
    client.slowest = 0
    counted = play(client)
    story = client.call("story/so_far", as_party=None)
    assert {event["score"]["note"]: event["score"] for event in story["events"]} == counted
    expose_all(client)

    # A change on the first day is the most work, since it may overturn every later session.
    upset = {"day": 2, "faction": "reed_clans", "points": 99, "place": "harbor", "note": "An upset", "is_secret": False}
    client.call("entries/add", session={"party": 1, "number": 1}, score=upset)
    [listed] = client.call("rulings/waiting")
    assert len(listed["petition"]["affected"]) > 100

    pile_up(client)
    for party in range(1, 5):
        skip_years(client, party, range(4, 100))  # to the end of the calendar
    assert len(client.call("rulings/waiting")) > 40
    reopen_all(client, 1)
    print(f"{len(counted)} entries count, and the slowest call took {client.slowest:.2f} s")
    assert client.slowest < 5
    approve_backlog(client)


def wait_for(port):
    for _ in range(200):
        with socket.socket() as probe:
            if probe.connect_ex(("127.0.0.1", port)) == 0:
                return
        time.sleep(0.1)
    sys.exit("the server didn't start")


port = int(os.environ["PORT"])
with tempfile.TemporaryDirectory() as folder:
    settings = {"DATA": f"{folder}/data", "ADMIN_EMAIL": "organizer@example.com", "ADMIN_PASSWORD": "a-long-password"}
    server = subprocess.Popen([os.environ["PROGRAM"]], env={**os.environ, **settings}, stdout=subprocess.DEVNULL, stderr=subprocess.DEVNULL)
    try:
        wait_for(port)
        check(Client(port))
    finally:
        server.terminate()
        server.wait()
