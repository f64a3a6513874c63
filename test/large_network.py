#!/usr/bin/env python3
"""Enters a network far larger than a club's into the built server, and reads every guide and
a forecast.

It's a grid of 400 junctions and 760 segments, with 30 closures and 40 routes along its rows and
columns. A circuit goes round its edge, and two routes are of the greatest length allowed: one that
snakes across it, and one there and back. The circuit's first segment is closed too, so that it has
to borrow its last.

Then it gives each route five sights, and reads them all again. It splits the closed segments.
Last, it decides 2,000 reports of the greatest length.
"""
import datetime, json, os, random, subprocess, time, urllib.error, urllib.request

SIDE = 20
URL = os.environ["URL"]
cookie = ""


def call(name, **arguments):
    global cookie
    headers = {"Content-Type": "application/json", "Origin": URL, "Cookie": cookie}
    request = urllib.request.Request(f"{URL}/_calls/{name}", json.dumps(arguments).encode(), headers)
    with urllib.request.urlopen(request, timeout=60) as reply:
        cookie = reply.headers.get("Set-Cookie", cookie).split(";")[0]
        return json.load(reply)


def sign_in():
    for _ in range(300):
        try:
            return call("account/sign_in", email="admin@example.com", password="a-long-password")
        except urllib.error.HTTPError:
            raise
        except OSError:
            time.sleep(0.1)
    raise SystemExit("The server didn't start.")


def enter_network():
    """Returns the ids of the segments that are closed."""
    chance = random.Random(1)
    spots = [(x, y) for x in range(SIDE) for y in range(SIDE)]
    junctions = {
        (x, y): call("junctions/add", junction=dict(name=f"J {x} {y}", height=100, x=x * 50, y=y * 30))
        for x, y in spots
    }

    segments = {}
    for a in spots:
        for b in [(a[0] + 1, a[1]), (a[0], a[1] + 1)]:
            if b in junctions:
                segments[a, b] = segments[b, a] = call("segments/add", segment={
                    "name": f"S {a} {b}", "from": junctions[a], "to": junctions[b],
                    "distance": chance.randint(200, 900),
                    "climb": chance.randint(0, 50), "descent": chance.randint(0, 50),
                    "directions": "Go on. " * 30, "directions_back": "Go back. " * 30,
                })

    rows = [[(x, y) for x in range(SIDE)] for y in range(SIDE)]
    columns = [[(y, x) for x, y in row] for row in rows]
    snake = [spot for y, row in enumerate(rows) for spot in (row[::-1] if y % 2 else row)][:201]
    edge = rows[0] + columns[-1][1:] + rows[-1][-2::-1] + columns[0][-2::-1]
    there_and_back = snake[:101] + snake[99::-1]
    for number, stops in enumerate(rows + columns + [snake, edge, there_and_back]):
        chain = [segments[pair] for pair in zip(stops, stops[1:])]
        call("club_routes/add", route=dict(name=f"R {number}", start=junctions[stops[0]], chain=chain))

    closed = chance.sample(list(dict.fromkeys(segments.values())), 30)
    closed.append(segments[edge[0], edge[1]])
    today = datetime.date.fromisoformat(call("closures/board")["today"])
    for number, segment in enumerate(closed):
        last_day = str(today + datetime.timedelta(days=1 + number))
        call("closures/add", closure=dict(segment=segment, first_day=str(today), last_day=last_day, reason="Mud"))
    return set(closed)


def timed(label, name, **arguments):
    start = time.monotonic()
    result = call(name, **arguments)
    print(f"{label}: {time.monotonic() - start:.3f} s")
    return result


def check_guides(closed):
    cards = timed("the list", "guides/list")["cards"]
    assert len(cards) == 2 * SIDE + 3
    assert any(card["standing"] == "detoured" for card in cards)
    for card in cards:
        name, id = card["heading"]["name"], card["heading"]["id"]
        guide = timed(name, "guides/guide", id=id, direction="forward")
        there = guide["itinerary"]
        assert card["standing"] == guide["standing"] == guide["outlook"][0]["standing"], name
        assert card["totals"] == there["totals"], name
        back = call("guides/guide", id=id, direction="reverse")["itinerary"]
        legs = [step["leg"] for step in there["steps"]]
        assert all(a["to"] == b["from"] for a, b in zip(legs, legs[1:])), name
        assert not closed & {leg["segment"] for leg in legs}, name
        stops = [leg["to"] for leg in guide["usual"]]
        if len(set(stops)) == len(stops):
            is_circuit = stops[-1] == legs[0]["from"]
            passed_again = [stop for stop in stops if sum(leg["to"] == stop for leg in legs) > 1]
            assert passed_again == ([stops[-2]] if is_circuit else []), name
        assert there["totals"]["climb"] == back["totals"]["descent"], name
        assert there["totals"]["descent"] == back["totals"]["climb"], name


def stops_of(guide):
    return {step["leg"]["to"] for step in guide["itinerary"]["steps"]}


def mark_sights():
    """The junctions that a route's walk misses come first, since those have it planned twice. Returns
    each route's guide from before."""
    chance, plain_guides = random.Random(2), {}
    for card in call("guides/list")["cards"]:
        id = card["heading"]["id"]
        plain = plain_guides[id] = call("guides/guide", id=id, direction="forward")
        saved = call("club_routes/to_edit", id=id)
        stops = list(dict.fromkeys(leg["to"] for leg in plain["usual"] if leg["to"] != saved["start"]))
        chance.shuffle(stops)
        sights = sorted(stops, key=stops_of(plain).__contains__)[:5]
        call("club_routes/update", id=id, change=dict(was=saved, now=dict(saved, sights=sights)))
    return plain_guides


def check_sights(closed, plain_guides):
    """The closures cut off no junction, so every sight is within reach."""
    shorter_ways = 0
    for card in timed("the list, with sights", "guides/list")["cards"]:
        name, id = card["heading"]["name"], card["heading"]["id"]
        guide = timed(f"{name}, with sights", "guides/guide", id=id, direction="forward")
        legs = [step["leg"] for step in guide["itinerary"]["steps"]]
        assert len(guide["sights"]) == 5 and set(guide["sights"]) <= stops_of(guide), name
        assert all(a["to"] == b["from"] for a, b in zip(legs, legs[1:])), name
        assert not closed & {leg["segment"] for leg in legs}, name
        assert card["totals"] == guide["itinerary"]["totals"], name

        plain = plain_guides[id]["itinerary"]["totals"]
        is_shorter = plain["distance"] < card["totals"]["distance"]
        chosen = timed(f"{name}, the shorter way", "guides/guide", id=id, direction="forward", prefer="shorter")
        assert chosen["itinerary"]["totals"] == (plain if is_shorter else card["totals"]), name
        assert bool(guide.get("shorter_way")) == is_shorter, name
        shorter_ways += is_shorter
    assert shorter_ways >= 5


def figures_on(day):
    cards = call("guides/list", date=day)["cards"]
    return {card["heading"]["name"]: (card["standing"], (card.get("totals") or {}).get("distance")) for card in cards}


def check_forecast(label):
    """The segment is on four routes, and its closure has no end, so every route is planned twice for
    each of the 32 sets of closures to come."""
    listing = call("guides/list")
    today = datetime.date.fromisoformat(listing["today"])
    days = [str(today + datetime.timedelta(days=count)) for count in range(34)]
    first_row = call("club_routes/to_edit", id=listing["cards"][0]["heading"]["id"])
    closure = dict(segment=first_row["chain"][9], first_day=str(today))
    forecast = timed(label, "forecast/of_closing", **closure)
    assert {"R 0", "R 40", "R 41", "R 42"} <= {changed["route"] for changed in forecast}

    told = {day: figures_on(day) for day in days}
    for changed in forecast:
        for span in changed["spans"]:
            for day in days:
                if span["first_day"] <= day <= (span.get("last_day") or day):
                    told[day][changed["route"]] = (span["outcome"]["standing"], span["outcome"].get("distance"))
    call("closures/add", closure=dict(closure, reason="Mud"))
    for day in days:
        assert figures_on(day) == told[day], day

    notices = call("closures/board")["notices"]
    [added] = [notice for notice in notices if not notice["closure"].get("last_day")]
    call("closures/lift", id=added["id"], seen=added["closure"])


def check_splits(closed):
    """A split is refused if the segment is on one of the routes that are as long as is allowed."""
    segments, before = call("network/atlas")["segments"], figures_on(None)
    chains = [call("club_routes/to_edit", id=card["heading"]["id"])["chain"] for card in call("guides/list")["cards"]]
    on_longest = {id for chain in chains if len(chain) == 200 for id in chain}
    assert closed & on_longest and closed - on_longest
    for number, id in enumerate(sorted(closed)):
        first, second = [dict(name=f"{which} {number}", directions="x" * 2000, directions_back="x" * 2000) for which in "AB"]
        split = dict(junction=dict(name=f"M {number}", height=100), distance=100, climb=0, descent=0, first=first, second=second)
        try:
            timed(f"split {number}", "splits/save", id=id, seen=segments[id], split=split)
            assert id not in on_longest
        except urllib.error.HTTPError as refusal:
            assert id in on_longest and b"over 200 segments" in refusal.read()
    assert len(call("network/atlas")["segments"]) == len(segments) + len(closed - on_longest)
    assert figures_on(None) == before


def check_decisions():
    """Each 20 are decided in the opposite order to that in which they were sent."""
    sent = dict(segment=next(iter(call("network/atlas")["segments"])), first_day="9999-12-30", reason="x" * 500)
    decided = []
    for batch in range(100):
        for _ in range(20):
            call("reports/send", closure=sent)
        for report in reversed(call("reports/inbox")["waiting"]):
            if batch % 2:
                call("reports/accept", id=report["id"], reply="y" * 500, closure=dict(sent, reason="z" * 500))
            else:
                call("reports/decline", id=report["id"], reply="y" * 500)
            decided.append((report["id"], bool(batch % 2)))
    listed = timed("the list of reports", "reports/inbox")["decided"]
    assert [(report["id"], bool(report.get("correction"))) for report in listed] == decided[:-51:-1]


settings = dict(os.environ, ADMIN_EMAIL="admin@example.com", ADMIN_PASSWORD="a-long-password")
server = subprocess.Popen([os.environ["PROGRAM"]], env=settings, stderr=subprocess.DEVNULL)
try:
    sign_in()
    closed = enter_network()
    check_guides(closed)
    check_forecast("the forecast")
    check_sights(closed, mark_sights())
    check_forecast("the forecast, with sights")
    check_splits(closed)
    check_decisions()
finally:
    server.terminate()
    server.wait()
