#!/usr/bin/env python3
"""Plays a season of a large club through the built server, times the slowest screens,
sends a whole round of introductions, reminds its players, and disables one whom all expect to play."""
import contextlib
import http.client
import json
import os
import random
import re
import subprocess
import time
import uuid
from datetime import datetime, timedelta, timezone

PLAYERS, HITS_EACH, PASSWORD = 300, 10, "a-long-password"


def call(cookie, export, **arguments):
    """Returns the export's result, and the cookie that it set."""
    connection = http.client.HTTPConnection("127.0.0.1", int(os.environ["PORT"]), timeout=60)
    headers = {
        "content-type": "application/json",
        "cookie": cookie,
        "idempotency-key": uuid.uuid4().hex,
        "origin": os.environ["URL"].rstrip("/"),
    }
    connection.request("POST", f"/_calls/{export}", json.dumps(arguments), headers)
    reply = connection.getresponse()
    body = reply.read()
    connection.close()
    assert reply.status < 300, (export, reply.status, body)
    return json.loads(body or "null"), reply.getheader("set-cookie", "").split(";")[0]


def eventually(attempt):
    for _ in range(3000):
        try:
            return attempt()
        except (ConnectionError, IndexError):
            time.sleep(0.01)
    return attempt()


def mailed_code(number):
    with open("server.log") as log:
        return re.findall(r"mail: +(\w{4}-\w{4}-\w{4})", log.read())[number]


def join(number):
    details = {"name": str(number), "email": f"p{number}@example.com", "password": PASSWORD}
    call("", "account/join", **details)
    return call("", "account/join", code=eventually(lambda: mailed_code(number)), **details)[1]


def play_season(cookies, ids):
    """Returns the pairs that played. There are ten levels, and one result in fifty is an upset."""
    dice, pairs = random.Random(1), set()
    for host in range(PLAYERS):
        for guest in dice.sample([n for n in range(PLAYERS) if 0 < abs(n - host) < 30], HITS_EACH):
            gap = dice.choice([-1, 0, 1]) if dice.random() < 0.02 else guest // 20 - host // 20
            hours_ago = 8 if host < guest else 1  # Each of a pair may host the other.
            starts = (datetime.now(timezone.utc) - timedelta(hours=hours_ago)).isoformat()
            hit, _ = call(cookies[host], "invitations/record", guest=ids[guest], plan={"starts": starts})
            call(cookies[guest], "invitations/accept", id=hit)
            for player, lead in (host, gap), (guest, -gap):
                said = "even" if lead == 0 else "stronger" if lead > 0 else "weaker"
                call(cookies[player], "impressions/give", id=hit, said=said)
            pairs.add(frozenset((host, guest)))
    return pairs


def timed(cookie, export, limit=5, **arguments):
    started = time.monotonic()
    result, _ = call(cookie, export, **arguments)
    seconds = time.monotonic() - started
    print(f"{export}: {seconds * 1000:.0f} ms")
    assert seconds < limit
    return result


def check_mailed(subject, players):
    """Checks that each of these players got one mail with this subject, and nobody else did."""
    def mailed():
        with open("server.log") as log:
            return re.findall(rf'(\w+)@example.com": "{re.escape(subject)}"', log.read())

    due = ["coach" if to["name"] == "Head coach" else f"p{to['name']}" for to in players]
    eventually(lambda: mailed()[len(due) - 1])
    assert sorted(mailed()) == sorted(due)


def send_round(coach):
    """Returns the pairs that were introduced."""
    assert call(coach, "introductions/list")[0] == []
    pairs = [(pair["one"], pair["other"]) for pair in timed(coach, "round/proposed", limit=1)["pairs"]]
    assert len(pairs) > PLAYERS // 3
    timed(coach, "introductions/send", pairs=[{"one": one["id"], "other": other["id"]} for one, other in pairs])

    check_mailed("Your coach recommends a hit", [to for pair in pairs for to in pair])
    assert len(timed(coach, "introductions/list")) == len(pairs)
    return pairs


def play_round(cookies, pairs):
    """Each pair has a hit, of which only the host gives an impression."""
    for host, guest in pairs:
        starts = (datetime.now(timezone.utc) - timedelta(hours=1)).isoformat()
        hit, _ = call(cookies[host["name"]], "invitations/record", guest=guest["id"], plan={"starts": starts})
        call(cookies[guest["name"]], "invitations/accept", id=hit)
        call(cookies[host["name"]], "impressions/give", id=hit, said="even")


def remind_round(coach, pairs):
    """Returns the list of introductions."""
    first, *rest = timed(coach, "introductions/list", limit=1)
    timed(coach, "introductions/remind", limit=1, id=first["id"])
    for row in rest:
        call(coach, "introductions/remind", id=row["id"])
    check_mailed("How did your hit go?", [guest for _, guest in pairs])
    sent = call(coach, "introductions/list")[0]
    assert [row["outcome"] for row in sent] == ["reminded"] * len(pairs)
    return sent


def disable_and_enable(coach, cookies):
    """Everyone has a hit to come with one player, who leaves and is back before the mail has gone."""
    leaver = next(player["id"] for player in call(coach, "partners/everyone")[0] if player["name"] == "0")
    starts = (datetime.now(timezone.utc) + timedelta(days=1)).isoformat()
    for number in range(1, PLAYERS):
        hit, _ = call(cookies[str(number)], "invitations/send", guest=leaver, plan={"starts": starts})
        call(cookies["0"], "invitations/accept", id=hit)
    assert len(timed(cookies["0"], "hits/agenda", limit=1)["coming_up"]) == PLAYERS - 1
    for is_disabled in True, False:
        timed(coach, "people/set_disabled", limit=1, id=leaver, is_disabled=is_disabled)

    news = ["Your hit is confirmed", "Your planned hits are off", "Your planned hits are on again"]
    check_mailed(news[-1], [{"name": number} for number in range(1, PLAYERS)])
    with open("server.log") as log:
        mailed = re.findall(r'p(\d+)@example.com": "(.*?)"', log.read())
    for number in range(1, PLAYERS):
        assert [subject for to, subject in mailed if to == str(number) and subject in news][-3:] == news


def check_club(coach):
    """Returns everyone's cookie, by name."""
    cookies = [join(number) for number in range(PLAYERS)]
    ids = {int(player["name"]): player["id"] for player in timed(coach, "partners/everyone")}
    pairs = play_season(cookies, ids)
    club = timed(coach, "ladder/standings")
    assert club["result_count"] == len(pairs) and club["loops"]
    assert len(timed(coach, "review/results")) == PLAYERS * HITS_EACH
    assert timed(cookies[0], "partners/my_band")["suggestions"]
    return {"Head coach": coach, **{str(number): cookie for number, cookie in enumerate(cookies)}}


@contextlib.contextmanager
def running_server():
    """Gives the coach's cookie."""
    settings = {**os.environ, "ADMIN_EMAIL": "coach@example.com", "ADMIN_PASSWORD": PASSWORD, "SMTP": "log"}
    with open("server.log", "a") as output:
        server = subprocess.Popen([os.environ["PROGRAM"]], env=settings, stdout=output, stderr=output)
        try:
            yield eventually(lambda: call("", "account/sign_in", email="coach@example.com", password=PASSWORD))[1]
        finally:
            server.kill()
            server.wait()


with running_server() as coach:
    cookies = check_club(coach)
    pairs = send_round(coach)
    play_round(cookies, pairs)
    introductions = remind_round(coach, pairs)
    disable_and_enable(coach, cookies)
with running_server() as coach:
    assert call(coach, "introductions/list")[0] == introductions
