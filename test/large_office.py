#!/usr/bin/env python3
"""Runs the built server with a large office's month, and checks what it then shows."""
import http.cookiejar
import json
import os
import re
import subprocess
import time
import urllib.error
import urllib.request
import uuid

TEAMS, PEOPLE, NOTES = 20, 300, 3000
WRITERS = NOTES // 50  # Each writes as many as the limit allows.
REPORTS_EACH = 20  # the most that one person can have open
URL = os.environ["URL"]
EMAIL, PASSWORD = "admin@example.com", "a-password-for-this-test"


def new_browser():
    return urllib.request.build_opener(
        urllib.request.ProxyHandler({}),
        urllib.request.HTTPCookieProcessor(http.cookiejar.CookieJar()),
    )


admin = new_browser()


def call(route, browser=admin, **arguments):
    headers = {"content-type": "application/json", "idempotency-key": str(uuid.uuid4())}
    request = urllib.request.Request(f"{URL}/_calls/{route}", json.dumps(arguments).encode(), headers)
    with browser.open(request, timeout=60) as reply:
        return json.load(reply)


def wait_for_server():
    for _ in range(300):
        try:
            return admin.open(f"{URL}/healthz", timeout=5).close()
        except OSError:
            time.sleep(0.1)
    raise SystemExit("The server didn't start.")


def mailed_codes(count):
    for _ in range(600):
        with open("server.log") as printed:
            codes = re.findall(r"/reset#([\w.-]+)[^\w.-]", printed.read())
        if len(codes) == count:
            return codes
        time.sleep(0.1)
    raise SystemExit("The invitations weren't mailed.")


def sign_in_all(emails, codes):
    for code in codes:
        call("reset/set_password", new_browser(), code=code, password=PASSWORD)

    browsers = [new_browser() for _ in emails]
    for browser, email in zip(browsers, emails):
        call("account/sign_in", browser, email=email, password=PASSWORD)
    return browsers


def hire_writers(team):
    emails = [f"w{n}@example.com" for n in range(WRITERS)]
    for n, email in enumerate(emails):
        call("people/invite", name=f"Writer {n}", email=email, role="colleague", team_id=team)
    return sign_in_all(emails, mailed_codes(WRITERS))


def fill_office():
    """Everyone is thanked many times over by one writer, who changes teams after each round."""
    call("account/sign_in", email=EMAIL, password=PASSWORD)
    teams = [call("teams/add", details={"name": f"Team {n}", "color": "teal"}) for n in range(TEAMS)]
    writers = hire_writers(teams[0])
    for n in range(PEOPLE):
        person = {"name": f"Person {n}", "email": f"p{n}@example.com", "role": "colleague"}
        call("people/invite", **person, team_id=teams[n % TEAMS])

    ids = [person["id"] for person in call("people/list") if person["name"].startswith("Person")]
    for n, writer in enumerate(writers):
        my_id, my_team = call("account/me", writer)["id"], teams[0]
        for team in teams[: NOTES // PEOPLE]:
            call("teams/move", **{"id": my_id, "from": my_team, "to": team})
            my_team = team
            for recipient_id in ids[n::WRITERS]:
                call("notes/write", writer, recipient_id=recipient_id, text="é" * 500)
    return writers


def timed(route, **arguments):
    start = time.monotonic()
    result = call(route, **arguments)
    print(f"{route}: {(time.monotonic() - start) * 1000:.0f} ms")
    return result


def check_screens():
    teammates = PEOPLE // TEAMS
    others = PEOPLE - teammates
    places = [row["place"] for row in timed("ranking/for_month")["rows"]]
    assert places == [1] * others + [others + 1] * teammates

    month = timed("flows/for_month")
    assert [flow["count"] for flow in month["flows"]] == [teammates] * (TEAMS - 1)
    assert month["repeat_count"] == NOTES - PEOPLE
    assert timed("overlooked/list")[0]["person"]["name"] == "Writer 0"
    assert timed("wall/page", filter={"search": "nowhere"})["cards"] == []


def every_item(route, cursor_name, field="items", **arguments):
    items, cursor = [], ""
    while cursor is not None:
        page = call(route, **arguments, **{cursor_name: cursor})
        items += page[field]
        cursor = page.get("next")
    return items


def check_place_notes():
    """Each row's list adds up to its figures."""
    ranking = call("ranking/for_month")
    month = ranking["period"]["month"]
    timed("place_notes/page", person_id=ranking["rows"][0]["person"]["id"], month=month)
    for row in ranking["rows"]:
        asking = {"person_id": row["person"]["id"], "month": month}
        entries = every_item("place_notes/page", "after", "entries", **asking)
        assert len(entries) == row["people_count"]
        assert sum(entry["is_new_team"] for entry in entries) == len(row["other_teams"])


def check_hiding(writers):
    """Every note is reported, and the newest by the writers too. All are hidden, then restored."""
    cards, reason = every_item("wall/page", "before", "cards", filter={}), "é" * 200
    seen = [{"id": card["id"], "text": card["text"]} for card in cards]
    ranking = call("ranking/for_month")
    emails = [f"p{n}@example.com" for n in range(NOTES // REPORTS_EACH)]
    reporters = sign_in_all(emails, mailed_codes(WRITERS + PEOPLE)[WRITERS:])
    for n, wording in enumerate(seen):
        call("reports/add", reporters[n // REPORTS_EACH], seen=wording, reason=reason)
    try:
        call("reports/add", reporters[0], seen=seen[-1], reason=reason)
        raise SystemExit("A report over the limit was accepted.")
    except urllib.error.HTTPError as refusal:
        assert b"You already have 20 reports" in refusal.read()
    for writer in writers[:-1]:
        call("reports/add", writer, seen=seen[0], reason=reason)
    assert timed("reports/open_count") == NOTES + WRITERS - 1
    assert len(every_item("reports/page", "after")) == NOTES + WRITERS - 1

    timed("hiding/hide", seen=seen[0], reason=reason)
    for wording in seen[1:]:
        call("hiding/hide", seen=wording, reason=reason)
    assert timed("reports/page")["items"] == []
    assert timed("wall/page", filter={})["cards"] == []
    assert timed("ranking/for_month")["rows"] == []
    assert all(spell.get("last_thanked") is None for spell in timed("overlooked/list"))

    hidden = [note["occasion"] for note in every_item("hiding/page", "before")]
    assert [occasion["note_id"] for occasion in hidden] == [card["id"] for card in reversed(cards)]
    for occasion in hidden:
        call("hiding/restore", seen=occasion)
    assert call("ranking/for_month") == ranking


settings = {**os.environ, "ADMIN_EMAIL": EMAIL, "ADMIN_PASSWORD": PASSWORD, "SMTP": "log"}
with open("server.log", "w") as log:
    server = subprocess.Popen([os.environ["PROGRAM"]], env=settings, stdout=log, stderr=log)
try:
    wait_for_server()
    writers = fill_office()
    check_screens()
    check_place_notes()
    check_hiding(writers)
finally:
    server.terminate()
    server.wait()
