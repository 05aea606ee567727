#!/usr/bin/env python3
"""Pastes ten lists of the largest size into the built server, reads them back, and moves them."""
import json, os, subprocess, tempfile, time, urllib.error, urllib.request, uuid
from datetime import date, timedelta

LISTS, PEOPLE = 10, 1000

site = os.environ["URL"]
browser = urllib.request.build_opener(
    urllib.request.ProxyHandler({}), urllib.request.HTTPCookieProcessor()
)


def call(export, **arguments):
    headers = {
        "content-type": "application/json",
        "origin": site,
        "idempotency-key": str(uuid.uuid4()),
    }
    body = json.dumps(arguments, ensure_ascii=False).encode()
    request = urllib.request.Request(f"{site}/_calls/{export}", body, headers)
    with browser.open(request, timeout=30) as reply:
        return json.loads(reply.read() or "null")


def wait_until_up():
    for _ in range(300):
        try:
            return browser.open(f"{site}/healthz", timeout=5).close()
        except OSError:
            time.sleep(0.1)
    raise SystemExit("the server didn't start")


def longest_line(number):
    return f"{'अ' * 100}\tgraduate{number}@example.com\t{'क' * 120}"


def paste(intake, first, may_move=False):
    lines = "\n".join(longest_line(first + n) for n in range(PEOPLE))
    counts = call("pasting/add_list", intake_id=intake, list=lines, may_move=may_move)
    return counts["added"], counts["moved"], counts["already_here"]


def check():
    call("account/sign_in", email="admin@example.com", password="a-long-password")
    plan = {"name": "Large", "starts_on": str(date.today() + timedelta(days=200)), "seats": 8000}
    intake = call("intakes/add", plan=plan)
    for first in range(0, LISTS * PEOPLE, PEOPLE):
        assert paste(intake, first) == (PEOPLE, 0, 0)
        assert paste(intake, first) == (0, 0, PEOPLE)

    assert len(call("roster/graduates", intake_id=intake)) == LISTS * PEOPLE
    assert call("outlooks/all")[0]["forecast"]["too_new"] == LISTS * PEOPLE
    summary = call("breakdown/of_intake", id=intake)
    assert summary["groups"] == [] and summary["track_record"] == []
    stage = summary["outlook"]["heading"]["stage"]
    assert call("patterns/all", stage=stage)["furthest"] == stage["months_to_go"]
    assert call("cooled/list") == []

    offer = call("roster/graduates", intake_id=intake)[0]["id"]
    seen = call("profile/of_offer", id=offer)["contact"]
    call("reissues/add", id=offer, seen=seen, email="new@example.com", reason="क" * 500)
    assert call("profile/of_offer", id=offer)["reissues"][0]["old_address"] == seen["email"]
    assert not call("profile/of_offer", id=offer)["may_delete"]

    # When an intake's date changes, the rules look at every offer in it, and each is queued a mail.
    for starts_on in (date.today() + timedelta(days=days) for days in (20, 300)):
        moved = plan | {"starts_on": str(starts_on)}
        plan = call("rescheduling/edit_plan", id=intake, change={"was": plan, "now": moved})
        assert plan == moved

    # The first list is refused, since the reissue took one of its addresses.
    sooner = call("intakes/add", plan=plan | {"starts_on": str(date.today() + timedelta(days=100))})
    try:
        paste(sooner, 0, may_move=True)
        raise SystemExit("an old list undid a reissue")
    except urllib.error.HTTPError as refusal:
        assert "was reissued, and is now at new@example.com" in json.load(refusal)["message"]

    for first in range(PEOPLE, LISTS * PEOPLE, PEOPLE):
        assert paste(sooner, first, may_move=True) == (0, PEOPLE, 0)

    assert len(call("roster/graduates", intake_id=intake)) == PEOPLE

    # No mail can be sent, so everyone is still to be told, and counts once.
    assert call("breakdown/of_intake", id=intake)["untold"] == PEOPLE
    assert call("breakdown/of_intake", id=sooner)["untold"] == (LISTS - 1) * PEOPLE


with tempfile.TemporaryDirectory() as folder:
    settings = {
        "DATA": f"{folder}/data",
        "ADMIN_EMAIL": "admin@example.com",
        "ADMIN_PASSWORD": "a-long-password",
        "SITE_URL": site,  # With this and no relay, mail is neither sent nor printed.
    }
    server = subprocess.Popen([os.environ["PROGRAM"]], env=os.environ | settings)
    try:
        wait_until_up()
        check()
    finally:
        server.terminate()
        server.wait()
