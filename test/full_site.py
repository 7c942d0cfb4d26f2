#!/usr/bin/env python3
"""Fills the built server with several years of pours, and reads back the screens that list them."""
import datetime
import http.client
import json
import os
import re
import subprocess
import time
import uuid
from concurrent.futures import ThreadPoolExecutor

POURS = 1500
CANCELED_TESTS = 2000
INVITATIONS = 1000
PORT = int(os.environ["PORT"])
CHIEF = {"email": "chief@example.com", "password": "a-long-password"}
ENGINEER = {"email": "ann@example.com", "password": "another-password"}
SECOND_CHIEF = {"email": "cy@example.com", "password": "a-third-password"}
headers = {"Content-Type": "application/json"}


def send(method, path, body=None, status=200):
    connection = http.client.HTTPConnection("127.0.0.1", PORT, timeout=60)
    connection.request(method, path, body, {**headers, "Idempotency-Key": str(uuid.uuid4())})
    reply = connection.getresponse()
    text = reply.read().decode()
    assert reply.status == status, (path, reply.status, text)
    return reply, text


def call(export, **arguments):
    return json.loads(send("POST", f"/_calls/{export}", json.dumps(arguments))[1])


def sign_in_when_ready(account):
    for _ in range(300):
        try:
            reply, _ = send("POST", "/_calls/account/sign_in", json.dumps(account))
        except ConnectionRefusedError:
            time.sleep(0.1)
            continue
        cookies = reply.headers.get_all("Set-Cookie")
        headers["Cookie"] = "; ".join(cookie.split(";")[0] for cookie in cookies)
        return
    raise SystemExit("the server didn't start")


def add_pour(mix_id, cast_on, cubes):
    """Registers a pour that's past its 7-day test, and crushes one cube for that."""
    pour = {"element": "Pier", "mix_id": mix_id, "cast_on": cast_on, "cube_size": "large", "cubes": cubes}
    number = call("pours/register", typed=pour)
    call("results/enter", number=number, index=0, cube=1, load=900, day=None)


def check_full_site():
    today = datetime.date.fromisoformat(call("calendar/current")["today"])
    cast_on = str(today - datetime.timedelta(days=10))
    tests = [{"age": 7, "cubes": 1, "target": None}, {"age": 28, "cubes": 3, "target": 50}]
    mix_id = call("mixes/add", typed={"name": "Deck", "tests": tests})
    with ThreadPoolExecutor(8) as pool:
        list(pool.map(lambda i: add_pour(mix_id, cast_on, 60 if i == 0 else 9), range(POURS)))

    started = time.monotonic()
    register = call("register/lines", query={})
    assert register["total"] == POURS and register["rows"][0]["number"] == POURS
    spares = sum(pour["counts"]["spare"] for pour in call("pours/open"))
    assert spares == 56 + 5 * (POURS - 1), spares
    assert len(send("GET", "/results.csv")[1].splitlines()) == POURS + 1
    print(f"read {POURS} pours three ways in {time.monotonic() - started:.2f} s")


def become(name, account, role):
    since = os.path.getsize("server.log")
    call("people/invite", name=name, email=account["email"], role=role)
    for _ in range(300):
        with open("server.log") as log:
            log.seek(since)
            link = re.search(r"/reset#(\w+)", log.read())
        if link:
            call("reset/set_password", code=link[1], password=account["password"])
            return sign_in_when_ready(account)
        time.sleep(0.1)
    raise SystemExit("no invitation was sent")


def check_canceled_tests():
    """A canceled test stays in its pour for good, so any engineer can pile them up."""
    asked = {"day": call("calendar/current")["today"], "cubes": 1, "target": None, "purpose": "Strike"}
    for index in range(2, 2 + CANCELED_TESTS):
        call("schedule/ask_early", number=1, asked=asked)
        call("schedule/cancel", number=1, index=index, to_crush=1, reason="Not needed")

    assert len(call("agenda/bench")["today"]) == POURS
    assert len(call("agenda/my_early_tests")) == CANCELED_TESTS


def check_corrected_day():
    """Moves the result of the pour with all those tests back to its test's day."""
    test = call("pours/one", number=1)["tests"][0]
    seen, due = test["results"][0]["day"], test["due"]
    call("results/correct_day", number=1, cube=1, seen=seen, day=due, reason="Noted on paper")
    first_row = send("GET", "/results.csv")[1].splitlines()[1].replace('"', "")
    assert f",{due},7,900.0," in first_row and first_row.endswith(",yes,Done,"), first_row


def check_recounts():
    """Takes the pour with all those tests down to the fewest cubes that it can have, and up to the most."""
    started = time.monotonic()
    for seen, count in enumerate([4, 60]):
        call("pours/recount", number=1, seen=seen, count=count, reason="é" * 120)
        pour = call("pours/one", number=1)
        assert [cube["number"] for cube in pour["cubes"]] == list(range(1, count + 1))
        assert pour["counts"]["spare"] == count - 4
    print(f"corrected the largest pour's cubes twice in {time.monotonic() - started:.2f} s")


def check_broken_cube():
    """Writes off the last cube of the pour with all those tests as crushed, which is for good."""
    call("losses/write_off", number=1, chosen=[60], reason="Crushed at 5000.0 kN for a canceled test")
    for export, arguments in [
        ("losses/put_back", {"cube": 60}),
        ("pours/recount", {"seen": 2, "count": 4, "reason": "Miscounted"}),
    ]:
        _, refusal = send("POST", f"/_calls/{export}", json.dumps({"number": 1, **arguments}), 400)
        assert "Cube 60 was crushed for a canceled test" in refusal, refusal


def check_invitations():
    """A second chief invites a crowd, and is disabled."""
    become("Cy", SECOND_CHIEF, "chief")
    for i in range(INVITATIONS):
        call("people/invite", name="Guest", email=f"guest{i}@example.com", role="chief")
    sign_in_when_ready(CHIEF)
    everyone = call("people/list")
    assert len(everyone) == 3 + INVITATIONS and everyone[2]["name"] == "Cy"

    started = time.monotonic()
    call("people/set_disabled", id=everyone[2]["id"], is_disabled=True)
    print(f"withdrew {INVITATIONS} invitations in {time.monotonic() - started:.2f} s")
    assert len(call("people/list")) == 3


def sign_off(number):
    """Cancels the pour's 28-day test, which leaves it ready, and signs it with the longest remark."""
    if not call("pours/one", number=number)["is_ready_to_sign"]:
        call("schedule/cancel", number=number, index=1, to_crush=3, reason="Cores were taken")
    revision = call("certificates/preview", number=number)["revision"]
    return call("certificates/sign", number=number, seen=revision, remark="é" * 500)


def check_certificates():
    """Signs the pour with all those tests twice, and then every other pour, eight at a time."""
    started = time.monotonic()
    call("certificates/reopen", number=1, seen=sign_off(1), reason="Signed too soon")
    assert len(call("certificates/one", number=sign_off(1))["contents"]["tests"]) == 2 + CANCELED_TESTS
    print(f"signed the largest pour twice in {time.monotonic() - started:.2f} s")
    with ThreadPoolExecutor(8) as pool:
        assert sorted(pool.map(sign_off, range(2, POURS + 1))) == list(range(3, POURS + 2))

    started = time.monotonic()
    assert call("register/lines", query={"filter": "certificate:inconclusive"})["total"] == POURS
    assert [row["in_force"] for row in call("register/lines", query={"search": "C-001"})["rows"]] == [2]
    assert call("register/lines", query={"search": "C-100"})["total"] == 1
    assert call("pours/open") == []
    rows = send("GET", "/results.csv")[1].replace('"', "").splitlines()[1:]
    assert {row.split(",")[-1] for row in rows} == {f"C-{n:03}" for n in range(2, POURS + 2)}
    print(f"read {POURS} signed pours five ways in {time.monotonic() - started:.2f} s")


settings = {"ADMIN_EMAIL": CHIEF["email"], "ADMIN_PASSWORD": CHIEF["password"], "SMTP": "log"}
with open("server.log", "w") as log:
    server = subprocess.Popen([os.environ["PROGRAM"]], env={**os.environ, **settings}, stderr=log)
    try:
        sign_in_when_ready(CHIEF)
        check_full_site()
        become("Ann", ENGINEER, "engineer")
        check_canceled_tests()
        sign_in_when_ready(CHIEF)
        check_corrected_day()
        check_recounts()
        check_broken_cube()
        check_certificates()
        check_invitations()
    finally:
        server.terminate()
        server.wait()
