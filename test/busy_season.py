#!/usr/bin/env python3
"""Gives the built server thousands of settled claims, corrects their time, and tops them all up.

It then loads the largest file of sales, settles a full train together, and puts that train's claims
on hold before and after. It checks the money, and prints how long the heaviest screens take. CLAIMS
and TOGETHER set how many claims each part has.
"""
import http.client
import json
import math
import os
import re
import subprocess
import time
import uuid
from concurrent.futures import ThreadPoolExecutor
from datetime import date, timedelta

CLAIMS = int(os.environ.get("CLAIMS", 2000))
TOGETHER = int(os.environ.get("TOGETHER", 1500))
MAX_UNDECIDED = 200
PASSWORD = "a-long-password"
DAY = "2024-02-28"


def send(export, cookie, content_type, content):
    connection = http.client.HTTPConnection("127.0.0.1", int(os.environ["PORT"]), timeout=60)
    headers = {"content-type": content_type, "idempotency-key": str(uuid.uuid4())}
    connection.request("POST", f"/_calls/{export}", content, headers | {"cookie": cookie})
    reply = connection.getresponse()
    body = reply.read()
    connection.close()
    return reply, body


def post(export, cookie, arguments):
    reply, body = send(export, cookie, "application/json", json.dumps(arguments))
    assert reply.status < 300, (export, reply.status, body)
    return reply, json.loads(body or "null")


def call(cookie, export, **arguments):
    return post(export, cookie, arguments)[1]


def cookie_from(export, **arguments):
    cookies = post(export, "", arguments)[0].headers.get_all("set-cookie")
    return "; ".join(cookie.split(";")[0] for cookie in cookies)


def timed(cookie, export, **arguments):
    start = time.monotonic()
    result = call(cookie, export, **arguments)
    print(f"{export}: {(time.monotonic() - start) * 1000:.0f} ms")
    return result


def once_ready(attempt):
    for _ in range(300):
        try:
            return attempt()
        except (ConnectionRefusedError, IndexError):
            time.sleep(0.1)
    raise TimeoutError(open("server.log").read())


def join_as_passenger(number):
    account = dict(name="Amina Hassan", email=f"amina{number}@example.com", password=PASSWORD)
    call("", "account/join", code=None, **account)
    code = once_ready(lambda: re.findall(r"mail: +(\w+-\w+-\w+)\n", open("server.log").read())[number])
    return cookie_from("account/join", code=code, **account)


def arrived_at(clock):
    return {"scheduled": {"day": DAY, "clock": "23:40"}, "actual": {"day": "2024-02-29", "clock": clock}}


def open_railway(admin):
    bands = [dict(row=1, from_minutes=30, percent=25), dict(row=2, from_minutes=60, percent=50)]
    call(admin, "rates/add", first_day=DAY, scale={"bands": bands})
    stops = [dict(row=1, station="Voi", due="23:40")]
    timetable = dict(number="N2", name="Night", origin="Mombasa", departs="22:00", stops=stops, first_day=DAY)
    stop = dict(train_id=call(admin, "trains/add", timetable=timetable), day=DAY, station="Voi")
    call(admin, "log/record", stop=stop, times=arrived_at("00:15"))
    return stop


def retime_often(admin, stop):
    """Gives the train all the stops that it may have, and new times on each of 100 later days."""
    shown = call(admin, "trains/one", id=stop["train_id"])["service"]
    for number in range(1, 101):
        day = str(date.fromisoformat(DAY) + timedelta(number))
        stops = [dict(row=row, station=f"Halt {row}", due=f"{number % 20:02}:{row:02}") for row in range(50)]
        change = {"was": shown, "now": shown | {"initial": shown["initial"] | {"stops": stops}}}
        update = timed if number == 100 else call
        shown = update(admin, "trains/update", id=stop["train_id"], shown_day="2025-01-01", change=change, **{"from": day})
    assert len(timed(admin, "trains/list")[0]["service"]["retimings"]) == 100
    run = timed(admin, "log/run", train_id=stop["train_id"], day=DAY)
    assert [it["station"] for it in run["stops"]] == ["Voi"]


def for_each(items, work):
    with ThreadPoolExecutor(8) as pool:
        return list(pool.map(work, items))


def make_claims(passengers, asked):
    return for_each(enumerate(asked), lambda it: call(passengers[it[0] // MAX_UNDECIDED], "claims/make", asked=it[1]))


def claims_of(passengers):
    return [claim for passenger in passengers for claim in call(passenger, "claims/mine")]


def load_sales(admin, day, count, fare):
    """Sends nearly the 10 MB that a file may have. Each ticket goes to the last of 50 stops."""
    rows = "".join(f"SL{it:06},N2,{day},halt 49,{fare},HASSAN AMINA,{'x' * 1940}\r\n" for it in range(count))
    part = "--next\r\nContent-Disposition: form-data; name="
    form = (
        f'{part}"arguments"\r\n\r\n{{"file": 1}}\r\n{part}"file"; filename="sales.csv"\r\n\r\n'
        f"ticket,train,day,to,fare,name,note\r\n{rows}\r\n--next--\r\n"
    )
    start = time.monotonic()
    _, body = send("sales/load", admin, "multipart/form-data; boundary=next", form)
    seconds = time.monotonic() - start
    print(f"sales/load: {seconds * 1000:.0f} ms")
    assert seconds < 10
    return json.loads(body)


def settle_a_full_train(admin, passengers, train_id):
    day = "2024-03-10"
    assert "more than 5,000" in load_sales(admin, day, 5001, 600)["message"]
    assert load_sales(admin, day, 5000, 600) == dict(new=5000, changed=0, unchanged=0)
    assert load_sales(admin, day, 5000, 700) == dict(new=0, changed=5000, unchanged=0)
    assert timed(admin, "sales/on_day", chosen=day)["trains"][0]["sales"] == 5000

    stop = dict(train_id=train_id, day=day, station="Halt 48")
    times = {name: dict(day="2024-03-11", clock=clock) for name, clock in [("scheduled", "11:48"), ("actual", "12:28")]}
    call(admin, "log/record", stop=stop, times=times)
    asked = [dict(ticket=f"SL{number:06}", fare=700, **stop) for number in range(TOGETHER)]
    make_claims(passengers, asked)
    hold_undecided(admin, day)
    assert [(it["claims"], it["total"]) for it in timed(admin, "together/list")] == [(TOGETHER, TOGETHER * 175)]
    offers = [row["offer"] for row in timed(admin, "together/on_run", train_id=train_id, day=day)]
    start = time.monotonic()
    timed(admin, "together/settle", seen=offers)
    assert time.monotonic() - start < 10
    granted = [claim["granted"] for claim in claims_of(passengers) if claim["stop"] == stop]
    assert granted == [175] * TOGETHER and call(admin, "together/list") == []
    hold_top_ups(admin, stop, times)


def hold_undecided(admin, day):
    load_sales(admin, day, 5000, 600)
    assert timed(admin, "desk/workload") == dict(ready=0, on_hold=TOGETHER, waiting=0)
    assert timed(admin, "desk/list", pile="on_hold", query={})["total"] == TOGETHER
    load_sales(admin, day, 5000, 700)
    assert timed(admin, "desk/workload") == dict(ready=TOGETHER, on_hold=0, waiting=0)


def hold_top_ups(admin, stop, times):
    later = times | {"actual": times["actual"] | {"clock": "13:00"}}
    call(admin, "log/correct", stop=stop, change={"was": times, "now": later}, reason="Misheard")
    load_sales(admin, stop["day"], 1000, 600)
    payable = max(TOGETHER - 1000, 0)
    assert timed(admin, "top_ups/count") == payable
    assert timed(admin, "top_ups/count_on_run", train_id=stop["train_id"], day=stop["day"]) == payable
    assert len(timed(admin, "top_ups/list")) == TOGETHER


def play():
    admin = once_ready(lambda: cookie_from("account/sign_in", email="admin@example.com", password=PASSWORD))
    passengers = [join_as_passenger(number) for number in range(math.ceil(max(CLAIMS, TOGETHER) / MAX_UNDECIDED))]
    stop = open_railway(admin)
    asked = [dict(ticket=f"KR{number:06}", fare=700, **stop) for number in range(CLAIMS)]
    ids = make_claims(passengers, asked)
    retime_often(admin, stop)
    assert timed(admin, "desk/list", pile="ready", query={})["total"] == CLAIMS

    assessment = dict(times=arrived_at("00:15"), percent=25, worth=175)
    offers = [dict(claim_id=id, assessment=assessment, other_claims=0) for id in ids]
    for_each(offers, lambda offer: call(admin, "settling/settle", seen=offer))
    assert timed(admin, "top_ups/count") == 0
    assert timed(admin, "desk/list", pile="everything", query={"search": "KR000007"})["total"] == 1

    change = {"was": arrived_at("00:15"), "now": arrived_at("01:05")}
    call(admin, "log/correct", stop=stop, change=change, reason="Misheard")
    owed = [row["top_up"] for row in timed(admin, "top_ups/list")]
    assert sum(top_up["worth"] - top_up["granted"] for top_up in owed) == CLAIMS * 175
    for start in range(0, CLAIMS, 100):
        call(admin, "top_ups/pay", seen=owed[start : start + 100])
    assert sum(claim["granted"] for claim in claims_of(passengers)) == CLAIMS * 350
    settle_a_full_train(admin, passengers, stop["train_id"])


settings = dict(ADMIN_EMAIL="admin@example.com", ADMIN_PASSWORD=PASSWORD, SMTP="log")
with open("server.log", "w") as log:
    server = subprocess.Popen([os.environ["PROGRAM"]], env=os.environ | settings, stdout=log, stderr=log)
try:
    play()
finally:
    server.terminate()
    server.wait()
