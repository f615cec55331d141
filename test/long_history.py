#!/usr/bin/env python3
"""Gives the built server a group whose homes were each read on every day from 2000 through 2026,
and checks every month's middle and change, and the trends for 50 projects, before and after a
restart."""
import calendar
import contextlib
import datetime
import json
import os
import pathlib
import re
import subprocess
import tempfile
import time
import urllib.error
import urllib.request
import uuid

URL = os.environ["URL"].rstrip("/")
PASSWORD = "a-long-enough-password"
FIRST_DAY, LAST_DAY = datetime.date(2000, 1, 1), datetime.date(2027, 1, 1)
DAILY_USES = [10_000, 3, 17, 11, 12]
MIDDLE_USE = 12


class Client:
    cookie = ""

    def call(self, export, **arguments):
        headers = {
            "Content-Type": "application/json",
            "Cookie": self.cookie,
            "Idempotency-Key": str(uuid.uuid4()),
            "Origin": URL,
        }
        request = urllib.request.Request(f"{URL}/_calls/{export}", json.dumps(arguments).encode(), headers)
        try:
            with urllib.request.urlopen(request, timeout=60) as reply:
                if cookies := reply.headers.get_all("Set-Cookie"):
                    self.cookie = "; ".join(cookie.split(";")[0] for cookie in cookies)
                return json.loads(reply.read() or "null")
        except urllib.error.HTTPError as refusal:
            raise SystemExit(f"{export} got {refusal.code}: {refusal.read()}")


def wait_for(attempt):
    for _ in range(300):
        with contextlib.suppress(OSError):
            if found := attempt():
                return found
        time.sleep(0.1)
    raise SystemExit("the server took too long")


@contextlib.contextmanager
def running_server(folder):
    settings = {"DATA": f"{folder}/data", "ADMIN_EMAIL": "admin@example.com", "ADMIN_PASSWORD": PASSWORD, "SMTP": "log"}
    with open(folder / "log", "w") as log:
        server = subprocess.Popen([os.environ["PROGRAM"]], env=os.environ | settings, stdout=log, stderr=log)
    try:
        wait_for(lambda: urllib.request.urlopen(f"{URL}/healthz"))
        yield
    finally:
        server.kill()
        server.wait()


def sign_up(folder, name):
    client, log = Client(), folder / "log"
    account = {"name": name, "email": f"{name}@example.com", "password": PASSWORD}
    seen = len(log.read_text())
    client.call("account/join", **account, code=None)
    mailed = wait_for(lambda: re.search(r"mail: +(\w{4}-\w{4}-\w{4})", log.read_text()[seen:]))
    client.call("account/join", **account, code=mailed[1])
    return client


def add_home(resident, daily_use):
    home_id = resident.call("homes/set_up", details={"name": "A home", "home_type": "duplex", "heating": "gas"})
    readings = [
        {"date": str(FIRST_DAY + datetime.timedelta(day)), "number": day * daily_use, "note": "", "replacement": None}
        for day in range((LAST_DAY - FIRST_DAY).days + 1)
    ]
    assert resident.call("readings/add_many", home_id=home_id, readings=readings + readings[::10]) == len(readings)


def check_middles(resident):
    started = time.monotonic()
    months = resident.call("overview/get")["middles"]
    print(f"The overview took {time.monotonic() - started:.3f} s.")
    lengths = [calendar.monthrange(year, month)[1] for year in range(2000, 2027) for month in range(1, 13)]
    assert [month["middle"] for month in months] == [days * MIDDLE_USE for days in lengths]
    assert all(month["homes"] == len(DAILY_USES) for month in months)
    assert [month.get("change") for month in months] == [None] + [0] * (len(months) - 1)


def add_projects(resident):
    """Adds one for every half year from 2001 on, and the last for 2026."""
    home_id = resident.call("homes/mine")["id"]
    dates = [f"{year}-{month}-01" for year in range(2001, 2026) for month in ("01", "07")][:49] + ["2026-01-01"]
    for date in dates:
        resident.call("projects/add", home_id=home_id, details={"name": "é" * 60, "date": date})


def check_trends(resident):
    started = time.monotonic()
    overview = resident.call("overview/get")
    print(f"With 50 projects, it took {time.monotonic() - started:.3f} s.")
    assert len(overview["projects"]) == 50

    # Every home uses the same each day, so only a leap day makes a trend.
    leap_years = {f"{year}-02": 4 for year in range(2004, 2027, 4)}
    years_after = {f"{year}-02": -3 for year in range(2001, 2027, 4)}
    months = [f"{year}-{month:02}" for year in range(2001, 2027) for month in range(1, 13)]
    assert [(it["month"], it["percent"]) for it in overview["trends"]] == [
        (month, (leap_years | years_after).get(month, 0)) for month in months
    ]


def main(folder):
    with running_server(folder):
        residents = [sign_up(folder, f"user{use}") for use in DAILY_USES]
        for resident, use in zip(residents, DAILY_USES):
            add_home(resident, use)

        organizer = Client()
        organizer.call("account/sign_in", email="admin@example.com", password=PASSWORD)
        group_id = organizer.call("groups/add", details={"name": "All", "home_types": ["duplex"], "heatings": ["gas"]})
        for home in organizer.call("groups/club")["homes"]:
            organizer.call("groups/place", seen=home["placement"], group_id=group_id)
        add_projects(residents[2])
        check_middles(residents[0])
        check_trends(residents[2])

    with running_server(folder):
        check_middles(residents[1])
        check_trends(residents[2])


with tempfile.TemporaryDirectory() as temporary:
    main(pathlib.Path(temporary))
