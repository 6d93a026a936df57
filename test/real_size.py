#!/usr/bin/env python3
"""Fills the built server with years of a factory's work, and checks its answers at that size."""
import datetime
import http.client
import json
import os
import re
import subprocess
import time
import uuid
from concurrent.futures import ThreadPoolExecutor

MACHINES, SYMPTOMS, DAYS, CLOSED_ALIKE, MOVES = 10, 20, 1500, 100, 100
FIRST_DAY = datetime.date(2020, 1, 1)
PORT, PASSWORD = int(os.environ["PORT"]), "a-long-password"


class Person:
    def __init__(self, email=None):
        self.cookie = ""
        if email:
            self.call("account/sign_in", email=email, password=PASSWORD)

    def call(self, export, **arguments):
        connection = http.client.HTTPConnection("127.0.0.1", PORT, timeout=60)
        connection.request("POST", f"/_calls/{export}", json.dumps(arguments), {
            "content-type": "application/json",
            "origin": f"http://127.0.0.1:{PORT}",
            "cookie": self.cookie,
            "idempotency-key": str(uuid.uuid4()),
        })
        reply = connection.getresponse()
        body = reply.read()
        connection.close()
        assert reply.status < 300, (export, reply.status, body)
        if cookies := reply.headers.get_all("set-cookie"):
            self.cookie = "; ".join(cookie.split(";")[0] for cookie in cookies)
        return json.loads(body or "null")


def eventually(attempt):
    for _ in range(300):
        try:
            if result := attempt():
                return result
        except ConnectionError:
            pass
        time.sleep(0.1)
    raise TimeoutError(open("server.log").read()[-2000:])


def invite_investigator(admin):
    admin.call("people/invite", name="Ian", email="ian@example.com", role="investigator")
    link = eventually(lambda: re.search(r"/reset#([\w.-]+)", open("server.log").read()))
    Person().call("reset/set_password", code=link[1], password=PASSWORD)
    return Person("ian@example.com")


def log_batches(person, machine, symptoms):
    """Logs one for each day. The nth symptom is seen once, on day 50n."""
    for day in range(DAYS):
        made_on = str(FIRST_DAY + datetime.timedelta(day))
        person.call("batches/log", confirmed_day=made_on, new={
            "number": f"B{day}",
            "machine_id": machine,
            "made_on": made_on,
            "symptom_ids": [symptom for n, symptom in enumerate(symptoms) if day == 50 * n],
            "note": "",
        })


def open_approved_case(admin, ian, machine, symptom):
    number = ian.call("cases/open", machine_id=machine, symptom_id=symptom, description="Seen")
    plan = {"cause": "c" * 2000, "fix": "f" * 2000, "fixed_on": str(FIRST_DAY)}
    ian.call("plans/write", number=number, change={"was": None, "now": plan}, confirmed_day=str(FIRST_DAY))
    admin.call("plans/approve", seen=admin.call("case_file/get", number=number)["review"], target=500)
    return number


def timed(person, export, **arguments):
    start = time.monotonic()
    result = person.call(export, **arguments)
    print(f"{export}: {(time.monotonic() - start) * 1000:.0f} ms")
    return result


def check_reuse(admin, ian, machines):
    """Closes many cases about one symptom, on every machine, and uses the first one's plan."""
    symptom, closed = admin.call("lists/add", kind="symptom", name="Common"), []
    for n in range(CLOSED_ALIKE):
        closed.append(open_approved_case(admin, ian, machines[n % MACHINES], symptom))
        admin.call("closing/close", seen=admin.call("case_file/get", number=closed[-1])["review"])

    number = ian.call("cases/open", machine_id=machines[0], symptom_id=symptom, description="Seen")
    listed = timed(ian, "case_file/get", number=number)["closed_plans"]
    assert [(it["number"], it["status"]) for it in listed] == [(it, "closed") for it in reversed(closed)]
    timed(ian, "plans/reuse", number=number, source_number=closed[0])
    plan = ian.call("case_file/get", number=number)["plan"]
    assert (plan["cause"], plan["fix"], plan.get("fixed_on")) == ("c" * 2000, "f" * 2000, None)


def check_left_out(admin, ian, machine):
    """Gives a symptom to each of a machine's batches, and moves the fix many times, past them all."""
    symptom = admin.call("lists/add", kind="symptom", name="Constant")
    number = open_approved_case(admin, ian, machine, symptom)
    for mark in admin.call("case_file/get", number=number)["trail"]:
        ian.call("corrections/add_symptom", id=mark["batch"]["id"], symptom_id=symptom)

    plan = ian.call("case_file/get", number=number)["plan"]
    for day in range(DAYS - MOVES, DAYS):
        moved = plan | {"fixed_on": str(FIRST_DAY + datetime.timedelta(day))}
        plan = ian.call("plans/write", number=number, change={"was": plan, "now": moved}, confirmed_day=moved["fixed_on"])

    left_out = timed(admin, "case_file/get", number=number)["left_out"]
    assert left_out["earliest_day"] == str(FIRST_DAY)
    assert [it["number"] for it in left_out["batches"]] == [f"B{day}" for day in range(1, DAYS)]


def check():
    admin = eventually(lambda: Person("admin@example.com"))
    ian = invite_investigator(admin)
    machines = [admin.call("lists/add", kind="machine", name=f"M{n}") for n in range(MACHINES)]
    symptoms = [admin.call("lists/add", kind="symptom", name=f"S{n}") for n in range(SYMPTOMS)]
    for machine in machines:
        for symptom in symptoms:
            open_approved_case(admin, ian, machine, symptom)
    with ThreadPoolExecutor(MACHINES) as pool:
        list(pool.map(lambda machine: log_batches(ian, machine, symptoms), machines))

    counts = [case["progress"]["count"] for case in reversed(timed(admin, "case_list/all"))]
    assert counts == [DAYS - 1 - 50 * n for n in range(SYMPTOMS)] * MACHINES
    assert timed(admin, "batch_log/page", query={})["total"] == MACHINES * DAYS
    assert timed(admin, "batch_log/page", query={"search": f"b{DAYS - 1}"})["total"] == MACHINES
    assert [len(run["recent"]) for run in timed(admin, "machines/runs")] == [30] * MACHINES
    seen = admin.call("case_file/get", number=2)["review"]
    timed(admin, "assessing/keep_plan", seen=seen, reason="r" * 2000, target=500)
    timed(admin, "closing/close", seen=timed(admin, "case_file/get", number=2)["review"])
    assert admin.call("case_file/get", number=2)["row"]["progress"]["status"] == "closed"
    check_reuse(admin, ian, machines)
    check_left_out(admin, ian, machines[-1])


settings = {"ADMIN_EMAIL": "admin@example.com", "ADMIN_PASSWORD": PASSWORD, "SMTP": "log"}
with open("server.log", "w") as log:
    server = subprocess.Popen(os.environ["PROGRAM"], env=os.environ | settings, stdout=log, stderr=log)
try:
    check()
finally:
    server.terminate()
    server.wait()
