#!/usr/bin/env python3
"""Races two copies of the server on one database.

A copy's own changes to a shot take turns before they reach the database, so it takes two copies
to test the shot's lock.
"""
import json
from concurrent.futures import ThreadPoolExecutor

from server import PORT, request, running

PORTS = [PORT, PORT + 1]


def at_once(changes):
    """Sends the changes to each copy in turn, all together, and returns their statuses."""
    with ThreadPoolExecutor(16) as pool:
        sent = [pool.submit(request, PORTS[i % 2], *change) for i, change in enumerate(changes)]
    return [reply.result()[0] for reply in sent]


def elements(filmed):
    plate = {"name": "plate", "kind": "plate", "filmed": filmed, "department": "scan"}
    return {"output": "plate", "elements": [plate]}


def add(name):
    shot = {"name": name, "cut": {"first": 1, "last": 8}, **elements("1-200")}
    assert request(PORTS[0], "POST", "/shots", shot)[0] == 201


def no_delivery_is_lost():
    add("farm")
    path = "/shots/farm/elements/plate/deliveries"
    statuses = at_once([("POST", path, {"frames": str(frame)}) for frame in range(1, 201)])
    assert statuses == [200] * 200, statuses
    plan = json.loads(request(PORTS[1], "GET", "/shots/farm/plan")[1])
    assert plan["elements"]["plate"]["delivered"] == "1-200", plan


def no_cut_outruns_its_plate():
    for i in range(50):
        add(f"race{i}")
        longer = ("PUT", f"/shots/race{i}/cut", {"first": 1, "last": 150})
        shorter = ("PUT", f"/shots/race{i}/elements", elements("1-100"))
        assert sorted(at_once([longer, shorter])) == [200, 422]


def no_cut_is_signed_off_unseen():
    for i in range(50):
        add(f"done{i}")
        finish = ("POST", f"/shots/done{i}/departments/scan/deliveries", {"count": 8})
        longer = ("PUT", f"/shots/done{i}/cut", {"first": 1, "last": 20})
        statuses = at_once([finish, finish, finish, longer])
        plan = json.loads(request(PORTS[0], "GET", f"/shots/done{i}/plan")[1])
        outcome = (sorted(statuses), plan["elements"]["plate"]["delivered"])
        assert outcome in [([200, 200, 409, 409], "1-8"), ([200, 409, 409, 409], "")], outcome


def one_cut_of_a_version_is_saved():
    for i in range(50):
        add(f"seen{i}")
        path = f"/shots/seen{i}"
        frames = [{"frames": str(frame), "version": 1} for frame in range(1, 21)]
        statuses = at_once([("POST", f"{path}/elements/plate/deliveries", one) for one in frames])
        assert statuses == [200] * 20, statuses

        cuts = [{"first": 1, "last": last} for last in (10, 12)]
        statuses = at_once([("PUT", f"{path}/cut", {**cut, "version": 1}) for cut in cuts])
        assert sorted(statuses) == [200, 409], statuses
        plan = json.loads(request(PORTS[1], "GET", f"{path}/plan")[1])
        assert (plan["version"], plan["cut"]) == (2, cuts[statuses.index(200)]), plan
        assert plan["elements"]["plate"]["delivered"] == "1-20", plan


def every_change_is_counted():
    add("busy")
    withdrawal = ("POST", "/shots/busy/elements/plate/withdrawals", {"frames": "1"})
    assert at_once([withdrawal] * 100) == [200] * 100
    assert json.loads(request(PORTS[0], "GET", "/shots/busy")[1])["version"] == 101


with running(*PORTS):
    no_delivery_is_lost()
    no_cut_outruns_its_plate()
    no_cut_is_signed_off_unseen()
    one_cut_of_a_version_is_saved()
    every_change_is_counted()
