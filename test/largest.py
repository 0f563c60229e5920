#!/usr/bin/env python3
"""Sends the built server the largest and most fragmented shots that its quotas allow."""
import json
import time

from server import PORT, request, running

EVERYTHING = "-10000000-9980000"
DOUBLE_SPEED = {"at": 0, "shows": 0, "speed": "2"}


def call(method, path, body=None, status=200):
    """Prints how long the request took, checks its status, and returns its JSON."""
    began = time.monotonic()
    answered, text = request(PORT, method, path, body)
    print(f"{time.monotonic() - began:5.2f} s {len(text):9} B {method} {path}", flush=True)
    assert answered == status, (answered, text[:300])
    return json.loads(text) if text else None


def render(name, *inputs):
    return {"name": name, "kind": "render", "department": "fx", "inputs": list(inputs)}


def add(name, last, elements, status=201):
    shot = {"name": name, "cut": {"first": 1, "last": last}, "output": "out", "elements": elements}
    return call("POST", "/shots", shot, status)


def deliver(shot, element, frames, status=200):
    return call("POST", f"/shots/{shot}/elements/{element}/deliveries", {"frames": frames}, status)


def redo(shot, element, frames, status=200):
    body = {"frames": frames, "redo": True}
    return call("POST", f"/shots/{shot}/elements/{element}/deliveries", body, status)


def finish(shot, department, count, status=200):
    path = f"/shots/{shot}/departments/{department}/deliveries"
    return call("POST", path, {"count": count}, status)


def revise(shot, elements, status=200):
    return call("PUT", f"/shots/{shot}/elements", {"output": "out", "elements": elements}, status)


def every_other(first, count):
    return ",".join(str(first + 2 * i) for i in range(count))


def deepest():
    """1,000 elements in a row, each of which needs every other frame."""
    elements = [render("out", {"from": "e1", "retime": DOUBLE_SPEED})]
    elements += [render(f"e{i}", {"from": f"e{i + 1}"}) for i in range(1, 999)]
    elements += [{"name": "e999", "kind": "plate", "filmed": "0-998"}]
    plan = add("deep", 499, elements)
    assert plan["departments"]["fx"]["count"] == 999 * 499
    assert plan["elements"]["e999"]["required"] == every_other(2, 499)

    refusal = call("PUT", "/shots/deep/cut", {"first": 1, "last": 500}, 422)
    assert refusal["frames"] == "1000" and len(refusal["chain"]) == 1000
    assert call("GET", "/shots/deep/preview?last=501", status=422)["code"] == "too_large"
    call("PUT", "/shots/deep/elements", {"output": "out", "elements": elements[::-1]})
    add("too_many", 1, elements + [render("extra")], 400)


def widest():
    """As many inputs as fit in a request, for as many frames as there are."""
    elements = [render("out", *[{"from": "a"}] * 80_000), render("a")]
    add("wide", 1, elements)
    deliver("wide", "out", EVERYTHING)
    assert deliver("wide", "a", EVERYTHING)["free_extension"]["tail"] == 9_979_999
    plan = call("PUT", "/shots/wide/cut", {"first": -10_000_000, "last": 10_000_000})
    assert plan["departments"]["fx"]["count"] == 2 * 20_000
    assert finish("wide", "fx", 2 * 20_000)["departments"] == {}
    shown = call("GET", "/shots/wide")
    assert len(shown["elements"][0]["inputs"]) == 80_000

    revision = {"output": "out", "elements": elements, "version": shown["version"]}
    assert call("PUT", "/shots/wide/elements", revision)["version"] == 3
    assert call("PUT", "/shots/wide/elements", revision, 409)["code"] == "version_differs"


def longest_overshoot():
    """A chain through 1,000 elements, to a frame that's millions into the cut."""
    slow = {"at": 0, "shows": 0, "speed": "-999999999/1000000000", "blend": True}
    names = ["out"] + [f"e{i}" for i in range(1, 1000)]
    elements = [
        render(name, *[{"from": source, "retime": slow}] * 8)
        for name, source in zip(names, names[1:])
    ]
    elements += [{"name": "e999", "kind": "plate", "filmed": "-10000000--5000000"}]
    refusal = add("far", 9_000_000, elements, 422)
    assert refusal["code"] == "never_filmed" and len(refusal["chain"]) == 1000
    assert refusal["frames"] == "-4999999-0"


def most_runs():
    """Nearly the quota of separate runs, in each trace of the search for a free extension."""
    pieces = [{"from": "a", "during": {"first": 20 * i, "last": 20 * i}} for i in range(1, 500)]
    shuffled = [
        {"from": "b", "retime": {"at": 0, "shows": i * 7_654_321 % 9_000_000, "speed": "-1/2"}}
        for i in range(1000)
    ]
    add("runs", 10_000, [render("out", *pieces), render("a", *shuffled), render("b")])
    extension = deliver("runs", "out", "-8-10073")["free_extension"]
    assert (extension["head"], extension["tail"]) == (9, 73)
    call("DELETE", "/shots/runs", status=204)


def longest_search():
    """The free extension runs to the quota, through inputs that interleave and skip frames."""
    inputs = [{"from": "a", "retime": {"at": 0, "shows": 2 * i, "speed": "-8"}} for i in range(4)]
    add("search", 1, [render("out", *inputs), render("a")])
    deliver("search", "a", EVERYTHING)
    assert deliver("search", "out", EVERYTHING)["free_extension"]["tail"] == 124_999
    call("POST", "/shots/search/elements/out/withdrawals", {"frames": "100001"})
    extension = call("GET", "/shots/search/preview?last=125000")["free_extension"]
    assert (extension["head"], extension["tail"]) == (25_000, 99_999)
    assert finish("search", "fx", 0)["free_extension"] == extension


def longest_ramp():
    """Thousands of inputs that each read one frame, of a user that requires very many."""
    pieces = [{"from": "a", "during": {"first": 2 * i, "last": 2 * i}} for i in range(1, 15_001)]
    plate = {"name": "a", "kind": "plate", "filmed": "1-30000"}
    add("ramp", 1, [render("out", *pieces), plate])
    assert deliver("ramp", "out", "1-9000000")["free_extension"]["tail"] == 8_999_999

    # The chain is only found at the last input.
    late = {"from": "a", "during": {"first": 9_000_000}}
    refusal = add("late", 9_000_000, [render("out", *pieces, late), plate], 422)
    assert [step["frame"] for step in refusal["chain"]] == [9_000_000, 9_000_000]

    # Here the user's frames are all apart.
    skipping = render("out", {"from": "ramp", "retime": DOUBLE_SPEED})
    plan = add("apart", 485_000, [skipping, render("ramp", *pieces), plate])
    assert plan["elements"]["a"]["required"] == every_other(2, 15_000)
    wide = render("ramp", *[{"from": "a"}] * 80_000)
    assert add("over", 485_000, [skipping, wide, plate], 422)["code"] == "too_large"
    call("DELETE", "/shots/ramp", status=204)
    call("DELETE", "/shots/apart", status=204)


def most_fragmented(left_over):
    """The longest replies, and the most separate runs of delivered frames.

    fx's list has a full page of these shots, and also those that are `left_over` on the server.
    """
    elements = [render("out", {"from": "a", "retime": DOUBLE_SPEED}), render("a")]
    added = [f"bits{i}" for i in range(20)]
    for name in added:
        add(name, 500_000, elements)
    deliver("bits0", "a", every_other(2, 100_000))
    plan = deliver("bits0", "a", every_other(200_002, 100_000))
    assert plan["departments"]["fx"]["count"] == 800_000
    assert deliver("bits0", "a", "-5", 422)["code"] == "too_fragmented"
    assert finish("bits0", "fx", 800_000, 422)["code"] == "too_fragmented"
    call("GET", "/shots/bits0/preview?first=-499999&last=0")

    shots, query = [], ""
    while query is not None:
        page = call("GET", "/departments/fx/owed" + query)
        shots += [item["shot"] for item in page["items"]]
        query = "?after=" + page["next"] if page.get("next") else None
    assert sorted(shots) == sorted(added + left_over), shots
    call("DELETE", "/shots/bits0", status=204)


def deepest_spoiling():
    """The quota of runs is carried through 1,000 elements, and so is every frame there is."""
    names = ["out"] + [f"e{i}" for i in range(1, 1000)]
    elements = [render(name, {"from": source}) for name, source in zip(names, names[1:])]
    add("ripple", 1, elements + [render("e999")])
    deliver("ripple", "out", "-10000000-10000000")
    assert redo("ripple", "e999", every_other(2, 2003), 422)["code"] == "too_large"
    stale = redo("ripple", "e999", every_other(2, 2002))["elements"]["out"]["stale"]
    assert stale == every_other(2, 2002)

    plan = revise("ripple", elements + [{"name": "e999", "kind": "plate", "filmed": "1"}])
    assert plan["elements"]["out"]["stale"] == "-10000000-10000000"
    call("DELETE", "/shots/ripple", status=204)


def widest_spoiling():
    """One frame spoils nearly the quota of separate runs, in one element."""
    def offsets(source, count, step):
        order = [i * 7919 % count for i in range(count)]
        return [{"from": source, "retime": {"at": i * step, "shows": 0}} for i in order]

    elements = [render("c", *offsets("a", 1400, 2)), render("a", *offsets("b", 1400, 2800))]
    add("fan", 1, elements + [render("b"), render("out")])
    deliver("fan", "c", "0-9000000")
    assert redo("fan", "b", "0", 422)["code"] == "too_fragmented"
    call("POST", "/shots/fan/elements/c/withdrawals", {"frames": "199998-9000000"})
    assert redo("fan", "b", "0")["elements"]["c"]["stale"] == every_other(0, 99_999)
    call("DELETE", "/shots/fan", status=204)


def largest_revisions():
    """As many inputs as fit in a request are all replaced."""
    def replace(before, after, status=200):
        add("redone", 1, [render("out", *before), render("a"), render("b")])
        deliver("redone", "out", "-100000-100000")
        reply = revise("redone", [render("out", *after), render("a"), render("b")], status)
        call("DELETE", "/shots/redone", status=204)
        return reply["elements"]["out"]["stale"] if status == 200 else reply["code"]

    assert replace([{"from": "a"}] * 80_000, [{"from": "b"}] * 80_000) == "-100000-100000"

    # No input on one side overlaps any on the other.
    early = [{"from": "a", "during": {"last": -i}} for i in range(1, 27_000)]
    late = [{"from": "a", "during": {"first": i}} for i in range(1, 27_000)]
    assert replace(early, late) == "-100000--1,1-100000"
    assert replace(late, early + [{"from": "a"}] * 2) == "-100000-0"
    overlapping = [{"from": "a", "during": {"last": i}} for i in range(27_000)]
    assert replace(late, overlapping, 422) == "too_large"

    # All of a speed ramp's pieces move, but one.
    def ramp(shows):
        return [
            {"from": "a", "during": {"first": i, "last": i}, "retime": {"at": i, "shows": shows(i)}}
            for i in range(12_000)
        ]

    assert replace(ramp(lambda i: i // 2), ramp(lambda i: 2 * i - 9000)) == "0-5999,6001-11999"

    # Each one crosses all those on the other side, at frames that are apart.
    def lines(count, step, speed):
        order = [i * 7919 % count for i in range(count)]
        return [{"from": "a", "retime": {"at": 0, "shows": i * step, "speed": speed}} for i in order]

    assert replace(lines(1000, 2, 0), lines(1000, 2000, 1)) == "-100000-100000"


def largest_finishes():
    """A department finishes 1,000 elements: every frame there is, and then the quota of runs."""
    names = ["out"] + [f"e{i}" for i in range(1, 1000)]
    elements = [render(name, {"from": source}) for name, source in zip(names, names[1:])]
    add("all", 1, elements + [render("e999")])
    call("PUT", "/shots/all/cut", {"first": -10_000_000, "last": 10_000_000})
    assert finish("all", "fx", 1000 * 20_000_001)["departments"] == {}

    # Every element but the last has 99 new pictures, each of which splits a run.
    redo("all", "e999", every_other(2, 99))
    plan = finish("all", "fx", 999 * 99)
    assert plan["departments"] == {} and not any(e["stale"] for e in plan["elements"].values())
    call("DELETE", "/shots/all", status=204)

    # Each element's runs would fit, but not all of them together.
    skipping = render("out", {"from": "e1", "retime": DOUBLE_SPEED})
    before = add("all", 499, [skipping] + elements[1:] + [render("e999")])
    assert finish("all", "fx", 1000 * 499, 422)["code"] == "too_fragmented"
    assert call("GET", "/shots/all/plan") == before
    call("PUT", "/shots/all/cut", {"first": 1, "last": 200})
    assert finish("all", "fx", 1000 * 200)["departments"] == {}
    call("DELETE", "/shots/all", status=204)

    # So it is with what two elements' new pictures spoil.
    mattes = [{**render(name, {"from": name + "0"}), "department": "roto"} for name in "ab"]
    merge = render("e995", {"from": "a"}, {"from": "b"})
    add("all", 9000, elements[:995] + [merge, *mattes, render("a0"), render("b0")])
    finish("all", "roto", 2 * 9000)
    redo("all", "a0", every_other(2, 1100))
    redo("all", "b0", every_other(5000, 1100))
    assert finish("all", "roto", 2 * 1100, 422)["code"] == "too_large"
    deliver("all", "a", every_other(2, 1100))
    assert "roto" not in finish("all", "roto", 1100)["departments"]
    call("DELETE", "/shots/all", status=204)


with running(PORT):
    deepest()
    widest()
    longest_overshoot()
    most_runs()
    longest_search()
    longest_ramp()
    # `deepest`, `widest` and `longest_search` each leave their shot, so that it's listed too.
    most_fragmented(left_over=["deep", "wide", "search"])
    deepest_spoiling()
    widest_spoiling()
    largest_revisions()
    largest_finishes()
