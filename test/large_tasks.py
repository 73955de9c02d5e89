#!/usr/bin/env python3
"""Runs the built server on tasks that are as large as their revisions, and on readers who stall.

Each check publishes the revisions that it needs, so they can be run in any order.
"""
import json
import socket
import time

from harness import (
    AIRCRAFT, FILLER, Client, load_revision, next_revision, publish, set_aircraft, start_server,
)

TASK = "32-41-01"
BEFORE = [{"first_serial": 1, "not_installed": ["SB-32-1"]}]
AFTER = [{"first_serial": 1, "installed": ["SB-32-1"]}]


def passage(name, kind, text, applies_to=BEFORE, task=TASK):
    return {"id": name, "task": task, "kind": kind, "text": text, "applies_to": applies_to}


# N1 to N100000, each of 300 bytes.
MANY_STEPS = [
    passage(f"N{i + 1}", "step", f"Torque the bolt. {FILLER[i % len(FILLER)]}"[:300])
    for i in range(100_000)
]


def begin_reading(**args):
    client = Client()
    client.send(1, "read_task", aircraft=AIRCRAFT, manual="AMM", task=TASK, **args)
    return client


def check_is_start_of(replies, passages):
    for reply, loaded in zip(replies, passages[: len(replies)], strict=True):
        assert all(reply["passage"][field] == loaded[field] for field in ["id", "kind", "text"])


def timed(what, action):
    start = time.monotonic()
    result = action()
    print(f"{what} took {time.monotonic() - start:.2f} s")
    return result


def check_is_quick(what, limit, action):
    """The best of three runs has to take under `limit` seconds. Returns the last one's result."""
    times = []
    for _ in range(3):
        start = time.monotonic()
        result = action()
        times.append(time.monotonic() - start)
    print(f"{what} took {min(times):.2f} s")
    assert min(times) < limit
    return result


def check_search_is_quick(title_of):
    """A look through the task for each hit's title would take many seconds."""
    client = Client()

    def search():
        client.send(1, "search", aircraft=AIRCRAFT, task="32", query={"words": "bolt"}, limit=10_000)
        return client.replies(1)

    *hits, _ = check_is_quick("10,000 hits with their titles", 1, search)
    assert len(hits) == 10_000
    assert all(reply["hit"].get("title") == title_of(reply["hit"]["task"]) for reply in hits)


def check_readers_of_a_long_task():
    passages = [passage("T", "title", "Brake"), passage("W", "warning", "Keep clear."), *MANY_STEPS]
    revision = publish(passages)
    check_search_is_quick(lambda _: "Brake")

    reader = begin_reading(query={"phrases": ["the bolt"]})
    reader.socket.shutdown(socket.SHUT_WR)
    *replies, last = timed("reading 100,002 passages with highlights", lambda: reader.replies(1))
    assert last["result"] == {"revision": revision, "total": 100_002}
    assert all(reply["passage"]["highlights"] == [{"start": 7, "end": 15}] for reply in replies[2:])

    readers = [begin_reading() for _ in range(3)]
    first_replies = [reader.receive() for reader in readers]
    time.sleep(1)  # This lets their sockets fill up.
    replacement = publish([passage("NEW", "step", "Fit the brake.", AFTER)])
    set_aircraft(["SB-32-1"])
    assert begin_reading().replies(1)[-1]["result"] == {"revision": replacement, "total": 1}
    check_canceling(readers[1], first_replies[1], passages, pause=0)
    check_canceling(readers[2], first_replies[2], passages, pause=0.005)

    *replies, last = [first_replies[0], *readers[0].replies(1)]
    check_is_start_of(replies, passages)
    assert len(replies) == 100_002 and last["result"] == {"revision": revision, "total": 100_002}
    set_aircraft()  # The other checks need it unmodified.


def check_canceling(reader, first_reply, passages, pause):
    """The cancel is read even if the client goes on so slowly that there's always more to send."""
    reader.send(2, "cancel", id=1)
    replies = [first_reply]
    while "passage" in replies[-1]:
        replies.append(reader.receive())
        if len(replies) % 100 == 0:
            time.sleep(pause)
    print(f"a canceled reader got {len(replies) - 1} passages")
    assert replies.pop() == {"id": 2, "result": {"canceled": True}}
    assert reader.receive()["error"]["code"] == "canceled"
    check_is_start_of(replies, passages)


def check_titles_that_are_far_from_their_hits():
    steps = [passage(f"S{i}", "step", "bolt") for i in range(125_000)]
    other_titles = [passage(f"T{i}", "title", "Carbon", AFTER) for i in range(124_999)]
    publish(steps + other_titles + [passage("T", "title", "Steel")])
    check_search_is_quick(lambda _: "Steel")

    tasks = [f"32-{i}" for i in range(125_000)]
    steps = [passage(f"S{task}", "step", "bolt", task=task) for task in tasks]
    publish(steps + [passage(f"T{task}", "title", task, task=task) for task in tasks])
    check_search_is_quick(lambda task: task)


def check_longest_warnings_and_steps():
    """The task fills its revision, and each of its steps is 30,000 matches."""
    warnings = [passage(f"W{i}", "warning", f"{i} ".ljust(4000, "\x01")) for i in range(250)]
    steps = [passage(f"S{i}", "step", "a " * 30_000) for i in range(1015)]
    revision = publish(warnings + steps)
    where = {"aircraft": AIRCRAFT, "manual": "AMM", "revision": revision, "passage": "S1014"}
    excerpt = timed(
        "an excerpt with 250 warnings",
        lambda: Client().result("excerpt", query={"words": "a"}, **where),
    )
    assert excerpt["warnings"] == [{"id": it["id"], "text": it["text"]} for it in warnings]

    reader = begin_reading(query={"phrases": ["a a"]})
    *replies, last = timed("reading 64 MiB of matches", lambda: reader.replies(1))
    check_is_start_of(replies, warnings + steps)
    assert len(replies) == last["result"]["total"] == 1265
    assert replies[-1]["passage"]["highlights"] == [{"start": 0, "end": 59_999}]

    # The longest phrase takes too long for the whole task, so this only reads its first step.
    reader = begin_reading(query={"phrases": ["a " * 64]})
    assert [reader.receive() for _ in range(251)] == replies[:251]


def check_picking_up_is_quick(revision, place, expected, **args):
    """Highlighting the steps that are done would take a second or more."""
    *replies, last = check_is_quick(
        f"picking up at {place}, with {args or 'no query'},",
        0.5,
        lambda: begin_reading(revision=revision, **{"from": place}, **args).replies(1),
    )
    check_is_start_of(replies, expected)
    assert len(replies) == len(expected)
    assert last["result"] == {"revision": revision, "total": len(expected)}
    return [reply["passage"]["highlights"] for reply in replies]


def check_picking_up_near_the_end():
    revision, last_two = publish(MANY_STEPS), MANY_STEPS[-2:]
    assert check_picking_up_is_quick(revision, "N99999", last_two) == [[], []]
    highlights = check_picking_up_is_quick(revision, "N99999", last_two, query={"words": "bolt"})
    assert highlights == [[{"start": 11, "end": 15}]] * 2

    # The most passages, with the most warnings spread among them. Half of those are for others.
    passages = [passage(f"N{i}", "step", "bolt ".ljust(100, "x")) for i in range(250_000)]
    for at in range(0, 250_000, 1000):
        passages[at] = passage(f"W{at}", "warning", "bolt " * 800, AFTER if at % 2000 else BEFORE)
    revision = publish(passages)
    expected = passages[::2000] + passages[-1:]
    check_picking_up_is_quick(revision, "N249999", expected, query={"words": "bolt"})


def read_slowly(client, is_enough):
    """Reads at 2 MB/s, for up to 5 s. Returns the replies, up to the first that `is_enough`."""
    start, size, replies = time.monotonic(), 0, []
    while not replies or not is_enough(replies):
        line = client.lines.readline()
        size += len(line)
        assert size < 10e6, "the call wasn't answered within 5 s of reading"
        time.sleep(max(0, start + size / 2e6 - time.monotonic()))
        replies.append(json.loads(line))
    return replies


def short_call(client, call, **args):
    """Returns the notices of a call that succeeds, and the other calls' replies meanwhile."""
    client.send(0, call, **args)
    replies = read_slowly(client, lambda it: it[-1]["id"] == 0 and it[-1].keys() & {"result", "error"})
    assert "result" in replies.pop()
    return [it for it in replies if it["id"] == 0], [it for it in replies if it["id"] != 0]


def check_short_calls_beside_a_long_task():
    revision = publish(MANY_STEPS + [passage("X", "step", "nut", task="U")])
    client, where = Client(is_editor=True), {"aircraft": AIRCRAFT, "manual": "AMM"}
    load_revision(client, next_revision(client, "IPC"), [passage("P", "step", "seal")], manual="IPC")
    client.send(1, "read_task", task=TASK, **where)
    sent = read_slowly(client, lambda replies: len(replies) == 1000)

    near_the_end = {"task": TASK, "revision": revision, "from": "N99999", **where}
    for call, args, kind, field, expected in [
        ("search", {"aircraft": AIRCRAFT, "query": {"words": "nut"}}, "hit", "passage", ["X"]),
        ("read_task", {"task": "U", **where}, "passage", "id", ["X"]),
        ("read_task", near_the_end, "passage", "id", ["N99999", "N100000"]),
        ("index", {}, "progress", "indexed", [1]),
    ]:
        notices, others = timed(f"a short {call}", lambda: short_call(client, call, **args))
        assert [notice[kind][field] for notice in notices] == expected
        sent += others

    assert len(sent) < 50_000
    *replies, last = sent + client.replies(1)
    check_is_start_of(replies, MANY_STEPS)
    assert len(replies) == 100_000 and last["result"] == {"revision": revision, "total": 100_000}


def check_short_calls_beside_seven_long_ones():
    """Each long call has over 1 MB to send. The short task's steps are far apart in the revision."""
    passages = [passage(f"W{i}", "warning", "bolt " * 800) for i in range(250)]
    for i in range(20):
        passages += [passage(f"L{i}-{j}", "step", "bolt " * 12_000) for j in range(5)]
        passages += [passage(f"S{i}-{j}", "step", "bolt", task="SHORT-STEPS") for j in range(1000)]
        passages.append(passage(f"X{i}", "step", "nut", task="U"))
    revision = publish(passages)

    where, bolt = {"aircraft": AIRCRAFT, "manual": "AMM"}, {"words": "bolt"}
    for long_call, long_args in [
        ("read_task", {"task": TASK}),
        ("read_task", {"task": "SHORT-STEPS"}),
        ("search", {"query": bolt, "limit": 10_000}),
        ("excerpt", {"query": {"phrases": ["bolt bolt"]}, "revision": revision, "passage": "L0-0"}),
    ]:
        for call, args in [("search", {"query": {"words": "nut"}}), ("read_task", {"task": "U"})]:
            client = Client()
            client.socket.setsockopt(socket.SOL_SOCKET, socket.SO_RCVBUF, 64 << 10)
            for call_id in range(1, 8):
                client.send(call_id, long_call, **long_args, **where)
            read_slowly(client, lambda replies: True)
            notices, others = short_call(client, call, **args, **where)
            size = len(json.dumps(others))
            print(f"a short {call} came behind {size // 1000} KB of seven {long_call} calls")

            # An excerpt is one line, so one that's on its way can't be interrupted.
            assert len(notices) == 20 and size < 4e6


server = start_server("--data", "tasks")
try:
    set_aircraft()
    check_readers_of_a_long_task()
    check_titles_that_are_far_from_their_hits()
    check_longest_warnings_and_steps()
    check_picking_up_near_the_end()
    check_short_calls_beside_a_long_task()
    check_short_calls_beside_seven_long_ones()
finally:
    server.kill()
