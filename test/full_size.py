#!/usr/bin/env python3
"""Runs the built server on real sockets, with revisions of the largest size.

It checks what a simulation can't: that searches go on while indexing takes real time, and what
happens when a client closes half of its connection.
"""
import collections
import json
import socket
import threading
import time

from harness import (
    AIRCRAFT, FILLER, PASSAGE_COUNT, Client, load_revision, prose, publish, searched_revision,
    set_aircraft, start_server,
)

# This is about as much work as one query can ask for.
COMMON_WORDS = [word for word, _ in collections.Counter(" ".join(FILLER).split()).most_common(2)]
HEAVY_QUERY = {"near": [{"words": " ".join(COMMON_WORDS), "within": 200}] * 32}


def check_searches_during_indexing():
    editor = Client(is_editor=True)
    load_revision(editor, 2, prose(2))
    is_done = threading.Event()
    searches = [[] for _ in range(4)]

    def keep_searching(log):
        client = Client()
        while not log or log[-1][1] == 1 and not is_done.is_set():
            start = time.monotonic()
            revision = searched_revision(client)
            log.append((time.monotonic() - start, revision))
        log.append((0, searched_revision(client)))

    threads = [threading.Thread(target=keep_searching, args=[log], daemon=True) for log in searches]
    start = time.monotonic()
    editor.send(1, "index")
    first_notice = editor.receive()
    for thread in threads:
        thread.start()
    *notices, last = editor.replies(1)
    elapsed = time.monotonic() - start
    is_done.set()
    for thread in threads:
        thread.join()

    counts = [notice["progress"]["indexed"] for notice in [first_notice, *notices]]
    assert counts == sorted(set(counts)) and counts[-1] == PASSAGE_COUNT and "result" in last
    for log in searches:
        revisions = [revision for _, revision in log]
        assert revisions == sorted(revisions) and revisions.count(1) >= 3 and revisions[-1] == 2
    times = sorted(seconds for log in searches for seconds, _ in log[:-1])
    print(f"indexed in {elapsed:.1f} s beside {len(times)} searches", end=", ")
    print(f"whose median was {times[len(times) // 2]:.3f} s and slowest {times[-1]:.3f} s")


def check_canceling():
    for how in ["cancel", "close"]:
        editor = Client(is_editor=True)
        load_revision(editor, 3, prose(3))
        editor.send(1, "index")
        assert "progress" in editor.receive()
        if how == "cancel":
            editor.send(2, "cancel", id=1)
        else:
            editor.socket.shutdown(socket.SHUT_WR)
        assert editor.replies(1)[-1]["error"]["code"] == "canceled"
        assert searched_revision(Client()) == 2


def check_closing_with_eight_calls_open():
    editor = Client(is_editor=True)
    load_revision(editor, 3, prose(3, 5000))
    for call_id in range(2, 9):
        editor.send(call_id, "search", aircraft=AIRCRAFT, query=HEAVY_QUERY, limit=0)
    editor.send(1, "index")
    editor.socket.shutdown(socket.SHUT_WR)
    last_replies = {reply["id"]: reply for reply in map(json.loads, editor.lines)}
    assert last_replies[1]["error"]["code"] == "canceled"
    assert all("result" in last_replies[call_id] for call_id in range(2, 9))
    assert searched_revision(Client()) == 2


def check_search_after_half_close():
    client = Client()
    client.send(1, "search", aircraft=AIRCRAFT, query={"words": "brake"}, limit=10_000)
    client.socket.shutdown(socket.SHUT_WR)
    assert len(client.replies(1)) == 10_001 and client.lines.readline() == b""


def check_more_calls_than_can_be_open():
    client, hit_counts = Client(), [0] * 40
    for call_id in range(40):
        client.send(call_id, "search", aircraft=AIRCRAFT, query={"words": "brake"}, limit=1000)
    for _ in range(40 * 1001):
        reply = client.receive()
        if "hit" in reply:
            hit_counts[reply["id"]] += 1
        else:
            assert "result" in reply and hit_counts[reply["id"]] == 1000, reply


def check_last_passage():
    client, query, number = Client(), {"parts": [f"an{PASSAGE_COUNT - 2}-4a"]}, PASSAGE_COUNT - 2
    assert client.result("search", aircraft=AIRCRAFT, query=query)["total"] == 1
    where = {"manual": "AMM", "revision": 2, "passage": f"R2-{number}"}
    [fragment] = client.result("excerpt", aircraft=AIRCRAFT, query=query, **where)["fragments"]
    [span] = fragment["highlights"]
    assert fragment["text"][span["start"] : span["end"]] == f"AN{number}-4A"


def check_longest_passages_without_a_space():
    """Each of their thousands of matches runs on to both ends, and the first has the most words."""
    texts = ["a²" * 20_000, "a/" * 29_999 + "a1", "a1/" * 20_000, "a-\n" * 19_999 + "a-1"]
    groups = [{"first_serial": 1}]
    passages = [{"id": f"P{i}", "text": text, "applies_to": groups} for i, text in enumerate(texts)]
    revision = publish(passages, manual="IPC")

    queries = [{"words": "² " * 64}, {"words": "a " * 64}, {"parts": ["a1"] * 64}, {"words": "a"}]
    for passage, query, count in zip(passages, queries, [20_000, 29_999, 20_000, 20_000]):
        where = {"manual": "IPC", "revision": revision, "passage": passage["id"]}
        excerpt = Client().result("excerpt", aircraft=AIRCRAFT, query=query, context=0, **where)
        [fragment] = excerpt["fragments"]
        assert fragment["text"] == passage["text"] and len(fragment["highlights"]) == count


def check_longest_record():
    """A record that fills a line is compared with 50,000 passages that spell its names otherwise."""
    count = 65_000
    set_aircraft([f"SB-32-{i}" for i in range(count)], name="C-FBBB")
    groups = [[{"first_serial": 1, "installed": [f"SB32-{2 * i}"]}] for i in range(50_000)]
    passages = [{"id": f"P{i}", "text": "seal", "applies_to": it} for i, it in enumerate(groups)]
    publish(passages, manual="SRM")
    found = Client().result("search", aircraft="C-FBBB", manual="SRM", query={"words": "seal"})
    assert found["total"] == count // 2


server = start_server()
try:
    set_aircraft()
    publish(prose(1), revision=1)

    check_searches_during_indexing()
    check_canceling()
    check_closing_with_eight_calls_open()
    check_search_after_half_close()
    check_more_calls_than_can_be_open()

    server.kill()
    server.wait()
    server = start_server()
    assert searched_revision(Client(), limit=10_000) == 2
    check_last_passage()
    check_longest_passages_without_a_space()
    check_longest_record()

    server.terminate()
    assert server.wait(30) == 0
finally:
    server.kill()
