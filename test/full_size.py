#!/usr/bin/env python3
"""Runs the built server on real sockets, with revisions of the largest size.

It checks what a simulation can't: that searches go on while indexing takes real time, and what
happens when a client closes half of its connection.
"""
import itertools
import json
import os
import random
import socket
import subprocess
import threading
import time

PORT = int(os.environ["PORT"])
TOKEN = "a-token-for-the-tests"
PASSAGE_COUNT = 100_000  # At about 660 bytes each, that's just under the limit of 64 MiB.
AIRCRAFT = "C-FAAA"


class Client:
    def __init__(self, is_editor=False):
        self.socket = socket.create_connection(("127.0.0.1", PORT), timeout=120)
        self.lines = self.socket.makefile("rb")
        if is_editor:
            self.result("sign_in", token=TOKEN)

    def send(self, call_id, call, **args):
        message = {"id": call_id, "call": call, "args": args}
        self.socket.sendall(json.dumps(message).encode() + b"\n")

    def receive(self):
        return json.loads(self.lines.readline())

    def replies(self, call_id):
        """Returns the replies to one call, up to its last."""
        found = []
        while not found or not ("result" in found[-1] or "error" in found[-1]):
            reply = self.receive()
            if reply["id"] == call_id:
                found.append(reply)
        return found

    def result(self, call, **args):
        self.send(0, call, **args)
        last = self.replies(0)[-1]
        assert "result" in last, last
        return last["result"]


def start_server():
    server = subprocess.Popen(
        [os.environ["PROGRAM"], "--listen", f"127.0.0.1:{PORT}"],
        env={**os.environ, "EDITOR_TOKENS": f"eve:{TOKEN}"},
        stdout=subprocess.PIPE,
    )
    assert server.stdout.readline().startswith(b"listening")
    return server


def filler_texts():
    """Returns texts whose words are as unevenly common as those of real prose."""
    rng = random.Random(1)
    vocabulary = ["".join(rng.choices("etaoinshr", k=rng.randint(3, 7))) for _ in range(30_000)]
    weights = list(itertools.accumulate(1 / rank for rank in range(1, len(vocabulary) + 1)))
    return [" ".join(rng.choices(vocabulary, cum_weights=weights, k=120))[:525] for _ in range(4999)]


FILLER = filler_texts()


def load_revision(editor, revision, passages, manual="AMM"):
    editor.result("begin", model="DHC8", manual=manual, revision=revision, passage_count=len(passages))
    per_load = 900_000 // len(json.dumps(passages[-1]))
    for at in range(0, len(passages), per_load):
        editor.result("load", passages=passages[at : at + per_load])


def prose(revision):
    """Every passage mentions a brake, and every other one is only for later aircraft."""
    return [
        {
            "id": f"R{revision}-{i}",
            "text": f"Check the main brake, P/N AN{i}-4A. {FILLER[i % len(FILLER)]}",
            "applies_to": [{"first_serial": 100 if i % 2 else 1}],
        }
        for i in range(PASSAGE_COUNT)
    ]


def searched_revision(client, limit=50):
    """Makes a search, checks that it saw one whole revision, and returns that one's number."""
    client.send(0, "search", aircraft=AIRCRAFT, query={"phrases": ["main brake"]}, limit=limit)
    *hits, last = client.replies(0)
    [heading] = last["result"]["searched"]
    assert last["result"]["total"] == PASSAGE_COUNT // 2 and len(hits) == limit
    for reply in hits:
        prefix, number = reply["hit"]["passage"].split("-")
        assert prefix == f"R{heading['revision']}" and int(number) % 2 == 0, reply
    return heading["revision"]


def check_searches_during_indexing(editor):
    load_revision(editor, 2, prose(2))
    is_done = threading.Event()
    searches = [[] for _ in range(4)]

    def keep_searching(log):
        client = Client()
        while not log or log[-1][1] == 1 and not is_done.is_set():
            start = time.monotonic()
            revision = searched_revision(client)
            log.append((time.monotonic() - start, revision))
        log.append((0, searched_revision(client)))

    threads = [threading.Thread(target=keep_searching, args=[log], daemon=True) for log in searches]
    start = time.monotonic()
    editor.send(1, "index")
    first_notice = editor.receive()
    for thread in threads:
        thread.start()
    *notices, last = editor.replies(1)
    elapsed = time.monotonic() - start
    is_done.set()
    for thread in threads:
        thread.join()

    counts = [notice["progress"]["indexed"] for notice in [first_notice, *notices]]
    assert counts == sorted(set(counts)) and counts[-1] == PASSAGE_COUNT and "result" in last
    for log in searches:
        revisions = [revision for _, revision in log]
        assert revisions == sorted(revisions) and revisions.count(1) >= 3 and revisions[-1] == 2
    times = sorted(seconds for log in searches for seconds, _ in log[:-1])
    print(f"indexed in {elapsed:.1f} s beside {len(times)} searches", end=", ")
    print(f"whose median was {times[len(times) // 2]:.3f} s and slowest {times[-1]:.3f} s")


def check_canceling():
    for how in ["cancel", "close"]:
        editor = Client(is_editor=True)
        load_revision(editor, 3, prose(3))
        editor.send(1, "index")
        assert "progress" in editor.receive()
        if how == "cancel":
            editor.send(2, "cancel", id=1)
        else:
            editor.socket.shutdown(socket.SHUT_WR)
        assert editor.replies(1)[-1]["error"]["code"] == "canceled"
        assert searched_revision(Client()) == 2


def check_search_after_half_close():
    client = Client()
    client.send(1, "search", aircraft=AIRCRAFT, query={"words": "brake"}, limit=10_000)
    client.socket.shutdown(socket.SHUT_WR)
    assert len(client.replies(1)) == 10_001 and client.lines.readline() == b""


def check_more_calls_than_can_be_open():
    client, hit_counts = Client(), [0] * 40
    for call_id in range(40):
        client.send(call_id, "search", aircraft=AIRCRAFT, query={"words": "brake"}, limit=1000)
    for _ in range(40 * 1001):
        reply = client.receive()
        if "hit" in reply:
            hit_counts[reply["id"]] += 1
        else:
            assert "result" in reply and hit_counts[reply["id"]] == 1000, reply


def check_last_passage():
    client, query, number = Client(), {"parts": [f"an{PASSAGE_COUNT - 2}-4a"]}, PASSAGE_COUNT - 2
    assert client.result("search", aircraft=AIRCRAFT, query=query)["total"] == 1
    where = {"manual": "AMM", "revision": 2, "passage": f"R2-{number}"}
    [fragment] = client.result("excerpt", aircraft=AIRCRAFT, query=query, **where)["fragments"]
    [span] = fragment["highlights"]
    assert fragment["text"][span["start"] : span["end"]] == f"AN{number}-4A"


server = start_server()
try:
    editor = Client(is_editor=True)
    record = {"model": "DHC8", "serial": 7, "modifications": []}
    editor.result("set_aircraft", name=AIRCRAFT, aircraft=record)
    load_revision(editor, 1, prose(1))
    editor.result("index")

    check_searches_during_indexing(editor)
    check_canceling()
    check_search_after_half_close()
    check_more_calls_than_can_be_open()

    server.kill()
    server.wait()
    server = start_server()
    assert searched_revision(Client(), limit=10_000) == 2
    check_last_passage()

    server.terminate()
    assert server.wait(30) == 0
finally:
    server.kill()
