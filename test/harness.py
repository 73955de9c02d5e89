"""A client, and large manuals, for the scripts that run the built server."""
import itertools
import json
import os
import random
import socket
import subprocess

PORT = int(os.environ["PORT"])
TOKEN = "a-token-for-the-tests"
PASSAGE_COUNT = 100_000  # At about 660 bytes each, that's just under the limit of 64 MiB.
AIRCRAFT = "C-FAAA"


class Refused(Exception):
    """A call ended with an error."""


class Client:
    def __init__(self, is_editor=False):
        self.socket = socket.create_connection(("127.0.0.1", PORT), timeout=120)
        self.lines = self.socket.makefile("rb")
        if is_editor:
            self.result("sign_in", token=TOKEN)

    def send(self, call_id, call, **args):
        message = {"id": call_id, "call": call, "args": args}
        self.socket.sendall(json.dumps(message).encode() + b"\n")

    def receive(self):
        return json.loads(self.lines.readline())

    def replies(self, call_id):
        """Returns the replies to one call, up to its last."""
        found = []
        while not found or not ("result" in found[-1] or "error" in found[-1]):
            reply = self.receive()
            if reply["id"] == call_id:
                found.append(reply)
        return found

    def result(self, call, **args):
        self.send(0, call, **args)
        last = self.replies(0)[-1]
        if "error" in last:
            raise Refused(last["error"])
        return last["result"]


def start_server(*flags, **settings):
    server = subprocess.Popen(
        [os.environ["PROGRAM"], "--listen", f"127.0.0.1:{PORT}", *flags],
        env={**os.environ, "EDITOR_TOKENS": f"eve:{TOKEN}", **settings},
        stdout=subprocess.PIPE,
    )
    assert server.stdout.readline().startswith(b"listening")
    return server


def set_aircraft(modifications=(), name=AIRCRAFT):
    record = {"model": "DHC8", "serial": 7, "modifications": modifications}
    Client(is_editor=True).result("set_aircraft", name=name, aircraft=record)


def filler_texts():
    """Returns texts whose words are as unevenly common as those of real prose."""
    rng = random.Random(1)
    vocabulary = ["".join(rng.choices("etaoinshr", k=rng.randint(3, 7))) for _ in range(30_000)]
    weights = list(itertools.accumulate(1 / rank for rank in range(1, len(vocabulary) + 1)))
    return [" ".join(rng.choices(vocabulary, cum_weights=weights, k=120))[:525] for _ in range(4999)]


FILLER = filler_texts()


def load_revision(editor, revision, passages, manual="AMM"):
    editor.result("begin", model="DHC8", manual=manual, revision=revision, passage_count=len(passages))
    per_load = 900_000 // max(len(json.dumps(passages[at])) for at in [0, -1])
    for at in range(0, len(passages), per_load):
        editor.result("load", passages=passages[at : at + per_load])


def next_revision(client, manual="AMM"):
    manuals = client.result("list_manuals", model="DHC8")["manuals"]
    return 1 + max((it["revision"] for it in manuals if it["manual"] == manual), default=0)


def publish(passages, revision=None, manual="AMM"):
    """Replaces a manual, and returns the revision's number. By default that's the next one."""
    editor = Client(is_editor=True)
    if revision is None:
        revision = next_revision(editor, manual)
    load_revision(editor, revision, passages, manual)
    editor.result("index")
    return revision


def prose(revision, count=PASSAGE_COUNT):
    """Every passage mentions a brake, and every other one is only for later aircraft."""
    return [
        {
            "id": f"R{revision}-{i}",
            "text": f"Check the main brake, P/N AN{i}-4A. {FILLER[i % len(FILLER)]}",
            "applies_to": [{"first_serial": 100 if i % 2 else 1}],
        }
        for i in range(count)
    ]


def searched_revision(client, limit=50, count=PASSAGE_COUNT):
    """Makes a search, checks that it saw one whole revision, and returns that one's number."""
    client.send(0, "search", aircraft=AIRCRAFT, query={"phrases": ["main brake"]}, limit=limit)
    *hits, last = client.replies(0)
    [heading] = last["result"]["searched"]
    assert last["result"]["total"] == count // 2 and len(hits) == limit
    for reply in hits:
        prefix, number = reply["hit"]["passage"].split("-")
        assert prefix == f"R{heading['revision']}" and int(number) % 2 == 0, reply
    return heading["revision"]
