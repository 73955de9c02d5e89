#!/usr/bin/env python3
"""Gives the built server revisions that don't fit in STET_MEMORY, which a simulation doesn't have.

However the new revision fails, the old one has to be whole, both then and after a crash.
"""
import contextlib
import itertools
import string

from harness import (
    AIRCRAFT, Client, Refused, load_revision, prose, publish, searched_revision, set_aircraft,
    start_server,
)

OUT_OF_MEMORY = {"code": "unavailable", "message": "the server is short of memory"}


@contextlib.contextmanager
def running(memory, folder):
    """Runs the server on a data folder, and ends it with a crash."""
    server = start_server("--data", folder, STET_MEMORY=memory)
    try:
        yield
    finally:
        server.kill()
        server.wait()


def check_is_whole(revision, count):
    """Every passage that applies is found, and the last of them has its own text."""
    client, last = Client(), prose(revision, count)[-2]
    assert searched_revision(client, limit=count // 2, count=count) == revision
    where = {"manual": "AMM", "revision": revision, "passage": last["id"]}
    excerpt = client.result("excerpt", aircraft=AIRCRAFT, query={"words": "brake"}, **where)
    assert [fragment["text"] for fragment in excerpt["fragments"]] == [last["text"]]


def index(passages):
    """Returns the replies to indexing these passages as revision 2."""
    editor = Client(is_editor=True)
    load_revision(editor, 2, passages)
    editor.send(1, "index")
    return editor.replies(1)


def check_index_that_does_not_fit():
    *notices, last = index(prose(2))
    assert notices and last["error"] == OUT_OF_MEMORY, last


def check_drafts_that_do_not_fit():
    editors, passages = [Client(is_editor=True) for _ in range(8)], prose(2)
    try:
        for editor in editors:
            load_revision(editor, 2, passages)
        raise AssertionError("all of the drafts were loaded")
    except Refused as refusal:
        assert refusal.args == (OUT_OF_MEMORY,), refusal

    # What was loaded before the refusal can't be added to or published.
    editor.send(1, "load", passages=passages[-1:])
    assert editor.replies(1)[-1]["error"]["code"] == "no_draft"
    editor.send(1, "index")
    assert editor.replies(1)[-1]["error"]["code"] == "no_draft"
    check_is_whole(1, 20_000)
    for editor in editors:
        load_revision(editor, 2, passages[:1])  # This drops the large draft.


def check_largest_segments():
    """All-different words take the most memory between one look at it and the next."""
    words = ("".join(letters) for letters in itertools.product(string.digits + "abcdefghij", repeat=4))
    passages = [
        {**passage, "text": " ".join(itertools.islice(words, 12_000))} for passage in prose(2, 13)
    ]
    last = index(passages)[-1]
    assert last["error"] == OUT_OF_MEMORY, last


with running("512M", "roomy"):
    set_aircraft()
    publish(prose(1, 20_000), revision=1)
    check_index_that_does_not_fit()
    check_is_whole(1, 20_000)

with running("512M", "roomy"):
    check_is_whole(1, 20_000)
    check_drafts_that_do_not_fit()
    check_index_that_does_not_fit()
    publish(prose(2, 20_000), revision=2)  # The memory has been given back.
    check_is_whole(2, 20_000)

with running("64M", "tight"):
    set_aircraft()
    publish(prose(1, 100), revision=1)
    check_largest_segments()
    check_is_whole(1, 100)

with running("64M", "tight"):
    check_is_whole(1, 100)
