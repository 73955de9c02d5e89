// Indexing a revision, and replacing the manual with it.
import server/scenarios { set_disk_fault }
import ../main { with_server }
import ./client {
  begin, call, heading, hit_ids, index, listed_revisions, lose_power_and_restart, passage, prepare,
  publish, reconnect_editor, search, send, sign_in,
}
import ./libraries {
  long, numbered, numbered_ids, search_for_brakes, with_brake_manual, with_revision_pending,
}

with scenarios

test "indexing reports its progress, and the revision is kept through a power failure" {
  with_server(() => {
    prepare("editor", 3, numbered(3, 6, long))
    expect listed_revisions() == []
    expect call("editor", "index", "\{}") == [
      `{"id":1,"progress":{"indexed":5,"total":6}}`,
      `{"id":1,"progress":{"indexed":6,"total":6}}`,
      "\{\"id\":1,\"result\":{heading(3, 6)}}",
    ]
    expect listed_revisions() == [3]

    publish(4, [passage("A", "brake")])
    lose_power_and_restart()
    expect listed_revisions() == [4]
  })
}

test "with a full disk, the old revision stays, and the server can still start" {
  with_revision_pending(long, () => {
    set_disk_fault(:full)
    expect index("editor") == "unavailable"
    expect hit_ids(send("mechanic", search_for_brakes(1))) == numbered_ids(2, 6)

    lose_power_and_restart()
    expect hit_ids(send("mechanic", search_for_brakes(1))) == numbered_ids(2, 6)
  })
}

test "an older revision can't replace a newer one, even if it was begun first" {
  with_server(() => {
    sign_in("slow editor")
    prepare("slow editor", 1, [passage("A", "brake")])
    publish(2, [passage("A", "brake")])
    expect index("slow editor") == "not_newer"
    expect begin("slow editor", heading(2, 1)) == "not_newer"
    expect listed_revisions() == [2]
  })
}

test "a new revision leaves nothing of the old one, and an empty one withdraws the manual" {
  with_brake_manual(() => {
    publish(2, numbered(2, 6, long))
    expect listed_revisions() == [2]
    lose_power_and_restart()

    reconnect_editor()
    publish(3, [passage("NEW", "brake")])
    expect search("C-FAAA", `{"words":"brake"}`) == "NEW"
    publish(4, [])
    lose_power_and_restart()
    expect search("C-FAAA", `{"words":"brake"}`) == ""
  })
}
