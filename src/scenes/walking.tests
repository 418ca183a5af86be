// Participants explore the maze.
import tasks
import server/scenarios { set_disk_fault, write_bytes }
import ../layout { study_maze }
import ../main { with_server }
import ../walker { Walker }
import ./client { begin, connect, resume, send, try_to_send, walk }

with scenarios

test "a participant walks, is stopped by a wall, and looks around" {
  with_server(() => {
    _ = begin("ann")
    prompt = """
      Wind chimes tinkle above you. Exits: left (new), right (new), back.
      Explore every corridor: 25 stretches to go.
      """
    expect send("ann", "back") == "You turn around and walk ten paces.\n{prompt}"
    expect send("ann", "F") == "Refused: there's a wall that way.\n{prompt}"
    expect send("ann", "left twice") == "Refused: that isn't a command. Try help.\n{prompt}"
    expect send("ann", "look") == prompt

    help = send("ann", "help")
    expect help.starts_with("Walk with forward") and help.ends_with(prompt)
  })
}

test "a line isn't a command if it has a word too many, or isn't text" {
  with_server(() => {
    _ = begin("ann")
    lines: List<List<u8>> = [concat(["look around"]), concat(["help me"]), [0xFF, 0xFE]]
    for line in lines {
      expect write_bytes("ann", concat([line, "\n"]), 10s).bytes() == """
        Refused: that isn't a command. Try help.
        The corridor ends at a marble statue. Exits: back (new).
        Explore every corridor: 26 stretches to go.\n\n
        """
    }
  })
}

test "a participant has none of the lab's commands" {
  with_server(() => {
    code = begin("ann")
    expect send("ann", each("enroll bo", "list", "report ann", "results"))
      .starts_with("Refused: that isn't a command. Try help.\n")

    connect("other")
    expect send("other", "lab {code}") == "Refused: that token wasn't accepted."
  })
}

test "people who walk at once don't move each other" {
  with_server(() => {
    for name in ["ann", "bo"] { _ = begin(name) }
    (ann, bo) = simulate(only: [], () => {
      tasks.all(() => send("ann", "b\nl"), () => send("bo", "b\nr"))
    })

    expect ann.ends_with("left (new), back.\nExplore every corridor: 24 stretches to go.")
    expect bo.ends_with("right (new), back.\nExplore every corridor: 24 stretches to go.")
  })
}

test "people who walk the same way aren't all sent to the same landmark" {
  with_server(() => {
    ways = Walker(study_maze).explore()
    replies = List.filled_by(10, i => {
      _ = begin("p{i}")
      walk("p{i}", ways)
    })

    expect replies.all(reply => reply.contains("Find the")) and Set.of(replies).size > 1
  })
}

test "when one code is used on two connections at once, only one step is taken" {
  with_server(() => {
    _ = resume("twin", begin("ann"))
    replies = simulate(only: [], () => tasks.map(["ann", "twin"], name => send(name, "back")))
    expect replies.count(reply => reply.starts_with("Refused: your session has moved on")) == 1
    expect replies.all(reply => reply.contains("Wind chimes"))
  })
}

// This runs many times, with a crash, a power loss or a disk fault at each write and sync in turn.
test "whatever fails, a step that was described is kept" {
  with_server(() => {
    code = begin("ann")
    reply = simulate(() => try_to_send("ann", "back"))

    place = resume("later", code)
    expect place.contains("Wind chimes") or (place.contains("statue") and not reply.contains("You"))
  })
}

test "when a step can't be saved, the moves that were typed ahead of it aren't taken" {
  with_server(() => {
    code = begin("ann")
    set_disk_fault(:full)
    reply = write_bytes("ann", "back\nback\n", 10s)
    expect reply.bytes() == "Trouble: that may not have been saved. Please reconnect.\n\n"
    expect reply.is_closed()

    set_disk_fault(:ok)
    expect resume("later", code).ends_with("26 stretches to go.")
  })
}
