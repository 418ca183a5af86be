// Connections end, by a command, a limit or a shutdown.
import server/scenarios { checkpoint, send_sigterm, set_disk_fault, start, wait, write_bytes }
import ../main { with_server }
import ./client { begin, connect, receive, resume, send, sign_in_to_lab }

with scenarios

test "quit ends a connection, whatever words follow it" {
  with_server(() => {
    _ = begin("ann")
    reply = write_bytes(each("ann", "lab-for-ann"), "quit now\n", 10s)
    expect reply.bytes() == "Goodbye.\n\n" and reply.is_closed()
  })
}

test "a silent stranger is dropped sooner than someone who has signed in" {
  with_server(() => {
    connect("stranger")
    sign_in_to_lab("lab")
    wait(3m)
    expect receive("stranger").starts_with("Closing: nothing was typed")
    expect send("lab", "quit") == "Goodbye."
  })
}

test "a stranger may be silent for two minutes, and a participant for an hour" {
  with_server(() => {
    code = begin("ann")
    _ = send("ann", "back")
    connect("stranger")
    wait(110s)
    expect receive("stranger") == ""
    wait(20s)
    expect receive("stranger").starts_with("Closing: nothing was typed")

    wait(56m, jumps: 10)
    expect receive("ann") == ""
    wait(3m)
    expect receive("ann").starts_with("Closing: nothing was typed")
    expect resume("later", code).contains("Wind chimes")
  })
}

test "the longest name and the longest line are accepted" {
  with_server(() => {
    sign_in_to_lab("lab")
    name = "Az09-_".pad_end(40, 'x')
    expect send("lab", "enroll {name}".pad_end(512) + each("", "\r"))
      .starts_with("Enrolled {name} ")
    expect send("lab", "report {name.lower_ascii()}") == "Refused: nobody has that name."
  })
}

test "a line that's too long closes the connection" {
  with_server(() => {
    sign_in_to_lab("lab")
    expect send("lab", "x".repeat(513)).starts_with("Closing: that line was too long")
  })
}

test "a shutdown doesn't wait for an idle client" {
  with_server(() => {
    sign_in_to_lab("lab")
    since = checkpoint()
    send_sigterm()
    expect since.exit_codes() == [0]
    expect checkpoint().at - since.at < 3000
  })
}

test "everyone is told of a shutdown, and a participant carries on after it" {
  with_server(() => {
    code = begin("ann")
    _ = send("ann", "back")
    send_sigterm()
    for connection in ["ann", "lab-for-ann"] {
      expect receive(connection) == "Closing: the server is stopping. Please reconnect."
    }

    start([])
    place = resume("later", code)
    expect place.contains("Wind chimes") and place.ends_with("25 stretches to go.")
  })
}

test "a step that's being saved as a shutdown begins is still described" {
  with_server(() => {
    _ = begin("ann")
    set_disk_fault(:slow(1s))
    expect write_bytes("ann", "back\n", 100ms).bytes().is_empty()
    send_sigterm()
    expect receive("ann").starts_with("You turn around")
  })
}
