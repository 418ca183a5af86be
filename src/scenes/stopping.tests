// The lab ends someone's session early.
import json
import tasks
import server/scenarios { power_loss, set_disk_fault, start, wait, write_bytes }
import ../main { with_server }
import ../walker { joinless_maze }
import ./client {
  answer, begin, closing_words, direction_in, enroll, find_someone_led, header, is_over, learn,
  reach_the_pointing, read_the_question, receive, report_on, resume, saved_answers, send,
  sign_in_to_lab, stop, try_to_send,
}

with scenarios

test "someone who is stopped can't go on, even after a power failure, and keeps their step" {
  with_server(() => {
    code = begin("p1")
    _ = send("p1", "b")
    stop("p1")
    expect receive("p1") == "" and send("p1", "b") == is_over

    report = `{"name":"p1","phase":"stopped","steps":1,"questions":0,"answers":[],"searches":[],`
      + `"routes":[{"from":"statue","moves":"back","joins_at":[]}]}`
    expect send("lab-for-p1", "list") == "p1 stopped {code}"
    expect report_on("p1") == report and send("lab-for-p1", "results") == header

    power_loss()
    start([])
    expect resume("later", code) == closing_words and send("later", "b") == is_over
    sign_in_to_lab("lab")
    expect send("lab", "report p1") == report
  })
}

test "the first thing that someone types after a stop gets what a finished person would" {
  (line, reply) = each(
    ("forward", is_over),  // There's a wall that way.
    ("point 0", is_over),
    ("look", closing_words),
    ("help", closing_words),
    ("point up", "Refused: that isn't an angle.\n{closing_words}"),
  )

  with_server(() => {
    _ = begin("ann")
    stop("ann")
    expect send("ann", line) == reply
  })
}

test "a stopped session is over for a connection that's behind, and for an answer typed ahead" {
  with_server(() => {
    _ = resume("twin", begin("ann"))
    _ = send("ann", "back")
    stop("ann")
    expect send("twin", "{each("back", "point 0")}\npoint 0") == "{is_over}\n\n{is_over}"
  })
}

test "someone who is stopped just after a question came reads that it's over" {
  with_server(() => {
    _ = begin("ann")
    _ = learn("ann")
    _ = send("ann", "point 10")
    stop("ann")
    expect send("ann", "point 20") == is_over and saved_answers("ann") == [10]
  })
}

test "someone who has never connected can be stopped" {
  with_server(() => {
    sign_in_to_lab("lab")
    code = enroll("lab", "ann")
    expect send("lab", "STOP ann") == "Stopped ann."
    expect send("lab", "report ann").starts_with(`{"name":"ann","phase":"stopped","steps":0,`)
    expect resume("ann", code) == closing_words
  })
}

test "someone who is stopped on a led walk keeps it, and can't make the move they were told" {
  with_server(() => {
    (name, _) = find_someone_led("clock", "piano")
    expect direction_in(send(name, "b")) == "right" and direction_in(send(name, "r")) == "forward"

    before = report_on(name)
    expect before.ends_with(`{"from":"clock","moves":"back right","joins_at":[],"was_led":true}]}`)
    stop(name)
    expect send(name, "forward") == is_over
    expect report_on(name) == before.replace(`"phase":"following"`, `"phase":"stopped"`)
  })
}

test "someone who is stopped at their first question keeps its count, and has no finding" {
  with_server(() => {
    _ = begin("ann")
    reply = reach_the_pointing("ann", joinless_maze, has_four_tests: true)
    expect reply.contains("Question 1 of 10.")
    stop("ann")
    expect send("ann", each("point 0", "back")) == is_over
    expect report_on("ann").contains(`"phase":"stopped"`)
    expect report_on("ann").contains(`"questions":10,"answers":[],`)
  })
}

test "a stop is refused for an unknown name, and for a session that's over" {
  with_server(() => {
    for name in ["p1", "p2"] { _ = begin(name) }

    var reply = learn("p2")
    while reply.contains("Question") { reply = answer("p2", "0") }

    expect send("lab-for-p1", each("stop P1", "stop ?")) == "Refused: nobody has that name."
    stop("p1")
    for name in ["p1", "p2"] {
      before = report_on(name)
      expect send("lab-for-p1", "stop {name}") == "Refused: {name}'s session is already over."
      expect report_on(name) == before
    }
  })
}

test "a participant can't stop anyone, and carries on when someone else is stopped" {
  with_server(() => {
    for name in ["p1", "p6"] { _ = begin(name) }

    before = report_on("p6")
    expect send(each("p1", "p6"), "stop p6").starts_with("Refused: that isn't a command. Try help.")
    stop("p1")
    expect report_on("p6") == before and send("p6", "back").starts_with("You turn around")
  })
}

test "a last answer that's sent along with a stop either finishes the session or is refused" {
  set_time_limit(120s)  // Each run has to learn the maze first.
  with_server(() => {
    _ = begin("p7")
    _ = learn("p7")
    questions = json.parse(report_on("p7")).at("questions").int()
    for _ in 1..questions { _ = answer("p7", "0") }

    read_the_question()
    (answered, stopped) = simulate(only: [], () => {
      tasks.all(() => send("p7", "point 0"), () => send("lab-for-p7", "stop p7"))
    })

    outcome =
      (answered, stopped, json.parse(report_on("p7")).at("phase").text(), saved_answers("p7").size)
    expect outcome
        == (
          "Noted.\n{closing_words}",
          "Refused: p7's session is already over.",
          "finished",
          questions,
        )
      or outcome == (is_over, "Stopped p7.", "stopped", questions - 1)
  })
}

test "when two researchers stop someone who is walking, one succeeds and no step is lost" {
  with_server(() => {
    for name in ["ann", "bo"] { _ = begin(name) }

    (ann, bo, stops) = simulate(only: [], () => {
      tasks.all(
        () => send("ann", "b\nb\nb"),
        () => send("bo", "b\nb\nb"),
        () => tasks.map(["lab-for-ann", "lab-for-bo"], lab => send(lab, "stop ann")),
      )
    })

    expect stops.sorted() == ["Refused: ann's session is already over.", "Stopped ann."]
    steps = json.parse(report_on("ann")).at("steps").int()
    expect ann.count("You turn around") == steps and ann.count(is_over) == 3 - steps
    expect bo.count("You turn around") == 3
    expect report_on("bo").contains(`"phase":"exploring","steps":3,`)
  })
}

test "of a stop and an answer that both wait for the disk, the earlier comes first" {
  is_stop_first = each(true, false)
  with_server(() => {
    _ = begin("ann")
    _ = learn("ann")
    set_disk_fault(:slow(5s))
    var lines = [("ann", "point 10\n"), ("lab-for-ann", "stop ann\n")]
    if is_stop_first { lines.reverse() }

    // Neither is told anything until it's saved.
    for (connection, line) in lines { expect write_bytes(connection, line, 1s).bytes().is_empty() }

    wait(30s)
    expect receive("lab-for-ann") == "Stopped ann."
    if is_stop_first {
      expect receive("ann") == is_over and saved_answers("ann") == []
    } else {
      expect receive("ann").starts_with("Noted.") and saved_answers("ann") == [10]
    }

    expect send("ann", "point 20") == is_over
  })
}

test "whatever fails, a stop that the lab was told of is kept, and so is the step before it" {
  with_server(() => {
    code = begin("ann")
    _ = send("ann", "back")
    reply = simulate(() => try_to_send("lab-for-ann", "stop ann"))

    _ = resume("later", code)
    moved = send("later", "back")
    expect moved == is_over or (moved.starts_with("You turn") and not reply.contains("Stopped"))

    sign_in_to_lab("reader")
    expect json.parse(send("reader", "report ann")).at("steps").int()
      == if moved == is_over { 1 } else { 2 }
  })
}

test "when a stop can't be saved, the lab is told so and the participant carries on" {
  with_server(() => {
    _ = begin("ann")
    set_disk_fault(:full)
    reply = write_bytes("lab-for-ann", "stop ann\n", 10s)
    expect reply.bytes() == "Trouble: that may not have been saved. Please reconnect.\n\n"
    expect reply.is_closed()

    set_disk_fault(:ok)
    expect send("ann", "back").starts_with("You turn around")
  })
}
