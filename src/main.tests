// These tests run the real main on a simulated network, disk and clock.
import json
import random
import tasks
import server/scenarios {
  checkpoint, close, power_loss, send_sigterm, set_disk_fault, start, wait, write_bytes,
  write_bytes_until,
}
import ./compass { Way }
import ./layout { study_maze }
import ./model { Model }
import ./scenes/client {
  answer, begin, closing_words, connect, direction_in, enroll, explore_and_search, find_someone_led,
  follow_directions, header, is_over, last_reply, learn, reach_the_pointing, read_the_question,
  receive, report_on, resume, saved_answers, send, sign_in_to_lab, stop, target_in, too_soon,
  try_to_send, walk,
}
import ./walker { joinless_maze, Walker, ways_of }

with scenarios

pub const lab_token = "0123456789abcdef0123456789abcdef"
pub const second_lab_token = "fedcba9876543210fedcba9876543210"

fn with_server(scenario: fn()) {
  scenarios.run(
    main,
    settings: ["--listen", "127.0.0.1:8090", "LAB_TOKENS=ada:{lab_token},bo:{second_lab_token}"],
    scenario,
  )
}

// ## The lab

test "each participant gets a code of their own, and keeps their name after a power failure" {
  with_server(() => {
    sign_in_to_lab("lab")
    code = enroll("lab", "p1")
    expect code.size == 32 and code != enroll("lab", "p2")

    power_loss()
    start([])
    sign_in_to_lab("later")
    expect send("later", "ENROLL p1") == "Refused: p1 is already enrolled."
  })
}

test "the lab's help, and its reply to anything else, list the commands" {
  with_server(() => {
    sign_in_to_lab("lab")
    help = "Commands: enroll NAME, list, report NAME, results, stop NAME, quit."
    expect send("lab", "help") == help
    expect send("lab", each("", "back", "enroll", "enroll a b", "results p1", "stop", "stop p1 p2"))
      == "Refused: that isn't a command. {help}"
  })
}

test "each researcher has a token of their own, and can stop someone whom another enrolled" {
  with_server(() => {
    sign_in_to_lab("ada")
    sign_in_to_lab("bo", second_lab_token)
    code = enroll("ada", "p1")
    expect send("bo", "stop p1") == "Stopped p1."
    expect send("ada", "list") == "p1 stopped {code}"
  })
}

test "a name may be a command, or differ from another only in case" {
  with_server(() => {
    sign_in_to_lab("lab")
    codes = ["list", "ann", "Ann"].map(name => enroll("lab", name))
    expect send("lab", "stop Ann") == "Stopped Ann."
    expect send("lab", "list")
      == "Ann stopped {codes[2]}\nann exploring {codes[1]}\nlist exploring {codes[0]}"
    expect send("lab", "report list")
      == `{"name":"list","phase":"exploring","steps":0,"questions":0,`
        + `"answers":[],"searches":[],"routes":[]}`
  })
}

test "a bad name is refused" {
  with_server(() => {
    sign_in_to_lab("lab")
    name = each("a/b", "é", "x".repeat(41))
    expect send("lab", "enroll {name}").starts_with("Refused: a name is")
  })
}

test "a full study refuses a new name, and a stop frees neither a place nor a name" {
  set_time_limit(120s)
  with_server(() => {
    sign_in_to_lab("lab")
    for hundreds in 0..100 {
      lines = List.filled_by(100, i => "enroll p{100 * hundreds + i}")
      expect send("lab", lines.join("\n")).count("Enrolled") == 100
    }

    expect send("lab", "stop p0") == "Stopped p0."
    expect send("lab", "enroll late") == "Refused: the study is full."
    expect send("lab", "enroll p0") == "Refused: p0 is already enrolled."
  })
}

test "when two researchers enroll one name at once, only one succeeds" {
  with_server(() => {
    for i in 0..2 { sign_in_to_lab("lab-{i}") }
    replies = simulate(only: [], () => tasks.map_index(2, i => send("lab-{i}", "enroll p1")))
    expect replies.count(reply => reply.starts_with("Enrolled")) == 1
  })
}

test "a stranger is turned away, and their later lines aren't run" {
  with_server(() => {
    connect("stranger")
    first_line = each("lab wrong", "begin wrong", "begin {lab_token}", "lab", "enroll p1", "")
    reply = write_bytes("stranger", "{first_line}\nlab {lab_token}\nenroll p1\n", 1s)
    expect reply.bytes().starts_with("Refused:") and reply.is_closed()

    sign_in_to_lab("lab")
    _ = enroll("lab", "p1")
  })
}

test "a token or a code that's nearly right is refused" {
  with_server(() => {
    code = begin("ann")
    (command, secret) = each(("lab", Text(lab_token)), ("begin", code))
    guess = each(
      Text(secret.first_bytes(31)),
      "{secret}0",
      secret.upper_ascii(),
      "ada:{secret}",
      "ada",
      "ann",
    )
    connect("stranger")
    reply = write_bytes("stranger", "{command} {guess}\n", 10s)
    expect reply.bytes().starts_with("Refused:") and reply.is_closed()
  })
}

test "someone who keeps guessing never gets in, and doesn't lock the lab out" {
  with_server(() => {
    for i in 0..100 {
      connect("guess-{i}")
      expect send("guess-{i}", "lab {i}") == "Refused: that token wasn't accepted."
    }

    sign_in_to_lab("lab")
  })
}

// The lab enrolls Ann again, which waits for any save that's under way, and reads her code from the
// list. It has to be the code that was given out, if one was.
fn expect_working_code(received: Str) {
  sign_in_to_lab("later")
  again = send("later", "enroll ann")
  code = send("later", "list").trim_prefix("ann exploring ")
  (reply, _) = received.cut_text("\n\n")  // A notice that the server is stopping may follow it.
  if reply.starts_with("Enrolled") {
    expect reply == "Enrolled ann with code {code}" and again == "Refused: ann is already enrolled."
  }

  expect resume("ann", code).contains("a marble statue")
}

test "whatever fails, a code that was given out works" {
  with_server(() => {
    sign_in_to_lab("lab")
    expect_working_code(simulate(() => try_to_send("lab", "enroll ann")))
  })
}

test "a code works if the server stops just after giving it, or is slow to save it" {
  faults = each(
    "random_fault(step, 1), random_fault(step, 2), order(3788481824), dice(678685)",
    "random_fault(step, 1), random_fault(step, 2), random_fault(step, 5), order(3866881824), dice(698285)",
  )

  with_server(() => {
    sign_in_to_lab("lab")
    expect_working_code(simulate(replay: faults, () => try_to_send("lab", "enroll ann")))
  })
}

// ## Walking

test "a participant walks, is stopped by a wall, and looks around" {
  with_server(() => {
    _ = begin("ann")
    prompt = """
      Wind chimes tinkle above you. Exits: left (new), right (new), back.
      Explore every corridor: 25 stretches to go.
      """
    expect send("ann", "back") == "You turn around and walk ten paces.\n{prompt}"
    expect send("ann", "F") == "Refused: there's a wall that way.\n{prompt}"
    expect send("ann", "left twice") == "Refused: that isn't a command. Try help.\n{prompt}"
    expect send("ann", "look") == prompt

    help = send("ann", "help")
    expect help.starts_with("Walk with forward") and help.ends_with(prompt)
  })
}

test "a line isn't a command if it has a word too many, or isn't text" {
  with_server(() => {
    _ = begin("ann")
    lines: List<List<u8>> = [concat(["look around"]), concat(["help me"]), [0xFF, 0xFE]]
    for line in lines {
      expect write_bytes("ann", concat([line, "\n"]), 10s).bytes() == """
        Refused: that isn't a command. Try help.
        The corridor ends at a marble statue. Exits: back (new).
        Explore every corridor: 26 stretches to go.\n\n
        """
    }
  })
}

test "a participant has none of the lab's commands" {
  with_server(() => {
    code = begin("ann")
    expect send("ann", each("enroll bo", "list", "report ann", "results"))
      .starts_with("Refused: that isn't a command. Try help.\n")

    connect("other")
    expect send("other", "lab {code}") == "Refused: that token wasn't accepted."
  })
}

test "people who walk at once don't move each other" {
  with_server(() => {
    for name in ["ann", "bo"] { _ = begin(name) }
    (ann, bo) = simulate(only: [], () => {
      tasks.all(() => send("ann", "b\nl"), () => send("bo", "b\nr"))
    })

    expect ann.ends_with("left (new), back.\nExplore every corridor: 24 stretches to go.")
    expect bo.ends_with("right (new), back.\nExplore every corridor: 24 stretches to go.")
  })
}

test "people who walk the same way aren't all sent to the same landmark" {
  with_server(() => {
    ways = Walker(study_maze).explore()
    replies = List.filled_by(10, i => {
      _ = begin("p{i}")
      walk("p{i}", ways)
    })

    expect replies.all(reply => reply.contains("Find the")) and Set.of(replies).size > 1
  })
}

test "when one code is used on two connections at once, only one step is taken" {
  with_server(() => {
    _ = resume("twin", begin("ann"))
    replies = simulate(only: [], () => tasks.map(["ann", "twin"], name => send(name, "back")))
    expect replies.count(reply => reply.starts_with("Refused: your session has moved on")) == 1
    expect replies.all(reply => reply.contains("Wind chimes"))
  })
}

// This runs many times, with a crash, a power loss or a disk fault at each write and sync in turn.
test "whatever fails, a step that was described is kept" {
  with_server(() => {
    code = begin("ann")
    reply = simulate(() => try_to_send("ann", "back"))

    place = resume("later", code)
    expect place.contains("Wind chimes") or (place.contains("statue") and not reply.contains("You"))
  })
}

test "when a step can't be saved, the moves that were typed ahead of it aren't taken" {
  with_server(() => {
    code = begin("ann")
    set_disk_fault(:full)
    reply = write_bytes("ann", "back\nback\n", 10s)
    expect reply.bytes() == "Trouble: that may not have been saved. Please reconnect.\n\n"
    expect reply.is_closed()

    set_disk_fault(:ok)
    expect resume("later", code).ends_with("26 stretches to go.")
  })
}

// ## Being led

fn searches_in(report: Str) -> Text {
  report.cut_text(`"searches"`).1?.cut(']').0 else panic("it has them")
}

test "someone who avoids the joins is led until they can point" {
  with_server(() => {
    code = begin("ann")
    var reply = explore_and_search("ann", joinless_maze)
    expect send("lab-for-ann", "list") == "ann following {code}"

    searches = searches_in(report_on("ann"))
    walks = follow_directions("ann", edit reply)
    report = report_on("ann")
    expect reply.contains("Question 1 of") and json.parse(report).at("questions").int() >= 10
    expect searches_in(report) == searches and report.count(`"was_led":true`) == walks
  })
}

test "someone who is short only of controls is led, and then asked ten questions as one series" {
  set_time_limit(120s)  // Most people's searches give them enough controls.
  with_server(() => {
    for i in 0..50 {
      name = "p{i}"
      code = begin(name)
      var reply = explore_and_search(name, joinless_maze, has_four_tests: true)
      if reply.contains("Question 1 of 10.") { continue }

      expect send("lab-for-{name}", "list").lines().has("{name} following {code}")
      _ = follow_directions(name, edit reply)
      for number in 1..=10 {
        expect reply.contains("Question {number} of 10.")
          and not report_on(name).contains("finding")
        reply = answer(name, "0")
      }

      report = report_on(name)
      expect report.count(`"is_control":true`) == 6 and report.contains(`"finding"`)
      return
    }

    panic("nobody was short of controls")
  })
}

test "a led walk refuses other moves, survives a power failure, and is reported as led" {
  with_server(() => {
    (name, code) = find_someone_led("clock", "piano")
    expect direction_in(send(name, "look")) == "back" and direction_in(send(name, "b")) == "right"

    prompt = """
      The corridor is bare stone. Exits: forward, back.
      Follow the directions to the piano. Next: forward.
      """
    expect send(name, "r") == "You turn right and walk ten paces.\n{prompt}"

    report = report_on(name)
    expect report.ends_with(`{"from":"clock","moves":"back right","joins_at":[],"was_led":true}]}`)
    for move in ["b", "l", "r"] {
      expect send(name, move) == "Refused: follow the directions.\n{prompt}"
    }

    expect send(name, "point 0") == "Refused: there's nothing to point to yet.\n{prompt}"
    expect report_on(name) == report

    power_loss()
    start([])
    expect resume("later", code).ends_with(prompt)
    expect send("later", "f") == "You walk ten paces.\n{prompt}"  // This step crosses the join.
    expect direction_in(send("later", "f")) == "right"

    var reply = send("later", "r")
    expect reply.starts_with("You turn right and walk ten paces.\nYou've reached the piano.\n")
    _ = follow_directions("later", edit reply)
    while reply.contains("Question") { reply = answer("later", "0") }

    sign_in_to_lab("reader")
    expect send("reader", "report {name}").contains(
      `{"route":{"from":"clock","to":"piano","moves":"back right forward forward right",`
        + `"joins_at":[3],"was_led":true},"facing":"north","pointed":0,"map_angle":239,`
        + `"walked_angle":90,`
    )
  })
}

test "when one code follows a direction on two connections at once, only one step is taken" {
  with_server(() => {
    code = begin("ann")
    expect direction_in(explore_and_search("ann", joinless_maze)) == "back"
    _ = resume("twin", code)
    replies = simulate(only: [], () => tasks.map(["ann", "twin"], name => send(name, "back")))
    expect replies.count(reply => reply.starts_with("Refused: your session has moved on")) == 1
    expect direction_in(replies[0]) == direction_in(replies[1])
    expect report_on("ann").ends_with(`"moves":"back","joins_at":[],"was_led":true}]}`)
  })
}

// ## Pointing

test "pointing is refused while learning, and movement is refused while pointing" {
  with_server(() => {
    code = begin("ann")
    expect send("ann", "point 0").starts_with("Refused: there's nothing to point to yet.")

    reply = learn("ann")
    question = send("ann", "look")
    expect reply.ends_with(question) and question.starts_with("The walking is over.")
    for command in ["forward", "left", "right", "back", "f", "L", "r", "b"] {
      expect send("ann", command) == "Refused: you can't move while you're pointing.\n{question}"
    }

    expect send("ann", "point 999") == "Refused: that isn't an angle.\n{question}"

    // Starting again is no way around it.
    power_loss()
    start([])
    expect resume("later", code) == question
    expect send("later", "back").starts_with("Refused: you can't move")
    expect answer("later", "30 left").starts_with("Noted.\nQuestion 2 of")
  })
}

test "an answer isn't saved for a question that its connection wasn't shown" {
  with_server(() => {
    code = begin("ann")
    _ = learn("ann")
    _ = resume("twin", code)
    expect send("ann", "point 10").starts_with("Noted.\nQuestion 2 of")

    reply = answer("twin", "20")
    expect reply.starts_with("Refused: your session has moved on") and reply.contains("Question 2")
    expect answer("twin", "30").starts_with("Noted.\nQuestion 3 of")
  })
}

test "when one code answers on two connections at once, just the noted answer is saved" {
  with_server(() => {
    code = begin("ann")
    _ = learn("ann")
    _ = resume("twin", code)
    read_the_question()
    (ann, twin) = simulate(only: [], () => {
      tasks.all(() => send("ann", "point 10"), () => send("twin", "point 20"))
    })

    expect ann.starts_with("Noted.") != twin.starts_with("Noted.")
    expect ann.contains("Question 2 of") and twin.contains("Question 2 of")
    expect saved_answers("ann") == [if ann.starts_with("Noted.") { 10 } else { 20 }]
  })
}

test "a connection that's behind may act once it has been shown the session" {
  with_server(() => {
    _ = resume("twin", begin("ann"))
    _ = send("ann", "back")
    expect send("twin", each("look", "", "help", "dance", "point up")).contains("Wind chimes")
    expect send("twin", "back").starts_with("You turn around")
  })
}

test "whatever fails, an answer that was noted is kept, and isn't counted twice" {
  set_time_limit(120s)  // Each run has to learn the maze first.
  with_server(() => {
    code = begin("ann")
    _ = learn("ann")
    reply = simulate(() => try_to_send("ann", "point 10"))

    prompt = resume("later", code)
    expect prompt.contains("Question 2 of")
      or (prompt.contains("Question 1 of") and not reply.contains("Noted"))

    // The first answer may still be on its way to the disk, and then a second has to be refused.
    is_replaced = prompt.contains("Question 1 of") and answer("later", "20").starts_with("Noted.")
    expect saved_answers("ann") == [if is_replaced { 20 } else { 10 }]
  })
}

test "a question that's shown again while its answer is being saved can't be answered twice" {
  with_server(() => {
    code = begin("ann")
    _ = learn("ann")
    set_disk_fault(:slow(5s))
    expect write_bytes("ann", "point 10\n", 100ms).bytes().is_empty()
    close("ann")

    expect resume("later", code).contains("Question 1 of")
    reply = answer("later", "20")
    expect reply.starts_with("Refused: your session has moved on") and reply.contains("Question 2")
    expect saved_answers("ann") == [10]
  })
}

test "an answer that's typed again while it's being saved doesn't answer the next question" {
  with_server(() => {
    _ = begin("ann")
    _ = learn("ann")
    set_disk_fault(:slow(5s))
    expect write_bytes("ann", "point 10\n", 2s).bytes().is_empty()
    replies = send("ann", "point 10")
    expect replies.starts_with("Noted.\nQuestion 2 of")
    expect replies.contains("{too_soon}\nQuestion 2 of")

    wait(10s)
    expect saved_answers("ann") == [10]
  })
}

// ## Typing ahead

// Someone who types without always waiting for the replies.
data Typist { connection: Text, unsent: Text = "", replies_due: Int = 0 }

// When the next line is typed: in the same packet, after a moment, or once every reply has come.
type Pace = at_once | soon | after_reading

fn Typist.enter(edit self, line: Str, pace: Pace) {
  @unsent.add("{line}\n")
  @replies_due += 1
  if pace is :at_once { return }

  timeout = if pace is :soon { 100ms } else { 1m }
  received = write_bytes_until(@connection, replace(edit @unsent, ""), timeout, reply => {
    reply.bytes().utf8_lossy().count("\n\n") == @replies_due
  })

  @replies_due -= received.bytes().utf8_lossy().count("\n\n")
}

type Beginning = up_to_date | behind | signing_in
type Line = answer | look | move | bad_angle

test "an answer is saved just if it was typed after reading the session's latest reply" {
  set_time_limit(120s)  // Each run has to learn the maze first.
  (beginning, first_line, pace) = (each(Beginning.all), each(Line.all), each(Pace.all))
  with_server(() => {
    code = begin("ann")
    _ = learn("ann")
    var typist = Typist { connection: "typist" }, expected = List<Int>()
    connect("typist")
    typist.enter("begin {code}", if beginning is :signing_in { :at_once } else { :after_reading })
    if beginning is :behind {
      _ = send("ann", "point 99")
      expected.push(99)
    }

    set_disk_fault(:slow(5s), optional: true)  // Some runs have nothing to save.
    for i, line in [first_line, :answer, :answer] {
      has_read_question = typist.replies_due == 0 and (i > 0 or beginning is not :behind)
      if line is :answer and has_read_question { expected.push(i) }
      words: Text = match line {
        :answer => "point {i}"
        :look => "look"
        :move => "back"
        :bad_angle => "point up"
      }

      if typist.replies_due == 0 { read_the_question() }
      typist.enter(words, pace)
    }

    typist.enter("look", :after_reading)
    expect typist.replies_due == 0 and saved_answers("ann") == expected
  })
}

test "an answer that's typed along with the last step doesn't count for the first question" {
  with_server(() => {
    _ = begin("ann")
    var walker = Walker(study_maze), ways = walker.explore()
    loop {
      replies = send("ann", "{ways.map(way => way.name).join("\n")}\npoint 0")
      reply = last_reply(replies)
      if direction_in(reply) is some(direction) {
        ways = ways_of(direction)
      } else {
        target = target_in(reply) else break
        ways = walker.go_to(target)
      }
    }

    expect send("ann", "look").contains("Question 1 of") and saved_answers("ann") == []
  })
}

// ## Answers that come too soon

// Sends a line, and returns what comes back once just this long has passed since it was sent.
fn send_and_pause(connection: Str, line: Str, pause: Duration) -> Text {
  began = checkpoint().at
  reply = send(connection, line)
  wait(pause - Duration.from_ms(checkpoint().at - began))
  reply
}

test "an answer that's sent twice is noted once, and the next question can be answered later" {
  gap = each(200ms, 500ms, 980ms)
  with_server(() => {
    _ = begin("ann")
    _ = learn("ann")
    question = send_and_pause("ann", "point 10", gap).trim_prefix("Noted.\n")
    expect question.starts_with("Question 2 of")
    expect send_and_pause("ann", "point 10", max(1200ms - gap, 200ms)) == "{too_soon}\n{question}"
    expect send("ann", "point 20").starts_with("Noted.\nQuestion 3 of")
    expect saved_answers("ann") == [10, 20]
  })
}

test "an answer that's sent twice in one packet is noted once" {
  with_server(() => {
    _ = begin("ann")
    _ = learn("ann")
    replies = send("ann", "point 10\npoint 10")
    question = send("ann", "look")
    expect replies == "Noted.\n{question}\n\n{too_soon}\n{question}"
    expect question.starts_with("Question 2 of") and saved_answers("ann") == [10]
  })
}

test "an answer that's typed ahead is too soon even if there's no question" {
  with_server(() => {
    _ = begin("ann")
    prompt = """
      Wind chimes tinkle above you. Exits: left (new), right (new), back.
      Explore every corridor: 25 stretches to go.
      """
    expect send("ann", "b\npoint 0")
      == "You turn around and walk ten paces.\n{prompt}\n\n{too_soon}\n{prompt}"
    expect answer("ann", "0") == "Refused: there's nothing to point to yet.\n{prompt}"
  })
}

test "only a real answer can be too soon, and one that's typed ahead is even after the last" {
  with_server(() => {
    _ = begin("ann")
    _ = reach_the_pointing("ann")
    asked = checkpoint().at
    expect send("ann", "point 90°").starts_with("Refused: that isn't an angle.\n")
    expect send("ann", "b").starts_with("Refused: you can't move while you're pointing.\n")
    expect checkpoint().at - asked < 800

    questions = json.parse(report_on("ann")).at("questions").int()
    for _ in 1..questions { expect answer("ann", "007").starts_with("Noted.") }

    expect answer("ann", "10\npoint 20") == "Noted.\n{closing_words}\n\n{too_soon}\n{closing_words}"
    expect answer("ann", "20") == is_over
    expect saved_answers("ann") == List.filled(questions - 1, 7) + [10]
  })
}

test "an answer that comes just over a second after its question is noted" {
  with_server(() => {
    _ = begin("ann")
    _ = learn("ann")
    _ = send_and_pause("ann", "point 10", 1020ms)
    expect send("ann", "point 20").starts_with("Noted.\nQuestion 3 of")
  })
}

test "the second starts with the last move, and again on a new connection but not after a look" {
  with_server(() => {
    code = begin("ann")
    reply = reach_the_pointing("ann", joinless_maze)
    question = send("ann", "point 10").trim_prefix("{too_soon}\n")
    expect question.starts_with("The walking is over.") and reply.ends_with(question)
    expect report_on("ann").contains(`"answers":[]`)

    wait(2s)
    expect send("ann", "look") == question and send("ann", "point 20").starts_with("Noted.")

    wait(2s)
    next = resume("later", code)
    expect send("later", "point 30") == "{too_soon}\n{next}" and saved_answers("ann") == [20]
  })
}

test "someone who is stopped just after a question came reads that it's over" {
  with_server(() => {
    _ = begin("ann")
    _ = learn("ann")
    _ = send("ann", "point 10")
    stop("ann")
    expect send("ann", "point 20") == is_over and saved_answers("ann") == [10]
  })
}

// One of a participant's connections, with the question that it last showed and when it first did.
// The time is the scene's, in milliseconds.
data Screen { connection: Text, number: Int, since: Int }

test "whatever comes before it, an answer is noted just if its question has been up for a second" {
  var rng = random.new(u64(each(0..30)))
  with_server(() => {
    code = begin("ann")
    _ = learn("ann")
    _ = resume("twin", code)
    read_the_question()
    var screens = ["ann", "twin"].map(it => Screen { connection: it, number: 1, since: 0 })
    var noted = List<Int>()

    // Lines are sent at multiples of 300 ms, so none is a close call.
    began = checkpoint().at
    while noted.size < 9 {
      edit screen = screens[rng.below(2)]
      var line: Text = rng.choice(["look", "help", "back", "point up"]) else panic("there are four")
      var news: Text? = none
      match rng.below(8) {
        0 => {
          close(screen.connection)
          connect(screen.connection)
          wait(Duration.from_ms(300 - (checkpoint().at - began) % 300))
          line = "begin {code}"
          screen.number = 0
        }
        1..=4 => {
          angle = rng.below(360)
          line = "point {angle}"
          news = if checkpoint().at - screen.since < 1000 {
            too_soon
          } else if screen.number <= noted.size {
            "Refused: your session has moved on in another connection."
          } else {
            noted.push(angle)
            "Noted."
          }
        }
        else => {}
      }

      now = checkpoint().at
      reply = send_and_pause(screen.connection, line, 300ms * (1 + rng.below(2)))
      if news is some(first_line) { expect reply.lines()[0] == first_line }
      expect reply.contains("Question {noted.size + 1} of")
      if screen.number != noted.size + 1 {
        screen.number = noted.size + 1
        screen.since = now
      }
    }

    expect saved_answers("ann") == noted
  })
}

test "an answer that's sent as its question comes is refused, even if the disk holds up a later line" {
  with_server(() => {
    for name in ["ann", "bo"] { _ = begin(name) }

    _ = learn("ann")
    set_disk_fault(:slow(5s))

    // Ann's move is refused, but only after Bo's has been saved.
    expect write_bytes("ann", "point 10\nback\n", 1s).bytes().is_empty()
    expect write_bytes("bo", "back\n", 1s).bytes().is_empty()
    expect write_bytes("ann", "", 30s).bytes().starts_with("Noted.\nQuestion 2 of")
    _ = send("ann", "point 20")

    wait(30s)
    expect saved_answers("ann") == [10]
  })
}

// ## Whole sessions

fn type_move(edit model: Model, way: Way, edit rng: random.Rng) {
  spellings: List<Text> = [way.name, way.name.first_bytes(1), way.name.upper_ascii()]
  reply = send("ann", spellings[rng.below(3)])
  expect reply == model.walk(way, reply)
}

fn type_answer(edit model: Model, edit rng: random.Rng) {
  angle = rng.below(361) - 180
  side = if angle < 0 { "left" } else { "right" }
  spellings = ["{angle}", "{(angle + 360) % 360}", "{angle.abs()} {side}"]
  read_the_question()
  reply = send("ann", "point {spellings[rng.below(3)]}")
  expect reply == model.point(angle, reply)
  if angle % 3 == 0 {
    expect send("ann", "point {angle}") == model.point_too_soon()
  }
}

// Does anything but what the task calls for.
fn stray(edit model: Model, code: Str, edit rng: random.Rng) {
  match rng.below(13) {
    0 => expect send("ann", "look") == model.prompt()
    1 => expect send("ann", "") == model.prompt()
    2 => expect send("ann", "help") == model.help()
    3 => expect send("ann", "left 2") == model.say("Refused: that isn't a command. Try help.")
    4 => expect send("ann", "point up") == model.say("Refused: that isn't an angle.")
    5 => type_answer(edit model, edit rng)
    6 => {
      if rng.below(4) == 0 {
        power_loss()
        start([])
        close("lab")
        sign_in_to_lab("lab")
      } else {
        expect send("ann", "quit") == "Goodbye."
      }

      close("ann")
      expect resume("ann", code) == model.help()
    }
    7 => {
      expect send("lab", "report ann") == model.report("ann")
      expect send("lab", "results") == model.results("ann")
    }
    else => type_move(edit model, Way.all[rng.below(4)], edit rng)
  }
}

test "every reply and report of a whole session is the model's, word for word" {
  set_time_limit(120s)
  run = each(0..32)
  var rng = random.new(u64(run))

  // The last twelve people avoid the joins, in every search or in all but each third one.
  (minds_the_map, has_lapses) = (run >= 20, run >= 26)
  with_server(() => {
    code = begin("ann")
    sign_in_to_lab("lab")
    var model = Model {}
    while model.task is not :nothing {
      avoids_joins = minds_the_map and not (has_lapses and model.hunts.size % 3 == 0)
      if model.task is :find(hunt) and model.hunts.is_empty() and hunt.steps < 10 {
        type_move(edit model, :back, edit rng)  // This makes sure that one search isn't direct.
      } else if rng.below(if model.task is :point(_) { 2 } else { 6 }) == 0 {
        stray(edit model, code, edit rng)
      } else if model.best_move(avoids_joins) is some(way) {
        type_move(edit model, way, edit rng)
      } else {
        type_answer(edit model, edit rng)
      }
    }

    for _ in 0..10 { stray(edit model, code, edit rng) }

    report = send("lab", "report ann")
    expect report == model.report("ann") and send("lab", "results") == model.results("ann")

    // The session had searches of both kinds.
    expect report.contains(`"was_direct":true`) and report.contains(`"was_direct":false`)
  })
}

// A stop comes after fewer than this many commands of its stage.
table Stage | commands: Int {
  exploring | 26
  searching | 30
  following | 5
  pointing  | 10
}

test "every reply and report of a session that's stopped partway is the model's, word for word" {
  set_time_limit(120s)
  (stage, run) = (each(Stage.all), each(0..4))
  var rng = random.new(u64(4 * Int(stage) + run))
  with_server(() => {
    code = begin("ann")
    sign_in_to_lab("lab")
    var model = Model {}, commands_left = rng.below(stage.commands)
    while model.task is not :nothing {
      if model.phase() == stage.name {
        if commands_left == 0 { break }
        commands_left -= 1
      }

      if model.best_move(avoids_joins: true) is some(way) {
        type_move(edit model, way, edit rng)
      } else {
        type_answer(edit model, edit rng)
      }
    }

    expect model.phase() == stage.name
    for _ in 0..2 {
      expect send("lab", "stop ann") == model.stop("ann")
      for _ in 0..10 { stray(edit model, code, edit rng) }
    }

    expect send("lab", "report ann") == model.report("ann")
    expect send("lab", "results") == model.results("ann")
  })
}

// ## Results

test "the lab lists everyone, with their phases and codes" {
  with_server(() => {
    sign_in_to_lab("lab")
    expect send("lab", "list") == "Nobody is enrolled."

    (bo, ann) = (begin("bo"), begin("ann"))
    _ = learn("bo")
    expect send("lab", "list") == "ann exploring {ann}\nbo pointing {bo}"
    expect send("lab", each("report cy", "report ?")) == "Refused: nobody has that name."
  })
}

test "the report has each answer beside the question that was asked" {
  with_server(() => {
    _ = begin("ann")
    var reply = learn("ann"), asked = List<Text>()
    while reply.contains("Question") {
      asked.push(reply)
      reply = answer("ann", "{asked.size} left")
    }

    expect reply == "Noted.\nThat's the end of the study. Thank you for taking part."
    expect send("ann", each("back", "point 0")).starts_with("Refused: your session is over.")

    sign_in_to_lab("lab")
    report = json.parse(send("lab", "report ann"))
    expect report.at("phase").text() == "finished" and report.at("questions").int() == asked.size
    for i, question in asked {
      saved = report.at("answers").item(i)
      expect saved.at("pointed").int() == 359 - i
      expect question.contains("your back to the {saved.at("route").at("from").text()},")
      expect question.contains("Which way is the {saved.at("route").at("to").text()},")
    }
  })
}

test "someone who points straight ahead every time fails the controls, however they spell it" {
  with_server(() => {
    for i in 0..20 {
      name = "p{i}"
      _ = begin(name)
      var reply = learn(name), angles = ["0", "360"]
      while reply.contains("Question") {
        reply = answer(name, angles[0])
        angles.reverse()
      }

      report = report_on(name)
      expect report.contains(`"finding":"failed_controls"`)
      if json.parse(report).at("mean_control_error").float() <= 50.0 { return }
    }

    panic("nobody was lucky in the controls")
  })
}

// Returns the name, the number and the answer on each line of a table.
fn answers_in(table_text: Str) -> List<Text> {
  lines = table_text.lines()
  expect lines[0] == header
  lines[1..].map(line => {
    values = line.split(',').list()
    "{values[0]} {values[3]} {values[8]}"
  })
}

test "the table has only its first line until someone has answered" {
  with_server(() => {
    sign_in_to_lab("lab")
    expect send("lab", "results") == header

    for name in ["ann", "bo"] { _ = begin(name) }

    _ = learn("bo")
    expect send("lab", "RESULTS") == header
  })
}

test "the table has people in the order of the list, and is the same after a power failure" {
  with_server(() => {
    for name in ["p2", "p10", "P3"] {
      _ = begin(name)
      _ = learn(name)
    }

    for i, name in ["p2", "p10", "p2", "P3", "p10"] { _ = answer(name, "{i}") }

    sign_in_to_lab("lab")
    expect send("lab", "list").lines().map(line => line.cut(' ').0) == ["P3", "p10", "p2"]
    before = send("lab", "results")
    expect answers_in(before) == ["P3 1 3", "p10 1 1", "p10 2 4", "p2 1 0", "p2 2 2"]

    power_loss()
    start([])
    sign_in_to_lab("later")
    expect send("later", "results") == before
  })
}

test "a table that's made while people answer shows one moment, with all that had been noted" {
  set_time_limit(120s)  // Each run has to learn the maze first.
  with_server(() => {
    for name in ["ann", "bo"] {
      _ = begin(name)
      _ = learn(name)
    }

    sign_in_to_lab("lab")
    expect send("bo", "point 1").starts_with("Noted.")
    read_the_question()
    (_, during) = simulate(only: [], () => {
      tasks.all(
        () => expect send("ann", "point 2").starts_with("Noted.")
          and send("bo", "point 3").starts_with("Noted."),
        () => send("lab", "results"),
      )
    })

    moments: List<List<Text>> = [["bo 1 1"], ["ann 1 2", "bo 1 1"], ["ann 1 2", "bo 1 1", "bo 2 3"]]
    expect moments.has(answers_in(during)) and answers_in(send("lab", "results")) == moments[2]
  })
}

// ## Stopping

test "someone who is stopped can't go on, even after a power failure, and keeps their step" {
  with_server(() => {
    code = begin("p1")
    _ = send("p1", "b")
    stop("p1")
    expect receive("p1") == "" and send("p1", "b") == is_over

    report = `{"name":"p1","phase":"stopped","steps":1,"questions":0,"answers":[],"searches":[],`
      + `"routes":[{"from":"statue","moves":"back","joins_at":[]}]}`
    expect send("lab-for-p1", "list") == "p1 stopped {code}"
    expect report_on("p1") == report and send("lab-for-p1", "results") == header

    power_loss()
    start([])
    expect resume("later", code) == closing_words and send("later", "b") == is_over
    sign_in_to_lab("lab")
    expect send("lab", "report p1") == report
  })
}

test "the first thing that someone types after a stop gets what a finished person would" {
  (line, reply) = each(
    ("forward", is_over),  // There's a wall that way.
    ("point 0", is_over),
    ("look", closing_words),
    ("help", closing_words),
    ("point up", "Refused: that isn't an angle.\n{closing_words}"),
  )

  with_server(() => {
    _ = begin("ann")
    stop("ann")
    expect send("ann", line) == reply
  })
}

test "a stopped session is over for a connection that's behind, and for an answer typed ahead" {
  with_server(() => {
    _ = resume("twin", begin("ann"))
    _ = send("ann", "back")
    stop("ann")
    expect send("twin", "{each("back", "point 0")}\npoint 0") == "{is_over}\n\n{is_over}"
  })
}

test "someone who has never connected can be stopped" {
  with_server(() => {
    sign_in_to_lab("lab")
    code = enroll("lab", "ann")
    expect send("lab", "STOP ann") == "Stopped ann."
    expect send("lab", "report ann").starts_with(`{"name":"ann","phase":"stopped","steps":0,`)
    expect resume("ann", code) == closing_words
  })
}

test "someone who is stopped on a led walk keeps it, and can't make the move they were told" {
  with_server(() => {
    (name, _) = find_someone_led("clock", "piano")
    expect direction_in(send(name, "b")) == "right" and direction_in(send(name, "r")) == "forward"

    before = report_on(name)
    expect before.ends_with(`{"from":"clock","moves":"back right","joins_at":[],"was_led":true}]}`)
    stop(name)
    expect send(name, "forward") == is_over
    expect report_on(name) == before.replace(`"phase":"following"`, `"phase":"stopped"`)
  })
}

test "someone who is stopped at their first question keeps its count, and has no finding" {
  with_server(() => {
    _ = begin("ann")
    reply = reach_the_pointing("ann", joinless_maze, has_four_tests: true)
    expect reply.contains("Question 1 of 10.")
    stop("ann")
    expect send("ann", each("point 0", "back")) == is_over
    expect report_on("ann").contains(`"phase":"stopped"`)
    expect report_on("ann").contains(`"questions":10,"answers":[],`)
  })
}

test "a stop is refused for an unknown name, and for a session that's over" {
  with_server(() => {
    for name in ["p1", "p2"] { _ = begin(name) }

    var reply = learn("p2")
    while reply.contains("Question") { reply = answer("p2", "0") }

    expect send("lab-for-p1", each("stop P1", "stop ?")) == "Refused: nobody has that name."
    stop("p1")
    for name in ["p1", "p2"] {
      before = report_on(name)
      expect send("lab-for-p1", "stop {name}") == "Refused: {name}'s session is already over."
      expect report_on(name) == before
    }
  })
}

test "a participant can't stop anyone, and carries on when someone else is stopped" {
  with_server(() => {
    for name in ["p1", "p6"] { _ = begin(name) }

    before = report_on("p6")
    expect send(each("p1", "p6"), "stop p6").starts_with("Refused: that isn't a command. Try help.")
    stop("p1")
    expect report_on("p6") == before and send("p6", "back").starts_with("You turn around")
  })
}

test "a last answer that's sent along with a stop either finishes the session or is refused" {
  set_time_limit(120s)  // Each run has to learn the maze first.
  with_server(() => {
    _ = begin("p7")
    _ = learn("p7")
    questions = json.parse(report_on("p7")).at("questions").int()
    for _ in 1..questions { _ = answer("p7", "0") }

    read_the_question()
    (answered, stopped) = simulate(only: [], () => {
      tasks.all(() => send("p7", "point 0"), () => send("lab-for-p7", "stop p7"))
    })

    outcome =
      (answered, stopped, json.parse(report_on("p7")).at("phase").text(), saved_answers("p7").size)
    expect outcome
        == (
          "Noted.\n{closing_words}",
          "Refused: p7's session is already over.",
          "finished",
          questions,
        )
      or outcome == (is_over, "Stopped p7.", "stopped", questions - 1)
  })
}

test "when two researchers stop someone who is walking, one succeeds and no step is lost" {
  with_server(() => {
    for name in ["ann", "bo"] { _ = begin(name) }

    (ann, bo, stops) = simulate(only: [], () => {
      tasks.all(
        () => send("ann", "b\nb\nb"),
        () => send("bo", "b\nb\nb"),
        () => tasks.map(["lab-for-ann", "lab-for-bo"], lab => send(lab, "stop ann")),
      )
    })

    expect stops.sorted() == ["Refused: ann's session is already over.", "Stopped ann."]
    steps = json.parse(report_on("ann")).at("steps").int()
    expect ann.count("You turn around") == steps and ann.count(is_over) == 3 - steps
    expect bo.count("You turn around") == 3
    expect report_on("bo").contains(`"phase":"exploring","steps":3,`)
  })
}

test "of a stop and an answer that both wait for the disk, the earlier comes first" {
  is_stop_first = each(true, false)
  with_server(() => {
    _ = begin("ann")
    _ = learn("ann")
    set_disk_fault(:slow(5s))
    var lines = [("ann", "point 10\n"), ("lab-for-ann", "stop ann\n")]
    if is_stop_first { lines.reverse() }

    // Neither is told anything until it's saved.
    for (connection, line) in lines { expect write_bytes(connection, line, 1s).bytes().is_empty() }

    wait(30s)
    expect receive("lab-for-ann") == "Stopped ann."
    if is_stop_first {
      expect receive("ann") == is_over and saved_answers("ann") == []
    } else {
      expect receive("ann").starts_with("Noted.") and saved_answers("ann") == [10]
    }

    expect send("ann", "point 20") == is_over
  })
}

test "whatever fails, a stop that the lab was told of is kept, and so is the step before it" {
  with_server(() => {
    code = begin("ann")
    _ = send("ann", "back")
    reply = simulate(() => try_to_send("lab-for-ann", "stop ann"))

    _ = resume("later", code)
    moved = send("later", "back")
    expect moved == is_over or (moved.starts_with("You turn") and not reply.contains("Stopped"))

    sign_in_to_lab("reader")
    expect json.parse(send("reader", "report ann")).at("steps").int()
      == if moved == is_over { 1 } else { 2 }
  })
}

test "when a stop can't be saved, the lab is told so and the participant carries on" {
  with_server(() => {
    _ = begin("ann")
    set_disk_fault(:full)
    reply = write_bytes("lab-for-ann", "stop ann\n", 10s)
    expect reply.bytes() == "Trouble: that may not have been saved. Please reconnect.\n\n"
    expect reply.is_closed()

    set_disk_fault(:ok)
    expect send("ann", "back").starts_with("You turn around")
  })
}

// ## Connections

test "quit ends a connection, whatever words follow it" {
  with_server(() => {
    _ = begin("ann")
    reply = write_bytes(each("ann", "lab-for-ann"), "quit now\n", 10s)
    expect reply.bytes() == "Goodbye.\n\n" and reply.is_closed()
  })
}

test "a silent stranger is dropped sooner than someone who has signed in" {
  with_server(() => {
    connect("stranger")
    sign_in_to_lab("lab")
    wait(3m)
    expect receive("stranger").starts_with("Closing: nothing was typed")
    expect send("lab", "quit") == "Goodbye."
  })
}

test "a stranger may be silent for two minutes, and a participant for an hour" {
  with_server(() => {
    code = begin("ann")
    _ = send("ann", "back")
    connect("stranger")
    wait(110s)
    expect receive("stranger") == ""
    wait(20s)
    expect receive("stranger").starts_with("Closing: nothing was typed")

    wait(56m, jumps: 10)
    expect receive("ann") == ""
    wait(3m)
    expect receive("ann").starts_with("Closing: nothing was typed")
    expect resume("later", code).contains("Wind chimes")
  })
}

test "the longest name and the longest line are accepted" {
  with_server(() => {
    sign_in_to_lab("lab")
    name = "Az09-_".pad_end(40, 'x')
    expect send("lab", "enroll {name}".pad_end(512) + each("", "\r"))
      .starts_with("Enrolled {name} ")
    expect send("lab", "report {name.lower_ascii()}") == "Refused: nobody has that name."
  })
}

test "a line that's too long closes the connection" {
  with_server(() => {
    sign_in_to_lab("lab")
    expect send("lab", "x".repeat(513)).starts_with("Closing: that line was too long")
  })
}

test "a shutdown doesn't wait for an idle client" {
  with_server(() => {
    sign_in_to_lab("lab")
    since = checkpoint()
    send_sigterm()
    expect since.exit_codes() == [0]
    expect checkpoint().at - since.at < 3000
  })
}

test "everyone is told of a shutdown, and a participant carries on after it" {
  with_server(() => {
    code = begin("ann")
    _ = send("ann", "back")
    send_sigterm()
    for connection in ["ann", "lab-for-ann"] {
      expect receive(connection) == "Closing: the server is stopping. Please reconnect."
    }

    start([])
    place = resume("later", code)
    expect place.contains("Wind chimes") and place.ends_with("25 stretches to go.")
  })
}

test "a step that's being saved as a shutdown begins is still described" {
  with_server(() => {
    _ = begin("ann")
    set_disk_fault(:slow(1s))
    expect write_bytes("ann", "back\n", 100ms).bytes().is_empty()
    send_sigterm()
    expect receive("ann").starts_with("You turn around")
  })
}
