// An answer is refused as too soon if it's typed ahead of the reply before it, or if it comes
// within a second of its question first being sent on that connection.
import json
import random
import server/scenarios { checkpoint, close, set_disk_fault, wait, write_bytes, write_bytes_until }
import ../layout { study_maze }
import ../main { with_server }
import ../walker { joinless_maze, Walker, ways_of }
import ./client {
  answer, begin, closing_words, connect, direction_in, is_over, last_reply, learn,
  reach_the_pointing, read_the_question, report_on, resume, saved_answers, send, target_in,
  too_soon,
}

with scenarios

// ## Typed ahead

test "an answer that's sent twice in one packet is noted once" {
  with_server(() => {
    _ = begin("ann")
    _ = learn("ann")
    replies = send("ann", "point 10\npoint 10")
    question = send("ann", "look")
    expect replies == "Noted.\n{question}\n\n{too_soon}\n{question}"
    expect question.starts_with("Question 2 of") and saved_answers("ann") == [10]
  })
}

test "an answer that's typed again while it's being saved doesn't answer the next question" {
  with_server(() => {
    _ = begin("ann")
    _ = learn("ann")
    set_disk_fault(:slow(5s))
    expect write_bytes("ann", "point 10\n", 2s).bytes().is_empty()
    replies = send("ann", "point 10")
    expect replies.starts_with("Noted.\nQuestion 2 of")
    expect replies.contains("{too_soon}\nQuestion 2 of")

    wait(10s)
    expect saved_answers("ann") == [10]
  })
}

test "an answer that's typed along with the last step doesn't count for the first question" {
  with_server(() => {
    _ = begin("ann")
    var walker = Walker(study_maze), ways = walker.explore()
    loop {
      replies = send("ann", "{ways.map(way => way.name).join("\n")}\npoint 0")
      reply = last_reply(replies)
      if direction_in(reply) is some(direction) {
        ways = ways_of(direction)
      } else {
        target = target_in(reply) else break
        ways = walker.go_to(target)
      }
    }

    expect send("ann", "look").contains("Question 1 of") and saved_answers("ann") == []
  })
}

test "an answer that's typed ahead is too soon even if there's no question" {
  with_server(() => {
    _ = begin("ann")
    prompt = """
      Wind chimes tinkle above you. Exits: left (new), right (new), back.
      Explore every corridor: 25 stretches to go.
      """
    expect send("ann", "b\npoint 0")
      == "You turn around and walk ten paces.\n{prompt}\n\n{too_soon}\n{prompt}"
    expect answer("ann", "0") == "Refused: there's nothing to point to yet.\n{prompt}"
  })
}

test "a bad angle or a move is never too soon, but an answer that's typed ahead of the end is" {
  with_server(() => {
    _ = begin("ann")
    _ = reach_the_pointing("ann")
    asked = checkpoint().at
    expect send("ann", "point 90°").starts_with("Refused: that isn't an angle.\n")
    expect send("ann", "b").starts_with("Refused: you can't move while you're pointing.\n")
    expect checkpoint().at - asked < 800

    questions = json.parse(report_on("ann")).at("questions").int()
    for _ in 1..questions { expect answer("ann", "007").starts_with("Noted.") }

    expect answer("ann", "10\npoint 20") == "Noted.\n{closing_words}\n\n{too_soon}\n{closing_words}"
    expect answer("ann", "20") == is_over
    expect saved_answers("ann") == List.filled(questions - 1, 7) + [10]
  })
}

// Someone who types without always waiting for the replies.
data Typist { connection: Text, unsent: Text = "", replies_due: Int = 0 }

// When the next line is typed: in the same packet, after a moment, or once every reply has come.
type Pace = at_once | soon | after_reading

fn Typist.enter(edit self, line: Str, pace: Pace) {
  @unsent.add("{line}\n")
  @replies_due += 1
  if pace is :at_once { return }

  timeout = if pace is :soon { 100ms } else { 1m }
  received = write_bytes_until(@connection, replace(edit @unsent, ""), timeout, reply => {
    reply.bytes().utf8_lossy().count("\n\n") == @replies_due
  })

  @replies_due -= received.bytes().utf8_lossy().count("\n\n")
}

type Beginning = up_to_date | behind | signing_in
type Line = answer | look | move | bad_angle

test "a typist's answer is saved just if they'd had the session's latest reply for a second" {
  set_time_limit(120s)  // Each run has to learn the maze first.
  (beginning, first_line, pace) = (each(Beginning.all), each(Line.all), each(Pace.all))
  with_server(() => {
    code = begin("ann")
    _ = learn("ann")
    var typist = Typist { connection: "typist" }, expected = List<Int>()
    connect("typist")
    typist.enter("begin {code}", if beginning is :signing_in { :at_once } else { :after_reading })
    if beginning is :behind {
      _ = send("ann", "point 99")
      expected.push(99)
    }

    set_disk_fault(:slow(5s), optional: true)  // Some runs have nothing to save.
    for i, line in [first_line, :answer, :answer] {
      has_read_question = typist.replies_due == 0 and (i > 0 or beginning is not :behind)
      if line is :answer and has_read_question { expected.push(i) }
      words: Text = match line {
        :answer => "point {i}"
        :look => "look"
        :move => "back"
        :bad_angle => "point up"
      }

      if typist.replies_due == 0 { read_the_question() }
      typist.enter(words, pace)
    }

    typist.enter("look", :after_reading)
    expect typist.replies_due == 0 and saved_answers("ann") == expected
  })
}

// ## Within a second of the question

// Sends a line, and returns what comes back once just this long has passed since it was sent.
fn send_and_pause(connection: Str, line: Str, pause: Duration) -> Text {
  began = checkpoint().at
  reply = send(connection, line)
  wait(pause - Duration.from_ms(checkpoint().at - began))
  reply
}

test "an answer that's sent twice is noted once, and the next question can be answered later" {
  gap = each(200ms, 500ms, 980ms)
  with_server(() => {
    _ = begin("ann")
    _ = learn("ann")
    question = send_and_pause("ann", "point 10", gap).trim_prefix("Noted.\n")
    expect question.starts_with("Question 2 of")
    expect send_and_pause("ann", "point 10", max(1200ms - gap, 200ms)) == "{too_soon}\n{question}"
    expect send("ann", "point 20").starts_with("Noted.\nQuestion 3 of")
    expect saved_answers("ann") == [10, 20]
  })
}

test "an answer that comes just over a second after its question is noted" {
  with_server(() => {
    _ = begin("ann")
    _ = learn("ann")
    _ = send_and_pause("ann", "point 10", 1020ms)
    expect send("ann", "point 20").starts_with("Noted.\nQuestion 3 of")
  })
}

test "the second starts with the last move, and again on a new connection but not after a look" {
  with_server(() => {
    code = begin("ann")
    reply = reach_the_pointing("ann", joinless_maze)
    question = send("ann", "point 10").trim_prefix("{too_soon}\n")
    expect question.starts_with("The walking is over.") and reply.ends_with(question)
    expect report_on("ann").contains(`"answers":[]`)

    wait(2s)
    expect send("ann", "look") == question and send("ann", "point 20").starts_with("Noted.")

    wait(2s)
    next = resume("later", code)
    expect send("later", "point 30") == "{too_soon}\n{next}" and saved_answers("ann") == [20]
  })
}

// One of a participant's connections, with the question that it last showed and when it first did.
// The time is the scene's, in milliseconds.
data Screen { connection: Text, number: Int, since: Int }

test "whatever comes before it, an answer is noted just if its question has been up for a second" {
  var rng = random.new(u64(each(0..30)))
  with_server(() => {
    code = begin("ann")
    _ = learn("ann")
    _ = resume("twin", code)
    read_the_question()
    var screens = ["ann", "twin"].map(it => Screen { connection: it, number: 1, since: 0 })
    var noted = List<Int>()

    // Lines are sent at multiples of 300 ms, so none is a close call.
    began = checkpoint().at
    while noted.size < 9 {
      edit screen = screens[rng.below(2)]
      var line: Text = rng.choice(["look", "help", "back", "point up"]) else panic("there are four")
      var news: Text? = none
      match rng.below(8) {
        0 => {
          close(screen.connection)
          connect(screen.connection)
          wait(Duration.from_ms(300 - (checkpoint().at - began) % 300))
          line = "begin {code}"
          screen.number = 0
        }
        1..=4 => {
          angle = rng.below(360)
          line = "point {angle}"
          news = if checkpoint().at - screen.since < 1000 {
            too_soon
          } else if screen.number <= noted.size {
            "Refused: your session has moved on in another connection."
          } else {
            noted.push(angle)
            "Noted."
          }
        }
        else => {}
      }

      now = checkpoint().at
      reply = send_and_pause(screen.connection, line, 300ms * (1 + rng.below(2)))
      if news is some(first_line) { expect reply.lines()[0] == first_line }
      expect reply.contains("Question {noted.size + 1} of")
      if screen.number != noted.size + 1 {
        screen.number = noted.size + 1
        screen.since = now
      }
    }

    expect saved_answers("ann") == noted
  })
}

test "an answer that's sent as its question comes is refused, even if the disk holds up a later line" {
  with_server(() => {
    for name in ["ann", "bo"] { _ = begin(name) }

    _ = learn("ann")
    set_disk_fault(:slow(5s))

    // Ann's move is refused, but only after Bo's has been saved.
    expect write_bytes("ann", "point 10\nback\n", 1s).bytes().is_empty()
    expect write_bytes("bo", "back\n", 1s).bytes().is_empty()
    expect write_bytes("ann", "", 30s).bytes().starts_with("Noted.\nQuestion 2 of")
    _ = send("ann", "point 20")

    wait(30s)
    expect saved_answers("ann") == [10]
  })
}
