// Researchers sign in and enroll people.
import tasks
import server/scenarios { power_loss, start, write_bytes }
import ../main { lab_token, second_lab_token, with_server }
import ./client { begin, connect, enroll, resume, send, sign_in_to_lab, try_to_send }

with scenarios

test "each participant gets a code of their own, and keeps their name after a power failure" {
  with_server(() => {
    sign_in_to_lab("lab")
    code = enroll("lab", "p1")
    expect code.size == 32 and code != enroll("lab", "p2")

    power_loss()
    start([])
    sign_in_to_lab("later")
    expect send("later", "ENROLL p1") == "Refused: p1 is already enrolled."
  })
}

test "the lab's help, and its reply to anything else, list the commands" {
  with_server(() => {
    sign_in_to_lab("lab")
    help = "Commands: enroll NAME, list, report NAME, results, stop NAME, quit."
    expect send("lab", "help") == help
    expect send("lab", each("", "back", "enroll", "enroll a b", "results p1", "stop", "stop p1 p2"))
      == "Refused: that isn't a command. {help}"
  })
}

test "each researcher has a token of their own, and can stop someone whom another enrolled" {
  with_server(() => {
    sign_in_to_lab("ada")
    sign_in_to_lab("bo", second_lab_token)
    code = enroll("ada", "p1")
    expect send("bo", "stop p1") == "Stopped p1."
    expect send("ada", "list") == "p1 stopped {code}"
  })
}

test "a name may be a command, or differ from another only in case" {
  with_server(() => {
    sign_in_to_lab("lab")
    codes = ["list", "ann", "Ann"].map(name => enroll("lab", name))
    expect send("lab", "stop Ann") == "Stopped Ann."
    expect send("lab", "list")
      == "Ann stopped {codes[2]}\nann exploring {codes[1]}\nlist exploring {codes[0]}"
    expect send("lab", "report list")
      == `{"name":"list","phase":"exploring","steps":0,"questions":0,`
        + `"answers":[],"searches":[],"routes":[]}`
  })
}

test "a bad name is refused" {
  with_server(() => {
    sign_in_to_lab("lab")
    name = each("a/b", "é", "x".repeat(41))
    expect send("lab", "enroll {name}").starts_with("Refused: a name is")
  })
}

test "a full study refuses a new name, and a stop frees neither a place nor a name" {
  set_time_limit(120s)
  with_server(() => {
    sign_in_to_lab("lab")
    for hundreds in 0..100 {
      lines = List.filled_by(100, i => "enroll p{100 * hundreds + i}")
      expect send("lab", lines.join("\n")).count("Enrolled") == 100
    }

    expect send("lab", "stop p0") == "Stopped p0."
    expect send("lab", "enroll late") == "Refused: the study is full."
    expect send("lab", "enroll p0") == "Refused: p0 is already enrolled."
  })
}

test "when two researchers enroll one name at once, only one succeeds" {
  with_server(() => {
    for i in 0..2 { sign_in_to_lab("lab-{i}") }
    replies = simulate(only: [], () => tasks.map_index(2, i => send("lab-{i}", "enroll p1")))
    expect replies.count(reply => reply.starts_with("Enrolled")) == 1
  })
}

test "a stranger is turned away, and their later lines aren't run" {
  with_server(() => {
    connect("stranger")
    first_line = each("lab wrong", "begin wrong", "begin {lab_token}", "lab", "enroll p1", "")
    reply = write_bytes("stranger", "{first_line}\nlab {lab_token}\nenroll p1\n", 1s)
    expect reply.bytes().starts_with("Refused:") and reply.is_closed()

    sign_in_to_lab("lab")
    _ = enroll("lab", "p1")
  })
}

test "a token or a code that's nearly right is refused" {
  with_server(() => {
    code = begin("ann")
    (command, secret) = each(("lab", Text(lab_token)), ("begin", code))
    guess = each(
      Text(secret.first_bytes(31)),
      "{secret}0",
      secret.upper_ascii(),
      "ada:{secret}",
      "ada",
      "ann",
    )
    connect("stranger")
    reply = write_bytes("stranger", "{command} {guess}\n", 10s)
    expect reply.bytes().starts_with("Refused:") and reply.is_closed()
  })
}

test "someone who keeps guessing never gets in, and doesn't lock the lab out" {
  with_server(() => {
    for i in 0..100 {
      connect("guess-{i}")
      expect send("guess-{i}", "lab {i}") == "Refused: that token wasn't accepted."
    }

    sign_in_to_lab("lab")
  })
}

// The lab enrolls Ann again, which waits for any save that's under way, and reads her code from the
// list. It has to be the code that was given out, if one was.
fn expect_working_code(received: Str) {
  sign_in_to_lab("later")
  again = send("later", "enroll ann")
  code = send("later", "list").trim_prefix("ann exploring ")
  (reply, _) = received.cut_text("\n\n")  // A notice that the server is stopping may follow it.
  if reply.starts_with("Enrolled") {
    expect reply == "Enrolled ann with code {code}" and again == "Refused: ann is already enrolled."
  }

  expect resume("ann", code).contains("a marble statue")
}

test "whatever fails, a code that was given out works" {
  with_server(() => {
    sign_in_to_lab("lab")
    expect_working_code(simulate(() => try_to_send("lab", "enroll ann")))
  })
}

test "a code works if the server stops just after giving it, or is slow to save it" {
  faults = each(
    "random_fault(step, 1), random_fault(step, 2), order(3788481824), dice(678685)",
    "random_fault(step, 1), random_fault(step, 2), random_fault(step, 5), order(3866881824), dice(698285)",
  )

  with_server(() => {
    sign_in_to_lab("lab")
    expect_working_code(simulate(replay: faults, () => try_to_send("lab", "enroll ann")))
  })
}
