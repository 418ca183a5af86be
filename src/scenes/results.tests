// The lab reads the list, the reports and the table.
import json
import tasks
import server/scenarios { power_loss, start }
import ../main { with_server }
import ./client { answer, begin, header, learn, read_the_question, report_on, send, sign_in_to_lab }

with scenarios

test "the lab lists everyone, with their phases and codes" {
  with_server(() => {
    sign_in_to_lab("lab")
    expect send("lab", "list") == "Nobody is enrolled."

    (bo, ann) = (begin("bo"), begin("ann"))
    _ = learn("bo")
    expect send("lab", "list") == "ann exploring {ann}\nbo pointing {bo}"
    expect send("lab", each("report cy", "report ?")) == "Refused: nobody has that name."
  })
}

test "the report has each answer beside the question that was asked" {
  with_server(() => {
    _ = begin("ann")
    var reply = learn("ann"), asked = List<Text>()
    while reply.contains("Question") {
      asked.push(reply)
      reply = answer("ann", "{asked.size} left")
    }

    expect reply == "Noted.\nThat's the end of the study. Thank you for taking part."
    expect send("ann", each("back", "point 0")).starts_with("Refused: your session is over.")

    sign_in_to_lab("lab")
    report = json.parse(send("lab", "report ann"))
    expect report.at("phase").text() == "finished" and report.at("questions").int() == asked.size
    for i, question in asked {
      saved = report.at("answers").item(i)
      expect saved.at("pointed").int() == 359 - i
      expect question.contains("your back to the {saved.at("route").at("from").text()},")
      expect question.contains("Which way is the {saved.at("route").at("to").text()},")
    }
  })
}

test "someone who points straight ahead every time fails the controls, however they spell it" {
  with_server(() => {
    for i in 0..20 {
      name = "p{i}"
      _ = begin(name)
      var reply = learn(name), angles = ["0", "360"]
      while reply.contains("Question") {
        reply = answer(name, angles[0])
        angles.reverse()
      }

      report = report_on(name)
      expect report.contains(`"finding":"failed_controls"`)
      if json.parse(report).at("mean_control_error").float() <= 50.0 { return }
    }

    panic("nobody was lucky in the controls")
  })
}

// Returns the name, the number and the answer on each line of a table.
fn answers_in(table_text: Str) -> List<Text> {
  lines = table_text.lines()
  expect lines[0] == header
  lines[1..].map(line => {
    values = line.split(',').list()
    "{values[0]} {values[3]} {values[8]}"
  })
}

test "the table has only its first line until someone has answered" {
  with_server(() => {
    sign_in_to_lab("lab")
    expect send("lab", "results") == header

    for name in ["ann", "bo"] { _ = begin(name) }

    _ = learn("bo")
    expect send("lab", "RESULTS") == header
  })
}

test "the table has people in the order of the list, and is the same after a power failure" {
  with_server(() => {
    for name in ["p2", "p10", "P3"] {
      _ = begin(name)
      _ = learn(name)
    }

    for i, name in ["p2", "p10", "p2", "P3", "p10"] { _ = answer(name, "{i}") }

    sign_in_to_lab("lab")
    expect send("lab", "list").lines().map(line => line.cut(' ').0) == ["P3", "p10", "p2"]
    before = send("lab", "results")
    expect answers_in(before) == ["P3 1 3", "p10 1 1", "p10 2 4", "p2 1 0", "p2 2 2"]

    power_loss()
    start([])
    sign_in_to_lab("later")
    expect send("later", "results") == before
  })
}

test "a table that's made while people answer shows one moment, with all that had been noted" {
  set_time_limit(120s)  // Each run has to learn the maze first.
  with_server(() => {
    for name in ["ann", "bo"] {
      _ = begin(name)
      _ = learn(name)
    }

    sign_in_to_lab("lab")
    expect send("bo", "point 1").starts_with("Noted.")
    read_the_question()
    (_, during) = simulate(only: [], () => {
      tasks.all(
        () => expect send("ann", "point 2").starts_with("Noted.")
          and send("bo", "point 3").starts_with("Noted."),
        () => send("lab", "results"),
      )
    })

    moments: List<List<Text>> = [["bo 1 1"], ["ann 1 2", "bo 1 1"], ["ann 1 2", "bo 1 1", "bo 2 3"]]
    expect moments.has(answers_in(during)) and answers_in(send("lab", "results")) == moments[2]
  })
}
