// Participants whose routes give too few questions are led.
import json
import tasks
import server/scenarios { power_loss, start }
import ../main { with_server }
import ../walker { joinless_maze }
import ./client {
  answer, begin, direction_in, explore_and_search, find_someone_led, follow_directions, report_on,
  resume, send, sign_in_to_lab,
}

with scenarios

fn searches_in(report: Str) -> Text {
  report.cut_text(`"searches"`).1?.cut(']').0 else panic("it has them")
}

test "someone who avoids the joins is led until they can point" {
  with_server(() => {
    code = begin("ann")
    var reply = explore_and_search("ann", joinless_maze)
    expect send("lab-for-ann", "list") == "ann following {code}"

    searches = searches_in(report_on("ann"))
    walks = follow_directions("ann", edit reply)
    report = report_on("ann")
    expect reply.contains("Question 1 of") and json.parse(report).at("questions").int() >= 10
    expect searches_in(report) == searches and report.count(`"was_led":true`) == walks
  })
}

test "someone who is short only of controls is led, and then asked ten questions as one series" {
  set_time_limit(120s)  // Most people's searches give them enough controls.
  with_server(() => {
    for i in 0..50 {
      name = "p{i}"
      code = begin(name)
      var reply = explore_and_search(name, joinless_maze, has_four_tests: true)
      if reply.contains("Question 1 of 10.") { continue }

      expect send("lab-for-{name}", "list").lines().has("{name} following {code}")
      _ = follow_directions(name, edit reply)
      for number in 1..=10 {
        expect reply.contains("Question {number} of 10.")
          and not report_on(name).contains("finding")
        reply = answer(name, "0")
      }

      report = report_on(name)
      expect report.count(`"is_control":true`) == 6 and report.contains(`"finding"`)
      return
    }

    panic("nobody was short of controls")
  })
}

test "a led walk refuses other moves, survives a power failure, and is reported as led" {
  with_server(() => {
    (name, code) = find_someone_led("clock", "piano")
    expect direction_in(send(name, "look")) == "back" and direction_in(send(name, "b")) == "right"

    prompt = """
      The corridor is bare stone. Exits: forward, back.
      Follow the directions to the piano. Next: forward.
      """
    expect send(name, "r") == "You turn right and walk ten paces.\n{prompt}"

    report = report_on(name)
    expect report.ends_with(`{"from":"clock","moves":"back right","joins_at":[],"was_led":true}]}`)
    for move in ["b", "l", "r"] {
      expect send(name, move) == "Refused: follow the directions.\n{prompt}"
    }

    expect send(name, "point 0") == "Refused: there's nothing to point to yet.\n{prompt}"
    expect report_on(name) == report

    power_loss()
    start([])
    expect resume("later", code).ends_with(prompt)
    expect send("later", "f") == "You walk ten paces.\n{prompt}"  // This step crosses the join.
    expect direction_in(send("later", "f")) == "right"

    var reply = send("later", "r")
    expect reply.starts_with("You turn right and walk ten paces.\nYou've reached the piano.\n")
    _ = follow_directions("later", edit reply)
    while reply.contains("Question") { reply = answer("later", "0") }

    sign_in_to_lab("reader")
    expect send("reader", "report {name}").contains(
      `{"route":{"from":"clock","to":"piano","moves":"back right forward forward right",`
        + `"joins_at":[3],"was_led":true},"facing":"north","pointed":0,"map_angle":239,`
        + `"walked_angle":90,`
    )
  })
}

test "when one code follows a direction on two connections at once, only one step is taken" {
  with_server(() => {
    code = begin("ann")
    expect direction_in(explore_and_search("ann", joinless_maze)) == "back"
    _ = resume("twin", code)
    replies = simulate(only: [], () => tasks.map(["ann", "twin"], name => send(name, "back")))
    expect replies.count(reply => reply.starts_with("Refused: your session has moved on")) == 1
    expect direction_in(replies[0]) == direction_in(replies[1])
    expect report_on("ann").ends_with(`"moves":"back","joins_at":[],"was_led":true}]}`)
  })
}
