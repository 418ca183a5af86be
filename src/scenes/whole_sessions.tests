// The server has to say just what the plain model in src/model.tests says.
import random
import server/scenarios { close, power_loss, start }
import ../compass { Way }
import ../main { with_server }
import ../model { Model }
import ./client { begin, read_the_question, resume, send, sign_in_to_lab }

with scenarios

fn type_move(edit model: Model, way: Way, edit rng: random.Rng) {
  spellings: List<Text> = [way.name, way.name.first_bytes(1), way.name.upper_ascii()]
  reply = send("ann", spellings[rng.below(3)])
  expect reply == model.walk(way, reply)
}

fn type_answer(edit model: Model, edit rng: random.Rng) {
  angle = rng.below(361) - 180
  side = if angle < 0 { "left" } else { "right" }
  spellings = ["{angle}", "{(angle + 360) % 360}", "{angle.abs()} {side}"]
  read_the_question()
  reply = send("ann", "point {spellings[rng.below(3)]}")
  expect reply == model.point(angle, reply)
  if angle % 3 == 0 {
    expect send("ann", "point {angle}") == model.point_too_soon()
  }
}

// Does anything but what the task calls for.
fn stray(edit model: Model, code: Str, edit rng: random.Rng) {
  match rng.below(13) {
    0 => expect send("ann", "look") == model.prompt()
    1 => expect send("ann", "") == model.prompt()
    2 => expect send("ann", "help") == model.help()
    3 => expect send("ann", "left 2") == model.say("Refused: that isn't a command. Try help.")
    4 => expect send("ann", "point up") == model.say("Refused: that isn't an angle.")
    5 => type_answer(edit model, edit rng)
    6 => {
      if rng.below(4) == 0 {
        power_loss()
        start([])
        close("lab")
        sign_in_to_lab("lab")
      } else {
        expect send("ann", "quit") == "Goodbye."
      }

      close("ann")
      expect resume("ann", code) == model.help()
    }
    7 => {
      expect send("lab", "report ann") == model.report("ann")
      expect send("lab", "results") == model.results("ann")
    }
    else => type_move(edit model, Way.all[rng.below(4)], edit rng)
  }
}

test "every reply and report of a whole session is the model's, word for word" {
  set_time_limit(120s)
  run = each(0..32)
  var rng = random.new(u64(run))

  // The last twelve people avoid the joins, in every search or in all but each third one.
  (minds_the_map, has_lapses) = (run >= 20, run >= 26)
  with_server(() => {
    code = begin("ann")
    sign_in_to_lab("lab")
    var model = Model {}
    while model.task is not :nothing {
      avoids_joins = minds_the_map and not (has_lapses and model.hunts.size % 3 == 0)
      if model.task is :find(hunt) and model.hunts.is_empty() and hunt.steps < 10 {
        type_move(edit model, :back, edit rng)  // This makes sure that one search isn't direct.
      } else if rng.below(if model.task is :point(_) { 2 } else { 6 }) == 0 {
        stray(edit model, code, edit rng)
      } else if model.best_move(avoids_joins) is some(way) {
        type_move(edit model, way, edit rng)
      } else {
        type_answer(edit model, edit rng)
      }
    }

    for _ in 0..10 { stray(edit model, code, edit rng) }

    report = send("lab", "report ann")
    expect report == model.report("ann") and send("lab", "results") == model.results("ann")

    // The session had searches of both kinds.
    expect report.contains(`"was_direct":true`) and report.contains(`"was_direct":false`)
  })
}

// A stop comes after fewer than this many commands of its stage.
table Stage | commands: Int {
  exploring | 26
  searching | 30
  following | 5
  pointing  | 10
}

test "every reply and report of a session that's stopped partway is the model's, word for word" {
  set_time_limit(120s)
  (stage, run) = (each(Stage.all), each(0..4))
  var rng = random.new(u64(4 * Int(stage) + run))
  with_server(() => {
    code = begin("ann")
    sign_in_to_lab("lab")
    var model = Model {}, commands_left = rng.below(stage.commands)
    while model.task is not :nothing {
      if model.phase() == stage.name {
        if commands_left == 0 { break }
        commands_left -= 1
      }

      if model.best_move(avoids_joins: true) is some(way) {
        type_move(edit model, way, edit rng)
      } else {
        type_answer(edit model, edit rng)
      }
    }

    expect model.phase() == stage.name
    for _ in 0..2 {
      expect send("lab", "stop ann") == model.stop("ann")
      for _ in 0..10 { stray(edit model, code, edit rng) }
    }

    expect send("lab", "report ann") == model.report("ann")
    expect send("lab", "results") == model.results("ann")
  })
}
