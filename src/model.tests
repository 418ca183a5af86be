// A slow, plain account of one participant's session, written from README.md and NOTES.md. It says
// what each reply and the report have to be, word for word.
//
// It reads the maze's two tables, and calls none of the program's functions, so that it doesn't
// share their mistakes. Its words never ask where a spot lies, so they can't give a join away.
import ./compass { Heading, Spot, Way }
import ./layout { study_maze }
import ./maze { Feature, Landmark, Pose }

// A walk from one landmark to the next.
pub data Leg { from: Landmark, to: Landmark, moves: List<Way>, was_led: Bool }

pub data Hunt { from: Landmark, to: Landmark, steps: Int }

pub type Task = explore | find(Hunt) | follow(to: Landmark, next: Way) | point(Leg) | nothing

pub data Model {
  pose: Pose = facing_landmark(:statue),
  walked: Set<Pose> = Set(),  // Both doorways of each corridor that has been walked.
  last_met: Landmark = :statue,
  moves: List<Way> = [],  // These are the moves since then.
  legs: List<Leg> = [],
  hunts: List<Hunt> = [],
  answers: List<(Leg, Int)> = [],
  task: Task = :explore,
  stopped_during: Task? = none,
}

// ## Replies

// Each of these takes the server's reply, and returns what it should have been. The reply is only
// used to see which task the server picked, where it has a choice.

pub fn Model.walk(edit self, way: Way, reply: Str) -> Text {
  if @task is :point(_) {
    return @say("Refused: you can't move while you're pointing.")
  }

  if @task is :nothing { return @say("Refused: your session is over.") }
  if @task is :follow(_, next) and way != next { return @say("Refused: follow the directions.") }
  arrival = step(@pose, way) else return @say("Refused: there's a wall that way.")

  @walked.add(turn(@pose, way))
  @walked.add(turn(arrival, :back))
  @pose = arrival
  @moves.push(way)
  news = match way {
    :forward => "You walk ten paces."
    :back => "You turn around and walk ten paces."
    :left | :right => "You turn {way.name} and walk ten paces."
  }

  if edit @task is :find(hunt) { hunt.steps += 1 }
  :landmark(here) = study_maze.features[arrival.spot] else {
    :follow(to, _) = copy @task else return @say(news)
    return @go_on(news, @directions_to(to), reply)
  }

  was_led = @task is :follow(_, _)
  @legs.push(Leg { from: @last_met, to: here, moves: replace(edit @moves, []), was_led })
  @last_met = here
  match copy @task {
    :explore if @stretches_left() == 0 => @go_on(news, @tasks_at(here), reply)
    :find(hunt) if hunt.to == here => {
      @hunts.push(hunt)
      verdict = if hunt.was_direct() {
        "That was a good route."
      } else {
        "There's a more direct route."
      }

      @go_on("{news}\nYou found the {here.name}! {verdict}", @tasks_at(here), reply)
    }
    :follow(to, _) => @go_on("{news}\nYou've reached the {to.name}.", @tasks_at(here), reply)
    else => @say(news)
  }
}

pub fn Model.point(edit self, clockwise: Int, reply: Str) -> Text {
  if @task is :nothing { return @say("Refused: your session is over.") }
  :point(leg) = copy @task else return @say("Refused: there's nothing to point to yet.")

  @answers.push((leg, (clockwise + 360) % 360))
  unasked = @unasked()
  if unasked.is_empty() { return @go_on("Noted.", [:nothing], reply) }
  @go_on("Noted.", unasked.map(it => Task.point(it)), reply)
}

// Returns the reply to an answer that comes within a second of the last new prompt.
pub fn Model.point_too_soon(self) -> Text {
  match @task {
    :point(_) => @say("Refused: that came too soon. Read the question, then answer.")
    :nothing => @say("Refused: your session is over.")
    else => @say("Refused: there's nothing to point to yet.")
  }
}

// Returns the lab's reply.
pub fn Model.stop(edit self, name: Str) -> Text {
  if @task is :nothing { return "Refused: {name}'s session is already over." }
  @stopped_during = replace(edit @task, :nothing)
  "Stopped {name}."
}

fn Model.go_on(edit self, news: Str, allowed: [Task], reply: Str) -> Text {
  for task in allowed {
    @task = task
    if reply == @say(news) { break }
  }

  @say(news)
}

pub fn Model.say(self, news: Str) -> Text { "{news}\n{@prompt()}" }

pub fn Model.help(self) -> Text {
  if @task is :point(_) | :nothing { return @prompt() }
  @say("""
    Walk with forward, left, right and back, or just f, l, r and b. Each turns you that way and
    takes you ten paces. Type look to see where you are, or quit to take a break.
    """)
}

pub fn Model.prompt(self) -> Text {
  match @task {
    :explore => match @stretches_left() {
      0 => "{@place()}\nYou've walked every corridor. Now go to any dead end."
      1 => "{@place()}\nExplore every corridor: 1 stretch to go."
      else => "{@place()}\nExplore every corridor: {@stretches_left()} stretches to go."
    }
    :find(hunt) => "{@place()}\nFind the {hunt.to.name}, as directly as you can."
    :follow(to, next) => "{@place()}\nFollow the directions to the {to.name}. Next: {next.name}."
    :point(leg) => {
      // These words have to describe the pose that `angle_from` measures from.
      question = """
        Question {@answers.size + 1} of {@tests().size + 6}.
        You stand with your back to the {leg.from.name}, looking down its corridor.
        Which way is the {leg.to.name}, in a straight line through the walls?
        Answer in whole degrees from straight ahead, as in: point 40 left, point 135 right, point 0.
        """
      if not @answers.is_empty() { return question }
      "The walking is over. Now you'll imagine yourself at a landmark, and point.\n{question}"
    }
    :nothing => "That's the end of the study. Thank you for taking part."
  }
}

fn Model.place(self) -> Text {
  exits = [Way.forward, :left, :right, :back].filter(way => step(@pose, way) is not none)
  words = exits.map(way => "{way.name}{if @walked.has(turn(@pose, way)) { "" } else { " (new)" }}")
  "{scenery(study_maze.features[@pose.spot])} Exits: {words.join(", ")}."
}

table scenery(feature: Feature) -> Str {
  :bare                 => "The corridor is bare stone."
  :fixture(:rug)        => "A round red rug covers the floor."
  :fixture(:lantern)    => "A green lantern hangs overhead."
  :fixture(:mosaic)     => "A blue mosaic spirals under your feet."
  :fixture(:chimes)     => "Wind chimes tinkle above you."
  :fixture(:grate)      => "Warm air rises from an iron grate."
  :fixture(:ivy)        => "Ivy trails down from the ceiling."
  :fixture(:pillar)     => "A black pillar holds up the roof."
  :landmark(:statue)    => "The corridor ends at a marble statue."
  :landmark(:fountain)  => "The corridor ends at a trickling fountain."
  :landmark(:well)      => "The corridor ends at a mossy well."
  :landmark(:clock)     => "The corridor ends at a grandfather clock."
  :landmark(:piano)     => "The corridor ends at a dusty piano."
  :landmark(:telescope) => "The corridor ends at a brass telescope."
}

// ## The report

pub fn Model.phase(self) -> Str {
  match @task {
    :explore => "exploring"
    :find(_) => "searching"
    :follow(_, _) => "following"
    :point(_) => "pointing"
    :nothing => if @stopped_during is none { "finished" } else { "stopped" }
  }
}

// Returns the table of a study in which nobody else has answered.
pub fn Model.results(self, name: Str) -> Text {
  var lines: List<Text> = [
    "name,phase,finding,number,kind,from,to,was_led,pointed,map_angle,walked_angle,map_error,walked_error",
  ]
  for (leg, pointed) in @answers {
    (map, walked) = leg.angles()
    kind = if leg.has_no_join() { "control" } else { "test" }
    numbers = [pointed, map, walked, apart(pointed, map), apart(pointed, walked)].map(it => "{it}")
    lines.push(
      """
        {name},{@phase()},{@finding() else ""},{lines.size},{kind},{leg.from.name},{leg.to.name},
        {leg.was_led},{numbers.join(",")}
        """.replace("\n", "")
    )
  }

  lines.join("\n")
}

pub fn Model.report(self, name: Str) -> Text {
  steps = @legs.sum(leg => leg.moves.size) + @moves.size
  last_task = @stopped_during else @task
  questions = if last_task is :explore | :find(_) | :follow(_, _) { 0 } else { @tests().size + 6 }
  answers = @answers.map(((leg, pointed)) => answer_json(leg, pointed))
  searches = @hunts.map(hunt => search_json(hunt))
  var routes = @legs.map(leg => route_json(leg.from, leg.to, leg.moves, leg.was_led))
  if not @moves.is_empty() {
    routes.push(route_json(@last_met, none, @moves, last_task is :follow(_, _)))
  }

  """
    \{"name":"{name}","phase":"{@phase()}","steps":{steps},"questions":{questions},{@verdict_json()}
    {@control_json()}{@finding_json()}
    "answers":[{answers.join(",")}],"searches":[{searches.join(",")}],"routes":[{routes.join(",")}]}
    """.replace("\n", "")
}

// Returns the errors by the map or by the walk, of the tests or of the controls so far.
fn Model.errors(self, of_controls: Bool, by_map: Bool) -> List<Int> {
  @answers
    .filter(((leg, _)) => leg.has_no_join() == of_controls)
    .map(((leg, pointed)) => apart(pointed, if by_map { leg.angles().0 } else { leg.angles().1 }))
}

fn Model.verdict_json(self) -> Text {
  map = @errors(of_controls: false, by_map: true)
  walked = @errors(of_controls: false, by_map: false)
  if map.is_empty() { return "" }
  closer = if map.sum() == walked.sum() {
    "neither"
  } else if map.sum() < walked.sum() {
    "map"
  } else {
    "walked"
  }

  """
    "mean_map_error":{mean(map)},"mean_walked_error":{mean(walked)},"closer_to":"{closer}",
    """
}

fn Model.control_json(self) -> Text {
  errors = @errors(of_controls: true, by_map: false)
  if errors.is_empty() { "" } else { "\"mean_control_error\":{mean(errors)}," }
}

fn Model.finding_json(self) -> Text {
  if @finding() is some(finding) { "\"finding\":\"{finding}\"," } else { "" }
}

fn Model.finding(self) -> Text? {
  if @task is not :nothing or @answers.is_empty() { return none }
  controls = @errors(of_controls: true, by_map: false)
  if controls.is_empty() { return "unchecked" }
  angles = Set.of(@answers.map(((_, pointed)) => pointed))
  if exact_mean(controls) > 50.0 or (controls.size == 6 and angles.size == 1) {
    return "failed_controls"
  }

  if controls.size < 6 or controls.size == @answers.size { return "unclear" }

  map = exact_mean(@errors(of_controls: false, by_map: true))
  walked = exact_mean(@errors(of_controls: false, by_map: false))
  if map == walked or min(map, walked) > 50.0 {
    "unclear"
  } else if walked < map {
    "walked"
  } else if @hunts.all(hunt => hunt.steps >= shortest_ordinary(hunt.from, hunt.to)) {
    "map_or_route"
  } else {
    "map"
  }
}

fn exact_mean(errors: [Int]) -> F64 { F64(errors.sum()) / F64(errors.size) }

fn mean(errors: [Int]) -> Text {
  tenths = (20 * errors.sum() + errors.size) / (2 * errors.size)
  "{tenths / 10}.{tenths % 10}"
}

fn answer_json(leg: Leg, pointed: Int) -> Text {
  (map, walked) = leg.angles()
  control = if leg.has_no_join() { `,"is_control":true` } else { "" }
  """
    \{"route":{route_json(leg.from, leg.to, leg.moves, leg.was_led)},
    "facing":"{leaving(leg.from).facing.name}",
    "pointed":{pointed},"map_angle":{map},"walked_angle":{walked},
    "map_error":{apart(pointed, map)},"walked_error":{apart(pointed, walked)}{control}}
    """
}

fn search_json(hunt: Hunt) -> Text {
  """
    \{"from":"{hunt.from.name}","to":"{hunt.to.name}","steps":{hunt.steps},
    "shortest":{shortest(hunt.from, hunt.to)},
    "shortest_ordinary":{shortest_ordinary(hunt.from, hunt.to)},"was_direct":{hunt.was_direct()}}
    """
}

fn route_json(from: Landmark, to: Landmark?, moves: [Way], was_led: Bool) -> Text {
  var pose = facing_landmark(from), joins_at = List<Text>()
  for i, way in moves {
    expected = ordinary_step(pose, way)
    pose = step(pose, way) else panic("it was walked")
    if pose.spot != expected.spot { joins_at.push("{i + 1}") }
  }

  end = if to is some(landmark) { "\"to\":\"{landmark.name}\"," } else { "" }
  led = if was_led { `,"was_led":true` } else { "" }
  """
    \{"from":"{from.name}",{end}"moves":"{moves.map(way => way.name).join(" ")}",
    "joins_at":[{joins_at.join(",")}]{led}}
    """
}

// ## The rules

fn Model.stretches_left(self) -> Int { (study_maze.far_ends.size - @walked.size) / 2 }

fn Hunt.was_direct(self) -> Bool { @steps <= shortest_ordinary(@from, @to) + 2 }

// Returns how many more direct searches a landmark needs.
fn Model.practice_needed(self, landmark: Landmark) -> Int {
  latest = @hunts.filter(hunt => hunt.to == landmark).reversed()
  if latest.size < 1 or not latest[0].was_direct() { return 2 }
  if latest.size < 2 or not latest[1].was_direct() { 1 } else { 0 }
}

// Returns each task that may be given to someone who has just finished one here.
fn Model.tasks_at(self, here: Landmark) -> List<Task> {
  others = Landmark.all.filter(it => it != here)
  if Landmark.all.all(it => @practice_needed(it) == 0) {
    if @tests().size >= 4 and @possible_controls().size >= 6 {
      return @unasked().map(leg => Task.point(leg))
    }

    expect @legs.count(leg => leg.was_led) < if @tests().size < 4 { 8 } else { 16 }
    return others.flat_map(to => @directions_to(to))
  }

  most = others.map(it => @practice_needed(it)).max()
  others
    .filter(it => @practice_needed(it) == most)
    .map(to => Task.find(Hunt { from: here, to, steps: 0 }))
}

// Returns a task for each move that begins a shortest way from here.
fn Model.directions_to(self, to: Landmark) -> List<Task> {
  Way.all
    .filter(way => step(@pose, way) is some(next) and steps_to(next, to) < steps_to(@pose, to))
    .map(way => Task.follow(to, way))
}

// Returns each leg that may be asked about next.
fn Model.unasked(self) -> List<Leg> {
  has_had_six = @answers.count(((leg, _)) => leg.has_no_join()) == 6
  legs = if has_had_six { @tests() } else { @tests() + @possible_controls() }
  legs.filter(it => not @answers.any(answer => answer.0 == it))
}

fn Model.best_legs(self) -> List<Leg> {
  var best = Map<(Landmark, Landmark), Leg>()
  for leg in @legs {
    if best.get((leg.from, leg.to)) is some(other) and other.moves.size < leg.moves.size {
      continue
    }

    best[(leg.from, leg.to)] = leg
  }

  best.values()
}

fn Model.possible_controls(self) -> List<Leg> {
  @best_legs().filter(leg => {
    leg.from != leg.to and leg.has_no_join() and leg.moves.size <= shortest(leg.from, leg.to) + 2
  })
}

fn Leg.has_no_join(self) -> Bool {
  var pose = facing_landmark(@from)
  for way in @moves {
    if step(pose, way) != ordinary_step(pose, way) { return false }
    pose = ordinary_step(pose, way)
  }

  true
}

fn Model.tests(self) -> List<Leg> {
  @best_legs().filter(leg => {
    leg.map_angle() is some(by_map)
      and leg.walked_angle() is some(by_walk)
      and apart(by_map, by_walk) >= 45
      and leg.moves.size <= shortest(leg.from, leg.to) + 2
      and not @has_two_answers(leg.from, leg.to)
  })
}

// This follows the walk on from each time that it left `from`, past any other landmarks.
fn Model.has_two_answers(self, from: Landmark, to: Landmark) -> Bool {
  var angles = List<Int>()
  for first, leg in @legs {
    if leg.from != from { continue }
    onward = @legs[first..]
    last = onward.find_where(it => it.to == to) else break
    journey = Leg { ..leg, to, moves: onward[..=last].flat_map(it => it.moves) }
    if journey.moves.size > shortest(from, to) + 2 { continue }
    angle = journey.walked_angle() else continue
    if angles.any(earlier => apart(earlier, angle) >= 45) { return true }
    angles.push(angle)
  }

  false
}

// ## Angles

fn apart(a: Int, b: Int) -> Int { min((a - b + 360) % 360, (b - a + 360) % 360) }

// Returns the map angle and the walked angle of a leg that was asked about.
fn Leg.angles(self) -> (Int, Int) {
  (@map_angle() else panic("it has a direction"), @walked_angle() else panic("it has a direction"))
}

fn Leg.map_angle(self) -> Int? { angle_from(@from, leaving(@to).spot) }

fn Leg.walked_angle(self) -> Int? {
  var believed = facing_landmark(@from)
  for way in @moves { believed = ordinary_step(believed, way) }

  angle_from(@from, believed.spot)
}

// Returns where a spot lies for someone who has their back to a landmark and looks down its
// corridor, in degrees to their right.
fn angle_from(landmark: Landmark, target: Spot) -> Int? {
  Pose { spot, facing } = leaving(landmark)
  if target == spot { return none }
  (east, north) = (target.x - spot.x, target.y - spot.y)
  (ahead, right) = match facing {
    :north => (north, east)
    :east => (east, -north)
    :south => (-north, -east)
    :west => (-east, north)
  }

  ((try F64(right).atan2(F64(ahead)).to_degrees().round().to_int()) + 360) % 360
}

// ## Getting about

table to_the_right(heading: Heading) -> Heading {
  :north => :east
  :east  => :south
  :south => :west
  :west  => :north
}

fn turn(pose: Pose, way: Way) -> Pose {
  facing = match way {
    :forward => pose.facing
    :right => to_the_right(pose.facing)
    :back => to_the_right(to_the_right(pose.facing))
    :left => to_the_right(to_the_right(to_the_right(pose.facing)))
  }

  Pose { ..pose, facing }
}

fn step(pose: Pose, way: Way) -> Pose? { turn(try study_maze.far_ends.get(turn(pose, way)), :back) }

fn ordinary_step(pose: Pose, way: Way) -> Pose {
  var next = turn(pose, way)
  match next.facing {
    :north => next.spot.y += 1
    :east => next.spot.x += 1
    :south => next.spot.y -= 1
    :west => next.spot.x -= 1
  }

  next
}

fn leaving(landmark: Landmark) -> Pose {
  study_maze.far_ends.keys().first_where(it => study_maze.features[it.spot] == :landmark(landmark))
    else panic("the maze has every landmark")
}

fn facing_landmark(landmark: Landmark) -> Pose { turn(leaving(landmark), :back) }

// Returns a shortest walk that ends with a wanted step, which is known by where it arrives.
fn path(start: Pose, is_wanted: fn(Pose) -> Bool, avoids_joins: Bool = false) -> List<Way> {
  var queue = Deque<(Pose, List<Way>)>(), seen = Set.of([start.spot])
  queue.push_back((start, []))
  loop {
    (pose, moves) = queue.pop_front() else panic("the maze is connected")
    for way in Way.all {
      next = step(pose, way) else continue
      if avoids_joins and next.spot != ordinary_step(pose, way).spot { continue }
      if is_wanted(next) { return moves + [way] }
      if seen.add(next.spot) { queue.push_back((next, moves + [way])) }
    }
  }
}

fn steps_to(start: Pose, to: Landmark) -> Int {
  goal = leaving(to).spot
  if start.spot == goal { 0 } else { path(start, pose => pose.spot == goal).size }
}

fn shortest(from: Landmark, to: Landmark) -> Int { steps_to(leaving(from), to) }

fn shortest_ordinary(from: Landmark, to: Landmark) -> Int {
  goal = leaving(to).spot
  path(leaving(from), pose => pose.spot == goal, avoids_joins: true).size
}

// Returns the best move for the task, or none if the task isn't to walk.
pub fn Model.best_move(self, avoids_joins: Bool) -> Way? {
  match @task {
    :explore if @stretches_left() > 0 => path(@pose, pose => not @walked.has(turn(pose, :back)))[0]
    :explore => path(@pose, pose => study_maze.features[pose.spot] is :landmark(_))[0]
    :find(hunt) => path(@pose, pose => pose.spot == leaving(hunt.to).spot, avoids_joins)[0]
    :follow(_, next) => next
    :point(_) | :nothing => none
  }
}
