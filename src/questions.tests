import random
import ./compass { Way }
import ./layout { study_maze }
import ./walker { clock_to_piano_without_joins, joinless_maze, routes_within, ways_of }

// The shortest ways between these two, which cross a join.
const fountain_to_telescope = "b r f f f"
const telescope_to_fountain = "b f f f l"

fn questions_after(start: Landmark, ways: [Way], kind: Kind = :test) -> List<Question> {
  var trail = Trail(study_maze, start)
  for way in ways { expect trail.walk(study_maze, way) }

  choose(study_maze, trail, kind)
}

test "there's no test before any walking, or about ordinary corridors" {
  expect questions_after(:fountain, []) == []
  expect questions_after(:well, [:back, :left, :forward, :right]) == []
}

test "a pair is asked about once, and only in the direction that it was walked" {
  once = questions_after(:fountain, ways_of(fountain_to_telescope))
  expect once == [
    Question {
      route: Route { from: :fountain, to: :telescope, moves: ways_of(fountain_to_telescope) },
      facing: :south,
      map_bearing: 135,
      walked_bearing: 256,
    },
  ]

  there_and_back = "{fountain_to_telescope} {telescope_to_fountain}"
  often = questions_after(:fountain, ways_of("{there_and_back} {fountain_to_telescope}"))
  expect often.map(it => it.route.from) == [:fountain, :telescope]
}

test "a wandering route isn't asked about" {
  // Each of these detours goes one step toward the lantern, and returns.
  expect questions_after(:fountain, [
    :back,
    :left,
    :back,
    :forward,
    :forward,
    :forward,
    :forward,
  ]).size == 1
  twice: List<Way> = [:back, :left, :back, :back, :back, :forward, :forward, :forward, :forward]
  expect questions_after(:fountain, twice) == []
}

test "the shortest route counts, and the latest on a tie" {
  routes = [[Way.left, :left], [:right, :right]].map(moves => {
    Route { from: :well, to: :piano, moves: copy moves[..] }
  })

  longer = Route { from: :well, to: :piano, moves: [:left, :left, :left] }
  reverse = Route { from: :piano, to: :well, moves: [:left] }
  expect best_route([longer] + routes + [longer, reverse], :well, :piano) == routes[1]
}

// The two shortest ways from the fountain to the piano, and one of those back.
const by_the_pillar = "b r f f l f f f f"
const by_the_mosaic = "b l f f f f f f r"
const back_by_the_pillar = "b f f f f r f f l"

fn pairs_of(questions: [Question]) -> List<(Landmark, Landmark)> {
  questions.map(it => (it.route.from, it.route.to))
}

test "a pair that was walked in two directions is left out, but its reverse isn't" {
  (first, second) = each((by_the_pillar, by_the_mosaic), (by_the_mosaic, by_the_pillar))
  asked = questions_after(:fountain, ways_of("{first} {back_by_the_pillar} {second}"))
  expect pairs_of(asked) == [(:piano, :fountain)]
}

test "a pair is left out even if both of its directions disagree with the map" {
  (one, other, back) = ("b l f f f f f f f", "b r f f l f f f l", "b f f f f f f f r")
  expect pairs_of(questions_after(:clock, ways_of(each(one, other)))) == [(:clock, :telescope)]
  expect pairs_of(questions_after(:clock, ways_of("{one} {back} {other}")))
    == [(:telescope, :clock)]
}

test "a long way in another direction doesn't leave a pair out" {
  ordinary = "b l f r r l f l r r f f"
  asked = questions_after(:fountain, ways_of("{by_the_mosaic} {back_by_the_pillar} {ordinary}"))
  expect pairs_of(asked) == [(:fountain, :piano), (:piano, :fountain)]
  expect asked[0].facing.angle_to(asked[0].map_bearing) == 11
  expect asked[0].facing.angle_to(asked[0].walked_bearing) == 286
}

const by_the_telescope = "b r f f f b r f f f f"  // It steps up to the telescope and back.
const by_the_well = "b l f l b l f f f f r"

test "a pair is left out even if its second direction had a look at a third landmark" {
  (first, second) = each((by_the_telescope, by_the_mosaic), (by_the_mosaic, by_the_telescope))
  var trail = Trail(study_maze, :fountain)
  is_led = each(false, true)
  for way in ways_of("{first} {back_by_the_pillar} {second}") {
    expect trail.walk(study_maze, way, is_led)
  }

  expect pairs_of(choose(study_maze, trail, :test))
    == [(:fountain, :telescope), (:piano, :fountain)]
  expect trail.routes.filter(it => it.from == :telescope or it.to == :telescope).map(it => it.moves)
    == [ways_of("b r f f f"), ways_of("b r f f f f")]
}

test "a look at a third landmark doesn't leave a pair out on a long way, or in the same direction" {
  ways = [by_the_mosaic, "b r f f f b r f b b f f f", by_the_well].join(" {back_by_the_pillar} ")
  question = questions_after(:fountain, ways_of(ways))[0]
  expect question.route == Route { from: :fountain, to: :piano, moves: ways_of(by_the_mosaic) }
  expect question.facing.angle_to(question.map_bearing) == 11
  expect question.facing.angle_to(question.walked_bearing) == 286
}

test "a journey that met a third landmark gives no question itself" {
  expect pairs_of(questions_after(:fountain, ways_of(by_the_well))) == [(:well, :piano)]
}

test "someone who points along any direct route that they walked is closer to the walked angle" {
  var rng = random.new(u64(each(0..20))), trail = Trail(study_maze, :statue)
  for _ in 0..60 {
    from = trail.last_landmark()
    to = rng.choice(Landmark.all.filter(it => it != from)) else panic("there are others")
    routes = routes_within(study_maze, from, to, study_maze.distance(from, to) + 2)
    route = rng.choice(routes) else panic("the maze is connected")
    for way in route.moves { expect trail.walk(study_maze, way) }
  }

  asked = choose(study_maze, trail, :test)
  expect asked.size >= 4
  for question in asked {
    for route in trail.routes {
      if route.from != question.route.from or route.to != question.route.to { continue }
      bearing = route.walked_bearing(study_maze) else panic("it has a direction")
      errors = question.errors(question.facing.angle_to(bearing))
      expect errors.walked < errors.map
    }
  }
}

test "someone who points along any direct journey that they walked has no walked error" {
  var rng = random.new(u64(each(0..50))), trail = Trail(study_maze, :statue)
  var journeys = List<Route>()
  for _ in 0..60 {
    // They go by way of any landmark, which may be their goal, and is often out of the way.
    from = trail.last_landmark()
    (by, to) = (Landmark.all[rng.below(6)], Landmark.all[rng.below(6)])
    var moves = List<Way>()
    for goal in [by, to] {
      here = trail.last_landmark()
      routes = routes_within(study_maze, here, goal, study_maze.distance(here, goal))
      route = rng.choice(routes) else continue
      for way in route.moves { expect trail.walk(study_maze, way) }

      moves.extend(route.moves)
    }

    if moves.size <= study_maze.distance(from, to) + 2 { journeys.push(Route { from, to, moves }) }
  }

  asked = choose(study_maze, trail, :test)
  expect asked.size >= 4
  for question in asked {
    for journey in journeys {
      if journey.from != question.route.from or journey.to != question.route.to { continue }
      bearing = journey.walked_bearing(study_maze) else panic("it has a direction")
      expect question.errors(question.facing.angle_to(bearing)).walked == 0
    }
  }
}

// Facing south, the map has the telescope 45 degrees to the left, and the walk 76 to the right.
test "errors are measured from the facing, the short way around" {
  question = questions_after(:fountain, ways_of(fountain_to_telescope))[0]
  expect question.errors(315) == Errors { map: 0, walked: 121 }
  expect question.errors(76) == Errors { map: 121, walked: 0 }
  expect question.errors(5) == Errors { map: 50, walked: 71 }
  expect question.errors(135) == Errors { map: 180, walked: 59 }
}

// ## Controls

fn controls_after(start: Landmark, letters: Str) -> List<Question> {
  questions_after(start, ways_of(letters), :control)
}

test "a route without a join will do for a control if it's within two steps of the shortest way" {
  moves = each("b r f r", "b r f b b r")
  expect controls_after(:well, moves) == [
    Question {
      route: Route { from: :well, to: :fountain, moves: ways_of(moves) },
      facing: :south,
      map_bearing: 270,
      walked_bearing: 270,
      kind: :control,
    },
  ]

  expect controls_after(:well, "b r f b b b b r") == []
}

test "a control is about the shortest route, and the latest on a tie" {
  (long, one, other, back) = ("b r f b b b b r", "b r f b b r", "b r b b f r", "b l f l")
  asked = controls_after(:well, "{one} {back} {other} {back} {long}")
  expect pairs_of(asked) == [(:fountain, :well), (:well, :fountain)]
  expect asked[1].route.moves == ways_of(other)
}

test "a route may do for neither kind" {
  (from, moves) = each(
    // It crosses a join, and its directions are 9 degrees apart.
    (Landmark.piano, "b l f f f f r"),
    (Landmark.clock, clock_to_piano_without_joins),
    (Landmark.well, "b b"),
  )

  expect questions_after(from, ways_of(moves), each(Kind.all)) == []
}

test "the direct routes for a pair are all controls, or else each crosses a join" {
  (from, to) = (each(Landmark.all), each(Landmark.all))
  if from == to { return }
  shortest = study_maze.distance(from, to)
  direct = routes_within(study_maze, from, to, shortest + 2)
  has_ordinary_way = joinless_maze.distance(from, to) <= shortest + 2
  for route in direct {
    expect (question_about(study_maze, [route], from, to, :control) is not none) == has_ordinary_way
    expect not has_ordinary_way or question_about(study_maze, [route], from, to, :test) is none
  }

  // So no second direction can leave a control out.
  expect (question_about(study_maze, direct, from, to, :control) is not none) == has_ordinary_way
}
