// Chooses where to lead someone who has learned the maze, but whose routes give too few questions.
import random
import ./compass { Way }
import ./maze { Landmark, Maze }
import ./questions { Kind, question_about }
import ./trail { arrival_pose, Route }

// What's left of a led walk.
pub data Lead { to: Landmark, directions: List<Way> } where not directions.is_empty()

// Picks the next led walk, at random from those that would help with this kind of question.
pub fn next_lead(maze: Maze, routes: [Route], here: Landmark, wanted: Kind, seed: u64) -> Lead {
  claim result.to != here
  claim result.directions == maze.shortest_way(arrival_pose(maze, here), result.to)

  var rng = random.stream(seed, routes.size)
  walk = rng.choice(useful_walks(maze, routes, here, wanted))
    else panic("a maze has pairs enough to ask")
  Lead { to: walk.to, directions: walk.moves }
}

// Returns the walks from here that add a question of the wanted kind. If there are none, it returns
// those that lose no question of either kind, and end where another walk will add one. So a
// question takes at most two walks.
fn useful_walks(maze: Maze, routes: [Route], here: Landmark, wanted: Kind) -> List<Route> {
  claim every walk in result {
    walk.to != here and walk.moves == maze.shortest_way(arrival_pose(maze, here), walk.to)
  }

  adding = walks_that_add(maze, routes, here, wanted)
  if not adding.is_empty() { return adding }
  walks_from(maze, here).filter(walk => {
    Kind.all.all(kind => questions_gained(maze, routes, walk, kind) >= 0)
      and not walks_that_add(maze, routes, walk.to, wanted).is_empty()
  })
}

fn walks_that_add(maze: Maze, routes: [Route], from: Landmark, kind: Kind) -> List<Route> {
  walks_from(maze, from).filter(walk => questions_gained(maze, routes, walk, kind) == 1)
}

// Returns a shortest way to each other landmark.
fn walks_from(maze: Maze, from: Landmark) -> List<Route> {
  Landmark.all.filter(to => to != from).map(to => {
    Route { from, to, moves: maze.shortest_way(arrival_pose(maze, from), to) }
  })
}

// This is -1 if the walk would give a second direction to a pair that has a question now.
fn questions_gained(maze: Maze, routes: [Route], walk: Route, kind: Kind) -> Int {
  earlier = routes.filter(it => it.from == walk.from and it.to == walk.to)
  had_one = question_about(maze, earlier, walk.from, walk.to, kind) is not none
  has_one = question_about(maze, earlier + [walk], walk.from, walk.to, kind) is not none
  if had_one == has_one { 0 } else if has_one { 1 } else { -1 }
}
