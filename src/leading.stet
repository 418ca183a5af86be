// Chooses where to lead someone who has learned the maze, but whose routes give too few questions.
import random
import ./compass { Way }
import ./maze { Landmark, Maze }
import ./questions { Kind, question_about }
import ./trail { arrival_pose, Route }

// What's left of a led walk.
pub data Lead { to: Landmark, directions: List<Way> } where not directions.is_empty()

// Picks the next led walk, at random from those that would help with this kind of question.
pub fn next_lead(maze: Maze, routes: [Route], here: Landmark, wanted: Kind, seed: u64) -> Lead {
  claim result.to != here
  claim result.directions == maze.shortest_way(arrival_pose(maze, here), result.to)

  var rng = random.stream(seed, routes.size)
  walk = rng.choice(useful_walks(maze, routes, here, wanted))
    else panic("a maze has pairs enough to ask")
  Lead { to: walk.to, directions: walk.moves }
}

// Returns the walks from here that add a question of the wanted kind. If there are none, it returns
// those that end where another walk will add one. None of them loses a question, so a question
// takes at most two walks.
fn useful_walks(maze: Maze, routes: [Route], here: Landmark, wanted: Kind) -> List<Route> {
  claim every walk in result {
    walk.to != here and walk.moves == maze.shortest_way(arrival_pose(maze, here), walk.to)
  }

  adding = walks_that_add(maze, routes, here, wanted)
  if not adding.is_empty() { return adding }
  walks_from(maze, here).filter(walk => {
    after = routes + [walk]
    not loses_a_question(maze, routes, after, walk.to)
      and not walks_that_add(maze, after, walk.to, wanted).is_empty()
  })
}

fn walks_that_add(maze: Maze, routes: [Route], from: Landmark, kind: Kind) -> List<Route> {
  walks_from(maze, from).filter(walk => {
    if question_about(maze, routes, from, walk.to, kind) is not none { return false }
    after = routes + [walk]
    question_about(maze, after, from, walk.to, kind) is not none
      and not loses_a_question(maze, routes, after, walk.to)
  })
}

// Returns a shortest way to each other landmark.
fn walks_from(maze: Maze, from: Landmark) -> List<Route> {
  Landmark.all.filter(to => to != from).map(to => {
    Route { from, to, moves: maze.shortest_way(arrival_pose(maze, from), to) }
  })
}

// A walk can give a second direction to any pair that ends where it does, since it may carry on a
// journey that began at an earlier landmark.
fn loses_a_question(maze: Maze, before: [Route], after: [Route], to: Landmark) -> Bool {
  Landmark.all.any(from => {
    Kind.all.any(kind => {
      question_about(maze, before, from, to, kind) is not none
        and question_about(maze, after, from, to, kind) is none
    })
  })
}
