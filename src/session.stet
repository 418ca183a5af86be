// One participant's progress through the experiment. Nothing here waits or uses a port.
import random
import server/store
import ./compass { Way }
import ./maze { Landmark, Maze, View }
import ./searches { finds_each_reliably, is_direct, next_target, Search }
import ./trail { Trail }

// A generous quota, which is hours of typing. Someone who's still learning by then is excused.
pub const max_steps = 5_000

// Everyone first walks every corridor, so that they've met the joins, and have also had the chance
// to learn the map from the ordinary corridors. A search's `steps` counts those taken so far.
pub type Phase = exploring | searching(Search) | finished | excused

pub type Session {
  seed: u64,  // It decides the order of this participant's searches.
  pub readonly trail: Trail,
  pub readonly searches: List<Search> = [],
  pub readonly phase: Phase = :exploring,
}

pub Session is store.Row, Equal

pub fn Session.new(maze: Maze, seed: u64) -> Session {
  Session { seed, trail: Trail(maze, :statue) }
}

pub type Refusal = wall | over

// What a participant is told when a search ends.
pub data Find { landmark: Landmark, was_direct: Bool }

// Every accepted command adds one to this.
pub fn Session.progress(self) -> Int { @trail.steps }

pub fn Session.walk(edit self, maze: Maze, way: Way) -> Find? {
  claim if fails { identical(self, old self) }

  if @phase is not (:exploring | :searching(_)) { fail Refusal.over }
  if not @trail.walk(maze, way) { fail Refusal.wall }

  here = maze.landmark_at(@trail.pose.spot)
  var find: Find? = none
  if @phase is :searching(before) {
    search = Search { ..before, steps: before.steps + 1 }
    @phase = :searching(search)
    if here == search.to {
      find = Find { landmark: search.to, was_direct: is_direct(search.steps, search.shortest) }
      @searches.push(search)
      @begin_next_task(maze, search.to)
    }
  } else if here is some(landmark) and @trail.corridors_left() == 0 {
    @begin_next_task(maze, landmark)
  }

  if @phase is :exploring | :searching(_) and @trail.steps >= max_steps { @phase = :excused }
  find
}

fn Session.begin_next_task(edit self, maze: Maze, here: Landmark) {
  if finds_each_reliably(@searches) {
    @phase = :finished
    return
  }

  var rng = random.stream(@seed, @searches.size)
  to = next_target(@searches, here, edit rng)
  @phase = :searching(Search { from: here, to, steps: 0, shortest: maze.distance(here, to) })
}

// All that a participant may be told about their session. It has no spot, heading or bearing, so
// words that are made from it can't give a join away.
pub type Prompt =
  | explore(view: View, untried: List<Way>, corridors_left: Size)
  | find(view: View, target: Landmark)
  | over

pub fn Session.prompt(self, maze: Maze) -> Prompt {
  match @phase {
    :exploring => :explore(maze.view(@trail.pose), @trail.untried_ways(), @trail.corridors_left())
    :searching(search) => :find(maze.view(@trail.pose), search.to)
    :finished | :excused => :over
  }
}
