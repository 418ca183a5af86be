// One participant's progress through the experiment. Nothing here waits or uses a port.
import server/store
import ./compass { Way }
import ./maze { Maze, View }
import ./trail { Trail }

// A generous quota, which is hours of typing. Someone who's still learning by then is excused.
pub const max_steps = 5_000

pub type Phase = exploring | excused

pub type Session { pub readonly trail: Trail, pub readonly phase: Phase = :exploring }

pub Session is store.Row, Equal

pub fn Session.new(maze: Maze) -> Session { Session { trail: Trail(maze, :statue) } }

pub type Refusal = wall | over

// Every accepted command adds one to this.
pub fn Session.progress(self) -> Int { @trail.steps }

pub fn Session.walk(edit self, maze: Maze, way: Way) {
  claim if fails { identical(self, old self) }

  match @phase {
    :exploring => {}
    :excused => fail Refusal.over
  }

  if not @trail.walk(maze, way) { fail Refusal.wall }
  if @trail.steps >= max_steps { @phase = :excused }
}

// All that a participant may be told about their session. It has no spot, heading or bearing, so
// words that are made from it can't give a join away.
pub type Prompt = explore(view: View, untried: List<Way>, corridors_left: Size) | over

pub fn Session.prompt(self, maze: Maze) -> Prompt {
  match @phase {
    :exploring => :explore(maze.view(@trail.pose), @trail.untried_ways(), @trail.corridors_left())
    :excused => :over
  }
}
