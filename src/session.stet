// One participant's progress through the experiment. Nothing here waits or uses a port.
import random
import server/store
import ./compass { Degrees, Way }
import ./leading { Lead, next_lead }
import ./maze { Landmark, Maze, View }
import ./question_spec { is_true_to }
import ./questions { Kind, Question }
import ./refusal { Refusal }
import ./searches { finds_each_reliably, has_found_each_twice, is_reliable, next_target, Search }
import ./trail { arrival_pose, Trail }

// A generous quota, which is hours of typing. Someone who's still learning by then is excused.
const max_steps = 5_000

// Someone who has learned the maze is led about it until their routes give this many questions of
// each kind. They're asked every test, and just this many of the controls.
const min_tests = 4
pub const controls_asked = 6

// Everyone first walks every corridor, so that they've met the joins, and have also had the chance
// to learn the map from the ordinary corridors. A search's `steps` counts those taken so far.
pub type Phase =
  | exploring
  | searching(Search)
  | following(Lead)
  | pointing
  | finished
  | excused
  | stopped

pub fn Phase.is_learning(self) -> Bool { self is :exploring | :searching(_) | :following(_) }

pub type Session {
  seed: u64,  // It decides this participant's searches, led walks, controls and questions' order.
  pub readonly trail: Trail,
  pub readonly searches: List<Search> = [],
  pub readonly questions: List<Question> = [],
  pub readonly answers: List<Degrees> = [],  // These are in the order of the questions.
  pub readonly phase: Phase = :exploring,
}
  claim match @phase {
    :exploring | :searching(_) | :following(_) | :excused =>
      @questions.is_empty() and @answers.is_empty()
    :pointing => @answers.size < @questions.size
    :finished => @answers.size == @questions.size
    :stopped => @answers.is_empty() or @answers.size < @questions.size
  }

  // Nobody is asked to point, or is led, until they can find each landmark reliably.
  claim @questions.is_empty() or finds_each_reliably(@searches)
  claim @phase is not :following(_) or finds_each_reliably(@searches)

  // Everyone who has questions has six controls, unless theirs were set before there were any.
  // allow(slow-guard): there's at most one question for each of the 30 pairs of landmarks.
  claim @questions.count(question => question.kind is :control) is 0 | 6

  // Every question is about a route that this participant walked.
  // allow(slow-guard): there's at most one question for each of the 30 pairs of landmarks.
  claim every question in @questions { @trail.routes.has(question.route) }

pub Session is store.Row, Equal

pub fn Session.new(maze: Maze, seed: u64) -> Session {
  Session { seed, trail: Trail(maze, :statue) }
}

// True of two sessions that have the same task, scores and luck, wherever they've walked.
pub spec fn Session.is_level_with(self, other: Session) -> Bool {
  @seed == other.seed
    and @phase == other.phase
    and @searches == other.searches
    and @trail.steps == other.trail.steps
}

// What a participant is told when a search or a led walk ends.
pub type Arrival = found(landmark: Landmark, was_direct: Bool) | reached(landmark: Landmark)

// Every accepted step or answer adds one to this.
pub fn Session.progress(self) -> Int { @trail.steps + @answers.size }

pub fn Session.walk(edit self, maze: Maze, way: Way) -> Arrival? {
  claim if fails { identical(self, old self) }

  // Nobody can move once the pointing has begun, and until then only a wall or a direction stops
  // them.
  claim if not (old @questions).is_empty() { fails }
  claim succeeds
    == (maze.view(old @trail.pose).openings.has(way) and match old @phase {
      :exploring | :searching(_) => true
      :following(lead) => way == lead.directions[0]
      :pointing | :finished | :excused | :stopped => false
    })

  claim every question in @questions { fails or is_true_to(maze, question) }

  // Someone who's being led gets the same refusal for every other move, even one into a wall.
  claim if old @phase is :following(lead) and way != lead.directions[0] { fails Refusal.off_course }

  // The step is recorded, and no earlier step or route is changed.
  claim if succeeds {
    @trail.pose == maze.step(old @trail.pose, way)
      and @trail.all_moves() == (old @trail).all_moves() + [way]
      and @trail.routes.first_items((old @trail).routes.size) == old @trail.routes
      and @trail.steps == old @trail.steps + 1
      and @progress() == (old self).progress() + 1
  }

  // It's marked as led just if it was, and so is any route that it ends.
  claim if succeeds {
    @trail.was_last_step_led == (old @phase is :following(_))
      and every i in (old @trail).routes.size..@trail.routes.size {
        @trail.routes[i].was_led == (old @phase is :following(_))
      }
  }

  // Each step counts toward the search or the led walk, which ends just when its target is reached.
  claim if succeeds {
    here = maze.landmark_at(@trail.pose.spot)
    match old @phase {
      :searching(search) if here == search.to => {
        @searches == old @searches + [@searches[@searches.size - 1]]
          and @searches[@searches.size - 1].is_one_step_on_from(search)
          and result is some(:found(landmark, was_direct))
          and landmark == search.to
          and was_direct == (search.steps + 1 <= search.shortest_ordinary + 2)
          and (@phase is :excused or @has_next_task(maze, search.to))
      }
      :searching(search) => {
        @searches == old @searches
          and result is none
          and (@phase is :excused
            or (@phase is :searching(now) and now.is_one_step_on_from(search)))
      }
      :following(lead) if here == lead.to => {
        @searches == old @searches
          and result == Arrival.reached(lead.to)
          and (@phase is :excused or @has_next_task(maze, lead.to))
      }
      :following(lead) => {
        @searches == old @searches
          and result is none
          and (@phase is :excused
            or (@phase is :following(now)
              and now.to == lead.to
              and now.directions == lead.directions[1..]))
      }
      else => {
        @searches == old @searches
          and result is none
          and if here is some(landmark) and @trail.corridors_left() == 0 {
            @phase is :excused or @has_next_task(maze, landmark)
          } else {
            @phase is :excused | :exploring
          }
      }
    }
  }

  // Nobody is sent on another search once they've shown that they can find each landmark.
  claim if succeeds and result is not none and is_reliable(@searches) {
    @phase is not :searching(_)
  }

  // Nobody is sent away early, or is kept walking any longer.
  claim if succeeds and @phase is :excused { @trail.steps >= 5_000 }
  claim if succeeds and @phase.is_learning() { @trail.steps < 5_000 }

  if @phase is :pointing { fail Refusal.pointing }
  if not @phase.is_learning() { fail Refusal.over }
  if @phase is :following(lead) and way != lead.directions[0] { fail Refusal.off_course }
  if not @trail.walk(maze, way, is_led: @phase is :following(_)) { fail Refusal.wall }

  here = maze.landmark_at(@trail.pose.spot)
  var arrival: Arrival? = none
  if @phase is :searching(before) {
    search = Search { ..before, steps: before.steps + 1 }
    @phase = :searching(search)
    if here == search.to {
      arrival = :found(search.to, search.was_direct())
      @searches.push(search)
      @begin_next_task(maze, search.to)
    }
  } else if @phase is :following(lead) {
    if here == lead.to {
      arrival = :reached(lead.to)
      @begin_next_task(maze, lead.to)
    } else {
      @phase = :following(Lead { ..lead, directions: copy lead.directions[1..] })
    }
  } else if here is some(landmark) and @trail.corridors_left() == 0 {
    @begin_next_task(maze, landmark)
  }

  if @phase.is_learning() and @trail.steps >= max_steps { @phase = :excused }
  arrival
}

// True of someone who has just been given a task at this landmark. They point if they're ready to.
// Otherwise they go to another landmark, and are led there by a shortest way if they're reliable.
pub spec fn Session.has_next_task(self, maze: Maze, here: Landmark) -> Bool {
  tests = questions.choose(maze, @trail, :test)
  controls = questions.choose(maze, @trail, :control)
  if is_reliable(@searches) and tests.size >= 4 and controls.size >= 6 {
    @phase is :pointing and is_series_from(@questions, tests, controls)
  } else if is_reliable(@searches) {
    @phase is :following(lead)
      and lead.to != here
      and lead.directions == maze.shortest_way(arrival_pose(maze, here), lead.to)
  } else {
    @phase is :searching(search)
      and search.from == here
      and search.to != here
      and search.to == next_target(@searches, here, @seed)
      and search.steps == 0
      and search.shortest == maze.distance(here, search.to)
      and search.shortest_ordinary == maze.without_joins().distance(here, search.to)
  }
}

// True if the series has every test, six of the controls and nothing else.
spec fn is_series_from(series: [Question], tests: [Question], controls: [Question]) -> Bool {
  is_permutation(series.filter(it => it.kind is :test), tests)
    and series.count(it => it.kind is :control) == 6
    and every question in series { tests.has(question) or controls.has(question) }
}

fn draw_series(tests: [Question], controls: [Question], edit rng: random.Rng) -> List<Question> {
  proved require tests.all(it => it.kind is :test)
  proved require controls.all(it => it.kind is :control) and controls.size >= controls_asked
  claim is_series_from(result, tests, controls)

  drawn = rng.sample(controls, controls_asked)
  var series = tests + drawn
  prove series.filter(it => it.kind is :test) == tests
  prove series.count(it => it.kind is :control) == 6
  rng.shuffle(edit series)
  series
}

fn Session.begin_next_task(edit self, maze: Maze, here: Landmark) {
  proved require @phase.is_learning()

  if finds_each_reliably(@searches) {
    tests = questions.choose(maze, @trail, :test)
    controls = questions.choose(maze, @trail, :control)
    if tests.size >= min_tests and controls.size >= controls_asked {
      var rng = random.stream(@seed, @searches.size)
      @questions = draw_series(tests, controls, edit rng)
      @phase = :pointing
    } else {
      wanted: Kind = if tests.size < min_tests { :test } else { :control }
      @phase = :following(next_lead(maze, @trail.routes, here, wanted, @seed))
    }

    return
  }

  to = next_target(@searches, here, @seed)
  shortest = maze.distance(here, to)
  shortest_ordinary = maze.without_joins().distance(here, to)
  @phase = :searching(Search { from: here, to, steps: 0, shortest, shortest_ordinary })
}

// Records the answer to the current question.
pub fn Session.point(edit self, answer: Degrees) {
  claim succeeds == (old @phase is :pointing)
  claim if fails { identical(self, old self) }
  claim if succeeds {
    identical(self, Session { ..old self, answers: old @answers + [answer], phase: @phase })
      and @phase is :pointing | :finished
      and @progress() == (old self).progress() + 1
  }

  if @phase.is_learning() { fail Refusal.not_pointing }
  if @phase is not :pointing { fail Refusal.over }
  @answers.push(answer)
  if @answers.size == @questions.size { @phase = :finished }
}

// Ends the session where it stands.
pub fn Session.stop(edit self) {
  claim succeeds == (old @phase is :exploring | :searching(_) | :following(_) | :pointing)
  claim if fails { identical(self, old self) }
  claim if succeeds { identical(self, Session { ..old self, phase: :stopped }) }

  if @phase is :finished | :excused | :stopped { fail Refusal.over }
  @phase = :stopped
}

// All that a participant may be told about their session. It has no spot, heading or bearing, so
// words that are made from it can't give a join away. Nor does it have a question's kind.
pub type Prompt =
  | explore(view: View, untried: List<Way>, corridors_left: Size)
  | find(view: View, target: Landmark)
  | follow(view: View, target: Landmark, next: Way)
  | point(from: Landmark, to: Landmark, number: Size, total: Size)
  | over

pub fn Session.prompt(self, maze: Maze) -> Prompt {
  // A learner is shown the place where they stand, and sent to the landmark that they're scored on.
  claim match @phase {
    :exploring => result is :explore(view, _, _) and view == maze.view(@trail.pose)
    :searching(search) => result == :find(maze.view(@trail.pose), search.to)
    :following(lead) => result == :follow(maze.view(@trail.pose), lead.to, lead.directions[0])
    :pointing | :finished | :excused | :stopped => true
  }

  // A question names only landmarks that the participant has visited, and has learned to find.
  claim if result is :point(from, to, _, _) {
    @trail.has_visited(from) and @trail.has_visited(to) and has_found_each_twice(@searches)
  }

  claim if result is :point(_, _, _, _) | :follow(_, _, _) { is_reliable(@searches) }

  // A test's two directions disagree, and a control's are equal.
  claim if result is :point(_, _, _, _) {
    question = @questions[@answers.size]
    apart = (question.map_bearing - question.walked_bearing).abs()
    if question.kind is :test { 45 <= apart <= 315 } else { apart == 0 }
  }

  // Nobody whose session is over is given anything more to do.
  claim (result is :over) == (@phase is :finished | :excused | :stopped)

  // It's the question that the next answer will be saved for.
  claim (result is :point(_, _, _, _)) == (@phase is :pointing)
  claim if result is :point(from, to, _, _) {
    from == @questions[@answers.size].route.from and to == @questions[@answers.size].route.to
  }

  match @phase {
    :exploring => :explore(maze.view(@trail.pose), @trail.untried_ways(), @trail.corridors_left())
    :searching(search) => :find(maze.view(@trail.pose), search.to)
    :following(lead) => :follow(maze.view(@trail.pose), lead.to, lead.directions[0])
    :pointing => {
      route = @questions[@answers.size].route
      :point(route.from, route.to, @answers.size + 1, @questions.size)
    }
    :finished | :excused | :stopped => :over
  }
}
