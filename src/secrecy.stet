// Proves what a participant's replies don't depend on. Nothing calls this code.
//
// A reply is `describe_reply` of an action's news and the session's prompt, as `Visit.respond`
// claims. Each proof makes that reply twice, with the secret changed, and shows that the two agree.
import ./compass { Degrees, Way }
import ./maze { Maze }
import ./narrator { describe_reply, News }
import ./participant { Action }
import ./session { Session }

fn news_of(action: Action, edit session: Session, maze: Maze) -> News {
  // This keeps the first proof below from taking a long search.
  claim session.trail.steps
    == (old session).trail.steps + if result is :stepped(_, _) { 1 } else { 0 }

  action.apply(edit session, maze) catch refusal { :refused(refusal) }
}

// True if two people see the same place and exits, and have as much left to explore.
spec fn look_alike(one: Session, one_maze: Maze, other: Session, other_maze: Maze) -> Bool {
  one_maze.view(one.trail.pose) == other_maze.view(other.trail.pose)
    and one.trail.untried_ways() == other.trail.untried_ways()
    and one.trail.corridors_left() == other.trail.corridors_left()
}

// True if the pointing has begun or a led walk is about to, which the questions so far decide.
spec fn has_task_from_questions(session: Session, maze: Maze) -> Bool {
  session.phase is :pointing
    or (session.phase is :following(_) and maze.landmark_at(session.trail.pose.spot) is not none)
}

// Two people who have done equally well try the same move, anywhere in any two mazes. So one may
// cross a join while the other doesn't. If their surroundings look alike before and after, they're
// told the same. That includes two who are partway through the same directions. The exception is
// when the pointing or a led walk begins, since that depends on routes whose two directions
// disagree, and even then they're told the same about the step itself.
pub fn a_join_changes_no_reply(
  edit one: Session,
  one_maze: Maze,
  edit other: Session,
  other_maze: Maze,
  way: Way,
) -> ProofOnly<Bool> fails nothing {
  claim result

  spec began_alike = one.phase.is_learning()
    and one.is_level_with(other)
    and look_alike(one, one_maze, other, other_maze)
  spec phase_before = one.phase
  one_news = news_of(:walk(way), edit one, one_maze)
  other_news = news_of(:walk(way), edit other, other_maze)

  // They reach the same landmark or none, so they're scored alike and given the same next task.
  spec alike = began_alike and look_alike(one, one_maze, other, other_maze)
  prove if alike {
    one_maze.landmark_at(one.trail.pose.spot) == other_maze.landmark_at(other.trail.pose.spot)
  }

  prove if alike { one_news == other_news }
  prove if alike { identical(one.searches, other.searches) }

  // They're left in the same phase, with the same directions if they're being led.
  spec is_excepted =
    has_task_from_questions(one, one_maze) or has_task_from_questions(other, other_maze)
  prove if alike { one.trail.steps == other.trail.steps }
  prove if alike {
    one.phase is not :finished | :stopped and other.phase is not :finished | :stopped
  }

  prove if alike and not is_excepted { (one.phase is :excused) == (other.phase is :excused) }
  prove if alike and not is_excepted { (one.phase is :exploring) == (other.phase is :exploring) }
  prove if alike and not is_excepted and one.phase is :following(a) {
    other.phase is :following(b) and a == b
  }

  prove if alike and not is_excepted and other.phase is :following(_) { one.phase is :following(_) }

  // A searcher either keeps their target, or is given one by their searches and their seed.
  spec here = one_maze.landmark_at(one.trail.pose.spot)
  spec is_midway = phase_before is :searching(search) and here != search.to
  prove if alike and is_midway and one.phase is :searching(a) and other.phase is :searching(b) {
    a.to == b.to
  }

  prove if alike and not is_midway and one.phase is :searching(a) and other.phase is :searching(b) {
    a.to == b.to
  }

  prove if alike and not is_excepted { identical(one.prompt(one_maze), other.prompt(other_maze)) }

  one_reply = describe_reply(one_news, one.prompt(one_maze))
  other_reply = describe_reply(other_news, other.prompt(other_maze))

  proof_only(
    if began_alike and look_alike(one, one_maze, other, other_maze) {
      one_news == other_news and (one_reply == other_reply or is_excepted)
    },
  )
}

// Whichever way someone points, they're told the same. So they can't learn how well they did.
pub fn an_answer_changes_no_reply(
  session: Session,
  maze: Maze,
  answer: Degrees,
  other_answer: Degrees,
) -> Bool fails nothing {
  claim result

  var one = copy session, other = copy session
  one_news = news_of(:point(answer), edit one, maze)
  other_news = news_of(:point(other_answer), edit other, maze)
  describe_reply(one_news, one.prompt(maze)) == describe_reply(other_news, other.prompt(maze))
}

// Two people are asked about the same pairs in the same order, and are at the same question.
// They're told the same, before and after anything that they try, whichever of their questions are
// controls.
pub fn a_kind_changes_no_reply(
  edit one: Session,
  edit other: Session,
  maze: Maze,
  action: Action,
) -> ProofOnly<Bool> fails nothing {
  claim result

  spec began_alike = one.phase is :pointing
    and other.phase is :pointing
    and one.answers.size == other.answers.size
    and one.questions.size == other.questions.size
    and every i, question in one.questions {
      question.route.from == other.questions[i].route.from
        and question.route.to == other.questions[i].route.to
    }

  spec were_asked_alike = identical(one.prompt(maze), other.prompt(maze))
  one_reply = describe_reply(news_of(action, edit one, maze), one.prompt(maze))
  other_reply = describe_reply(news_of(action, edit other, maze), other.prompt(maze))
  proof_only(if began_alike { were_asked_alike and one_reply == other_reply })
}
