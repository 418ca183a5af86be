import random
import ./layout
import ./maze { Maze }
import ./session { Session }

const ordinary: Maze = layout.read("""
    F   W
    |   |
  P-r-+-l-S
    |   |
    +   +
    |   |
  C-i-+-p-T
    |   |
    +   +
    |   |
    +-c-+
  """)

// The same corridors, but the southern loop has been cut off, turned, moved and joined on again.
const folded: Maze = layout.read("""
    F   W       +1
    |   |       |
  P-r-+-l-S     c
    |   |       |
    +   +       +2
    |   |
  C-i-+-p-T
    |   |
    +   +
    1   2
  """)

// Returns all that someone is told while they try these moves.
fn transcript(maze: Maze, seed: u64, ways: [Way]) -> List<Text> {
  var session = Session(maze, seed), told = List<Text>()
  for way in ways {
    news = News.stepped(way, session.walk(maze, way)) catch refusal { News.refused(refusal) }
    told.push(describe_reply(news, session.prompt(maze)))
  }

  told
}

test "a maze with a join is described word for word as one without it" {
  seed = u64(each(0..20))
  var rng = random.new(seed)
  ways = List.filled_by(2000, _ => Way.all[rng.below(4)])
  told = transcript(folded, seed, ways)
  expect told == transcript(ordinary, seed, ways)

  // The walk was long enough to cover the exploring and some searches.
  expect told.any(line => line.contains("You found the"))
}
