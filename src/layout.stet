// The maze that the study uses, and the reader for its drawing.
import ./compass { Heading, Spot }
import ./maze { Feature, Fixture, Landmark, Maze, Pose }

// North is up. A spot is a landmark's letter, a fixture's letter or a +, and lies in an even row
// and column. The two doorways that have the same digit are the ends of a hidden join.
pub const drawing = """
      F   W
      |   |
   1+-r-+-l-+-m-+2
          |   |
        +-+   C
        |
        c-S
      2 |
      + +-+   T
      |   |   |
    P-g-+-i-+-p
              |
              +
              1
  """

pub const study_maze: Maze = read(drawing)

// Panics if the drawing has a mistake, which for the study's maze stops the build.
pub fn read(picture: Str) -> Maze {
  rows = picture.lines()
  var features = Map<Spot, Feature>(), far_ends = Map<Pose, Pose>()
  var join_ends = Map<u8, List<Pose>>()
  for row, line in rows {
    for column, letter in line.bytes {
      if letter is ' ' | '-' | '|' | '1'..='9' { continue }
      if row % 2 != 0 or column % 2 != 0 { panic("a spot lies in an even row and column") }
      spot = Spot { x: column / 2, y: -row / 2 }
      features[spot] = feature_drawn_as(letter)
      for facing in Heading.all {
        doorway = Pose { spot, facing }
        match rows.get(row - facing.y)?.get(column + facing.x) {
          some('-' | '|') => far_ends[doorway] = doorway.stepped(:forward).turned(:back)
          some(mark) if mark.is_digit() => join_ends.get_or_insert(mark, []).push(doorway)
          else => {}
        }
      }
    }
  }

  for _, ends in join_ends {
    [one, other] = ends else panic("a join has two ends")
    far_ends[one] = other
    far_ends[other] = one
  }

  Maze { far_ends, features }
}

fn feature_drawn_as(letter: u8) -> Feature {
  if letter == '+' { return :bare }
  if Landmark.all.first_where(it => it.letter == letter) is some(found) { return :landmark(found) }
  :fixture(Fixture.all.first_where(it => it.letter == letter) else panic("an unknown letter"))
}
