// The words that a participant reads. This module is never given a maze or a session.
import ./compass { Way }
import ./maze { View }
import ./refusal { Refusal }
import ./session { Arrival, Prompt }

const how_to_walk = """
  Walk with forward, left, right and back, or just f, l, r and b. Each turns you that way and
  takes you ten paces. Type look to see where you are, or quit to take a break.
  """

const how_to_point =
  "Answer in whole degrees from straight ahead, as in: point 40 left, point 135 right, point 0."

const why_to_point = "The walking is over. Now you'll imagine yourself at a landmark, and point."

// What came of a command. Like a Prompt, it has no spot, heading or bearing.
pub type News =
  | stepped(way: Way, arrival: Arrival?)
  | noted
  | looked
  | asked_for_help
  | refused(Refusal)

// Every reply ends by saying what the participant sees now, and what they should do.
pub fn describe_reply(news: News, prompt: Prompt) -> Text {
  first_lines: Text = match news {
    :looked => return describe_prompt(prompt)
    :asked_for_help => return introduce(prompt)
    :stepped(way, arrival) => describe_step(way, arrival)
    :noted => "Noted."
    :refused(refusal) => describe_refusal(refusal)
  }

  "{first_lines}\n{describe_prompt(prompt)}"
}

// Describes a prompt with the instructions that suit it, for someone who arrives or asks for help.
pub fn introduce(prompt: Prompt) -> Text {
  match prompt {
    :explore(_, _, _) | :find(_, _) | :follow(_, _, _) => "{how_to_walk}\n{describe_prompt(prompt)}"
    :point(_, _, _, _) | :over => describe_prompt(prompt)
  }
}

fn describe_step(way: Way, arrival: Arrival?) -> Text {
  match arrival {
    none => describe_move(way)
    some(:found(landmark, was_direct)) => {
      verdict = if was_direct { "That was a good route." } else { "There's a more direct route." }
      "{describe_move(way)}\nYou found the {landmark.name}! {verdict}"
    }
    some(:reached(landmark)) => "{describe_move(way)}\nYou've reached the {landmark.name}."
  }
}

table describe_move(way: Way) -> Str {
  :forward => "You walk ten paces."
  :left    => "You turn left and walk ten paces."
  :right   => "You turn right and walk ten paces."
  :back    => "You turn around and walk ten paces."
}

table describe_refusal(refusal: Refusal) -> Str {
  :not_a_command => "Refused: that isn't a command. Try help."
  :not_an_angle  => "Refused: that isn't an angle."
  :too_soon      => "Refused: that came too soon. Read the question, then answer."
  :out_of_date   => "Refused: your session has moved on in another connection."
  :wall          => "Refused: there's a wall that way."
  :off_course    => "Refused: follow the directions."
  :pointing      => "Refused: you can't move while you're pointing."
  :not_pointing  => "Refused: there's nothing to point to yet."
  :over          => "Refused: your session is over."
}

fn describe_prompt(prompt: Prompt) -> Text {
  match prompt {
    :explore(view, _, 0) => {
      "{describe_view(view, [])}\nYou've walked every corridor. Now go to any dead end."
    }
    :explore(view, untried, corridors_left) => {
      stretches = corridors_left.with_noun("stretch", "stretches")
      "{describe_view(view, untried)}\nExplore every corridor: {stretches} to go."
    }
    :find(view, target) =>
      "{describe_view(view, [])}\nFind the {target.name}, as directly as you can."
    :follow(view, target, next) =>
      "{describe_view(view, [])}\nFollow the directions to the {target.name}. Next: {next.name}."
    :point(from, to, number, total) => {
      question = """
        Question {number} of {total}.
        You stand with your back to the {from.name}, looking down its corridor.
        Which way is the {to.name}, in a straight line through the walls?
        {how_to_point}
        """
      if number == 1 { "{why_to_point}\n{question}" } else { question }
    }
    :over => "That's the end of the study. Thank you for taking part."
  }
}

fn describe_view(view: View, untried: [Way]) -> Text {
  place = match view.feature {
    :bare => "The corridor is bare stone."
    :fixture(fixture) => "{fixture.look}."
    :landmark(landmark) => "The corridor ends at {landmark.look}."
  }

  ways = view.openings.map(way => if untried.has(way) { "{way.name} (new)" } else { "{way.name}" })
  "{place} Exits: {ways.join(", ")}."
}
