// Participants answer their questions. Answers that come too soon are in early_answers.tests.
import tasks
import server/scenarios { close, power_loss, set_disk_fault, start, write_bytes }
import ../main { with_server }
import ./client {
  answer, begin, learn, read_the_question, resume, saved_answers, send, try_to_send,
}

with scenarios

test "pointing is refused while learning, and movement is refused while pointing" {
  with_server(() => {
    code = begin("ann")
    expect send("ann", "point 0").starts_with("Refused: there's nothing to point to yet.")

    reply = learn("ann")
    question = send("ann", "look")
    expect reply.ends_with(question) and question.starts_with("The walking is over.")
    for command in ["forward", "left", "right", "back", "f", "L", "r", "b"] {
      expect send("ann", command) == "Refused: you can't move while you're pointing.\n{question}"
    }

    expect send("ann", "point 999") == "Refused: that isn't an angle.\n{question}"

    // Starting again is no way around it.
    power_loss()
    start([])
    expect resume("later", code) == question
    expect send("later", "back").starts_with("Refused: you can't move")
    expect answer("later", "30 left").starts_with("Noted.\nQuestion 2 of")
  })
}

test "an answer isn't saved for a question that its connection wasn't shown" {
  with_server(() => {
    code = begin("ann")
    _ = learn("ann")
    _ = resume("twin", code)
    expect send("ann", "point 10").starts_with("Noted.\nQuestion 2 of")

    reply = answer("twin", "20")
    expect reply.starts_with("Refused: your session has moved on") and reply.contains("Question 2")
    expect answer("twin", "30").starts_with("Noted.\nQuestion 3 of")
  })
}

test "when one code answers on two connections at once, just the noted answer is saved" {
  with_server(() => {
    code = begin("ann")
    _ = learn("ann")
    _ = resume("twin", code)
    read_the_question()
    (ann, twin) = simulate(only: [], () => {
      tasks.all(() => send("ann", "point 10"), () => send("twin", "point 20"))
    })

    expect ann.starts_with("Noted.") != twin.starts_with("Noted.")
    expect ann.contains("Question 2 of") and twin.contains("Question 2 of")
    expect saved_answers("ann") == [if ann.starts_with("Noted.") { 10 } else { 20 }]
  })
}

test "a connection that's behind may act once it has been shown the session" {
  with_server(() => {
    _ = resume("twin", begin("ann"))
    _ = send("ann", "back")
    expect send("twin", each("look", "", "help", "dance", "point up")).contains("Wind chimes")
    expect send("twin", "back").starts_with("You turn around")
  })
}

test "whatever fails, an answer that was noted is kept, and isn't counted twice" {
  set_time_limit(120s)  // Each run has to learn the maze first.
  with_server(() => {
    code = begin("ann")
    _ = learn("ann")
    reply = simulate(() => try_to_send("ann", "point 10"))

    prompt = resume("later", code)
    expect prompt.contains("Question 2 of")
      or (prompt.contains("Question 1 of") and not reply.contains("Noted"))

    // The first answer may still be on its way to the disk, and then a second has to be refused.
    is_replaced = prompt.contains("Question 1 of") and answer("later", "20").starts_with("Noted.")
    expect saved_answers("ann") == [if is_replaced { 20 } else { 10 }]
  })
}

test "a question that's shown again while its answer is being saved can't be answered twice" {
  with_server(() => {
    code = begin("ann")
    _ = learn("ann")
    set_disk_fault(:slow(5s))
    expect write_bytes("ann", "point 10\n", 100ms).bytes().is_empty()
    close("ann")

    expect resume("later", code).contains("Question 1 of")
    reply = answer("later", "20")
    expect reply.starts_with("Refused: your session has moved on") and reply.contains("Question 2")
    expect saved_answers("ann") == [10]
  })
}
