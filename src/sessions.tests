import ./model { Model, Turn, long_story }

test "sessions agree with the model" (turns: List<Turn>, seed: u64) {
  var sessions = Sessions(Map(), 0), model = Model(), at = 0
  for turn in turns + long_story(seed) {
    for step in model.steps_for(turn) {
      expect sessions.run(turn.who.name, step, at).reply == model.run(turn.who.name, step)
      expect sessions.rows == model.table_at(model.history.size)
      expect sessions.oldest_open() == sessions.open.map((_, open) => open.id).min()
      at += 1
    }
  }
}

fn replies(steps: [(Str, Step)]) -> List<Reply> {
  var sessions = Sessions(Map(), 0), all = List<Reply>()
  for at, (session, step) in steps {
    if sessions.run(session, step, at).reply is some(reply) { all.push(reply) }
  }

  all
}

test "a transaction with a refused write can't commit the rest" {
  expect replies([
    ("ann", :begin),
    ("bo", :begin),
    ("ann", :put("x", "1")),
    ("bo", :put("y", "2")),
    ("bo", :put("x", "2")),
    ("bo", :commit),
    ("ann", :get("y")),
  ]) == [:refused(:locked), :refused(:commit_rolled_back), :value("y", none)]
}

test "rolling back to a savepoint frees its keys, and mends a refusal" {
  expect replies([
    ("ann", :begin),
    ("ann", :savepoint("s")),
    ("ann", :put("x", "1")),
    ("bo", :begin),
    ("bo", :savepoint("s")),
    ("bo", :put("x", "2")),
    ("ann", :rollback_to("s")),
    ("bo", :rollback_to("s")),
    ("bo", :put("x", "2")),
    ("bo", :commit),
    ("ann", :get("x")),
    ("ann", :commit),
  ]) == [:refused(:locked), :committed(1), :value("x", "2"), :committed(none)]
}
