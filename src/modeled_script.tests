// A running script and the model, which are given the same steps.
import server/scenarios { HostProcess, start_command }
import ./harness { Crash, restart, status, type_lines }
import ./model { Model, long_story }
import ./sessions { Step }

// The byte of the log at which each session's transaction began, and each commit's in order.
pub data Begins { open: Map<Text, Int> = Map(), committed: List<Int> = [] }

// With `begins`, it asks `status` where each transaction will begin, so its batches are smaller.
pub data ModeledScript { writer: HostProcess, model: Model, begins: Begins? }

pub fn ModeledScript.new(begins: Begins? = none) -> ModeledScript {
  ModeledScript { writer: start_command("db run"), model: Model(), begins }
}

// Plays the first turns of that seed's story, and waits until they are durable.
pub fn ModeledScript.play(edit self, seed: u64, turn_count: Size) {
  var typed = List<Text>()
  for turn in long_story(seed).first_items(turn_count) {
    session = turn.who.name
    for drawn in @model.steps_for(turn) {
      step = with_renamed_key(drawn)
      reply = @model.run(session, step)
      if edit @begins is some(begins) {
        if reply is some(:committed(some(_))) { begins.committed.push(begins.open[session]) }
        if step is :begin {
          type_lines(@writer, replace(edit typed, []))
          begins.open[session] = status("log_end")
        }
      }

      typed.push(script_line(session, step))
    }
  }

  type_lines(@writer, typed)
}

pub fn ModeledScript.crash(edit self, crash: Crash) {
  restart(edit @writer, crash)
  @model.crash()
}

// The model's keys x, y and z become a, ab and b, so that prefixes overlap.
fn renamed(key: Str) -> Text {
  if key == "x" { "a" } else if key == "y" { "ab" } else { "b" }
}

fn with_renamed_key(drawn: Step) -> Step {
  match drawn {
    :put(key, value) => :put(renamed(key), value)
    :delete(key) => :delete(renamed(key))
    :get(key) => :get(renamed(key))
    else => drawn
  }
}

fn script_line(session: Str, step: Step) -> Text {
  words = match step {
    :put(key, value) => "put {key} {value}"
    :get(word) | :delete(word) | :savepoint(word) | :release(word) => "{step.name} {word}"
    :rollback_to(name) => "rollback to {name}"
    :begin | :commit | :rollback => "{step.name}"
  }

  "{session}: {words}"
}
