// Feeds with prefixes, watches and rewinds, against a plain model. It lists all that a subscriber
// is ever to be sent, and an acknowledgment is a place in that list.
import json
import random
import server/scenarios { CommandResult, HostProcess, power_loss, run_command, start_command }
import ./expected { progress, rewound, snapshot, transaction, watched }
import ./harness { files_named, status, succeed, type_lines, with_database }
import ./main { script_line }
import ./model { Model, long_story }
import ./sessions { Step }

with scenarios

// In order. The model's keys x, y and z are renamed a, ab and b, so that prefixes overlap.
const all_prefixes: List<Text> = ["a", "ab", "abc", "b"]

fn renamed(key: Str) -> Text {
  if key == "x" { "a" } else if key == "y" { "ab" } else { "b" }
}

fn is_followed(prefixes: [Text], key: Str) -> Bool {
  prefixes.is_empty() or prefixes.any(prefix => key.strip_prefix(prefix) is not none)
}

// A snapshot, a watch or a commit. A commit with no followed change has no text.
data Item { position: Int, revision: Int, is_commit: Bool, text: Text }

// `acknowledged` is how many of its items are.
data Team {
  first_prefixes: List<Text>,
  prefixes: List<Text>,
  items: List<Item>,
  acknowledged: Int = 0,
}

fn Team.new(model: Model, prefixes: List<Text>) -> Team {
  position = model.history.size
  table = model.table_at(position)
  keys = table.keys().sorted().filter(key => is_followed(prefixes, key))
  text = snapshot(position, keys.map(key => (key[..], table[key][..])))
  Team {
    first_prefixes: prefixes,
    prefixes,
    items: [Item { position, revision: 0, is_commit: false, text }],
  }
}

fn Team.last(self) -> Item { @items[@items.size - 1] }

fn Team.add_commits(edit self, model: Model) {
  for position in @last().position + 1..=model.history.size {
    commit = model.history[position - 1]
    followed = commit.changes.filter(it => is_followed(@prefixes, it.key))
    changes = followed.map(it => (it.key[..], it.before.map(v => v[..]), it.after.map(v => v[..])))
    text = if changes.is_empty() { "" } else { transaction(position, commit.session, changes) }
    @items.push(Item { position, revision: @last().revision, is_commit: true, text })
  }
}

fn Team.add_watch(edit self, model: Model, prefixes: List<Text>) {
  (position, revision) = (model.history.size, @last().revision + 1)
  table = model.table_at(position)
  sorted = table.keys().sorted()
  var keys = List<(Str, Str?)>()
  for key in sorted {
    if is_followed(prefixes, key) and not is_followed(@prefixes, key) {
      keys.push((key, table[key]))
    }

    if is_followed(@prefixes, key) and not is_followed(prefixes, key) { keys.push((key, none)) }
  }

  text = watched(position, revision, prefixes, keys)
  @items.push(Item { position, revision, is_commit: false, text })
  @prefixes = prefixes
}

fn Team.feed(self, limit: Int) -> Text {
  var text = if @acknowledged == 0 { copy @items[0].text } else { "" }
  var left = limit, shown = @items[max(@acknowledged - 1, 0)].position
  for item in @items[max(@acknowledged, 1)..] {
    if left == 0 { break }
    if item.text.is_empty() { continue }
    text.add(item.text)
    shown = item.position
    if item.is_commit { left -= 1 }
  }

  if left > 0 and @last().position > shown { text + progress(@last().position) } else { text }
}

// Tries a place near one of its items, which is accepted just if the rest of the list has it.
fn Team.try_ack(edit self, name: Str, edit rng: random.Rng) {
  near = @items[max(@acknowledged - 2, 0)..]
  aimed = near[rng.below(near.size)]
  position = aimed.position + if rng.below(5) == 0 { 1 } else { 0 }
  revision = aimed.revision + if rng.below(5) == 0 { 1 } else { 0 }
  found = @items.find_where(item => item.position == position and item.revision == revision)
  exit_code = run_command("db ack {name} {position} {revision}").exit_code
  if found is some(index) and index + 1 >= @acknowledged {
    expect exit_code == 0
    @acknowledged = index + 1
  } else {
    expect exit_code == 1
  }
}

fn with_renamed_key(drawn: Step) -> Step {
  match drawn {
    :put(key, value) => :put(renamed(key), value)
    :delete(key) => :delete(renamed(key))
    else => drawn
  }
}

fn work(writer: HostProcess, edit model: Model, seed: u64) {
  var typed = List<Text>()
  for turn in long_story(seed).first_items(25) {
    for drawn in model.steps_for(turn) {
      step = with_renamed_key(drawn)
      _ = model.run(turn.who.name, step)
      typed.push(script_line(turn.who.name, step))
    }
  }

  type_lines(writer, typed)
}

test "every feed agrees with the model, whatever its own subscriber and the other one do" (
  seed: u64,
) {
  set_time_limit(300s)
  with_database(() => {
    var rng = random.new(seed), model = Model(), teams = Map<Text, Team>()
    var writer = start_command("db run")
    for _ in 0..30 {
      name = if rng.below(3) == 0 { "audit" } else { "search" }
      match rng.below(12) {
        0..=3 => work(writer, edit model, u64(rng.below(1 << 32)))
        4..=6 => {
          prefixes = all_prefixes.filter(_ => rng.below(3) == 0)
          operands = "{name} {prefixes.reversed().join(" ")}"
          if edit teams.get(name) is some(team) {
            _ = succeed("watch {operands}")
            team.add_watch(model, prefixes)
          } else {
            _ = succeed("subscribe {operands}")
            teams[name] = Team(model, prefixes)
          }
        }
        7..=9 => if edit teams.get(name) is some(team) { team.try_ack(name, edit rng) }
        10 => type_lines(writer, ["checkpoint"])
        else => {
          if rng.below(2) == 0 { writer.signal(:kill) } else { power_loss() }
          model.crash()
          writer = start_command("db run")
        }
      }

      for _, edit team in teams { team.add_commits(model) }
      if teams.get(name) is some(team) {
        limit = if rng.below(3) == 0 { rng.below(3) } else { 1000 }
        expect succeed("--spill-bytes 30 feed {name} --limit {limit}") == team.feed(limit)
      }
    }

    // Once all is acknowledged, nothing is kept.
    writer.signal(:kill)
    _ = succeed("checkpoint")
    for name, team in teams {
      expect succeed("feed {name}") == team.feed(1000)
      _ = succeed("ack {name} {team.last().position} {team.last().revision}")
    }

    expect status("log_start") == status("log_end") and files_named("table-").size <= 1
  })
}

// The byte of the log at which each session's transaction began, and each commit's in order.
data Begins { open: Map<Text, Int> = Map(), committed: List<Int> = [] }

// Like `work`, but it asks `status` where each transaction will begin.
fn Begins.work(edit self, writer: HostProcess, edit model: Model, seed: u64) {
  for turn in long_story(seed).first_items(25) {
    session = turn.who.name
    for drawn in model.steps_for(turn) {
      step = with_renamed_key(drawn)
      if model.run(session, step) is some(:committed(some(_))) { @committed.push(@open[session]) }
      if step is :begin {
        type_lines(writer, [])
        @open[session] = status("log_end")
      }

      writer.type_text("{script_line(session, step)}\n")
    }
  }

  type_lines(writer, [])
}

// Starts its list at an earlier position, with the commits from before it subscribed.
fn Team.extend_back(edit self, model: Model, position: Int) {
  var earlier = Team { ..self, prefixes: @first_prefixes, items: [Item { ..@items[0], position }] }
  earlier.add_commits(model)
  added = @items[0].position - position
  @items = earlier.items[..added + 1] + @items[1..]
  @acknowledged += added
}

// A rewind is accepted just if it has acknowledged its snapshot, it goes back over commits alone,
// and none of those began before `log_start`.
fn Team.try_rewind(edit self, name: Str, position: Int, model: Model, begins: Begins) {
  before = succeed("status")
  log_start = json.parse(before).at("log_start").int()
  ended = run_command("db rewind {name} {position}")
  reached = @items[max(@acknowledged - 1, 0)]
  watches = @items[..@acknowledged].filter(item => not item.is_commit and item.revision > 0)
  is_behind = @acknowledged > 0 and position <= reached.position
  if not is_behind
      or watches.any(watch => watch.position > position)
      or begins.committed[position..].any(began => began < log_start) {
    expect ended.exit_code == 1 and ended.stderr.contains("subscribe anew") == is_behind
    expect succeed("status") == before
    return
  }

  expect ended == CommandResult { exit_code: 0, stdout: rewound(name, position) }
  expect status("log_start") == log_start
  if position < @items[0].position { @extend_back(model, position) }
  @acknowledged -= reached.position - position
}

test "a rewind is accepted just when its feed is still there, and changes no other feed" (
  seed: u64,
) {
  set_time_limit(300s)
  with_database(() => {
    var rng = random.new(seed), model = Model(), teams = Map<Text, Team>(), begins = Begins {}
    var writer = start_command("db run")
    for _ in 0..40 {
      name = if rng.below(4) == 0 { "audit" } else { "search" }
      prefixes = all_prefixes.filter(_ => rng.below(4) == 0)
      match rng.below(16) {
        0..=3 => begins.work(writer, edit model, u64(rng.below(1 << 32)))
        4 => type_lines(writer, ["checkpoint"])
        5 => {
          if rng.below(2) == 0 { writer.signal(:kill) } else { power_loss() }
          model.crash()
          writer = start_command("db run")
          type_lines(writer, [])
        }
        luck => if edit teams.get(name) is some(team) {
          if luck == 6 {
            _ = succeed("watch {name} {prefixes.join(" ")}")
            team.add_watch(model, prefixes)
          } else if luck == 7 {
            team.try_ack(name, edit rng)
          } else {
            if luck < 12 {
              _ = succeed("ack {name} {team.last().position} {team.last().revision}")
              team.acknowledged = team.items.size
            }

            near = team.items[max(team.acknowledged - 1, 0)].position
            team.try_rewind(name, max(near + 1 - rng.below(5), 0), model, begins)
          }
        } else {
          _ = succeed("subscribe {name} {prefixes.join(" ")}")
          teams[name] = Team(model, prefixes)
        }
      }

      for other, edit team in teams {
        team.add_commits(model)
        expect succeed("--spill-bytes 30 feed {other}") == team.feed(1000)
      }
    }
  })
}
