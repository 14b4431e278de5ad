// Feeds with prefixes and watches, against a plain model. It lists all that a subscriber is ever to
// be sent, and an acknowledgment is a place in that list.
import random
import server/scenarios { HostProcess, power_loss, run_command, start_command }
import ./choices { progress, watched }
import ./main {
  files_named, script_line, snapshot, status, succeed, transaction, type_lines, with_database,
}
import ./model { Model, long_story }
import ./sessions { Step }

with scenarios

// In order. The model's keys x, y and z are renamed a, ab and b, so that prefixes overlap.
const all_prefixes: List<Text> = ["a", "ab", "abc", "b"]

fn renamed(key: Str) -> Text {
  if key == "x" { "a" } else if key == "y" { "ab" } else { "b" }
}

fn is_followed(prefixes: [Text], key: Str) -> Bool {
  prefixes.is_empty() or prefixes.any(prefix => key.strip_prefix(prefix) is not none)
}

// A snapshot, a watch or a commit. A commit with no followed change has no text.
data Item { position: Int, revision: Int, is_commit: Bool, text: Text }

// `acknowledged` is how many of its items are.
data Team { prefixes: List<Text>, items: List<Item>, acknowledged: Int = 0 }

fn Team.new(model: Model, prefixes: List<Text>) -> Team {
  position = model.history.size
  table = model.table_at(position)
  keys = table.keys().sorted().filter(key => is_followed(prefixes, key))
  text = snapshot(position, keys.map(key => (key[..], table[key][..])))
  Team { prefixes, items: [Item { position, revision: 0, is_commit: false, text }] }
}

fn Team.last(self) -> Item { @items[@items.size - 1] }

fn Team.add_commits(edit self, model: Model) {
  for position in @last().position + 1..=model.history.size {
    committed = model.history[position - 1]
    followed = committed.changes.filter(it => is_followed(@prefixes, it.key))
    changes = followed.map(it => (it.key[..], it.before.map(v => v[..]), it.after.map(v => v[..])))
    text = if changes.is_empty() { "" } else { transaction(position, committed.session, changes) }
    @items.push(Item { position, revision: @last().revision, is_commit: true, text })
  }
}

fn Team.add_watch(edit self, model: Model, prefixes: List<Text>) {
  (position, revision) = (model.history.size, @last().revision + 1)
  table = model.table_at(position)
  sorted = table.keys().sorted()
  var keys = List<(Str, Str?)>()
  for key in sorted {
    if is_followed(prefixes, key) and not is_followed(@prefixes, key) {
      keys.push((key, table[key]))
    }

    if is_followed(@prefixes, key) and not is_followed(prefixes, key) { keys.push((key, none)) }
  }

  text = watched(position, revision, prefixes, keys)
  @items.push(Item { position, revision, is_commit: false, text })
  @prefixes = prefixes
}

fn Team.feed(self, limit: Int) -> Text {
  var text = if @acknowledged == 0 { copy @items[0].text } else { "" }
  var left = limit, shown = @items[max(@acknowledged - 1, 0)].position
  for item in @items[max(@acknowledged, 1)..] {
    if left == 0 { break }
    if item.text.is_empty() { continue }
    text.add(item.text)
    shown = item.position
    if item.is_commit { left -= 1 }
  }

  if left > 0 and @last().position > shown { text + progress(@last().position) } else { text }
}

// Tries a place near one of its items, which is accepted just if the rest of the list has it.
fn Team.try_ack(edit self, name: Str, edit rng: random.Rng) {
  near = @items[max(@acknowledged - 2, 0)..]
  aimed = near[rng.below(near.size)]
  position = aimed.position + if rng.below(5) == 0 { 1 } else { 0 }
  revision = aimed.revision + if rng.below(5) == 0 { 1 } else { 0 }
  found = @items.find_where(item => item.position == position and item.revision == revision)
  exit_code = run_command("db ack {name} {position} {revision}").exit_code
  if found is some(index) and index + 1 >= @acknowledged {
    expect exit_code == 0
    @acknowledged = index + 1
  } else {
    expect exit_code == 1
  }
}

fn work(writer: HostProcess, edit model: Model, seed: u64) {
  var typed = List<Text>()
  for turn in long_story(seed).first_items(25) {
    for drawn in model.steps_for(turn) {
      step: Step = match drawn {
        :put(key, value) => :put(renamed(key), value)
        :delete(key) => :delete(renamed(key))
        else => drawn
      }

      _ = model.run(turn.who.name, step)
      typed.push(script_line(turn.who.name, step))
    }
  }

  type_lines(writer, typed)
}

test "every feed agrees with the model, whatever its own subscriber and the other one do" (
  seed: u64,
) {
  set_time_limit(300s)
  with_database(() => {
    var rng = random.new(seed), model = Model(), teams = Map<Text, Team>()
    var writer = start_command("db run")
    for _ in 0..30 {
      name = if rng.below(3) == 0 { "audit" } else { "search" }
      match rng.below(12) {
        0..=3 => work(writer, edit model, u64(rng.below(1 << 32)))
        4..=6 => {
          prefixes = all_prefixes.filter(_ => rng.below(3) == 0)
          operands = "{name} {prefixes.reversed().join(" ")}"
          if edit teams.get(name) is some(team) {
            _ = succeed("watch {operands}")
            team.add_watch(model, prefixes)
          } else {
            _ = succeed("subscribe {operands}")
            teams[name] = Team(model, prefixes)
          }
        }
        7..=9 => if edit teams.get(name) is some(team) { team.try_ack(name, edit rng) }
        10 => type_lines(writer, ["checkpoint"])
        else => {
          if rng.below(2) == 0 { writer.signal(:kill) } else { power_loss() }
          model.crash()
          writer = start_command("db run")
        }
      }

      for _, edit team in teams { team.add_commits(model) }
      if teams.get(name) is some(team) {
        limit = if rng.below(3) == 0 { rng.below(3) } else { 1000 }
        expect succeed("--spill-bytes 30 feed {name} --limit {limit}") == team.feed(limit)
      }
    }

    // Once all is acknowledged, nothing is kept.
    writer.signal(:kill)
    _ = succeed("checkpoint")
    for name, team in teams {
      expect succeed("feed {name}") == team.feed(1000)
      _ = succeed("ack {name} {team.last().position} {team.last().revision}")
    }

    expect status("log_start") == status("log_end") and files_named("table-").size <= 1
  })
}
