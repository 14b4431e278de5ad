// Feeds against a plain model: first of every key, and then with prefixes, watches and rewinds.
import json
import random
import server/scenarios { CommandResult, run_command }
import ./expected { progress, rewound, snapshot, transaction, watched }
import ./harness { Crash, files_named, status, succeed, type_lines, with_database }
import ./model { Model }
import ./modeled_script { Begins, ModeledScript }

with scenarios

type Reader = search | audit

// A subscriber's first action subscribes it, and later ones acknowledge some of its feed.
type Action = work(seed: u64) | visit(Reader, u8) | checkpoint | kill | cut_power
type Actions = List<Action> where it.size <= 14

data Place { position: Int, needs_snapshot: Bool }

fn model_snapshot(model: Model, position: Int) -> Text {
  table = model.table_at(position)
  keys = table.keys().sorted()
  snapshot(position, keys.map(key => (key[..], table[key][..])))
}

fn model_feed(model: Model, place: Place) -> Text {
  var text = if place.needs_snapshot { model_snapshot(model, place.position) } else { "" }
  for index in place.position..model.history.size {
    commit = model.history[index]
    changes =
      commit.changes.map(it => (it.key[..], it.before.map(v => v[..]), it.after.map(v => v[..])))
    text.add(transaction(index + 1, commit.session, changes))
  }

  text
}

test "the table and every feed agree with the model" (actions: Actions) {
  set_time_limit(300s)
  with_database(() => {
    var script = ModeledScript(), places = Map<Reader, Place>()
    for action in actions {
      match action {
        :work(seed) => script.play(seed, 30)
        :visit(reader, luck) => if places.get(reader) is some(place) {
          position = place.position + Int(luck) % (script.model.history.size - place.position + 1)
          _ = succeed("ack {reader.name} {position}")
          places[reader] = Place { position, needs_snapshot: false }
        } else {
          _ = succeed("subscribe {reader.name}")
          places[reader] = Place { position: script.model.history.size, needs_snapshot: true }
        }
        :checkpoint => type_lines(script.writer, ["checkpoint"])
        :kill => script.crash(:kill)
        :cut_power => script.crash(:cut_power)
      }

      for reader, place in places {
        expect succeed("--spill-bytes 30 feed {reader.name}") == model_feed(script.model, place)
      }
    }

    expect succeed("table") == model_snapshot(script.model, script.model.history.size)
  })
}

// In order. The script's keys are a, ab and b.
const all_prefixes: List<Text> = ["a", "ab", "abc", "b"]

fn is_followed(prefixes: [Text], key: Str) -> Bool {
  prefixes.is_empty() or prefixes.any(prefix => key.strip_prefix(prefix) is not none)
}

// A snapshot, a watch or a commit. A commit with no followed change has no text.
data Item { position: Int, revision: Int, is_commit: Bool, text: Text }

// It lists all that a subscriber is ever to be sent. An acknowledgment is a place in that list, and
// `acknowledged` is how many items lie before it.
data Team {
  first_prefixes: List<Text>,
  prefixes: List<Text>,
  items: List<Item>,
  acknowledged: Int = 0,
}

fn Team.new(model: Model, prefixes: List<Text>) -> Team {
  position = model.history.size
  table = model.table_at(position)
  keys = table.keys().sorted().filter(key => is_followed(prefixes, key))
  text = snapshot(position, keys.map(key => (key[..], table[key][..])))
  Team {
    first_prefixes: prefixes,
    prefixes,
    items: [Item { position, revision: 0, is_commit: false, text }],
  }
}

fn Team.last(self) -> Item { @items[@items.size - 1] }

fn Team.add_commits(edit self, model: Model) {
  for position in @last().position + 1..=model.history.size {
    commit = model.history[position - 1]
    followed = commit.changes.filter(it => is_followed(@prefixes, it.key))
    changes = followed.map(it => (it.key[..], it.before.map(v => v[..]), it.after.map(v => v[..])))
    text = if changes.is_empty() { "" } else { transaction(position, commit.session, changes) }
    @items.push(Item { position, revision: @last().revision, is_commit: true, text })
  }
}

fn Team.add_watch(edit self, model: Model, prefixes: List<Text>) {
  (position, revision) = (model.history.size, @last().revision + 1)
  table = model.table_at(position)
  sorted = table.keys().sorted()
  var keys = List<(Str, Str?)>()
  for key in sorted {
    if is_followed(prefixes, key) and not is_followed(@prefixes, key) {
      keys.push((key, table[key]))
    }

    if is_followed(@prefixes, key) and not is_followed(prefixes, key) { keys.push((key, none)) }
  }

  text = watched(position, revision, prefixes, keys)
  @items.push(Item { position, revision, is_commit: false, text })
  @prefixes = prefixes
}

fn Team.feed(self, limit: Int) -> Text {
  var text = if @acknowledged == 0 { copy @items[0].text } else { "" }
  var left = limit, shown = @items[max(@acknowledged - 1, 0)].position
  for item in @items[max(@acknowledged, 1)..] {
    if left == 0 { break }
    if item.text.is_empty() { continue }
    text.add(item.text)
    shown = item.position
    if item.is_commit { left -= 1 }
  }

  if left > 0 and @last().position > shown { text + progress(@last().position) } else { text }
}

// Tries a place near one of its items, which is accepted just if the rest of the list has it.
fn Team.try_ack(edit self, name: Str, edit rng: random.Rng) {
  near = @items[max(@acknowledged - 2, 0)..]
  aimed = near[rng.below(near.size)]
  position = aimed.position + if rng.below(5) == 0 { 1 } else { 0 }
  revision = aimed.revision + if rng.below(5) == 0 { 1 } else { 0 }
  found = @items.find_where(item => item.position == position and item.revision == revision)
  exit_code = run_command("db ack {name} {position} {revision}").exit_code
  if found is some(index) and index + 1 >= @acknowledged {
    expect exit_code == 0
    @acknowledged = index + 1
  } else {
    expect exit_code == 1
  }
}

test "every feed agrees with the model, whatever its own subscriber and the other one do" (
  seed: u64,
) {
  set_time_limit(300s)
  with_database(() => {
    var rng = random.new(seed), script = ModeledScript(), teams = Map<Text, Team>()
    for _ in 0..30 {
      name = if rng.below(3) == 0 { "audit" } else { "search" }
      match rng.below(12) {
        0..=3 => script.play(u64(rng.below(1 << 32)), 25)
        4..=6 => {
          prefixes = all_prefixes.filter(_ => rng.below(3) == 0)
          operands = "{name} {prefixes.reversed().join(" ")}"
          if edit teams.get(name) is some(team) {
            _ = succeed("watch {operands}")
            team.add_watch(script.model, prefixes)
          } else {
            _ = succeed("subscribe {operands}")
            teams[name] = Team(script.model, prefixes)
          }
        }
        7..=9 => if edit teams.get(name) is some(team) { team.try_ack(name, edit rng) }
        10 => type_lines(script.writer, ["checkpoint"])
        else => script.crash(Crash.all[rng.below(2)])
      }

      for _, edit team in teams { team.add_commits(script.model) }
      if teams.get(name) is some(team) {
        limit = if rng.below(3) == 0 { rng.below(3) } else { 1000 }
        expect succeed("--spill-bytes 30 feed {name} --limit {limit}") == team.feed(limit)
      }
    }

    // Once all is acknowledged, nothing is kept.
    script.writer.signal(:kill)
    _ = succeed("checkpoint")
    for name, team in teams {
      expect succeed("feed {name}") == team.feed(1000)
      _ = succeed("ack {name} {team.last().position} {team.last().revision}")
    }

    expect status("log_start") == status("log_end") and files_named("table-").size <= 1
  })
}

// Starts its list at an earlier position, with the commits from before it subscribed.
fn Team.extend_back(edit self, model: Model, position: Int) {
  var earlier = Team { ..self, prefixes: @first_prefixes, items: [Item { ..@items[0], position }] }
  earlier.add_commits(model)
  added = @items[0].position - position
  @items = earlier.items[..added + 1] + @items[1..]
  @acknowledged += added
}

// A rewind is accepted just if it has acknowledged its snapshot, it goes back over commits alone,
// and none of those began before `log_start`.
fn Team.try_rewind(edit self, name: Str, position: Int, script: ModeledScript) {
  begins = script.begins else panic("the script has kept them")
  before = succeed("status")
  log_start = json.parse(before).at("log_start").int()
  ended = run_command("db rewind {name} {position}")
  reached = @items[max(@acknowledged - 1, 0)]
  watches = @items[..@acknowledged].filter(item => not item.is_commit and item.revision > 0)
  is_behind = @acknowledged > 0 and position <= reached.position
  if not is_behind
      or watches.any(watch => watch.position > position)
      or begins.committed[position..].any(began => began < log_start) {
    expect ended.exit_code == 1 and ended.stderr.contains("subscribe anew") == is_behind
    expect succeed("status") == before
    return
  }

  expect ended == CommandResult { exit_code: 0, stdout: rewound(name, position) }
  expect status("log_start") == log_start
  if position < @items[0].position { @extend_back(script.model, position) }
  @acknowledged -= reached.position - position
}

test "a rewind is accepted just when its feed is still there, and changes no other feed" (
  seed: u64,
) {
  set_time_limit(300s)
  with_database(() => {
    var rng = random.new(seed), script = ModeledScript(Begins {}), teams = Map<Text, Team>()
    for _ in 0..40 {
      name = if rng.below(4) == 0 { "audit" } else { "search" }
      prefixes = all_prefixes.filter(_ => rng.below(4) == 0)
      match rng.below(16) {
        0..=3 => script.play(u64(rng.below(1 << 32)), 25)
        4 => type_lines(script.writer, ["checkpoint"])
        5 => {
          script.crash(Crash.all[rng.below(2)])
          type_lines(script.writer, [])
        }
        luck => if edit teams.get(name) is some(team) {
          if luck == 6 {
            _ = succeed("watch {name} {prefixes.join(" ")}")
            team.add_watch(script.model, prefixes)
          } else if luck == 7 {
            team.try_ack(name, edit rng)
          } else {
            if luck < 12 {
              _ = succeed("ack {name} {team.last().position} {team.last().revision}")
              team.acknowledged = team.items.size
            }

            near = team.items[max(team.acknowledged - 1, 0)].position
            team.try_rewind(name, max(near + 1 - rng.below(5), 0), script)
          }
        } else {
          _ = succeed("subscribe {name} {prefixes.join(" ")}")
          teams[name] = Team(script.model, prefixes)
        }
      }

      for other, edit team in teams {
        team.add_commits(script.model)
        expect succeed("--spill-bytes 30 feed {other}") == team.feed(1000)
      }
    }
  })
}
