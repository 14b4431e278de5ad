// A slow and obvious model of the sessions, which calls none of the engine's code. A transaction is
// just the list of what it has done, and rolling back cuts that list.
import random
import ./records { Change }
import ./sessions { Refusal, Reply, Step }

// With so few names, generated steps often meet.
pub type Who = ann | bo | cy
pub type KeyName = x | y | z
pub type MarkName = first | second

pub type Move =
  | put(KeyName, u8)
  | delete(KeyName)
  | get(KeyName)
  | savepoint(MarkName)
  | rollback_to(MarkName)
  | release(MarkName)
  | commit
  | rollback
  | begin

// Most turns begin a transaction if they need one, or hardly any would get as far as a commit.
pub data Turn { who: Who, move: Move, luck: u8 }

// Generated lists are mostly too short to nest savepoints in transactions that overlap.
pub fn long_story(seed: u64) -> List<Turn> {
  var rng = random.new(seed), turns = List<Turn>()
  for _ in 0..120 {
    key = KeyName.all[rng.below(3)]
    mark = MarkName.all[rng.below(2)]
    move: Move = match rng.below(16) {
      0..=3 => :put(key, u8(rng.below(256)))
      4 => :delete(key)
      5 => :get(key)
      6..=9 => :savepoint(mark)
      10 | 11 => :rollback_to(mark)
      12 => :release(mark)
      13 | 14 => :commit
      else => :rollback
    }

    turns.push(Turn { who: Who.all[rng.below(3)], move, luck: 0 })
  }

  turns
}

pub data Committed { session: Text, changes: List<Change> }

type Entry = changed(Change) | marked(Text) | refused

pub type Model { pub readonly history: List<Committed> = [], open: Map<Text, List<Entry>> = Map() }

pub fn Model.new() -> Model { Model {} }

pub fn Model.crash(edit self) { @open.clear() }

pub fn Model.steps_for(self, turn: Turn) -> List<Step> {
  step: Step = match turn.move {
    :put(key, value) => :put(key.name, "{value}")
    :delete(key) => :delete(key.name)
    :get(key) => :get(key.name)
    :savepoint(mark) => :savepoint(mark.name)
    :rollback_to(mark) => :rollback_to(mark.name)
    :release(mark) => :release(mark.name)
    :commit => :commit
    :rollback => :rollback
    :begin => :begin
  }

  needs_begin = step is not :begin and not @open.has(turn.who.name)
  if needs_begin and turn.luck % 8 != 7 { [:begin, step] } else { [step] }
}

// The table after that many commits.
pub fn Model.table_at(self, position: Int) -> Map<Text, Text> {
  var table = Map<Text, Text>()
  for committed in @history[..position] {
    for change in committed.changes {
      _ = table.swap_remove(change.key)
      if change.after is some(value) { table[change.key] = value }
    }
  }

  table
}

pub fn Model.run(edit self, session: Str, step: Step) -> Reply? {
  var entries = copy @open.get(session) else {
    if step is not :begin { return :refused(:not_begun) }
    @open[session] = []
    return none
  }

  if step is :commit | :rollback {
    _ = @open.swap_remove(session)
    if step is :rollback { return :rolled_back }
    if entries.has(:refused) { return :refused(:commit_rolled_back) }
    if changes_in(entries).is_empty() { return :committed(none) }
    @history.push(Committed { session, changes: changes_in(entries) })
    return :committed(@history.size)
  }

  reply: Reply? = @step_inside(session, step, edit entries) catch refusal {
    entries.push(:refused)
    :refused(refusal)
  }

  @open[session] = entries
  reply
}

fn Model.step_inside(self, session: Str, step: Step, edit entries: List<Entry>) -> Reply? {
  if entries.has(:refused) and step is not :rollback_to(_) { fail Refusal.awaiting_rollback }

  match step {
    :get(key) => return :value(key, @value_of(key, entries))
    :put(key, value) => @write(session, key, value, edit entries)
    :delete(key) => @write(session, key, none, edit entries)
    :savepoint(name) => entries.push(:marked(name))
    :rollback_to(name) => entries.truncate(mark_in(entries, name) + 1)
    :release(name) => {
      later = entries.split_off(mark_in(entries, name))
      entries.append(later.filter(entry => entry is :changed(_)))
    }
    else => fail Refusal.already_begun
  }

  none
}

fn Model.write(self, session: Str, key: Str, after: Text?, edit entries: List<Entry>) {
  for other, theirs in @open {
    if other != session and changes_in(theirs).any(it => it.key == key) { fail Refusal.locked }
  }

  before = @value_of(key, entries)
  if before is not none or after is not none {
    entries.push(:changed(Change { key, before, after }))
  }
}

fn Model.value_of(self, key: Str, entries: [Entry]) -> Text? {
  if changes_in(entries).last_where(it => it.key == key) is some(change) { return change.after }
  @table_at(@history.size).get(key)
}

fn mark_in(entries: [Entry], name: Str) -> Int {
  entries.find_last_where(entry => entry == :marked(name)) else fail Refusal.no_such_savepoint
}

fn changes_in(entries: [Entry]) -> List<Change> {
  entries.filter_map(entry => if entry is :changed(change) { copy change } else { none })
}
