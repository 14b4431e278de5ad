// What the database has promised. It's saved whole and atomically, and nothing counts until it's in
// here: log beyond the head isn't committed, even if it reached the disk.
import bytes { Bytes }
import ./frames { Offset }
import ./log
import ./records { Cursor, Position }
import ./selections { Prefixes }

// A subscriber's watches are numbered from 1. 0 is what it subscribed with.
pub type Revision = Size

// A change of prefixes, which comes in the feed after the commit at `position`. Like a snapshot,
// its rows are rebuilt from the checkpoint `base` whenever they're asked for.
pub data Watch { position: Position, base: Cursor, prefixes: Prefixes }

// The snapshot is the table at the cursor's position, and the feed is every later commit. So one
// number joins them, and there can be no gap. The snapshot isn't stored: it's rebuilt from the
// checkpoint `snapshot_base` whenever it's asked for.
pub data Subscriber {
  cursor: Cursor,
  snapshot_base: Cursor?,
  revision: Revision = 0,     // the one that it has acknowledged
  prefixes: Prefixes = [],    // of that revision
  watches: List<Watch> = [],  // the revisions after that one, in order

  // Where that revision began, or none if the last `ack` came from a build that didn't record it.
  revision_start: Position? = none,
}

// The first byte of the log that its snapshot, its feed or one of its watches reads.
pub fn Subscriber.needs_log_from(self) -> Offset {
  var needed = (@snapshot_base else @cursor).restart
  for watch in @watches { needed = min(needed, watch.base.restart) }
  needed
}

// Whether its snapshot or one of its watches is rebuilt from that checkpoint.
fn Subscriber.needs_table(self, position: Position) -> Bool {
  @snapshot_base?.position == position or @watches.any(watch => watch.base.position == position)
}

pub fn Subscriber.last_revision(self) -> Int { @revision + @watches.size }

// The watch that makes the next revision, if it's waiting.
pub fn Subscriber.watch_after(self, revision: Revision) -> read Watch? {
  @watches.get(revision - @revision)
}

pub fn Subscriber.prefixes_at(self, revision: Revision) -> Prefixes {
  require @revision <= revision <= @last_revision()

  if revision == @revision { @prefixes } else { @watches[revision - @revision - 1].prefixes }
}

// Whether that's a place in what's left of its feed, when the last commit is `latest`. Those are
// just the places that it may acknowledge.
pub fn Subscriber.has_place(
  self,
  position: Position,
  revision: Revision,
  latest: Position,
) -> Bool {
  @ack_refusal(position, revision, latest) is none
}

// Why it can't acknowledge that position and revision, or none if it can.
pub fn Subscriber.ack_refusal(
  self,
  position: Position,
  revision: Revision,
  latest: Position,
) -> SubscriberRefusal? {
  if position < @cursor.position { return :already_past }
  if position > latest { return :not_committed }
  if revision < @revision { return :past_revision }
  if revision - @revision > @watches.size { return :no_such_revision }
  if revision > 0 and @watch_after(revision - 1) is some(own) and position < own.position {
    return :before_watch
  }

  if @watch_after(revision) is some(next) and position > next.position { return :skips_watch }
  none
}

// The earliest position that's known to go with that revision. The first has no watch before it, so
// its prefixes serve for commits from before the subscription too.
fn Subscriber.start_of(self, revision: Revision) -> Position {
  require @revision <= revision <= @last_revision()

  if revision == 0 { return 0 }
  if revision == @revision { return @revision_start else @cursor.position }
  @watches[revision - @revision - 1].position
}

// Why it can't go back to that position whatever log is kept, or none if it can.
pub fn Subscriber.rewind_refusal(self, position: Position) -> SubscriberRefusal? {
  // It never skips its snapshot or a commit, or lands before the watch whose prefixes it has.
  claim if result is none {
    @snapshot_base is none
      and position <= @cursor.position
      and (@revision == 0 or position >= (@revision_start else @cursor.position))
  }

  if @snapshot_base is not none { return :needs_snapshot }
  if position > @cursor.position { return :not_acknowledged }
  if position < @start_of(@revision) { return :watch_is_gone }
  none
}

// Whether its place and its watches lie in order, and at or before the commit `latest`.
pub spec fn Subscriber.is_in_order(self, latest: Position) -> Bool {
  @cursor.position <= latest and every i, watch in @watches {
    (if i == 0 { @cursor.position } else { @watches[i - 1].position }) <= watch.position <= latest
  }
}

pub table SubscriberRefusal | message: Str {
  unknown                   | "there's no such subscriber"
  taken                     | "that subscriber already exists"
  not_committed             | "no transaction has committed at that position yet"
  already_past              | "the subscriber is already past that position"
  past_revision             | "the subscriber is already past that revision"
  no_such_revision          | "no watch has that revision yet"
  before_watch              | "that revision begins at a later position"
  skips_watch               | "a watch with a later revision comes before that position"
  overtaken                 | "another command has moved the subscriber past this feed"
  needs_snapshot            | "the subscriber hasn't acknowledged its snapshot"
  not_acknowledged          | "that position is later than the one acknowledged"
  log_is_gone               | "the log from that position is gone, so unsubscribe and subscribe anew"
  watch_is_gone             | "a watch that the feed may need is gone, so unsubscribe and subscribe anew"
}

pub type Catalog {
  pub readonly segment_bytes: log.SegmentBytes,
  pub readonly head: Cursor = Cursor {},        // the end of the durable log
  pub readonly checkpoint: Cursor = Cursor {},  // where the table was last saved
  pub readonly subscribers: Map<Text, Subscriber> = Map(),
  pub readonly freed: Offset = 0,  // the log before this may be gone
}
  // The log is kept for recovery, and so for every open transaction.
  claim @freed <= @checkpoint.restart and @checkpoint.is_at_or_before(@head)

  // It's kept for every subscriber's feed, and for its snapshot.
  claim every _, subscriber in @subscribers {
    @freed <= subscriber.cursor.restart and subscriber.cursor.is_at_or_before(@head)
  }
  claim every _, subscriber in @subscribers {
    if subscriber.snapshot_base is some(base) {
      @freed <= base.restart and base.is_at_or_before(subscriber.cursor)
    }
  }

  // It's kept for every watch that's waiting. They lie in order in the rest of the feed.
  claim every _, subscriber in @subscribers {
    every watch in subscriber.watches {
      @freed <= watch.base.restart and watch.base.position <= watch.position <= @head.position
    }
  }
  claim every _, subscriber in @subscribers {
    every i, watch in subscriber.watches {
      watch.position
        >= if i == 0 { subscriber.cursor.position } else { subscriber.watches[i - 1].position }
    }
  }

  // What one catalog lets go, no later one needs. So a sweep may go by one that's out of date.
  claim every method {
    @freed >= old @freed and @segment_bytes == old @segment_bytes and every position: Position {
      if (old self).can_remove_table(position) { @can_remove_table(position) }
    }
  }

pub Catalog is Bytes { is_saved = true }

pub fn Catalog.new(segment_bytes: log.SegmentBytes) -> Catalog { Catalog { segment_bytes } }

// Publishes the log up to `head`.
pub fn Catalog.move_head(edit self, head: Cursor) {
  require @head.is_at_or_before(head)
  claim @head == head and @freed == old @freed

  // No subscriber skips a commit, or loses its snapshot or a watch.
  claim every name, was in old @subscribers {
    @subscribers.get(name) is some(now)
      and now.cursor.position == was.cursor.position
      and now == Subscriber { ..was, cursor: now.cursor }
  }

  // One who is behind keeps its place, and so the log of the commits that it lacks.
  claim every name, was in old @subscribers {
    if was.cursor.position < head.position { @subscribers.get(name) == was }
  }

  @head = head

  // One who has every commit mustn't hold the log of transactions that were since rolled back.
  for _, edit subscriber in @subscribers {
    if subscriber.cursor.position == head.position { subscriber.cursor = head }
  }
}

// Records that the table has been saved as it is at the head.
pub fn Catalog.checkpoint_head(edit self) {
  claim @checkpoint == @head and @head == old @head
  claim @freed >= old @freed and @frees_all_it_can()
  claim identical(@subscribers, old @subscribers)

  @checkpoint = @head
  @free_unneeded()
}

pub fn Catalog.subscriber(self, name: Str) -> Subscriber {
  @subscribers.get(name) else fail SubscriberRefusal.unknown
}

pub fn Catalog.subscribe(edit self, name: Str, prefixes: Prefixes) {
  claim fails == (old @subscribers).has(name)
  claim if succeeds {
    @subscribers.get(name) == Subscriber { cursor: @head, snapshot_base: @checkpoint, prefixes }
  }

  claim @changed_only(name, old self)

  if @subscribers.has(name) { fail SubscriberRefusal.taken }
  @subscribers[name] = Subscriber { cursor: @head, snapshot_base: @checkpoint, prefixes }
}

// Replaces a subscriber's prefixes from the latest commit on.
pub fn Catalog.watch(edit self, name: Str, prefixes: Prefixes) {
  claim succeeds == (old @subscribers).has(name)
  claim if (old @subscribers).get(name) is some(was) {
    @subscribers.get(name) is some(now)
      and now == Subscriber { ..was, watches: now.watches }
      and now.watches
        == was.watches + [Watch { position: @head.position, base: @checkpoint, prefixes }]
  }

  claim @changed_only(name, old self)

  edit subscriber = @subscribers.get(name) else fail SubscriberRefusal.unknown
  subscriber.watches.push(Watch { position: @head.position, base: @checkpoint, prefixes })
}

// Moves a subscriber on to `cursor` and `revision`. Any acknowledgment covers its snapshot too.
pub fn Catalog.acknowledge(edit self, name: Str, cursor: Cursor, revision: Revision) {
  require @subscribers.get(name) is some(was)
    and was.cursor.is_at_or_before(cursor)
    and was.ack_refusal(cursor.position, revision, @head.position) is none
  require cursor.is_at_or_before(@head)
  claim (old @subscribers).get(name) is some(was)
    and @subscribers.get(name) == Subscriber {
      cursor,
      snapshot_base: none,
      revision,
      prefixes: was.prefixes_at(revision),
      watches: was.watches[revision - was.revision..],
      revision_start: was.start_of(revision),
    }

  // No watch with a later revision is lost, renumbered or left behind the subscriber.
  claim (old @subscribers).get(name) is some(was)
    and @subscribers.get(name) is some(now)
    and now.is_in_order(@head.position)
    and every later: Revision {
      if later >= revision { now.watch_after(later) == was.watch_after(later) }
    }

  // The position of the last watch that it has acknowledged isn't forgotten.
  claim (old @subscribers).get(name) is some(was)
    and @subscribers.get(name) is some(now)
    and if revision > was.revision {
      now.revision_start == was.watch_after(revision - 1)?.position
    } else {
      revision == 0 or now.revision_start == (was.revision_start else was.cursor.position)
    }

  claim @changed_only(name, old self) and @frees_all_it_can()

  edit subscriber = @subscribers[name]
  subscriber.revision_start = subscriber.start_of(revision)
  subscriber.cursor = cursor
  subscriber.snapshot_base = none
  subscriber.prefixes = subscriber.prefixes_at(revision)
  subscriber.watches.remove_range(0, revision - subscriber.revision)
  subscriber.revision = revision
  @free_unneeded()
}

// Moves a subscriber back to `cursor`, whose log has to be kept already.
pub fn Catalog.rewind(edit self, name: Str, cursor: Cursor) {
  require @subscribers.get(name) is some(was)
    and cursor.is_at_or_before(was.cursor)
    and was.rewind_refusal(cursor.position) is none
  require @freed <= cursor.restart
  claim (old @subscribers).get(name) is some(was)
    and @subscribers.get(name) == Subscriber { ..was, cursor }
  claim @changed_only(name, old self) and @freed == old @freed

  @subscribers[name].cursor = cursor
}

// The latest record that's known to come before all the kept log that a feed from there can need.
pub fn Catalog.search_start(self, position: Position) -> Offset {
  claim result >= @freed

  var start = if @checkpoint.position <= position { @checkpoint.restart } else { @freed }
  for _, subscriber in @subscribers {
    if subscriber.cursor.position <= position { start = max(start, subscriber.cursor.restart) }
  }

  start
}

pub fn Catalog.unsubscribe(edit self, name: Str) {
  claim succeeds == (old @subscribers).has(name)
  claim if succeeds { not @subscribers.has(name) and @frees_all_it_can() }
  claim @changed_only(name, old self)

  if @subscribers.swap_remove(name) is none { fail SubscriberRefusal.unknown }
  @free_unneeded()
}

// The most that its encoding can grow to by checkpoints and acknowledgments, which move no place
// past the end of the log.
pub fn Catalog.largest_bytes(self) -> Int {
  end = Cursor.at(@head.position, @head.offset, none)
  var total = bytes.encode(self).size + growth(@checkpoint, end) + growth(@freed, end.offset)
  for _, subscriber in @subscribers {
    total += growth(subscriber.cursor, end) + growth(subscriber.revision_start, some(end.position))
  }

  total
}

fn growth<T: Bytes<bytes.Anywhere>>(from: T, to: T) -> Int {
  bytes.encode(to).size - bytes.encode(from).size
}

spec fn Catalog.changed_only(self, name: Str, was: Catalog) -> Bool {
  @head == was.head
    and @checkpoint == was.checkpoint
    and @freed >= was.freed
    and every other: Text {
      other == name or @subscribers.get(other) == was.subscribers.get(other)
    }
}

// Somebody needs the first byte that's kept.
spec fn Catalog.frees_all_it_can(self) -> Bool {
  @freed == @checkpoint.restart
    or any _, subscriber in @subscribers { @freed == subscriber.needs_log_from() }
}

fn Catalog.free_unneeded(edit self) {
  var needed = @checkpoint.restart
  for _, subscriber in @subscribers { needed = min(needed, subscriber.needs_log_from()) }
  @freed = needed
}

pub fn Catalog.can_remove_segment(self, number: Size) -> Bool {
  claim result == ((number + 1) * @segment_bytes <= @freed)

  // No byte goes from the start of the oldest open transaction on, or that recovery would read.
  claim if result {
    (number + 1) * @segment_bytes <= min(@head.restart, @checkpoint.restart)
  }

  // Nor does one that a subscriber's feed, snapshot or watch would read.
  claim every _, subscriber in @subscribers {
    if result {
      (number + 1) * @segment_bytes <= subscriber.cursor.restart
        and if subscriber.snapshot_base is some(base) {
          (number + 1) * @segment_bytes <= base.restart
        }
    }
  }

  claim every _, subscriber in @subscribers {
    every watch in subscriber.watches {
      if result { (number + 1) * @segment_bytes <= watch.base.restart }
    }
  }

  number < @freed / @segment_bytes
}

// A later table than the checkpoint's has to stay, since the writer may be about to record it.
pub fn Catalog.can_remove_table(self, position: Position) -> Bool {
  claim if result { position != @checkpoint.position }
  claim every _, subscriber in @subscribers {
    if result and subscriber.snapshot_base is some(base) { base.position != position }
  }

  claim every _, subscriber in @subscribers {
    every watch in subscriber.watches {
      if result { watch.base.position != position }
    }
  }

  position < @checkpoint.position
    and not @subscribers.any((_, subscriber) => subscriber.needs_table(position))
}

// Whether a file with that table can only be from a checkpoint that hasn't finished.
pub fn Catalog.is_unrecorded(self, position: Position) -> Bool {
  // Neither recovery nor any snapshot or watch is rebuilt from it.
  claim if result {
    position != @checkpoint.position and every _, subscriber in @subscribers {
      subscriber.snapshot_base?.position != position
        and every watch in subscriber.watches { watch.base.position != position }
    }
  }

  position > @checkpoint.position
    and not @subscribers.any((_, subscriber) => subscriber.needs_table(position))
}
