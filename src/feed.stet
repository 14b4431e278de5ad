// Prints a subscriber's feed. It changes nothing, and works while a script is running.
import io
import tasks
import ./catalog { Catalog, Revision, Subscriber, SubscriberRefusal, Watch }
import ./cursors
import ./database { Database }
import ./decoder as decoding { Decoder }
import ./frames { Offset }
import ./output { Message }
import ./records { Position }
import ./selections { Prefixes, Selection }

const poll_interval = 50ms

// What a running feed has printed.
data Printed {
  position: Position,  // the latest that it has printed, or else the acknowledged one
  revision: Revision,
  prefixes: Prefixes,  // of that revision
  left: Size?,         // how many more transactions it may print
}

// Prints what the subscriber hasn't acknowledged: its snapshot, and at most `limit` transactions
// with the watches between them. With `follow`, it waits for more until it has reached the limit.
// It takes no turn, since the subscriber's own place in the catalog holds all that it reads.
pub fn print(store: Database, name: Str, limit: Size?, follow: Bool) {
  // The snapshot is rebuilt at the subscriber's position, and one that's due comes before the feed.
  claim before output.print_snapshot(table, position) {
    last Catalog.subscriber(_, name) returned place
      and place.cursor.position == position
      and last Database.table_at(_, _, base, target, wanted) returned rebuilt
      and wanted.is_under(place.prefixes)
      and identical(rebuilt, table)
      and target == position
      and place.snapshot_base == base
  }

  // The feed starts right after that position, and each part of it where the last one ended.
  claim before catch_up(_, _, _, decoder, printed) {
    if catch_up called {
      last catch_up(_, _, _, earlier, was) returned _
        and decoder.position == earlier.position
        and printed.revision == was.revision
    } else {
      last Catalog.subscriber(_, name) returned place
        and decoder.position == place.cursor.position
        and printed.revision == place.revision
        and (place.snapshot_base is none or output.print_snapshot returned _)
    }
  }

  claim before catch_up(_, _, place, _, _) {
    last Catalog.subscriber(_, name) returned found and found == place
  }

  claim never uses Stdout except [output.print_snapshot, catch_up]

  var current = store.catalog(), subscriber = current.subscriber(name)
  start = subscriber.cursor
  if subscriber.snapshot_base is some(base) {
    wanted = Selection.under(subscriber.prefixes)
    output.print_snapshot(store.table_at(current, base, start.position, wanted), start.position)
  }

  var decoder = store.decoder(current, start)
  var printed = Printed {
    position: start.position,
    revision: subscriber.revision,
    prefixes: subscriber.prefixes,
    left: limit,
  }

  loop {
    catch_up(store, current, subscriber, edit decoder, edit printed)
    if not follow or printed.left == 0 { return }
    if tasks.sleep(poll_interval) is not :woke { return }

    // Another command may have acknowledged past this feed, or subscribed the name anew.
    current = store.catalog()
    subscriber = current.subscriber(name)
    if not subscriber.has_place(decoder.position, printed.revision, current.head.position)
        or subscriber.prefixes_at(printed.revision) != printed.prefixes {
      fail SubscriberRefusal.overtaken
    }

    // The log in between holds nothing that this feed has yet to print, and may have been freed.
    // After a rewind the subscriber's place is at an earlier commit than this feed's.
    cursor = subscriber.cursor
    if cursor.restart > decoder.offset {
      decoder = store.decoder(current, cursors.find_ahead(store, current, cursor, decoder.position))
    }
  }
}

// Prints the feed up to that catalog's head, or to the limit.
fn catch_up(
  store: Database,
  current: Catalog,
  subscriber: Subscriber,
  edit decoder: Decoder,
  edit printed: Printed,
) {
  proved require decoder.is_sound()
  proved require subscriber.is_in_order(current.head.position)
  proved require is_in_feed(subscriber, current.head.position, decoder.position, printed)
  claim if succeeds { decoder.is_sound() }

  // Commits are printed under the prefixes of their revision, and never past a watch.
  claim before print_through(from, target, _, so_far) {
    is_in_feed(subscriber, current.head.position, from.position, so_far)
      and subscriber.has_place(target, so_far.revision, current.head.position)
  }

  // Each watch comes in its turn, right after the commit at its position.
  claim before print_watch(_, _, next, so_far) {
    subscriber.watch_after(so_far.revision) == next
      and last print_through(reached, _, _, _) returned _
      and reached.position == next.position
  }

  // Acknowledging a progress line skips no commit and no watch.
  claim before output.print_progress(position) {
    last print_through(reached, _, _, so_far) returned _
      and reached.position == position
      and so_far.revision == subscriber.last_revision()
  }

  // Short of the limit, nothing is left out.
  claim if succeeds and printed.left != 0 {
    decoder.position == current.head.position and printed.revision == subscriber.last_revision()
  }

  claim never uses Stdout except [print_through, print_watch, output.print_progress]

  head = current.head
  loop {
    invariant decoder.is_sound()
      and is_in_feed(subscriber, head.position, decoder.position, printed)

    next = subscriber.watch_after(printed.revision)
    print_through(edit decoder, next?.position else head.position, head.offset, edit printed)
    if printed.left == 0 { return }
    print_watch(store, current, next else break, edit printed)
  }

  if head.position > printed.position {
    output.print_progress(head.position)
    printed.position = head.position
  }
}

spec fn is_in_feed(
  subscriber: Subscriber,
  latest: Position,
  at: Position,
  printed: Printed,
) -> Bool {
  subscriber.has_place(at, printed.revision, latest)
    and printed.prefixes == subscriber.prefixes_at(printed.revision)
}

fn print_watch(store: Database, current: Catalog, next: Watch, edit printed: Printed) {
  claim if succeeds {
    output.print_watch returned _
      and printed.revision == old printed.revision + 1
      and printed.prefixes == next.prefixes
      and printed.left == old printed.left
  }

  // It prints the rows at the watch's position whose keys are newly followed, or no longer.
  claim before output.print_watch(table, begin) {
    last Database.table_at(_, _, base, target, wanted) returned rebuilt
      and identical(rebuilt, table)
      and base == next.base
      and target == next.position
      and wanted.is_switch(old printed.prefixes, next.prefixes)
      and begin.position == next.position
      and begin.revision == old printed.revision + 1
      and begin.prefixes == next.prefixes
  }

  switched = Selection.switched(printed.prefixes, next.prefixes)
  table = store.table_at(current, next.base, next.position, switched)
  printed.position = next.position
  printed.revision += 1
  printed.prefixes = next.prefixes
  output.print_watch(table, output.WatchBegin {
    position: next.position,
    revision: printed.revision,
    prefixes: next.prefixes,
  })
}

fn print_through(edit decoder: Decoder, target: Position, end: Offset, edit printed: Printed) {
  proved require decoder.is_sound()
  claim if succeeds {
    decoder.is_sound()
      and (printed.left == 0 or decoder.position == max(old decoder.position, target))
  }

  claim printed.revision == old printed.revision and printed.prefixes == old printed.prefixes
  claim before Decoder.advance(_, through, _, wanted, limit, _) {
    through == target and wanted.is_under(old printed.prefixes) and limit == old printed.left
  }

  // Each event that the decoder emits is printed in full before the next, and nothing else is.
  claim before decoding.send(_, _, _) { is_last_event_printed() }
  claim if succeeds {
    is_last_event_printed() and Stdout.write.calls.size == decoding.send.calls.size
  }

  wanted = Selection.under(printed.prefixes)
  io.with_stdout(write => {
    count = decoder.advance(target, end, wanted, printed.left, event => {
      write(Message.of(event).line())
      if event is :commit(position) { printed.position = position }
    })

    printed.left = printed.left.map(left => left - count)
  })
}

spec fn is_last_event_printed() -> Bool {
  not decoding.send called
    or last decoding.send(event, _, _) returned _
      and last Stdout.write(line) returned _
      and line == output.event_line(event)
}
