// The command line. README.md describes the commands.
import cli
import io
import system
import ./catalog { Catalog, Revision, SubscriberRefusal }
import ./checkpoints
import ./database { Database, FolderProblem }
import ./engine { Engine }
import ./feed
import ./frames { Damaged }
import ./log
import ./output { Message }
import ./records { Position }
import ./reserve
import ./script
import ./selections { Prefixes }
import ./spill
import ./subscriptions

// Files are swept only by a catalog that has been saved.
claim before Database.sweep(_, swept) {
  last Database.update returned saved and identical(saved, swept)
}

// The catalog's head moves only where the log is synced first.
claim never uses Catalog.move_head except [Engine.save_log]

// Only a script commits, so no commit is made on top of log that wasn't read.
claim never uses Engine.run except [run_script]

// Nothing else changes a file.
claim never uses files except [
  files.read,
  io.make_folders,
  io.lock,
  io.sync,
  Database.save,
  Database.sweep,
  Database.remove_unrecorded,
  reserve.grow_to,
  reserve.shrink_to,
  checkpoints.save,
  log.Writer.open,
  log.Writer.sync,
  spill.Store.write_block,
]

// A table of keys and values, with a feed of its committed changes.
data Options {
  folder: cli.File,
  spill_bytes: spill.BlockBytes = 65_536,  // decode a transaction on disk once it is this large
  command: Command,
}

type Command =
  | init(Init)  // create a database in an empty folder
  | run(script: cli.FileOrDash?)  // run a script of sessions' steps, or else standard input
  | table  // print the committed table
  | status  // print the latest position, and what holds the log
  | checkpoint  // save the table, and free the log that nobody needs
  | subscribe(name: Text, prefix: List<Text>)  // add a subscriber to those keys, or else to all
  | watch(name: Text, prefix: List<Text>)  // replace its prefixes, from the latest commit on
  | feed(name: Text, Feed)  // print what a subscriber hasn't acknowledged
  | ack(name: Text, position: Position, revision: Revision?)  // resume its feed after these
  | rewind(name: Text, position: Position)  // move its acknowledged position back to this one
  | unsubscribe(name: Text)  // drop a subscriber, and free what it held

data Feed {
  limit: Size?,  // stop after this many transactions
  follow: Bool,  // wait for more transactions
}

data Init {
  segment_bytes: log.SegmentBytes = 4_194_304,  // the size of each file of the log
}

Options is cli.Cli { folder as "DIR", command as "COMMAND" }
Init is cli.Cli
Feed is cli.Cli

data BadLine { number: Size, mistake: script.Mistake }
data LinesRefused { count: Size }
data BadPrefix {}

// Accepts just the prefixes that a script could give, and those that start with `#`.
fn read_prefix_arguments(arguments: [Text]) -> Prefixes {
  var words = List<Text>()
  for argument in arguments {
    word = system.raw_name_bytes(argument).into_text() else fail BadPrefix {}
    if word.words().first() != word { fail BadPrefix {} }
    words.push(word)
  }

  selections.tidy(words)
}

fn answer(store: Database, request: script.Request) {
  // A rewind is reported only once it has been saved.
  claim before io.write_stdout(_) {
    if request is :rewind(name, position) { subscriptions.rewind(_, name, position) returned _ }
  }

  match request {
    :table => {
      (current, table) = store.latest(:through_commit)
      output.print_snapshot(table, current.head.position)
    }
    :status => output.print_status(store.catalog())
    :subscribe(name, prefixes) => {
      position = subscriptions.subscribe(store, name, prefixes)
      io.write_stdout(Message.subscribed(output.Subscribed { name, position }).line())
    }
    :watch(name, prefixes) => {
      (position, revision) = subscriptions.watch(store, name, prefixes)
      io.write_stdout(Message.watching(output.Watching { name, position, revision }).line())
    }
    :unsubscribe(name) => subscriptions.unsubscribe(store, name)
    :feed(name, limit, follow) => feed.print(store, name, limit, follow)
    :ack(name, position, revision) => subscriptions.acknowledge(store, name, position, revision)
    :rewind(name, position) => {
      subscriptions.rewind(store, name, position)
      io.write_stdout(Message.rewound(output.Rewound { name, position }).line())
    }
  }
}

// Waits for the next line, and says whether a line break ends it, which `read_line` doesn't tell.
fn has_line_break(edit input: io.Reader) -> Bool {
  claim if succeeds { result == input.buffered().has('\n') }

  var searched = 0
  while not input.buffered()[searched..].has('\n') {
    invariant searched <= input.buffered().size and not input.buffered()[..searched].has('\n')

    searched = input.buffered().size
    if input.fill(searched + 1) == searched { return false }
  }

  true
}

fn run_script(store: Database, take input: io.Reader) {
  // No line is run until all the log that a new commit would need has been read.
  claim before script.parse(_) { Engine.open(extent: :whole_log) returned _ }

  // A line that may have been cut short adds, drops, moves and changes no subscriber.
  claim before subscriptions.subscribe(_, _, _) { last has_line_break returned true }
  claim before subscriptions.watch(_, _, _) { last has_line_break returned true }
  claim before subscriptions.unsubscribe(_, _) { last has_line_break returned true }
  claim before subscriptions.acknowledge(_, _, _, _) { last has_line_break returned true }
  claim before subscriptions.rewind(_, _, _) { last has_line_break returned true }

  var engine = reserve.lend(store, :letting_go, () => Engine.open(store, :whole_log))
  var number: Size = 0

  // One that the last writer left due can wait, since this script may be about to make room.
  engine.checkpoint_if_due() catch io.Error { reason: :full, .. } {}
  loop {
    // Whoever writes to a pipe may be waiting for our replies. A file's lines share their syncs.
    if input.size() is none and not input.buffered().has('\n') { engine.end_batch() }
    is_ended = has_line_break(edit input)
    text = input.read_line() else break
    number += 1
    line = (if is_ended { script.parse(text) } else { script.parse_unended(text) }) catch mistake {
      engine.finish(number)
      fail BadLine { number, mistake }
    }

    match line {
      :blank => {}
      :step(session, step) => engine.run(number, session, step)
      :checkpoint => engine.take_checkpoint()
      :request(request) => {
        engine.end_batch()
        answer(store, request) catch SubscriberRefusal(refusal) {
          engine.refuse(number, refusal.message)
        }
      }
    }
  }

  engine.finish(number)
  if engine.refusals > 0 { fail LinesRefused { count: engine.refusals } }
}

fn report(exit_code: u8, message: Str) -> u8 {
  io.report(exit_code, "changefeed: {system.unquoted_line(message)}")
}

fn main() -> u8 {
  options = cli.read<Options>("changefeed") catch e { return cli.report(e) }
  store = Database { folder: options.folder.path(), spill_bytes: options.spill_bytes }
  {
    match options.command {
      :init(init) => store.create(init.segment_bytes)
      :run(file) => run_script(store, io.reader_or_stdin(file?.path()))
      :table => answer(store, :table)
      :status => answer(store, :status)
      :subscribe(name, words) => answer(store, :subscribe(name, read_prefix_arguments(words)))
      :watch(name, words) => answer(store, :watch(name, read_prefix_arguments(words)))
      :feed(name, wanted) => answer(store, :feed(name, wanted.limit, wanted.follow))
      :ack(name, position, revision) => answer(store, :ack(name, position, revision else 0))
      :rewind(name, position) => answer(store, :rewind(name, position))
      :unsubscribe(name) => answer(store, :unsubscribe(name))
      :checkpoint => {
        var engine =
          reserve.lend(store, :requested_checkpoint, () => Engine.open(store, :through_commit))
        engine.take_checkpoint()
      }
    }
  } catch e {
    return match e {
      LinesRefused(refused) => report(1, "refused {refused.count.with_noun("line", "lines")}")
      SubscriberRefusal(refusal) => report(1, refusal.message)
      BadLine(bad) => report(2, "line {bad.number}: {bad.mistake.message}")
      BadPrefix(_) => report(2, "a prefix is one word, in UTF-8")
      FolderProblem(problem) => report(2, problem.message)
      Damaged(damage) => report(3, "the database is damaged: {damage.problem}")
      io.Error(error) => report(3, error.unquoted())
    }
  }

  0
}
