// The lines of a script, such as `ann: put color dark red`.
import ./catalog { Revision }
import ./records { Position }
import ./selections { Prefixes }
import ./sessions { Step }

// These do the same in a script as on the command line.
pub type Request =
  | table
  | status
  | subscribe(name: Text, prefixes: Prefixes)
  | watch(name: Text, prefixes: Prefixes)
  | unsubscribe(name: Text)
  | feed(name: Text, limit: Size?, follow: Bool)
  | ack(name: Text, position: Position, revision: Revision)
  | rewind(name: Text, position: Position)

pub type Line = blank | step(session: Text, step: Step) | checkpoint | request(Request)

pub table Mistake | message: Str {
  not_utf8        | "it isn't UTF-8"
  unknown_line    | "expected SESSION: STEP, or a command and its operands"
  bad_position    | "a position is a whole number"
  bad_revision    | "a revision is a whole number"
  comment         | "a prefix can't start with #, and a comment needs a line of its own"
  no_line_break   | "it needs a line break, since it may have been cut short"
  unknown_step    | "expected begin, get KEY, put KEY VALUE, delete KEY, savepoint NAME, rollback to NAME, release NAME, commit or rollback"
}

// Parses a last line that no line break follows. Its writer may have been killed partway through a
// name, a prefix or a number, so it mustn't add, drop, move or change a subscriber.
pub fn parse_unended(line: [u8]) -> Line {
  parsed = parse(line)
  if parsed is :request(
    :subscribe(_, _) | :watch(_, _) | :unsubscribe(_) | :ack(_, _, _) | :rewind(_, _)
  ) {
    fail Mistake.no_line_break
  }

  parsed
}

pub fn parse(line: [u8]) -> Line {
  // The start of a comment never becomes a prefix.
  claim if succeeds and result is :request(:subscribe(_, prefixes) | :watch(_, prefixes)) {
    every prefix in prefixes { not prefix.starts_with("#") }
  }

  text = line.utf8() else fail Mistake.not_utf8
  (first, rest) = cut_word(text)
  if first.is_empty() or first.starts_with("#") { return :blank }

  if first.strip_suffix(":") is some(session) and not session.is_empty() {
    return :step(session, parse_step(rest))
  }

  words = text.words().list()
  match words {
    ["checkpoint"] => :checkpoint
    ["table"] => :request(:table)
    ["status"] => :request(:status)
    ["subscribe", name, ..] => :request(:subscribe(name, parse_prefixes(words[2..])))
    ["watch", name, ..] => :request(:watch(name, parse_prefixes(words[2..])))
    ["unsubscribe", name] => :request(:unsubscribe(name))
    ["feed", name] => :request(:feed(name, none, false))
    ["ack", name, position] => parse_ack(name, position, "0")
    ["ack", name, position, revision] => parse_ack(name, position, revision)
    ["rewind", name, position] =>
      :request(:rewind(name, parse_number(position) else fail Mistake.bad_position))
    else => fail Mistake.unknown_line
  }
}

fn parse_prefixes(words: [Str]) -> Prefixes {
  if words.any(word => word.starts_with("#")) { fail Mistake.comment }
  selections.tidy(words.map(word => "{word}"))
}

fn parse_ack(name: Str, position: Str, revision: Str) -> Line {
  :request(
    :ack(
      name,
      parse_number(position) else fail Mistake.bad_position,
      parse_number(revision) else fail Mistake.bad_revision,
    )
  )
}

fn parse_number(digits: Str) -> Size? { Size.of(try digits.parse_digits(10)) }

fn parse_step(text: Str) -> Step {
  match text.words().list() {
    ["begin"] => :begin
    ["get", key] => :get(key)
    ["put", key, _, ..] => :put(key, cut_word(cut_word(text).1).1)
    ["delete", key] => :delete(key)
    ["savepoint", name] => :savepoint(name)
    ["rollback", "to", name] => :rollback_to(name)
    ["release", name] => :release(name)
    ["commit"] => :commit
    ["rollback"] => :rollback
    else => fail Mistake.unknown_step
  }
}

// Returns the first word and the rest, both without the spaces around them.
fn cut_word(text: Str) -> (Str, Str) {
  trimmed = text.trim()
  word = trimmed.words().first() else ""
  (word, trimmed[word.size..].trim())
}
