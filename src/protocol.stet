// The wording of the requests and replies. README.md describes it for those who build machines.
import ./name { Name }
import ./recipe { Celsius, Seconds, Thousandths }
import ./refusal { Refusal }
import ./rounding { read_nearest }
import ./state { Answer }

pub type Request =
  | batch(name: Name, recipe_name: Name)
  | read(at: Seconds, celsius: Celsius)
  | end
  | list(after: Name?)

pub fn parse(line: [u8]) -> Request {
  text = line.utf8() else fail Refusal.unknown_command
  match text.words().list() {
    ["BATCH", name, recipe_name] => :batch(parse_name(name), parse_name(recipe_name))
    ["READ", at, celsius] => parse_read(at, celsius) else fail Refusal.bad_arguments
    ["END"] => :end
    ["LIST"] => :list(none)
    ["LIST", name] => :list(parse_name(name))
    ["BATCH" | "READ" | "END" | "LIST", ..] => fail Refusal.bad_arguments
    else => fail Refusal.unknown_command
  }
}

fn parse_name(word: Str) -> Name { Name.of(word) else fail Refusal.bad_arguments }

fn parse_read(at: Str, celsius: Str) -> Request? {
  :read(try Seconds.of(try read_nearest<Thousandths>(at)), try read_nearest<Celsius>(celsius))
}

// `latest` tells a machine that has reconnected where to carry on from.
pub fn batch_reply(latest: Seconds?) -> Text {
  at = latest else return "OK new"
  "OK resumed {at.text().without_trailing_zeros()}"
}

pub fn reading_reply(answer: Answer) -> Text {
  note = if answer.is_late { " late" } else { "" }
  "OK {answer.action.name} {answer.segment.name} {answer.temper.word}{note}"
}

pub fn list_reply(names: [Name]) -> Text { "OK" + names.map(name => " {name}").join("") }
