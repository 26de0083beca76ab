// The wording of the requests and replies. README.md describes it for those who build machines.
import ./name { Name }
import ./progress { Measured }
import ./recipe { Celsius, Seconds, Thousandths }
import ./refusal { Refusal }
import ./rounding { read_nearest }
import ./state { Answer }
import ./status { Status }

pub type Request =
  | batch(name: Name, recipe_name: Name)
  | read(at: Seconds, celsius: Measured)
  | end
  | status(name: Name)
  | list(after: Name?)

pub fn parse(line: [u8]) -> Request {
  text = line.utf8() else fail Refusal.unknown_command
  match text.words().list() {
    ["BATCH", name, recipe_name] => :batch(parse_name(name), parse_name(recipe_name))
    ["READ", at, celsius] => :read(parse_time(at), parse_temperature(celsius))
    ["END"] => :end
    ["STATUS", name] => :status(parse_name(name))
    ["LIST"] => :list(none)
    ["LIST", name] => :list(parse_name(name))
    ["BATCH" | "READ" | "END" | "STATUS" | "LIST", ..] => fail Refusal.bad_arguments
    else => fail Refusal.unknown_command
  }
}

fn parse_name(word: Str) -> Name { Name.of(word) else fail Refusal.bad_arguments }

fn parse_time(word: Str) -> Seconds {
  time = read_nearest<Thousandths>(word) else fail Refusal.bad_arguments
  Seconds.of(time) else fail Refusal.bad_arguments
}

fn parse_temperature(word: Str) -> Measured {
  celsius = read_nearest<Celsius>(word) else fail Refusal.bad_arguments
  Measured.of(celsius) else fail Refusal.bad_probe
}

// `latest` tells a machine that has reconnected where to carry on from.
pub fn batch_reply(latest: Seconds?) -> Text {
  if latest is none { "OK new" } else { "OK resumed {number_text(latest)}" }
}

pub fn reading_reply(answer: Answer) -> Text {
  note = if answer.is_late { " late" } else { "" }
  "OK {answer.action.name} {answer.segment.name} {answer.temper.word}{note}"
}

pub fn status_reply(status: Status) -> Text {
  progress = status.progress
  "OK {status.recipe_name} {progress.segment.name} {progress.temper.word}"
    + " at={number_text(progress.latest)} celsius={number_text(progress.celsius)}"
    + " hold={number_text(status.hold_needed)} work={number_text(status.work_left)}"
    + " cold={number_text(status.cold_left)} lost={number_text(progress.lost_at)}"
}

pub fn list_reply(names: [Name]) -> Text { "OK" + names.map(name => " {name}").join("") }

fn number_text<D: Decimal>(number: D?) -> Text {
  value = number else return "-"
  value.text().without_trailing_zeros()
}
