// The wording of the requests. README.md describes it for those who build machines.
import ./name { Name }
import ./refusal { Refusal }

pub type Request = batch(name: Name, recipe_name: Name)

pub fn parse(line: [u8]) -> Request {
  text = line.utf8() else fail Refusal.unknown_command
  match text.words().list() {
    ["BATCH", name, recipe_name] => :batch(parse_name(name), parse_name(recipe_name))
    ["BATCH", ..] => fail Refusal.bad_arguments
    else => fail Refusal.unknown_command
  }
}

fn parse_name(word: Str) -> Name { Name.of(word) else fail Refusal.bad_arguments }
