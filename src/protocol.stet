// Parses a line into a request. README.md lists the commands.
import ./rejection { Rejection }
import ./units { Name }

pub type Request = query(Query) | command(Command)

pub type Query = | show(material: Name)

pub type Command = | define(material: Name)

pub fn parse(line: [u8]) -> Request {
  text = line.utf8() else fail Rejection.unknown
  match text.words().list()[..] {
    ["MATERIAL", name] => :command(:define(parse_name(name)))
    ["SHOW", name] => :query(:show(parse_name(name)))
    [word, ..] if is_command(word) => fail Rejection.args
    else => fail Rejection.unknown
  }
}

fn is_command(word: Str) -> Bool { word is "MATERIAL" | "SHOW" }

fn parse_name(word: Str) -> Name { Name.of(word) else fail Rejection.bad("name") }
