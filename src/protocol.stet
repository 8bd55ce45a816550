// Parses the lines that clients send. README.md describes the protocol.
import ./changeover { Name }

pub const max_line_size = 256

// What a new connection may ask.
pub type Request = status_of(Name)

pub fn parse_request(line: [u8]) -> Request? {
  match (try line.utf8()).words().list() {
    ["STATUS", name] => :status_of(try Name.of(name))
    else => none
  }
}
