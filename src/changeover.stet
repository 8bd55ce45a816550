// The terms that the whole server shares: a changeover's name, its labels and its rounds.

const max_name_size = 128
const max_label_size = 32

// Names one changeover of one machine, as in "press-7/order-1042". It's a single word on the wire.
pub type Name = Text where is_name(it)

fn is_name(text: Str) -> Bool {
  1 <= text.size <= max_name_size
    and text.bytes.all(c => c is 'a'..='z' | 'A'..='Z' | '0'..='9' | '-' | '_' | '.' | ':' | '/')
}

// A machine, a mold, a resin or a station's reading.
pub type Label = Text where is_name(it) and it.size <= max_label_size

// One attempt at getting the three stations to agree. The number counts up at each restart. The
// series is drawn at random whenever the count begins again, as it does after the server restarts,
// so an answer from before then can't match a new round.
pub data Round { series: Series, number: Int }
pub type Series = Int where it >= 0

pub fn Round.id(self) -> Text { "{@series.hex(16)}-{@number}" }

pub fn Round.from_id(id: Str) -> Round? {
  (series, number) = id.cut('-')
  Round { series: try series.parse_digits(16), number: try (try number).parse_digits(10) }
}

test "a round's id reads back the same" (series: Series, number: Size) {
  round = Round { series, number }
  expect Round.from_id(round.id()) == round
}

expect Round { series: 0xbeef, number: 12 }.id() == "000000000000beef-12"
