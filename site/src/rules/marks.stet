// The marks that a map is written in, one for each square.

// Her start is on bare earth, and the buttercup grows in grass.
pub table Mark | symbol: u8 | label: Str {
  grass        | 'w'        | "Grass"
  earth        | '.'        | "Earth"
  chimney      | 'C'        | "Chimney"
  ram          | 'R'        | "Ram"
  path         | '_'        | "Path"
  stream       | '~'        | "Stream"
  start        | 'S'        | "Start"
  buttercup    | '*'        | "Buttercup"
}

pub fn Mark.of(symbol: u8) -> Mark? { Mark.all.first_where(mark => mark.symbol == symbol) }

pub fn Mark.text(self) -> Text { "{Char(@symbol)}" }

pub fn Mark.is_for_valleys(self) -> Bool { self is :path | :stream }
