// The lines that a batch reads: "put KEY VALUE", "delete KEY", "drop FROM TO" and "move KEY
// NEW_KEY".
import ./key_span { Span }

// The value is the rest of the line after one space, and is empty if there's none.
pub type Edit =
  | put(key: Int, value: [u8])
  | delete(key: Int)
  | drop(Span)
  | move(key: Int, new_key: Int)

pub fn parse(line: [u8]) -> Edit? {
  (verb, some(operands)) = line.cut(' ') else return none
  if verb == "delete".bytes { return :delete(try operands.to_int()) }
  if verb == "drop".bytes {
    (first, last) = try parse_two_keys(operands)
    return :drop(Span { first, last })
  }

  if verb == "move".bytes {
    (key, new_key) = try parse_two_keys(operands)
    return :move(key, new_key)
  }

  if verb != "put".bytes { return none }

  (key, value) = operands.cut(' ')
  :put(try key.to_int(), value else [])
}

fn parse_two_keys(operands: [u8]) -> (Int, Int)? {
  (first, second) = operands.cut(' ')
  (try first.to_int(), try (try second).to_int())
}

expect parse("put -5 pulse  71 ") is some(:put(-5, value)) and value == "pulse  71 ".bytes
expect parse("put 5") is some(:put(5, value)) and value.is_empty()
expect parse("delete 5") is some(:delete(5))
expect parse("drop -5 7") is some(:drop(Span { first: -5, last: 7 }))
expect parse("move 5 -7") is some(:move(5, -7))

test "anything else is refused" {
  expect parse(each("", "put", "put x 1", "put 9223372036854775808 a", "delete 5 6", "get 5"))
    is none
}

test "a drop needs just two keys" {
  expect parse(each("drop", "drop 5", "drop 5 ", "drop  5", "drop 5 x", "drop 5 6 7")) is none
}

test "a move needs just two keys" {
  expect parse(each("move", "move 5", "move 5 ", "move  5", "move x 5", "move 5 6 7")) is none
}
