// The lines that a batch reads: "put KEY VALUE" and "delete KEY".

// The value is the rest of the line after one space, and is empty if there's none.
pub type Edit = put(key: Int, value: [u8]) | delete(key: Int)

pub fn parse(line: [u8]) -> Edit? {
  (verb, some(operands)) = line.cut(' ') else return none
  if verb == "delete".bytes { return :delete(try operands.to_int()) }
  if verb != "put".bytes { return none }

  (key, value) = operands.cut(' ')
  :put(try key.to_int(), value else [])
}

expect parse("put -5 pulse  71 ") is some(:put(-5, value)) and value == "pulse  71 ".bytes
expect parse("put 5") is some(:put(5, value)) and value.is_empty()
expect parse("delete 5") is some(:delete(5))

test "anything else is refused" {
  expect parse(each("", "put", "put x 1", "put 9223372036854775808 a", "delete 5 6", "get 5"))
    is none
}
