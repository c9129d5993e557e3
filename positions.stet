// A position, stored in as few bytes as the number of items allows.
pub trait Position: Plain {
  index(self) -> Int

  from_index(index: Int) -> Self
    proved require 0 <= index <= Self.max_index()
    claim result.index() == index

  max_index() -> Int
    claim result >= 0
}

pub u8 is Position {
  fn index(self) -> Int { Int(self) }
  fn from_index(index: Int) -> u8 { u8(index) }
  fn max_index() -> Int { u8.max_value() }
}

pub u32 is Position {
  fn index(self) -> Int { Int(self) }
  fn from_index(index: Int) -> u32 { u32(index) }
  fn max_index() -> Int { u32.max_value() }
}

pub Int is Position {
  fn index(self) -> Int { self }
  fn from_index(index: Int) -> Int { index }
  fn max_index() -> Int { Int.max_value() }
}
