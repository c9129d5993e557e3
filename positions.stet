// A position, stored in as few bytes as the number of items allows.
pub trait Position: Plain {
  index(self) -> Int
  from_index(index: Int) -> Self
}

pub u8 is Position {
  fn index(self) -> Int { Int(self) }
  fn from_index(index: Int) -> u8 { u8(index) }
}

pub u32 is Position {
  fn index(self) -> Int { Int(self) }
  fn from_index(index: Int) -> u32 { u32(index) }
}

pub Int is Position {
  fn index(self) -> Int { self }
  fn from_index(index: Int) -> Int { index }
}
