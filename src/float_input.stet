// What a caller may pass for a float.

// An F32, an F64 or an Int, by itself or in a Box or a Frozen. A parameter of type F64 would take
// an F32 too, but widen 2.675 to 2.674999952316284 on the way in.
pub trait FloatInput {
  // Returns the F64 that prints the same.
  as_printed(self) -> F64
}

pub F64 is FloatInput {
  fn as_printed(self) -> F64 { self }
}

pub F32 is FloatInput {
  fn as_printed(self) -> F64 { @shortest_f64() }
}

// A bare 1500 arrives as an Int, and counts as the nearest F64.
pub Int is FloatInput {
  fn as_printed(self) -> F64 { F64(self) }
}

// A generic call doesn't read through a pointer by itself, as one that took an F64 would.
pub Box<T: FloatInput> is FloatInput {
  fn as_printed(self) -> F64 { @value.as_printed() }
}

pub Frozen<T: FloatInput + Owned> is FloatInput {
  fn as_printed(self) -> F64 { @value.as_printed() }
}
