// The side view and the plan share their columns, so each stack stands right above its post.

// `width` is in the drawings' own units. A phone gets fewer, which keeps the lettering readable.
pub data Layout { width: F64, columns: Size }

pub const wide = 860.0
pub const narrow = 420.0

// There's this much of a column's room at each end, for a marble's release and for the mug.
const margin = 1.15

// The distance from one column to the next.
pub fn Layout.pitch(self) -> F64 { @width / (F64(@columns - 1) + 2.0 * margin) }

pub fn Layout.x(self, column: F64) -> F64 { (column + margin) * @pitch() }

pub fn Layout.is_narrow(self) -> Bool { @width < wide }
