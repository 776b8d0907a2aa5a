// Where things go in the side view.
import ./layout { Layout }

// The top of the kitchen counter.
pub const counter_y = 230.0

// Each stack stands on a cookbook, which leaves room for the tube to sag below the lowest can.
pub const book_height = 14.0

const top_margin = 26.0

// `levels` is how many cans high the picture is.
pub data Stage { layout: Layout, levels: Int }

// A phone's labels may take two lines.
pub fn Stage.height(self) -> F64 {
  if @layout.is_narrow() { 292.0 } else { 280.0 }
}

pub fn Stage.x(self, column: F64) -> F64 { @layout.x(column) }

pub fn Stage.y(self, level: F64) -> F64 { counter_y - book_height - level * @can_height() }

pub fn Stage.can_height(self) -> F64 { (counter_y - book_height - top_margin) / F64(@levels) }

pub fn Stage.can_width(self) -> F64 { min(@layout.pitch() * 0.38, 46.0) }

pub fn Stage.marble_radius(self) -> F64 {
  if @layout.is_narrow() { 6.5 } else { 9.0 }
}

// The middle of the tube, where it rests on something at this level.
pub fn Stage.tube_y(self, level: F64) -> F64 { @y(level) - @marble_radius() - 2.0 }
