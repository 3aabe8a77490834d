// A wave as an arrow, whose length is its brightness and whose angle is its lag. The echoes of
// several surfaces add up as their arrows do.

pub data Wave { x: F64, y: F64 }

pub Wave is vector

// Returns the wave of length 1 that has this lag.
pub fn Wave.at(radians: F64) -> Wave { Wave { x: radians.cos(), y: radians.sin() } }

pub fn Wave.length(self) -> F64 { @dot(self).sqrt() }

pub fn Wave.dot(self, other: Wave) -> F64 { @x * other.x + @y * other.y }

// Returns the wave of length 1 that has the same lag. A wave of no length counts as having no lag.
pub fn Wave.direction(self) -> Wave {
  length = @length()
  if length > 0.0 { self / length } else { Wave { x: 1.0, y: 0.0 } }
}

// Adds the lag of a wave whose length is 1.
pub fn Wave.turned(self, by: Wave) -> Wave {
  Wave { x: @x * by.x - @y * by.y, y: @x * by.y + @y * by.x }
}

pub fn Wave.turned_back(self, by: Wave) -> Wave { @turned(Wave { x: by.x, y: -by.y }) }
