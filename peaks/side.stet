// The two sides of a top, so that a rule for both is only written once.

pub table Side | direction: Int {
  left         | -1
  right        | 1
}

pub fn Side.opposite(self) -> Side { @choose(Side.right, Side.left) }

// Returns the one that belongs to this side.
pub fn Side.choose<T: Plain>(self, left: T, right: T) -> T {
  if self is :left { left } else { right }
}

// Returns the place that's some steps from `start`, toward this side.
pub fn Side.step(self, start: Int, steps: Int = 1) -> Int { start + @direction * steps }

// Returns how many steps it is from `start` to `end`, toward this side.
pub fn Side.distance(self, start: Int, end: Int) -> Int { @direction * (end - start) }
