import ./warmth { Warmth }
import ./wind { Wind }

// The warmth of the bird that's touching each side, or none where a side is open.
pub type Touch = [Warmth?; 6]

// All that a bird knows. It has no idea where it is, who it is, or what time it is.
pub data Senses { warmth: Warmth, wind: Wind, touch: Touch }

pub fn neighbor_count(touch: Touch) -> Int { touch.count(neighbor => neighbor is not none) }

pub fn Senses.is_inside(self) -> Bool { @touch.all(neighbor => neighbor is not none) }

pub const windy_from = 40

pub fn Senses.is_in_wind(self) -> Bool { @wind.speed >= windy_from }
