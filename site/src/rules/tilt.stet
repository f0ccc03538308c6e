// How far the stone, or a patch of water, is tipped from level. Both angles are in degrees, as seen
// along the stone's path: `nose` is positive with the front raised, and `edge` with the right side
// lowered.
pub data Tilt { nose: F64 = 0.0, edge: F64 = 0.0 }
pub Tilt is vector
