// Scales a picture from a renderer's own units to those in which 1 is white.

// An exposure, which multiplies each sample by 2 to this power.
pub type Stops = F32 where -100.0 <= it <= 100.0
