// The colors that more than one part of the picture uses.
import shading { Rgb, rgb }

pub const brass = rgb(0.72, 0.43, 0.13)
pub const ivory = rgb(0.78, 0.7, 0.56)
pub const ink = rgb(0.006, 0.008, 0.02)
pub const lamplight = rgb(1.0, 0.56, 0.2)
pub const deep_water = rgb(0.005, 0.11, 0.36)
pub const bright_water = rgb(0.1, 0.66, 1.0)
