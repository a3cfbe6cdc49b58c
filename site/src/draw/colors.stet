// The colors that more than one part of the picture uses.
import shading { Rgb, rgb }
import ../delegation { Delegation }

pub const brass = rgb(0.72, 0.43, 0.13)
pub const ivory = rgb(0.78, 0.7, 0.56)
pub const ink = rgb(0.006, 0.008, 0.02)
pub const lamplight = rgb(1.0, 0.56, 0.2)
pub const deep_water = rgb(0.005, 0.11, 0.36)
pub const bright_water = rgb(0.1, 0.66, 1.0)

// style.css has the same colors, for the list of delegations.
pub table of(guests: Delegation) -> Rgb {
  :luna     => rgb(0.8, 0.82, 0.95)
  :mars     => rgb(1.0, 0.16, 0.07)
  :trappist => rgb(0.62, 0.22, 1.0)
  :earth    => rgb(0.12, 0.8, 0.22)
  :kepler   => rgb(1.0, 0.58, 0.05)
}
