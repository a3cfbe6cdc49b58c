// The five peoples who visit the embassy.
import ./spin { Rate }

// `gravity` is in hundredths of Earth's, and a guest's `height` is in meters.
pub table Delegation | title: Str | gravity: Int | rate: Rate | height: F64 {
  luna               | "Luna"     | 17           | 408_375    | 2.5
  mars               | "Mars"     | 38           | 610_557    | 1.9
  trappist           | "Trappist" | 62           | 779_885    | 2.1
  earth              | "Earth"    | 100          | 990_454    | 2.0
  kepler             | "Kepler"   | 160          | 1_252_837  | 1.3
}

// On a floor that is 10 meters from the axle, each rate gives the gravity of home, to within a
// ten-thousandth of a meter per second squared.
claim every delegation: Delegation {
  (delegation.rate * delegation.rate * 10 - delegation.gravity * 98_100_000_000).abs() < 100_000_000
}

// Guests don't notice a spin that is within 2% of their own.
pub fn Delegation.is_at_home(self, rate: Size) -> Bool {
  claim result == (98 * @rate <= 100 * rate <= 102 * @rate)

  (rate - @rate).abs() <= @rate / 50
}

// No spin will do for two delegations, so each has to be received at its own.
pub proof fn no_spin_suits_two(a: Delegation, b: Delegation, rate: Size) {
  claim if a.is_at_home(rate) and b.is_at_home(rate) { a == b }
}
