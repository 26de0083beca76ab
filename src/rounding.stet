// Reads a machine's numbers, which may have more decimals than the server keeps.
must not panic

import decimal

// Returns the nearest D, with a half going away from 0, or none if that's too large or the text is
// no number. It goes by the digits as they're written, since a float would round them twice.
pub fn read_nearest<D: Decimal>(text: Str) -> D? {
  number = try decimal.split(text)
  digits = number.digits()
  kept = number.whole.size + number.exponent + D.places  // how many of the digits D has room for
  if kept >= digits.size { return D.read(text) }
  if kept < 0 { return D.units(0) }  // It's under a tenth of D's unit.

  (sign, away) = if number.is_negative { ("-", -1) } else { ("+", 1) }
  units = try "{sign}0{digits.first_bytes(kept)}".to_int()
  D.units(if digits[kept] < '5' { units } else { try units.checked_add(away) })
}
