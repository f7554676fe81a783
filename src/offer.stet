// How far to go toward one fallback.

import ./blend { blend }
import ./prospect { Prospect }
import ./rounding { is_tiny_move }
import ./specs/advice_spec { does_no_harm }
import ./specs/blend_spec { lies_between }

// A command on the way to a fallback, and the position of the limit that needed the longest move.
pub data Offer { command: List<F64>, needed_by: Size }

// Returns none if the fallback offers no move beyond rounding.
pub fn offer_toward(prospects: [Prospect], previous: [F64], fallback: [F64]) -> Offer? {
  require previous.size == fallback.size

  claim if result is some(offer) {
    lies_between(previous, offer.command, fallback)
      and does_no_harm(prospects, previous, offer.command)
  }

  needs = prospects.map(prospect => prospect.need(previous, fallback))
  longest = try needs.map(need => need.to_margin).max()
  needed_by = try needs.find_where(need => need.to_target >= longest)

  var fraction = try needs.map(need => need.to_target).max()
  wanted = blend(previous, fallback, fraction)
  for prospect in prospects {
    if prospect.starts_breach(previous, wanted) {
      fraction = min(fraction, prospect.room(previous, fallback))
    }
  }

  command = blend(previous, fallback, fraction)
  if prospects.any(prospect => prospect.is_harmed(previous, command)) { return none }
  if is_tiny_move(previous, command) { return none }
  if not prospects.any(prospect => prospect.eases_breach(previous, command)) { return none }
  Offer { command, needed_by }
}
