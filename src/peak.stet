// Finds the gear in which each band, clutch and freewheel carries the most torque.
import ./fraction { Fraction, is_larger }
import ./gearbox { Gearbox }
import ./holding
import ./torque { Torque }
import ./train { Tie }

// As in a solution, there's no amount if the torque is shared.
pub data Peak { gear_index: Size, amount: Fraction? }

spec fn is_heavier(one: Fraction?, other: Fraction?) -> Bool {
  other is some(second) and if one is some(first) { is_larger(first, second) }
}

spec fn is_in(peak: Peak, part: Tie, torques: [Torque]) -> Bool {
  any torque in torques { is_from(torque, part) and torque.amount == peak.amount }
}

// Whether these torques, of the gear with this index, leave the part's peak as it is.
spec fn withstands(found: Peak?, part: Tie, gear_index: Int, torques: [Torque]) -> Bool {
  every torque in torques {
    if is_from(torque, part) {
      found is some(peak)
        and not is_heavier(torque.amount, peak.amount)
        and (peak.gear_index <= gear_index or is_heavier(peak.amount, torque.amount))
    }
  }
}

// The peak is one of its gear's torques. No other outweighs it, and no earlier gear ties with it.
spec fn is_peak(found: Peak?, part: Tie, by_gear: [List<Torque>]) -> Bool {
  (every at, torques in by_gear { withstands(found, part, at, torques) })
    and if found is some(peak) {
      peak.gear_index < by_gear.size and is_in(peak, part, by_gear[peak.gear_index])
    }
}

// Returns a peak for each of the box's couplings, or none if no gear uses it to drive.
pub fn all(box: Gearbox) -> List<Peak?> {
  claim result.size == box.couplings().size
  claim every at, part in box.couplings() { is_peak(result[at], part, torques_by_gear(box)) }

  // A lining that's chosen for a number never has to bear more, or an unknown share, in any gear.
  // This doesn't rely on `is_heavier` being right.
  claim every at, part in box.couplings() {
    if result[at]?.amount is some(most) {
      every torques in torques_by_gear(box) {
        every torque in torques {
          if torque.source == :part(part.name) {
            torque.amount is some(amount) and not is_larger(amount, most)
          }
        }
      }
    }
  }

  by_gear = torques_by_gear(box)
  box.couplings().map(part => find(part, by_gear))
}

// These are the solutions' torques, so a part is among a gear's only if it's applied or holds.
fn torques_by_gear(box: Gearbox) -> List<List<Torque>> {
  box.gears.map(gear => holding.under_power(box.train(gear.applied))?.torques else [])
}

fn find(part: Tie, by_gear: [List<Torque>]) -> Peak? {
  claim is_peak(result, part, by_gear)

  var found: Peak? = none
  for gear_index, torques in by_gear {
    invariant is_peak(found, part, by_gear[..gear_index])

    for at, torque in torques {
      invariant every done in 0..gear_index { withstands(found, part, done, by_gear[done]) }
      invariant withstands(found, part, gear_index, torques[..at])
      invariant if found is some(peak) {
        peak.gear_index <= gear_index and is_in(peak, part, by_gear[peak.gear_index])
      }

      if not is_from(torque, part) { continue }
      if found is some(peak) and not outweighs(torque.amount, peak.amount) { continue }
      found = Peak { gear_index, amount: torque.amount }
    }
  }

  found
}

fn is_from(torque: Torque, part: Tie) -> Bool {
  claim result == (torque.source == :part(part.name))

  torque.source is :part(name) and name == part.name
}

// A shared torque may be more than any that has a number, so no number can be called the peak.
fn outweighs(one: Fraction?, other: Fraction?) -> Bool {
  claim result == is_heavier(one, other)

  match (one, other) {
    (_, none) => false
    (none, some(_)) => true
    (some(first), some(second)) => first.is_larger_than(second)
  }
}
