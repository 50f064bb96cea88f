// Finds the single faults that explain how the gears behave on the road.
import ./fault { Effect, Fault }
import ./fraction { Fraction, equals_by_value, is_larger }
import ./gearbox { Gear, Gearbox }
import ./train { Train }
import ./verdict {
  Held, Overrun, Verdict, can_run_away, can_turn, drives, has_ratio, is_locked, is_neutral, judge,
}

// How a gear behaves, compared with the same gear in a sound box. To creep is to drive where a
// sound box doesn't. A gear that's too low has too large a ratio. Coasting and braking aren't
// comparisons, so a gear that drives has one of those as well.
pub table Symptom | word: Str {
  works           | "works"
  slips           | "slips"
  binds           | "binds"
  creeps          | "creeps"
  too_low         | "too-low"
  too_high        | "too-high"
  coasts          | "coasts"
  brakes          | "brakes"
}

// `symptom` is the comparison, and there's an overrun only if the gear drives.
pub type Behavior {
  pub readonly symptom: Symptom,
  pub readonly overrun: Overrun?,
  pub readonly sound_overrun: Overrun?,
}
  claim @symptom != :coasts and @symptom != :brakes
  claim if @symptom is :slips | :binds { @overrun is none }

pub fn Behavior.shows(self, symptom: Symptom) -> Bool {
  match symptom {
    :coasts => @overrun is some(:coasts)
    :brakes => @overrun is some(:brakes)
    else => @symptom == symptom
  }
}

pub data Observation { gear: Gear, symptom: Symptom }

// The input or the output should be held, but can turn.
pub spec fn lets_go(sound: Train, faulty: Train) -> Bool {
  (can_turn(faulty, faulty.input) and not can_turn(sound, sound.input))
    or (can_turn(faulty, faulty.output) and not can_turn(sound, sound.output))
}

// The input or the output should be able to turn, but is held. A gear that stalls the engine even
// in a sound box can't be reported as binding, so it never counts.
pub spec fn jams(sound: Train, faulty: Train) -> Bool {
  can_turn(sound, sound.input)
    and (not can_turn(faulty, faulty.input)
      or (can_turn(sound, sound.output) and not can_turn(faulty, faulty.output)))
}

pub spec fn has_same_ratio(sound: Train, faulty: Train) -> Bool {
  any ratio: Fraction { has_ratio(sound, ratio) and has_ratio(faulty, ratio) }
}

// Both drive the same way, and the first has the larger ratio.
pub spec fn is_geared_lower(low: Train, high: Train) -> Bool {
  any larger: Fraction {
    any smaller: Fraction {
      has_ratio(low, larger)
        and has_ratio(high, smaller)
        and is_larger(larger, smaller)
        and (larger.numerator.value() > 0) == (smaller.numerator.value() > 0)
    }
  }
}

// What a driver who reports the symptom is saying about the mechanism.
pub spec fn is_felt(symptom: Symptom, sound: Train, faulty: Train) -> Bool {
  match symptom {
    :works => (is_neutral(faulty) and is_neutral(sound))
      or (is_locked(faulty) and not lets_go(sound, faulty) and not jams(sound, faulty))
      or (drives(faulty) and drives(sound) and has_same_ratio(sound, faulty))
    :slips => (is_neutral(faulty) and not is_neutral(sound))
      or (is_locked(faulty) and lets_go(sound, faulty))
    :binds => jams(sound, faulty) and not lets_go(sound, faulty)
    :creeps => drives(faulty) and not drives(sound)
    :too_low => is_geared_lower(faulty, sound)
    :too_high => is_geared_lower(sound, faulty)
    :coasts => drives(faulty) and can_run_away(faulty)
    :brakes => drives(faulty) and not can_run_away(faulty)
  }
}

// Whether a box with this fault would behave as the driver says.
pub spec fn explains(box: Gearbox, fault: Fault, seen: Observation) -> Bool {
  sound = box.train(seen.gear.applied)
  is_felt(seen.symptom, sound, fault.damage(sound))
}

// Whether the symptom complains of what the gear does in a sound box, or of a ratio that it lacks.
pub spec fn is_false_alarm(symptom: Symptom, sound: Train) -> Bool {
  match symptom {
    :works | :coasts | :brakes => false
    :slips => is_neutral(sound)
    :binds => not can_turn(sound, sound.input)
    :creeps => drives(sound)
    :too_low | :too_high => not drives(sound)
  }
}

// Returns how the gear would behave if the box had this fault.
pub fn predict(box: Gearbox, fault: Fault, gear: Gear) -> Behavior {
  spec sound_train = box.train(gear.applied)
  spec faulty_train = fault.damage(sound_train)

  // The behavior is just what the driver would feel.
  claim every symptom: Symptom {
    result.shows(symptom) == is_felt(symptom, sound_train, faulty_train)
  }

  claim result.sound_overrun == judge(sound_train).overrun()

  // A gear works if its result or its ratio is as before, or if it already stalled the engine and
  // now holds the output too.
  claim (result.symptom is :works)
    == (judge(faulty_train) == judge(sound_train)
      or (drives(sound_train) and judge(faulty_train).ratio() == judge(sound_train).ratio())
      or (judge(sound_train) is :lockup(:input) and judge(faulty_train) is :lockup(:both)))

  // A gear is never said to work if it lets go of a shaft that it should hold, or newly stalls the
  // engine. This doesn't rely on `is_felt` being right.
  claim if result.symptom is :works {
    can_turn(faulty_train, faulty_train.input) == can_turn(sound_train, box.input)
      and (can_turn(sound_train, box.output) or not can_turn(faulty_train, faulty_train.output))
  }

  // Nobody looks for a broken shaft in a box that binds.
  claim if fault.breaks_shaft() { result.symptom != :binds }

  // Nothing that a driver could truly say is a false alarm.
  claim every one: Symptom {
    not result.shows(one) or not is_false_alarm(one, sound_train)
  }

  Effect { sound, faulty } = fault.effect_on(box.train(gear.applied))
  proof if sound.ratio() is some(before) and faulty.ratio() is some(after) {
    equals_by_value(before, after)
  }

  proof ratios_compare(sound_train, faulty_train, sound.ratio(), faulty.ratio())
  proof ratios_compare(faulty_train, sound_train, faulty.ratio(), sound.ratio())
  Behavior {
    symptom: symptom_of(sound, faulty),
    overrun: faulty.overrun(),
    sound_overrun: sound.overrun(),
  }
}

proof fn ratios_compare(one: Train, other: Train, first: Fraction?, second: Fraction?) {
  require every ratio: Fraction { has_ratio(one, ratio) == (first == ratio) }
  require every ratio: Fraction { has_ratio(other, ratio) == (second == ratio) }
  claim is_geared_lower(one, other)
    == (first is some(larger)
      and second is some(smaller)
      and is_larger(larger, smaller)
      and (larger.numerator.value() > 0) == (smaller.numerator.value() > 0))
}

fn symptom_of(sound: Verdict, faulty: Verdict) -> Symptom {
  match faulty {
    :drive(after, _) | :reverse_drive(after, _) => if sound.ratio() is some(before) {
      compare_ratios(before, after)
    } else {
      :creeps
    }
    :neutral => if sound is :neutral { :works } else { :slips }
    :lockup(after) => if sound is :lockup(before) { compare_lockups(before, after) } else { :binds }
  }
}

fn compare_ratios(sound: Fraction, faulty: Fraction) -> Symptom {
  if faulty == sound { return :works }
  if faulty.is_larger_than(sound) { :too_low } else { :too_high }
}

// Letting go of either shaft is a slip. A gear that always stalls the engine can't bind.
table compare_lockups(sound: Held, faulty: Held) -> Symptom {
  :input  | :input or :both   => :works
  :input  | :output           => :slips
  :output | :output           => :works
  :output | :input            => :slips
  :output | :both             => :binds
  :both   | :both             => :works
  :both   | :input or :output => :slips
}

pub fn fits_sound_box(box: Gearbox, observations: [Observation]) -> Bool {
  claim result == every seen in observations {
    is_felt(seen.symptom, box.train(seen.gear.applied), box.train(seen.gear.applied))
  }

  observations.all(seen => sound_behavior(box.train(seen.gear.applied)).shows(seen.symptom))
}

fn sound_behavior(train: Train) -> Behavior {
  claim every symptom: Symptom { result.shows(symptom) == is_felt(symptom, train, train) }

  overrun = judge(train).overrun()
  Behavior { symptom: :works, overrun, sound_overrun: overrun }
}

pub fn suspects(box: Gearbox, observations: [Observation]) -> List<Fault> {
  // A fault is listed exactly when the box can have it and it predicts every symptom.
  claim every suspect: Fault {
    result.has(suspect)
      == (fault.can_have(box, suspect)
        and every seen in observations { predict(box, suspect, seen.gear).shows(seen.symptom) })
  }

  // Nobody strips a box for a fault with which it couldn't have behaved as it did.
  claim every suspect in result {
    every seen in observations { explains(box, suspect, seen) }
  }

  // A driver who reports truly is told of the fault that the box really has.
  claim every real: Fault {
    if fault.can_have(box, real) and every seen in observations { explains(box, real, seen) } {
      result.has(real)
    }
  }

  fault.all(box).filter(suspect => {
    observations.all(seen => predict(box, suspect, seen.gear).shows(seen.symptom))
  })
}
