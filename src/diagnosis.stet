// Finds the single faults that explain how the gears behave on the road.
import ./fault { Fault }
import ./gearbox { Gear, Gearbox }
import ./train { Train }
import ./verdict { Verdict, has_ratio, is_locked, is_output_free, judge }

// How a gear behaves, compared with the same gear in a sound box. To creep is to drive where a
// sound box doesn't.
pub type Symptom = works | slips | binds | creeps

pub data Observation { gear: Gear, symptom: Symptom }

// What a driver who reports the symptom is saying about the mechanism.
pub spec fn is_felt(symptom: Symptom, sound: Train, faulty: Train) -> Bool {
  match symptom {
    :works => is_locked(faulty) == is_locked(sound)
      and (is_locked(sound) or is_output_free(faulty) == is_output_free(sound))
    :slips => not is_locked(faulty) and is_output_free(faulty)
    :binds => is_locked(faulty)
    :creeps => not is_locked(faulty) and not is_output_free(faulty)
  }
}

// Returns how the gear would behave if the box had this fault.
pub fn predict(box: Gearbox, fault: Fault, gear: Gear) -> Symptom {
  spec sound_train = box.train(gear.applied)
  spec faulty_train = fault.damage(sound_train)
  claim is_felt(result, sound_train, faulty_train)
  claim (result is :works) == (judge(faulty_train) == judge(sound_train))

  train = box.train(gear.applied)
  faulty = judge(fault.damage(train))
  if faulty == judge(train) { :works } else { symptom_of_change(faulty) }
}

table symptom_of_change(faulty: Verdict) -> Symptom {
  :neutral                       => :slips
  :lockup(_)                     => :binds
  :drive(_) or :reverse_drive(_) => :creeps
}

// Returns why a driver can't have meant these observations, if there's a reason. Otherwise such a
// slip of the pen would be blamed on several faults at once.
pub fn objection(box: Gearbox, observations: [Observation]) -> Text? {
  for seen in observations {
    name = seen.gear.name
    if observations.any(other => other.gear.name == name and other.symptom != seen.symptom) {
      return "'{name}' is reported with two different symptoms"
    }

    if is_normal(seen.symptom, judge(box.train(seen.gear.applied))) {
      return "'{name}' does that in a sound box too, so report it with --works"
    }
  }

  none
}

// A gear that should hold only the output can still bind, by stalling the engine too.
table is_normal(symptom: Symptom, sound: Verdict) -> Bool {
  :slips  | :neutral                          => true
  :binds  | :lockup(:input) or :lockup(:both) => true
  :creeps | :drive(_) or :reverse_drive(_)    => true
  _       | _                                 => false
}

pub fn suspects(box: Gearbox, observations: [Observation]) -> List<Fault> {
  // A fault is listed exactly when the box can have it and it predicts every symptom.
  claim every suspect: Fault {
    result.has(suspect)
      == (fault.can_have(box, suspect)
        and every seen in observations { predict(box, suspect, seen.gear) == seen.symptom })
  }

  // Nobody strips a box for a fault with which it couldn't have behaved as it did.
  claim every suspect in result {
    every seen in observations {
      is_felt(
        seen.symptom,
        box.train(seen.gear.applied),
        suspect.damage(box.train(seen.gear.applied)),
      )
    }
  }

  fault.all(box).filter(suspect => {
    observations.all(seen => predict(box, suspect, seen.gear) == seen.symptom)
  })
}
