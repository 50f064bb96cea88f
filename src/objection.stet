// Refuses a report of symptoms that a driver can't have meant. Otherwise such a slip of the pen
// would be blamed on several faults at once.
import ./diagnosis { Observation, Symptom, is_false_alarm, predict }
import ./fault { Fault }
import ./gearbox { Gearbox }
import ./verdict { Verdict, describe, drives, judge }

pub type Objection =
  | clash(gear: Text)                              // two of its symptoms can't go together
  | ruled_out(gear: Text, sound: Verdict, Reason)  // what it does in a sound box rules one out

pub type Reason =
  | always_does_that  // a neutral is said to slip, or a gear that drives to creep
  | always_stalls     // a gear that stalls the engine is said to bind
  | lacks_ratio       // a gear with no ratio is said to be too low or too high
  | denies_creeping   // a gear with no ratio is said to work, and also to coast or brake

pub Objection is Shown {
  fn text(self) -> Text {
    match self {
      :clash(gear) => "'{gear}' is reported with two different symptoms"
      // The driver may well be right, and the file wrong.
      :ruled_out(gear, sound, reason) => "the file's result for '{gear}' is {describe(sound)}. "
        + "Check the file with the chart command first. {advice(reason)}"
    }
  }
}

fn advice(reason: Reason) -> Text {
  match reason {
    :always_does_that =>
      "If it's right, the gear does that in a sound box too, so report it with --works"
    :always_stalls => "If it's right, the gear does that in a sound box too, "
      + "so report it with --works, or with --slips if a shaft that it should hold can turn"
    :lacks_ratio => "If it's right, the gear has no ratio in a sound box, "
      + "so report it with --creeps if it drives"
    :denies_creeping => "If it's right, the gear has no ratio in a sound box, "
      + "so it doesn't work if it coasts or brakes"
  }
}

spec fn has_one_gear_per_name(observations: [Observation]) -> Bool {
  every one in observations {
    every other in observations { one.gear.name != other.gear.name or one.gear == other.gear }
  }
}

// Coasting or braking can stand beside any other symptom of a gear that may drive.
spec fn can_go_together(one: Symptom, other: Symptom) -> Bool {
  one == other
    or (one is :coasts | :brakes and other is :works | :too_low | :too_high | :creeps)
    or (other is :coasts | :brakes and one is :works | :too_low | :too_high | :creeps)
}

// A gear that has no ratio in a sound box is said to coast or brake, and so to creep, but also to
// work.
spec fn denies_creeping(box: Gearbox, observations: [Observation], seen: Observation) -> Bool {
  seen.symptom is :coasts | :brakes
    and not drives(box.train(seen.gear.applied))
    and any other in observations {
      other.gear.name == seen.gear.name and other.symptom is :works
    }
}

// Returns the objection to the first observation that has one.
pub fn find(box: Gearbox, observations: [Observation]) -> Objection? {
  // A true report of what one fault does is never refused.
  claim every real: Fault {
    if fault.can_have(box, real)
        and has_one_gear_per_name(observations)
        and (every seen in observations {
          predict(box, real, seen.gear) returns behavior and behavior.shows(seen.symptom)
        }) {
      result is none
    }
  }

  // A report is accepted exactly when each gear's symptoms go together, none is a false alarm,
  // and no creeping is denied.
  claim (result is none) == every seen in observations {
    not is_false_alarm(seen.symptom, box.train(seen.gear.applied))
      and not denies_creeping(box, observations, seen)
      and every other in observations {
        other.gear.name != seen.gear.name or can_go_together(seen.symptom, other.symptom)
      }
  }

  for seen in observations {
    name = seen.gear.name
    if observations.any(
      other => other.gear.name == name and do_clash(seen.symptom, other.symptom)
    ) {
      return :clash(name)
    }

    sound = judge(box.train(seen.gear.applied))
    said_to_work = observations.any(other => other.gear.name == name and other.symptom is :works)
    if reason_against(seen.symptom, sound, said_to_work) is some(reason) {
      return :ruled_out(name, sound, reason)
    }
  }

  none
}

fn do_clash(one: Symptom, other: Symptom) -> Bool {
  match (one, other) {
    (:coasts | :brakes, :works | :creeps | :too_low | :too_high) => false
    (:works | :creeps | :too_low | :too_high, :coasts | :brakes) => false
    else => one != other
  }
}

// A gear that should hold only the output can still bind, by stalling the engine too.
table reason_against(symptom: Symptom, sound: Verdict, said_to_work: Bool) -> Reason? {
  :slips                | :neutral                             | _    => :always_does_that
  :creeps               | :drive(_, _) or :reverse_drive(_, _) | _    => :always_does_that
  :binds                | :lockup(:input) or :lockup(:both)    | _    => :always_stalls
  :too_low or :too_high | :neutral or :lockup(_)               | _    => :lacks_ratio
  :coasts or :brakes    | :neutral or :lockup(_)               | true => :denies_creeping
  _                     | _                                    | _    => none
}
