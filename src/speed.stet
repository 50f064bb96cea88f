// The speed of each shaft and planet, as a multiple of the input's.
import ./fraction { Fraction }
import ./linear { Cone, Vector, entry, only }
import ./train { Member, Train, is_motion }
import ./verdict { can_turn, has_ratio, judge, lead, ratio_equation }

// The load drags the output down to the ratio, if there's one.
pub spec fn is_under_load(train: Train, speeds: Vector) -> Bool {
  is_motion(train, speeds) and every ratio: Fraction {
    if has_ratio(train, ratio) { lead(train, ratio, speeds) == 0 }
  }
}

// In every motion under load, the member turns at this multiple of the input's speed.
pub spec fn turns_at(train: Train, member: Member, speed: Fraction) -> Bool {
  every speeds: Vector {
    if is_under_load(train, speeds) {
      entry(speeds, member) * speed.denominator.value()
        == entry(speeds, train.input) * speed.numerator.value()
    }
  }
}

pub spec fn is_settled(train: Train, member: Member) -> Bool {
  can_turn(train, train.input) and any speed: Fraction { turns_at(train, member, speed) }
}

// Returns each member's speed, by number.
pub fn all(train: Train) -> List<Fraction?> {
  claim result.size == train.member_count
  claim every member, found in result {
    if found is some(speed) { turns_at(train, member, speed) }
  }

  claim every member, found in result { (found is not none) == is_settled(train, member) }

  motions = motions_under_load(train)
  List.filled_by(train.member_count, member => motions.value_of(only(member), train.input))
}

fn motions_under_load(train: Train) -> Cone {
  claim every speeds: Vector { result.has(speeds) == is_under_load(train, speeds) }
  claim can_turn(train, train.input)
    == any speeds: Vector { result.has(speeds) and entry(speeds, train.input) > 0 }

  ratio = judge(train).ratio() else return train.motions()
  train.motions().where_zero(ratio_equation(train, ratio))
}
