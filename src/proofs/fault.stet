// Why a faulty train and a sound one have a motion in common, even if a shaft has broken.
part of fault

// Whatever the engine and the load can do in `tight`, they can do in `loose`.
spec fn covers(loose: Train, tight: Train) -> Bool {
  every speeds: Vector {
    if is_motion(tight, speeds) {
      any same: Vector {
        is_motion(loose, same) and have_same_ends(loose, same, tight, speeds)
      }
    }
  }
}

spec fn have_same_ends(one: Train, speeds: Vector, other: Train, other_speeds: Vector) -> Bool {
  entry(speeds, one.input) == entry(other_speeds, other.input)
    and entry(speeds, one.output) == entry(other_speeds, other.output)
}

proof fn ratios_agree(loose: Train, tight: Train, one: Fraction, other: Fraction) {
  require covers(loose, tight), has_ratio(loose, one), has_ratio(tight, other)

  spec agree = (one.numerator.value() > 0) == (other.numerator.value() > 0)
    and (one == other or not is_fixed_at(loose, one) or not is_fixed_at(tight, other))
  claim agree

  prove every speeds: Vector {
    every same: Vector {
      if is_motion(tight, speeds)
          and entry(speeds, tight.input) > 0
          and is_motion(loose, same)
          and have_same_ends(loose, same, tight, speeds) {
        agree
      }
    }
  } by {
    if is_fixed_at(loose, one) and is_fixed_at(tight, other) {
      is_same_quotient(one, other, entry(speeds, tight.input), entry(speeds, tight.output))
    }
  }
}

spec fn speed_of(speeds: Vector, member: Int) -> Integer {
  claim result.value() == entry(speeds, member)

  if 0 <= member < speeds.size { speeds[member] } else { Integer.from_int(0) }
}

// Returns the same speeds for the members below `piece`, and `speed` for that one.
spec fn with_piece(speeds: Vector, piece: Member, speed: Integer) -> Vector {
  opaque

  require piece < max_vector_size
  claim every member in 0..piece { entry(result, member) == entry(speeds, member) }
  claim entry(result, piece) == speed.value() and result.size == piece + 1

  List.filled_by(piece + 1, member => if member == piece {
    speed
  } else {
    speed_of(speeds, member)
  })
}

proof fn pieces_can_turn_together(fault: Fault, sound: Train, faulty: Train) {
  require sound.counts_every_member(), faulty == fault.damage(sound)
  require faulty.member_count <= max_vector_size
  require fault.breaks_shaft()
  claim covers(faulty, sound)

  prove every speeds: Vector {
    if is_motion(sound, speeds) {
      any same: Vector {
        is_motion(faulty, same) and have_same_ends(faulty, same, sound, speeds)
      }
    }
  } by {
    shaft = match fault {
      :sheared(drum) => drum
      :snapped_input => sound.input
      else => sound.output
    }

    together = with_piece(speeds, sound.member_count, speed_of(speeds, shaft))
    prove allows_with(sound, fault, together)
  }
}

// The motions of `whole` are those of its two halves together.
spec fn is_union(whole: Train, one: Train, other: Train) -> Bool {
  whole.input == one.input == other.input
    and whole.output == one.output == other.output
    and every speeds: Vector {
      is_motion(whole, speeds) == (is_motion(one, speeds) or is_motion(other, speeds))
    }
}

// In any motion, a freewheel would allow its shafts' speeds if it faced one way or the other.
proof fn either_way_round(freewheel: Tie, sound: Train, faulty: Train, loose: Train) {
  require faulty == Fault.backward(freewheel).damage(sound)
  require loose == without_freewheel(sound, freewheel)
  claim is_union(loose, sound, faulty)
}

// A proof can't build a Fraction, so it knows this only of a train that the code has judged.
spec fn has_ratio_if_driving(train: Train) -> Bool {
  not drives(train) or any ratio: Fraction { has_ratio(train, ratio) }
}

// If neither half can idle then nor can the whole, so it has a ratio, which both halves agree with.
proof fn halves_agree(whole: Train, one: Train, other: Train, first: Fraction, second: Fraction) {
  require is_union(whole, one, other), has_ratio_if_driving(whole)
  require has_ratio(one, first), has_ratio(other, second)

  spec agree = (first.numerator.value() > 0) == (second.numerator.value() > 0)
  claim agree

  prove not can_idle(whole)
  prove drives(whole)
  prove every ratio: Fraction {
    if has_ratio(whole, ratio) { agree }
  } by {
    ratios_agree(whole, one, ratio, first)
    ratios_agree(whole, other, ratio, second)
  }
}
