// A gearbox as it's built: its parts, and the gears that a driver can select.
import ./linear { Vector, entry }
import ./train { Link, Member, Mesh, Tie, Train, allows, casing, permits, rolls }

// Planets that can mesh with each other belong to one gearset.
pub data Planet { member: Member, carrier: Member, gearset: Text }

// A selection, with the bands and clutches that it applies.
pub data Gear { name: Text, applied: List<Tie> }

pub data Gearbox {
  names: List<Text>,  // of the members, by number
  input: Member,
  output: Member,
  planets: List<Planet>,
  meshes: List<Mesh>,
  controls: List<Tie>,  // the bands and clutches
  freewheels: List<Tie>,
  gears: List<Gear>,
}

// Returns the bands, clutches and freewheels together, in the file's order. They're stored apart
// since every train needs the freewheels, and shouldn't have to search for them.
pub fn Gearbox.couplings(self) -> List<Tie> {
  claim every tie: Tie {
    result.has(tie) == (@controls.has(tie) or @freewheels.has(tie))
  }

  (@controls + @freewheels).sorted_by(tie => tie.place)
}

// Returns the train that the box becomes when these bands and clutches are applied.
pub fn Gearbox.train(self, applied: [Tie]) -> Train {
  claim result.input == @input and result.output == @output
  claim result.member_count == @names.size and result.freewheels == @freewheels
  claim every speeds: Vector {
    allows(result, speeds)
      == (entry(speeds, casing) == 0
        and every mesh in @meshes { rolls(mesh, speeds) }
        and every freewheel in @freewheels { permits(freewheel, speeds) }
        and every tie in applied { entry(speeds, tie.first) == entry(speeds, tie.second) })
  }

  links = @meshes.map(mesh => Link.mesh(mesh)) + applied.map(tie => Link.tie(tie))
  Train {
    member_count: @names.size,
    input: @input,
    output: @output,
    links,
    freewheels: @freewheels,
  }
}

// Returns a message if the name that someone wants to apply is a freewheel's.
pub fn objection_to_applying(name: Str, freewheels: [Tie]) -> Text? {
  if not freewheels.any(freewheel => freewheel.name == name) { return none }
  "'{name}' is a freewheel, which always acts and can't be applied"
}

// `kind` is what the name should have been the name of.
pub data UnknownName { kind: Text, name: Text, known: List<Text> }

pub UnknownName is Shown {
  fn text(self) -> Text {
    known = if @known.is_empty() { "none" } else { @known.join(", ") }
    "there's no {@kind} named '{@name}' (the box has {known})"
  }
}

pub fn Gearbox.gear(self, name: Str) -> Gear {
  claim if succeeds { result.name == name and @gears.has(result) }
  claim succeeds == any gear in @gears { gear.name == name }

  @gears.first_where(gear => gear.name == name)
    else fail UnknownName { kind: "gear", name, known: @gears.map(gear => gear.name) }
}

pub fn Gearbox.control(self, name: Str) -> Tie {
  claim if succeeds { result.name == name and @controls.has(result) }
  claim succeeds == any control in @controls { control.name == name }

  @controls.first_where(control => control.name == name) else {
    known = @controls.map(control => control.name)
    fail UnknownName { kind: "band or clutch", name, known }
  }
}
