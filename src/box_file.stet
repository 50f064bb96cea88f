// Reads the text that describes a gearbox. README.md gives the format.
import unicode
import ./gearbox { Gear, Gearbox, Planet }
import ./train { GearKind, Member, Mesh, Teeth, Tie, casing }

// `line_number` is none if the mistake is something that the file lacks.
pub data Mistake { line_number: Int?, message: Text }

const max_freewheels = 6

type BadLine { message: Text }

table Keyword | form: Str {
  input       | "input NAME"
  output      | "output NAME"
  shaft       | "shaft NAME..."
  carrier     | "carrier SHAFT carries NAME..."
  sun         | "sun SHAFT TEETH meshes PLANET TEETH"
  ring        | "ring SHAFT TEETH meshes PLANET TEETH"
  planet      | "planet PLANET TEETH meshes PLANET TEETH"
  band        | "band NAME holds SHAFT"
  clutch      | "clutch NAME joins SHAFT SHAFT"
  freewheel   | "freewheel NAME lets SHAFT overrun OTHER"
  gear        | "gear NAME [applies BAND-OR-CLUTCH...]"
}

type CouplingKind = control | freewheel
type Part = shaft(Member) | planet(Planet) | control(Tie) | freewheel

// What the lines so far have said.
type Draft {
  parts: Map<Text, Part> = Map.of_pairs([("case", Part.shaft(casing))]),
  names: List<Text> = ["case"],
  input: Member? = none,
  output: Member? = none,
  planets: List<Planet> = [],
  meshes: List<Mesh> = [],
  controls: List<Tie> = [],
  freewheels: List<Tie> = [],
  gears: List<Gear> = [],
}
  claim every _, part in @parts {
    match part {
      :shaft(member) => member < @names.size
      :planet(planet) => @planets.has(planet)
      :control(control) => @controls.has(control)
      :freewheel => true
    }
  }
  claim have_own_names(@controls) and every control in @controls { @parts.has(control.name) }
  claim are_meshes_valid(@meshes, @planets) and are_gears_valid(@gears, @controls)
  claim do_rings_surround_suns(@meshes)
  claim (@input else casing) < @names.size and (@output else casing) < @names.size
  claim are_members_below(@names.size, @planets, @meshes, @controls + @freewheels)
  claim @freewheels.size <= max_freewheels

spec fn are_members_below(count: Size, planets: [Planet], meshes: [Mesh], ties: [Tie]) -> Bool {
  (every planet in planets { planet.member < count and planet.carrier < count })
    and (every mesh in meshes {
      mesh.member < count and mesh.planet < count and mesh.carrier < count
    })
    and every tie in ties { tie.first < count and tie.second < count }
}

// Each mesh is on one of the planets, and no two members mesh twice.
spec fn are_meshes_valid(meshes: [Mesh], planets: [Planet]) -> Bool {
  every at, mesh in meshes {
    planets.has(Planet { member: mesh.planet, carrier: mesh.carrier, gearset: mesh.gearset })
      and mesh.member != mesh.planet
      and mesh.member != mesh.carrier
      and (mesh.kind != :ring or mesh.teeth > mesh.planet_teeth)
      and every earlier in meshes[..at] {
        (earlier.member, earlier.planet) != (mesh.member, mesh.planet)
          and (earlier.member, earlier.planet) != (mesh.planet, mesh.member)
      }
  }
}

// Each ring is larger than every sun on the same step of the same planet.
spec fn do_rings_surround_suns(meshes: [Mesh]) -> Bool {
  every ring in meshes {
    every sun in meshes {
      if ring.kind is :ring
          and sun.kind is :sun
          and ring.planet == sun.planet
          and ring.planet_teeth == sun.planet_teeth {
        ring.teeth > sun.teeth
      }
    }
  }
}

// Each gear has a name of its own, and applies only these bands and clutches.
spec fn are_gears_valid(gears: [Gear], controls: [Tie]) -> Bool {
  every at, gear in gears {
    (every control in gear.applied { controls.has(control) })
      and every earlier in 0..at { gears[earlier].name != gear.name }
  }
}

spec fn have_own_names(controls: [Tie]) -> Bool {
  every at, control in controls {
    every earlier in 0..at { controls[earlier].name != control.name }
  }
}

pub fn parse(text: Str) -> Gearbox {
  // A diagnosis tries the faults of the box's lists, so a part that was left off one, or a mesh
  // that was there twice, would hide a fault.
  claim if succeeds {
    are_meshes_valid(result.meshes, result.planets)
      and are_gears_valid(result.gears, result.controls)
  }

  // The solver would stop at a member that doesn't exist, and its claims would then say nothing.
  claim if succeeds {
    ties = result.controls + result.freewheels
    result.input < result.names.size
      and result.output < result.names.size
      and are_members_below(result.names.size, result.planets, result.meshes, ties)
  }

  // The solver would give ratios even for a sun that can't fit inside its ring.
  claim if succeeds { do_rings_surround_suns(result.meshes) }

  // Each freewheel may double the solver's work.
  claim if succeeds { result.freewheels.size <= 6 }

  var draft = Draft {}
  for index, line in split_lines(text.trim_prefix("\u{feff}")) {
    words = words_of(line) else fail Mistake {
      line_number: index + 1,
      message: "a word can't hold a '#', and a comment needs a space before it",
    }

    if words.is_empty() { continue }
    draft.add_line(words[0], words[1..]) catch e {
      fail Mistake { line_number: index + 1, message: e.message }
    }
  }

  draft.finish()
}

// A line ends wherever an editor may show it ending, or a comment could hide the next one.
fn split_lines(text: Str) -> List<Str> {
  text.lines().flat_map(line => unicode.split_where(line, is_line_break))
}

fn is_line_break(char: Char) -> Bool { char is '\n'..='\r' | '\u{85}' | '\u{2028}' | '\u{2029}' }

// Returns the words before the line's comment, or none if the comment would cut one short.
fn words_of(line: Str) -> List<Str>? {
  (content, comment) = line.cut('#')
  if comment is not none and content.char_list().last() is some(last) and not last.is_space() {
    return none
  }

  unicode.words(content)
}

fn Draft.add_line(edit self, first_word: Str, words: [Str]) {
  keyword = Keyword.from_name(first_word) else {
    keywords = Keyword.all.map(keyword => keyword.name).join(", ")
    fail BadLine { message: "a line can't begin with '{first_word}', only with {keywords}" }
  }

  match (keyword, words) {
    (:input, [name]) => {
      if @input is not none { fail BadLine { message: "the box already has an input" } }
      @input = @add_shaft(name)
    }
    (:output, [name]) => {
      if @output is not none { fail BadLine { message: "the box already has an output" } }
      @output = @add_shaft(name)
    }
    (:shaft, [_, ..]) => for name in words { _ = @add_shaft(name) }
    (:carrier, [carrier, "carries", _, ..]) => @add_gearset(@shaft(carrier), words[2..])
    (:sun, [shaft, teeth, "meshes", planet, planet_teeth]) =>
      @add_mesh(:sun, shaft, teeth, planet, planet_teeth)
    (:ring, [shaft, teeth, "meshes", planet, planet_teeth]) =>
      @add_mesh(:ring, shaft, teeth, planet, planet_teeth)
    (:planet, [other, teeth, "meshes", planet, planet_teeth]) =>
      @add_mesh(:planet, other, teeth, planet, planet_teeth)
    (:band, [name, "holds", drum]) => @add_coupling(:control, name, @shaft(drum), casing)
    (:clutch, [name, "joins", first, second]) =>
      @add_coupling(:control, name, @shaft(first), @shaft(second))
    (:freewheel, [name, "lets", shaft, "overrun", other]) =>
      @add_coupling(:freewheel, name, @shaft(shaft), @shaft(other))
    (:gear, [name]) => @add_gear(name, [])
    (:gear, [name, "applies", _, ..]) => @add_gear(name, words[2..])
    else => fail BadLine { message: "expected '{keyword.form}'" }
  }
}

fn Draft.check_new_part(self, name: Str) {
  check_name(name)
  if @parts.has(name) {
    fail BadLine { message: "there's already a part named '{name}'" }
  }
}

fn Draft.add_shaft(edit self, name: Str) -> Member {
  @check_new_part(name)
  member = @names.size
  @parts[name] = :shaft(member)
  @names.push(name)
  member
}

fn Draft.add_gearset(edit self, carrier: Member, names: [Str]) {
  proved require carrier < @names.size

  for name in names {
    @check_new_part(name)
    planet = Planet { member: @names.size, carrier, gearset: names.join(" and ") }
    @parts[name] = :planet(planet)
    @names.push(name)
    @planets.push(planet)
  }
}

fn Draft.add_mesh(
  edit self,
  kind: GearKind,
  name: Str,
  teeth: Str,
  planet_name: Str,
  planet_teeth: Str,
) {
  member = if kind is :planet { @planet(name).member } else { @shaft(name) }
  planet = @planet(planet_name)
  mesh = Mesh {
    gearset: planet.gearset,
    kind,
    member,
    teeth: parse_teeth(teeth),
    planet: planet.member,
    planet_teeth: parse_teeth(planet_teeth),
    carrier: planet.carrier,
  }

  if kind is :planet and @planet(name).gearset != planet.gearset {
    fail BadLine { message: "planets that mesh have to be named on one carrier line" }
  }

  @check_new_mesh(mesh)
  @meshes.push(mesh)
}

fn Draft.check_new_mesh(self, mesh: Mesh) {
  name = @names[mesh.member]
  planet = @names[mesh.planet]
  if mesh.member == mesh.planet { fail BadLine { message: "'{name}' can't mesh with itself" } }
  if mesh.member == mesh.carrier {
    fail BadLine { message: "'{name}' carries '{planet}', so it can't mesh with it" }
  }

  if mesh.kind is :ring and mesh.teeth <= mesh.planet_teeth {
    fail BadLine { message: "a ring needs more teeth than the planet inside it" }
  }

  // A second copy of a mesh would hide the first one's failure from a diagnosis.
  pairs = [(mesh.member, mesh.planet), (mesh.planet, mesh.member)]
  if @meshes.any(other => pairs.has((other.member, other.planet))) {
    fail BadLine { message: "'{name}' already meshes with '{planet}'" }
  }

  for other in @meshes {
    if other.planet != mesh.planet or other.planet_teeth != mesh.planet_teeth { continue }
    (ring, sun) = if mesh.kind is :ring { (mesh, other) } else { (other, mesh) }
    if ring.kind is :ring and sun.kind is :sun and ring.teeth <= sun.teeth {
      fail BadLine {
        message: "a ring needs more teeth than the sun inside it, "
          + "but the ring has {ring.teeth} and the sun has {sun.teeth}",
      }
    }
  }
}

fn Draft.add_coupling(edit self, kind: CouplingKind, name: Str, first: Member, second: Member) {
  proved require first < @names.size and second < @names.size

  if first == second {
    fail BadLine { message: "'{name}' would tie '{@names[first]}' to itself" }
  }

  @check_new_part(name)
  tie = Tie { name, first, second, place: @controls.size + @freewheels.size }
  match kind {
    :control => {
      @parts[name] = :control(tie)
      @controls.push(tie)
    }
    :freewheel => {
      if @freewheels.size == max_freewheels {
        fail BadLine { message: "a box can't have more than {max_freewheels} freewheels" }
      }

      @parts[name] = :freewheel
      @freewheels.push(tie)
    }
  }
}

fn Draft.add_gear(edit self, name: Str, control_names: [Str]) {
  check_name(name)
  if @gears.any(gear => gear.name == name) {
    fail BadLine { message: "there's already a gear named '{name}'" }
  }

  var applied = List<Tie>()
  for control_name in control_names {
    if gearbox.objection_to_applying(control_name, @freewheels) is some(message) {
      fail BadLine { message }
    }

    control = @control(control_name)
    if applied.has(control) {
      fail BadLine { message: "'{control_name}' is applied twice" }
    }

    applied.push(control)
  }

  @gears.push(Gear { name, applied })
}

fn Draft.shaft(self, name: Str) -> Member {
  some(:shaft(member)) = @parts.get(name) else fail unknown("shaft", name)
  member
}

fn Draft.planet(self, name: Str) -> Planet {
  some(:planet(planet)) = @parts.get(name) else fail unknown("planet", name)
  planet
}

fn Draft.control(self, name: Str) -> Tie {
  some(:control(control)) = @parts.get(name) else fail unknown("band or clutch", name)
  control
}

fn unknown(kind: Str, name: Str) -> BadLine {
  BadLine { message: "no {kind} named '{name}' comes before this line" }
}

// A name has to be safe to print, and to fit in a list of names on the command line.
fn check_name(name: Str) {
  if name.starts_with("-") or name.chars.any(char => char == ',' or char.is_unsafe_to_print()) {
    fail BadLine {
      message: "a name can't begin with a dash, or hold a comma or a control character",
    }
  }
}

fn parse_teeth(word: Str) -> Teeth {
  if word.to_int() is some(count) and Teeth.of(count) is some(teeth) { return teeth }
  fail BadLine { message: "'{word}' isn't a number of teeth" }
}

fn Draft.finish(take self) -> Gearbox {
  input = @input else fail Mistake { line_number: none, message: "the box has no input line" }
  output = @output else fail Mistake { line_number: none, message: "the box has no output line" }
  gears = if @gears.is_empty() { default_gears(@controls) } else { @gears }
  Gearbox {
    names: @names,
    input,
    output,
    planets: @planets,
    meshes: @meshes,
    controls: @controls,
    freewheels: @freewheels,
    gears,
  }
}

// Each band or clutch alone, and then none of them.
fn default_gears(controls: [Tie]) -> List<Gear> {
  var gears = controls.map(control => Gear { name: control.name, applied: [control] })
  released = Gear { name: "released", applied: [] }
  if not gears.any(gear => gear.name == released.name) { gears.push(released) }
  gears
}
