// Makes up a gearbox, both as the text of its file and as equations for the model. It uses none of
// the program's code, so a slip in reading a file can't be in both.
import random { Rng }
import ./plain_report

// A mesh, a band or a clutch. It keeps a sum of speeds at 0, whose terms are (member, coefficient).
// A freewheel only keeps its sum from being negative.
pub data Joint { part: Text, terms: List<(Int, Int)>, is_freewheel: Bool = false }

pub data PlainMesh {
  keyword: Text,
  gear: Int,
  teeth: Int,
  planet: Int,
  planet_teeth: Int,
  joint: Joint,
}

pub data PlainPlanet { member: Int, carrier: Int, gearset: Text }
pub data PlainGear { name: Text, applied: List<Joint> }

pub data PlainBox {
  text: Text = "",
  names: List<Text> = ["case"],
  input: Int = 0,
  output: Int = 0,
  shafts: List<Int> = [],
  planets: List<PlainPlanet> = [],
  meshes: List<PlainMesh> = [],
  controls: List<Joint> = [],
  couplings: List<Joint> = [],  // the controls and the freewheels
  gears: List<PlainGear> = [],
}

// With so few teeth, meshes often agree and share a load, and the model's numbers fit in an Int.
const most_teeth = 5

pub fn PlainBox.from_seed(seed: u64, freewheel_count: Size = 0) -> PlainBox {
  var rng = random.new(seed), box = PlainBox {}
  for keyword in rng.sample(["input", "output", "shaft"], 3) { box.add_shaft(keyword) }
  for _ in 0..rng.between(1, 2) {
    if rng.chance(0.5) { box.add_shaft("shaft") }
    box.add_gearset(edit rng)
  }

  var freewheels_left = freewheel_count
  for _ in 0..rng.between(1, 4) {
    while freewheels_left > 0 and rng.chance(0.4) {
      box.add_freewheel(edit rng)
      freewheels_left -= 1
    }

    box.add_control(edit rng)
  }

  for _ in 0..freewheels_left { box.add_freewheel(edit rng) }
  for _ in 0..rng.between(0, 4) { box.add_gear(edit rng) }
  if box.gears.is_empty() {
    box.gears = box.controls.map(control => PlainGear { name: control.part, applied: [control] })
    box.gears.push(PlainGear { name: "released", applied: [] })
  }

  box
}

pub fn PlainBox.with_freewheels(seed: u64) -> PlainBox {
  PlainBox.from_seed(seed, freewheel_count: [1, 1, 2, 2, 2, 3, 3, 4, 5, 6][Int(seed % 10)])
}

// By chance alone, few boxes would have a gear that drives through a freewheel.
pub fn PlainBox.with_freewheel_holding(seed: u64) -> PlainBox {
  var rng = random.new(seed)
  loop {
    box = PlainBox.with_freewheels(u64(rng.below(Int.max_value())))
    if plain_report.solutions(box).any(line => line.ends_with(" holding")) { return box }
  }
}

// By chance alone, few boxes would have a wheel with several meshes.
pub fn PlainBox.with_shared_wheels(seed: u64) -> PlainBox {
  var rng = random.new(~seed), box = PlainBox.from_seed(seed)
  for _ in 0..4 { box.share_wheel(edit rng) }
  box
}

pub fn tie(part: Str, first: Int, second: Int) -> Joint {
  Joint { part, terms: [(first, 1), (second, -1)] }
}

fn PlainBox.add_member(edit self, kind: Str) -> Int {
  member = @names.size
  @names.push("{kind}{member}")
  member
}

fn PlainBox.add_shaft(edit self, keyword: Str) {
  shaft = @add_member("shaft")
  @shafts.push(shaft)
  if keyword == "input" { @input = shaft }
  if keyword == "output" { @output = shaft }
  @text.add("{keyword} {@names[shaft]}\n")
}

// Adds one planet or a meshing pair, with a sun or a ring on each of two or three shafts.
fn PlainBox.add_gearset(edit self, edit rng: Rng) {
  var shafts = copy @shafts
  if rng.chance(0.3) { shafts.push(0) }
  rng.shuffle(edit shafts)
  carrier = shafts.remove(0)

  var members = List<Int>()
  for _ in 0..rng.between(1, 2) { members.push(@add_member("planet")) }

  names = members.map(member => "{@names[member]}")
  planets = members.map(member => PlainPlanet { member, carrier, gearset: names.join(" and ") })
  @planets.extend(planets)
  @text.add("carrier {@names[carrier]} carries {names.join(" ")}\n")

  if planets is [first, second] { @add_mesh(edit rng, "planet", first.member, second) }
  for shaft in shafts.first_items(if rng.chance(0.25) { 3 } else { 2 }) {
    keyword = if rng.chance(0.5) { "sun" } else { "ring" }
    planet = planets[rng.below(planets.size)]
    @add_mesh(edit rng, keyword, shaft, planet)
  }
}

// Meshes a sun or a ring with one more planet, if the file would allow it.
fn PlainBox.share_wheel(edit self, edit rng: Rng) {
  mesh = @meshes[rng.below(@meshes.size)]
  planet = @planets[rng.below(@planets.size)]
  if mesh.keyword == "planet" or mesh.gear == planet.carrier { return }
  if @meshes.any(other => other.gear == mesh.gear and other.planet == planet.member) { return }

  planet_teeth = rng.between(1, if mesh.keyword == "ring" { mesh.teeth - 1 } else { most_teeth })
  if @is_misfit(mesh.keyword, mesh.teeth, planet, planet_teeth) { return }
  @write_mesh(mesh.keyword, mesh.gear, mesh.teeth, planet, planet_teeth)
}

fn PlainBox.add_mesh(edit self, edit rng: Rng, keyword: Str, gear: Int, planet: PlainPlanet) {
  planet_teeth = rng.between(1, most_teeth)
  teeth = rng.between(1, most_teeth) + if keyword == "ring" { planet_teeth } else { 0 }
  if @is_misfit(keyword, teeth, planet, planet_teeth) {
    @add_mesh(edit rng, keyword, gear, planet)
  } else {
    @write_mesh(keyword, gear, teeth, planet, planet_teeth)
  }
}

// Whether this mesh would leave a sun that's no smaller than a ring on its step of the planet.
fn PlainBox.is_misfit(
  self,
  keyword: Str,
  teeth: Int,
  planet: PlainPlanet,
  planet_teeth: Int,
) -> Bool {
  step = @meshes.filter(mesh => mesh.planet == planet.member and mesh.planet_teeth == planet_teeth)
  (keyword == "sun" and step.any(mesh => mesh.keyword == "ring" and mesh.teeth <= teeth))
    or (keyword == "ring" and step.any(mesh => mesh.keyword == "sun" and mesh.teeth >= teeth))
}

fn PlainBox.write_mesh(
  edit self,
  keyword: Str,
  gear: Int,
  teeth: Int,
  planet: PlainPlanet,
  planet_teeth: Int,
) {
  @text.add("{keyword} {@names[gear]} {teeth} meshes {@names[planet.member]} {planet_teeth}\n")

  // Willis's equation.
  spin = if keyword == "ring" { -planet_teeth } else { planet_teeth }
  joint = Joint {
    part: planet.gearset,
    terms: [(gear, teeth), (planet.member, spin), (planet.carrier, -teeth - spin)],
  }

  @meshes.push(PlainMesh { keyword, gear, teeth, planet: planet.member, planet_teeth, joint })
}

fn PlainBox.add_control(edit self, edit rng: Rng) {
  name = "control{@controls.size}"
  [first, second] = rng.sample(@shafts, 2) else panic("a box has at least two shafts")
  if rng.chance(0.6) {
    @text.add("band {name} holds {@names[first]}\n")
    @controls.push(tie(name, first, 0))
  } else {
    @text.add("clutch {name} joins {@names[first]} {@names[second]}\n")
    @controls.push(tie(name, first, second))
  }

  @couplings.extend(@controls.last_items(1))
}

fn PlainBox.add_freewheel(edit self, edit rng: Rng) {
  name = "freewheel{@couplings.size}"
  var ends = rng.sample(@shafts, 2)
  if rng.chance(0.6) { ends[rng.below(2)] = 0 }
  [shaft, other] = ends else panic("a box has at least two shafts")
  @text.add("freewheel {name} lets {@names[shaft]} overrun {@names[other]}\n")
  @couplings.push(Joint { ..tie(name, shaft, other), is_freewheel: true })
}

fn PlainBox.add_gear(edit self, edit rng: Rng) {
  name = "gear{@gears.size}"
  count = min(@controls.size, [0, 1, 1, 1, 1, 2, 2, 3][rng.below(8)])
  applied = rng.sample(@controls, count)
  names = applied.map(control => control.part).join(" ")
  @text.add(if count == 0 { "gear {name}\n" } else { "gear {name} applies {names}\n" })
  @gears.push(PlainGear { name, applied })
}
