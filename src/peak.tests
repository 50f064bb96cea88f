import ./box_file

// Whatever holds the drum carries twice the engine's torque.
const one_gearset = """
  input engine
  output tailshaft
  shaft drum cage
  carrier cage carries pinion
  sun engine 30 meshes pinion 15
  ring drum 60 meshes pinion 15
  clutch final joins cage tailshaft
  clutch direct joins engine drum
  band front holds drum
  band rear holds drum

  """

fn peak_of(name: Str, more_lines: [Str]) -> Text {
  box = box_file.parse(one_gearset + more_lines.join("\n"))
  at = box.couplings().find_where(part => part.name == name) else panic("expected a part")
  peak = all(box)[at] else return "none"
  "{box.gears[peak.gear_index].name} {peak.amount?.abs().text() else "shared"}"
}

const top = "gear top applies final direct"
const low = "gear low applies final front"
const both = "gear both applies final front rear"

test "the largest torque is the peak, whatever its sign and its place" {
  expect peak_of("final", [top]) == "top 1"
  expect peak_of("final", each([top, low], [low, top])) == "low 3"
}

test "of gears that tie, the first is taken" {
  expect peak_of("final", [top, low, both]) == "low 3"
  expect peak_of("final", [top, both, low]) == "both 3"
}

test "a gear counts only if it has a ratio and applies the part" {
  gear = each(top, "gear idle applies front", "gear lock applies final direct front")
  expect peak_of("front", [gear]) == "none"
}

test "a freewheel counts only where it holds" {
  sprag = "freewheel sprag lets drum overrun case"
  expect peak_of("sprag", [sprag, top, low]) == "none"
  expect peak_of("front", [sprag, top, low]) == "low 2"
  expect peak_of("sprag", [sprag, top, low, "gear first applies final"]) == "first 2"
}

test "the first shared torque outweighs any number" {
  expect peak_of("front", each([low, both], [both, low])) == "both shared"
  expect peak_of("rear", [both, "gear again applies final front rear"]) == "both shared"
}
