// Words the answers for a person to read.
import unicode
import ./fraction { Fraction }
import ./gearbox { Gear, Gearbox }
import ./speed
import ./train { Tie, Train, casing }
import ./verdict { Verdict, judge }

// A line for each gear, with its ratio if it has one.
pub fn chart(box: Gearbox) -> Text {
  var rows: List<List<Text>> = [["gear", "applies", "result", "ratio"]]
  for gear in box.gears {
    verdict = judge(box.train(gear.applied))
    var row: List<Text> = [gear.name, list_controls(gear.applied), describe(verdict)]
    if verdict.ratio() is some(ratio) { row += number_cells(ratio) }
    rows.push(row)
  }

  unicode.format_table(rows, [:left, :left, :left, :right, :right])
}

// The full working for one selection.
pub fn solution(box: Gearbox, gear: Gear) -> Text {
  train = box.train(gear.applied)
  verdict = judge(train)
  ratio = if verdict.ratio() is some(exact) { ", ratio {exact} ({exact.decimal()})" } else { "" }
  heading = "{gear.name}: {describe(verdict)}{ratio}, with {list_controls(gear.applied)} applied\n"
  if verdict is :lockup(:input) | :lockup(:both) {
    return heading + indent("The input can't turn, so there are no speeds or torques.")
  }

  heading + indent(speed_table(box, train))
}

fn speed_table(box: Gearbox, train: Train) -> Text {
  var rows: List<List<Text>> = [["part", "speed"]]
  for member, name in box.names {
    if member == casing { continue }
    var row: List<Text> = [name]
    if speed.of(train, member) is some(found) {
      row += number_cells(found)
    } else {
      row.push("free")
    }

    rows.push(row)
  }

  unicode.format_table(rows, [:left, :right, :right])
}

// Sets a paragraph under its heading.
fn indent(paragraph: Str) -> Text { "\n" + paragraph.lines().map(line => "  {line}\n").join("") }

table describe(verdict: Verdict) -> Str {
  :drive(_)         => "drive"
  :reverse_drive(_) => "reverse"
  :neutral          => "neutral"
  :lockup(:input)   => "lockup (input held)"
  :lockup(:output)  => "lockup (output held)"
  :lockup(:both)    => "lockup"
}

fn list_controls(controls: [Tie]) -> Text {
  if controls.is_empty() { "nothing" } else { controls.map(control => control.name).join(" + ") }
}

fn number_cells(number: Fraction) -> List<Text> { [number.text(), number.decimal()] }
