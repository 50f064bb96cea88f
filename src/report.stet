// Words the answers for a person to read.
import unicode
import ./fraction { Fraction }
import ./gearbox { Gearbox }
import ./train { Tie }
import ./verdict { Verdict, judge }

// A line for each gear, with its ratio if it has one.
pub fn chart(box: Gearbox) -> Text {
  var rows: List<List<Text>> = [["gear", "applies", "result", "ratio"]]
  for gear in box.gears {
    verdict = judge(box.train(gear.applied))
    var row: List<Text> = [gear.name, list_controls(gear.applied), describe(verdict)]
    if verdict.ratio() is some(ratio) { row += number_cells(ratio) }
    rows.push(row)
  }

  unicode.format_table(rows, [:left, :left, :left, :right, :right])
}

table describe(verdict: Verdict) -> Str {
  :drive(_)         => "drive"
  :reverse_drive(_) => "reverse"
  :neutral          => "neutral"
  :lockup(:input)   => "lockup (input held)"
  :lockup(:output)  => "lockup (output held)"
  :lockup(:both)    => "lockup"
}

fn list_controls(controls: [Tie]) -> Text {
  if controls.is_empty() { "nothing" } else { controls.map(control => control.name).join(" + ") }
}

fn number_cells(number: Fraction) -> List<Text> { [number.text(), number.decimal()] }
