import random
import ./plain_box { PlainBox }
import ./sample_boxes { model_t }
import ./verdict

// The line that follows this is line 7.
const start = """
  input in
  output out
  carrier out carries long short
  carrier in carries other
  planet short 16 meshes long 17
  band stop holds out

  """

fn complaint(text: Str) -> Text {
  _ = parse(text) catch e { return "{e.line_number else 0}: {e.message}" }
  "accepted"
}

test "the Model T's file gives its known ratios" {
  box = parse(model_t)
  ratios = box.gears.map(gear => verdict.judge(box.train(gear.applied)).ratio()?.text() else "none")
  expect ratios == ["11/4", "1", "-4", "none", "none"]
}

test "a file from Windows, with tabs and comments, reads the same" {
  untidy = "\u{feff}"
    + model_t.replace(" ", " \t").replace("band\n", "band\t# note\n").replace("\n", "\r\n")
  expect parse(untidy) == parse(model_t)
}

fn gear_names(text: Str) -> Text { parse(text).gears.map(gear => gear.name).join(" ") }

test "if no gears are named, each band or clutch is one, and so is releasing them all" {
  expect gear_names(start + "clutch top joins in out") == "stop top released"
  expect gear_names("input in\noutput out") == "released"
  expect gear_names(start + "band released holds in") == "stop released"
}

test "names are case-sensitive, and a gear may share one with a part" {
  expect gear_names(start + "shaft In\ngear in\ngear In\ngear long\ngear stop applies stop")
    == "in In long stop"
}

test "a gearset that doesn't fit together is accepted" {
  expect complaint(start + "sun in 90 meshes long 17\nring case 91 meshes long 17") == "accepted"
  expect complaint(start + "sun in 90 meshes short 17\nring case 18 meshes long 17") == "accepted"
}

data WheelSketch {
  is_ring: Bool,
  teeth: Int where 3 <= it <= 5,
  planet: Int where 0 <= it <= 1,
  planet_teeth: Int where 1 <= it <= 2,
}

test "a file is refused just where a ring and a sun on one step first can't fit" (
  wheels: [WheelSketch; 6],
) {
  var text = "input in\noutput out\nshaft s0 s1 s2 s3 s4 s5\ncarrier out carries p0 p1\n"
  var misfits = List<Text>()
  for at, wheel in wheels {
    keyword = if wheel.is_ring { "ring" } else { "sun" }
    text.add("{keyword} s{at} {wheel.teeth} meshes p{wheel.planet} {wheel.planet_teeth}\n")
    for earlier in wheels[..at] {
      (ring, sun) = if wheel.is_ring { (wheel, earlier) } else { (earlier, wheel) }
      if ring.is_ring
          and sun == WheelSketch { ..ring, is_ring: false, teeth: sun.teeth }
          and sun.teeth >= ring.teeth {
        counts = "the ring has {ring.teeth} and the sun has {sun.teeth}"
        misfits.push("{at + 5}: a ring needs more teeth than the sun inside it, but {counts}")
      }
    }
  }

  expect complaint(text) == (misfits.first() else "accepted")
}

test "each mistake is explained, with its line" {
  (line, message) = each(
    ("input again", "the box already has an input"),
    ("output again", "the box already has an output"),
    ("shaft", "expected 'shaft NAME...'"),
    ("shaft case", "there's already a part named 'case'"),
    ("band long holds in", "there's already a part named 'long'"),
    ("shaft a,b", "a name can't begin with a dash, or hold a comma or a control character"),
    ("gear -1", "a name can't begin with a dash, or hold a comma or a control character"),
    ("shaft a\u{1b}", "a name can't begin with a dash, or hold a comma or a control character"),
    ("sun in 30 long 17", "expected 'sun SHAFT TEETH meshes PLANET TEETH'"),
    ("sun inn 30 meshes long 17", "no shaft named 'inn' comes before this line"),
    ("sun in 30 meshes out 17", "no planet named 'out' comes before this line"),
    ("sun in 0 meshes long 17", "'0' isn't a number of teeth"),
    ("sun in 30 meshes long 17.5", "'17.5' isn't a number of teeth"),
    ("sun out 30 meshes long 17", "'out' carries 'long', so it can't mesh with it"),
    ("ring in 17 meshes long 17", "a ring needs more teeth than the planet inside it"),
    ("planet long 17 meshes long 17", "'long' can't mesh with itself"),
    ("planet long 17 meshes short 16", "'long' already meshes with 'short'"),
    ("planet other 9 meshes long 17", "planets that mesh have to be named on one carrier line"),
    ("band brake holds long", "no shaft named 'long' comes before this line"),
    ("clutch top joins in in", "'top' would tie 'in' to itself"),
    ("freewheel sprag lets in out", "expected 'freewheel NAME lets SHAFT overrun OTHER'"),
    ("freewheel sprag lets case overrun case", "'sprag' would tie 'case' to itself"),
    ("freewheel sprag lets in overrun long", "no shaft named 'long' comes before this line"),
    ("freewheel stop lets out overrun in", "there's already a part named 'stop'"),
    ("gear park applies", "expected 'gear NAME [applies BAND-OR-CLUTCH...]'"),
    ("gear park applies out", "no band or clutch named 'out' comes before this line"),
    ("gear park applies stop stop", "'stop' is applied twice"),
  )
  expect complaint(start + line) == "7: {message}"
}

expect complaint(start + "gear one\ngear one") == "8: there's already a gear named 'one'"
expect complaint("Input in").starts_with("1: a line can't begin with 'Input', only with input, ")
expect complaint("") == "0: the box has no input line"
expect complaint("input in") == "0: the box has no output line"

const sprag = "freewheel sprag lets case overrun out\n"

expect gear_names(start + sprag) == "stop released"
expect complaint(start + sprag + "shaft sprag") == "8: there's already a part named 'sprag'"

expect complaint(start + sprag + "gear low applies stop sprag")
  == "8: 'sprag' is a freewheel, which always acts and can't be applied"

test "a seventh freewheel is a mistake" {
  six = List.filled_by(6, at => "freewheel f{at} lets out overrun in\n").join("")
  expect complaint(start + six) == "accepted"
  expect complaint(start + six + sprag) == "13: a box can't have more than 6 freewheels"
}

test "a damaged file is refused or solved, and never crashes" (position: u16, new_byte: u8?) {
  var damaged = copy model_t.bytes
  at = Int(position) % damaged.size
  if new_byte is some(byte) { damaged[at] = byte } else { damaged.truncate(at) }
  box = parse(damaged.utf8_lossy()) catch _ { return }
  for gear in box.gears { _ = verdict.judge(box.train(gear.applied)) }
}

test "a comment doesn't hide the line after a lone carriage return" {
  expect parse(model_t.replace("33\n", "33 # recut\r")) == parse(model_t)
}

test "a gear that's pasted with no-break spaces still applies its band" {
  expect parse(model_t.replace("low applies ", "low\u{a0}applies\u{a0}")) == parse(model_t)
}

// All of Unicode's white space.
const line_endings: List<Text> = [
  "\n",
  "\r\n",
  "\r",
  "\u{b}",
  "\u{c}",
  "\u{85}",
  "\u{2028}",
  "\u{2029}",
]

const spaces = " \t\u{a0}\u{1680}\u{2000}\u{2001}\u{2002}\u{2003}\u{2004}\u{2005}\u{2006}\u{2007}"
  + "\u{2008}\u{2009}\u{200a}\u{202f}\u{205f}\u{3000}"

test "a box reads the same with any spaces, line endings and comments" (seed: u64) {
  tidy = PlainBox.from_seed(seed).text
  var rng = random.new(seed), untidy = ""
  for line in tidy.lines() {
    space = spaces.char_list()[rng.below(spaces.char_count())]
    untidy.add(line.replace(" ", "{space}"))
    if rng.chance(0.5) { untidy.add("{space}#{space}{line}") }
    untidy.add(line_endings[rng.below(line_endings.size)])
  }

  expect parse(untidy) == parse(tidy)
  expect complaint(untidy + "oops") == complaint(tidy + "oops")
}

test "a # anywhere in a line either leaves whole words before it, or is refused" (seed: u64) {
  var rng = random.new(seed)
  space = spaces.char_list()[rng.below(spaces.char_count())]
  ending = line_endings[rng.below(line_endings.size)]
  text = PlainBox.from_seed(seed).text.replace(" ", "{space}")
  lines = text.lines()
  index = rng.below(lines.size)
  above = each("", "\u{feff}") + lines[..index].map(line => line + ending).join("")
  below = ending + lines[index + 1..].join(ending)
  mark = each("#", "##", "#{space}#", "#no#2")

  for count in 0..=lines[index].char_count() {
    kept = lines[index].first_chars(count)
    marked = above + kept + mark + lines[index][kept.size..] + below
    if kept.is_empty() or kept.ends_with("{space}") {
      shortened = above + kept + below
      expect complaint(marked) == complaint(shortened)
      if complaint(shortened) == "accepted" { expect parse(marked) == parse(shortened) }
    } else {
      expect complaint(marked) == "{index + 1}: {needs_space}"
    }
  }
}

const needs_space = "a word can't hold a '#', and a comment needs a space before it"

// The first ends in the same byte as a no-break space, and the second doesn't separate words.
expect complaint(start + each("gear voil\u{e0}#2", "gear no\u{200b}#2")) == "7: {needs_space}"
