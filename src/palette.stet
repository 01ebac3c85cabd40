// What color each yarn is.
import colors { Color }
import ./sett { Sett }

pub data NoColor { yarn: Text }

NoColor is Shown {
  fn text(self) -> LogLine {
    "there's no standard color for {@yarn}, so give it one, as in --color {@yarn}=teal"
  }
}

// The usual codes in thread counts. L and D stand for light and dark.
table standard_color(yarn: Str) -> u32? {
  "K"  => 0x17171b  // black
  "W"  => 0xefeadc  // white
  "N"  => 0x86878a  // gray, or neutral
  "LN" => 0xbcbdbf
  "DN" => 0x4d4e52
  "R"  => 0xbe1e2d  // red
  "LR" => 0xe8857f
  "DR" => 0x7d1622
  "C"  => 0x9c1840  // crimson
  "O"  => 0xe0751f  // orange
  "Y"  => 0xecc328  // yellow
  "LY" => 0xf4e38a
  "DY" => 0xbd8f16
  "G"  => 0x1c6b3a  // green
  "LG" => 0x7aab66
  "DG" => 0x12402a
  "B"  => 0x24408e  // blue
  "LB" => 0x8db4dc
  "DB" => 0x18224f
  "A"  => 0x4d8fbf  // azure
  "P"  => 0x5d2c7c  // purple
  "T"  => 0x74492a  // brown, or tan
  "LT" => 0xbf9a6b
  "DT" => 0x452a18
  else => none
}

spec fn is_color_of(color: Color, yarn: Str, chosen: Map<Text, Color>) -> Bool {
  if chosen.get(yarn) is some(own) { return color == own }
  standard_color(yarn) is some(rgb)
    and Int(color.red()) * 0x10000 + Int(color.green()) * 0x100 + Int(color.blue()) == rgb
}

// Returns a color for each stripe. `chosen` has the weaver's own, which replace the standard ones.
pub fn stripe_colors(sett: Sett, chosen: Map<Text, Color>) -> List<Color> {
  claim if succeeds {
    result.size == sett.stripes.size
      and every at, stripe in sett.stripes { is_color_of(result[at], stripe.yarn, chosen) }
  }

  var found = List<Color>()
  for stripe in sett.stripes { found.push(color_of(stripe.yarn, chosen)) }
  found
}

fn color_of(yarn: Str, chosen: Map<Text, Color>) -> Color {
  claim if succeeds { is_color_of(result, yarn, chosen) }

  if chosen.get(yarn) is some(color) { return color }
  rgb = standard_color(yarn) else fail NoColor { yarn }
  colors.rgb(u8.wrap(rgb >> 16), u8.wrap(rgb >> 8), u8.wrap(rgb))
}

test "a chosen color replaces the standard one, and an unknown yarn needs one" {
  teal = colors.rgb(0, 128, 128)
  expect color_of("R", Map()) == colors.rgb(0xbe, 0x1e, 0x2d)
  expect color_of("R", Map.of_pairs([("R", teal)])) == teal
  expect color_of("MOSS", Map.of_pairs([("R", teal)])) fails NoColor { yarn: "MOSS" }
}
