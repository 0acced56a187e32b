import ./design_file
import ./winding { Step }

fn design_with(text: Str) -> Design {
  design_file.read_design("allow 0 per wrap\nallow 0 per knot\n{text}")
}

fn winding_through(nails: [Size]) -> Winding {
  Winding { start: nails[0], steps: nails[1..].map(to => Step { to, is_hop: false }) }
}

test "a length is rounded up, however little it's over" {
  (end, centimeters) = each(("199.999999", 20), ("200", 20), ("200.000001", 21))
  design = design_with("line a 2 from 0,0 to {end},0")
  expect centimeters_to_cut(design, winding_through([0, 1])) == centimeters
}

test "every diameter of a ring is as long as the others" {
  design = design_with("ring r 36 radius 100")
  for nail in 0..18 {
    expect centimeters_to_cut(design, winding_through([nail, nail + 18])) == 20
  }
}

test "the largest measures don't overflow" {
  design = design_with("""
    line a 2 from -1000000,-1000000 to 1000000,1000000
    allow 1000000 per wrap
    allow 1000000 per knot
    """)
  nails: List<Size> = List.filled_by(10_001, index => index % 2)
  expect centimeters_to_cut(design, winding_through(nails)) == 2_828_427_125 + 10_003 * 100_000
}
