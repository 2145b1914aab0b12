// Thousands of rectangles are quick to draw if they're all in one SVG path.

pub fn add_rectangle(edit path: Text, x: F64, y: F64, width: F64, height: F64) {
  across = width.to_fixed(3)
  path.add("M{x.to_fixed(3)} {y.to_fixed(1)}h{across}v{height.to_fixed(1)}h-{across}z")
}
