// Helps tests to read a preview or a sheet.
import ./design_file
import ./model { Spot }
import ./plan
import ./preview

// A label. Its letters are taken to be 0.6 of the font's size wide. `start` is how far along they
// begin.
pub data Written {
  markup: Text,
  text: Text,
  at: Spot,
  angle: F64,
  font_size: F64,
  start: F64,
  length: F64,
}

pub fn preview_of(text: Str) -> Text {
  design = design_file.read_design(text)
  preview.draw(design, plan.make_plan(design))
}

pub fn read_attribute(element: Str, name: Str) -> Text? {
  (try element.cut_text(" {name}=\"").1).cut('"').0
}

pub fn read_measure(element: Str, name: Str) -> F64 {
  read_attribute(element, name)?.to_float() else panic("not a measure")
}

// Lists the numbers in the attributes of each element that begins with this tag.
pub fn read_elements(svg: Str, tag: Str) -> List<List<F64>> {
  svg.split_text(tag)
    .list()[1..]
    .map(element => element.cut('>').0.split('"').filter_map(part => part.to_float()))
}

pub fn read_labels(svg: Str) -> List<Written> {
  svg.split_text("<text").list()[1..].map(element => {
    (tag, some(rest)) = element.cut('>') else panic("not a label")
    turn = read_attribute(tag, "transform") else "rotate(0"
    degrees = turn.trim_prefix("rotate(").cut(' ').0.to_float() else panic("not an angle")
    (text, font_size) = (rest.cut('<').0, read_measure(svg, "font-size"))
    length = read_attribute(tag, "textLength")?.to_float() else (0.6 * F64(text.size) * font_size)
    start = match read_attribute(tag, "text-anchor") else "middle" {
      "start" => 0.0
      "end" => -length
      else => -length / 2
    }

    at = (read_measure(tag, "x"), read_measure(tag, "y"))
    markup = "<text" + element.cut('\n').0
    Written { markup, text, at, angle: degrees.to_radians(), font_size, start, length }
  })
}

pub fn Written.covers(self, spot: Spot, margin: F64) -> Bool {
  (right, down) = (spot.0 - @at.0, spot.1 - @at.1)
  @start - margin < right * @angle.cos() + down * @angle.sin() < @start + @length + margin
    and (down * @angle.cos() - right * @angle.sin()).abs() < @font_size / 2 + margin
}

// The corners of a label's letters.
pub fn Written.corners(self) -> List<Spot> {
  var corners = List<Spot>()
  for index in 0..=@text.size {
    along = @start + @length * F64(index) / F64(@text.size)
    for across in [-@font_size / 2, @font_size / 2] {
      corners.push(
        (
          @at.0 + along * @angle.cos() - across * @angle.sin(),
          @at.1 + along * @angle.sin() + across * @angle.cos(),
        )
      )
    }
  }

  corners
}

pub fn Written.is_inside(self, svg: Str) -> Bool {
  [left, top, width, height] = (read_attribute(svg, "viewBox") else "").words()
      .filter_map(word => word.to_float())
    else panic("not a viewBox")
  @corners().all(((x, y)) => left < x < left + width and top < y < top + height)
}
