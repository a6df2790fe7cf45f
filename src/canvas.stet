// The shapes of an SVG picture. Every part of the picture is drawn by adding shapes to a Canvas.
// It holds bytes and not Html, since escaping and copying the curves' many points would be slow.
part curve

import markup

pub const page_width = 1160  // In pixels, as every place and size here is.

pub type Point = (F32, F32)

pub type Canvas { pub readonly bytes: List<u8> }

pub fn Canvas.new() -> Canvas { Canvas { bytes: [] } }

// Forgets the bytes so far, once they've been sent on.
pub fn Canvas.clear(edit self) { @bytes.clear() }

pub fn Canvas.begin_page(edit self, height: Size) {
  @bytes.extend("<svg xmlns='http://www.w3.org/2000/svg' viewBox='0 0 {page_width} {height}'>")
}

pub fn Canvas.end_page(edit self) { @bytes.extend("</svg>\n") }

// Until the section ends, each y counts from its top.
pub fn Canvas.begin_section(edit self, top: Size) {
  @bytes.extend("<g transform='translate(0 {top})'>")
}

pub fn Canvas.end_section(edit self) { @bytes.extend("</g>") }

pub fn Canvas.style(edit self, sheet: Html) { @add(sheet) }

fn Canvas.add(edit self, element: Html) { @bytes.extend(element.xml()) }

fn px(value: F32) -> Text { value.to_fixed(1) }

// What `Canvas.label` adds, so that a claim can say that a picture has it.
pub fn label_source(class: Str, x: F32, y: F32, text: Str) -> Text {
  element: Html = "<text class='{class}' x='{px(x)}' y='{px(y)}'>{text}</text>\n"
  element.xml()
}

pub fn Canvas.label(edit self, class: Str, x: F32, y: F32, text: Str) {
  @bytes.extend(label_source(class, x, y, text))
}

pub fn Canvas.rectangle(edit self, class: Str, x: F32, y: F32, width: F32, height: F32) {
  @add(
    "<rect class='{class}' x='{px(x)}' y='{px(y)}' width='{px(width)}' height='{px(height)}'></rect>\n"
  )
}

pub fn Canvas.circle(edit self, class: Str, x: F32, y: F32, radius: Size) {
  @add("<circle class='{class}' cx='{px(x)}' cy='{px(y)}' r='{radius}'></circle>\n")
}

pub fn Canvas.polyline(edit self, class: Str, points: [Point]) {
  listed = points.map(((x, y)) => "{px(x)},{px(y)}").join(" ")
  @add("<polyline class='{class}' points='{listed}'></polyline>\n")
}

// Like `polyline`, but quicker for many points, which come from `to_tenths`. Given a `base`, the
// line closes along that x, so that the area beside the curve can be filled.
pub fn Canvas.curve(edit self, class: Str, xs: [u16], ys: [u16], base: u16? = none) {
  @bytes.extend("<polyline class='{class}' points='")
  add_points(edit @bytes, xs, ys)
  if base is some(x) { add_points(edit @bytes, [x, x], [ys[ys.size - 1], ys[0]]) }
  if not xs.is_empty() { @bytes.truncate(@bytes.size - 1) }  // The last point needs no space.
  @bytes.extend("'></polyline>\n")
}
