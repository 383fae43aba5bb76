// Draws a figure as an SVG image: its caption, and under that the curve and its key.
import markup
import unicode
import ./axis { Axis }
import ./figure { Curve, Figure, Mark, Part }
import ./line_fit { Point }

// These are in pixels.
const page_width = 800.0
const margin = 24.0
const frame_height = 400.0
const title_size = 20.0
const text_size = 14.0
const label_size = 12.0

pub fn draw(figure: Figure) -> Text {
  var page = Page {}
  page.add_paragraph(figure.title, title_size)
  for text in figure.caption { page.add_paragraph(text, text_size) }
  if figure.curve is some(curve) {
    page.add_curve(curve)
    page.add_key(curve)
  }

  (width, height) = (px(page_width), px((page.bottom + margin).ceil()))
  image: Html = """
    <svg xmlns="http://www.w3.org/2000/svg" width="{width}" height="{height}" viewBox="0 0 {width} {height}" font-family="Helvetica, Arial, sans-serif" font-size="{px(label_size)}">
    <title>{figure.title}</title>
    <rect width="{width}" height="{height}" fill="white"/>
    {page.elements}</svg>

    """
  image.xml()
}

// What's been drawn so far, and how far down the page it reaches.
type Page { elements: List<Html> = [], bottom: F64 = margin / 2.0 }

fn Page.add(edit self, element: Html) { @elements.push("{element}\n") }

fn px(length: F64) -> Text { length.to_fixed(2).without_trailing_zeros() }

// ## Text

fn Page.add_paragraph(edit self, text: Str, size: F64) {
  var spans = List<Html>()
  for line in wrap(text, size) {
    @bottom += size * 1.5
    spans.push("<tspan x=\"{px(margin)}\" y=\"{px(@bottom)}\">{line}</tspan>")
  }

  @add("<text class=\"caption\" font-size=\"{px(size)}\" xml:space=\"preserve\">{spans}</text>")
}

fn Page.add_label(edit self, text: Str, at: Point, anchor: Str, size: F64 = label_size) {
  @add(
    "<text x=\"{px(at.x)}\" y=\"{px(at.y)}\" text-anchor=\"{anchor}\" font-size=\"{px(size)}\">{text}</text>"
  )
}

// Breaks text into lines that fit the page, after a space where it can. No character is dropped.
fn wrap(text: Str, size: F64) -> List<Text> {
  var lines = List<Text>(), line = ""
  for grapheme in unicode.graphemes(text) {
    while not line.is_empty() and width_of(line + grapheme, size) > page_width - 2.0 * margin {
      end = (line.find_last(' ') else line.size - 1) + 1
      lines.push(line[..end])
      line = copy line[end..]
    }

    line.add(grapheme)
  }

  lines + [line]
}

// The viewer chooses the font, so this allows for a wide one.
fn width_of(text: Str, size: F64) -> F64 {
  unicode.graphemes(text).map(grapheme => width_in_ems(grapheme[0])).sum() * size
}

table width_in_ems(first_byte: u8) -> F64 {
  ' ' or '.' or ',' or ':' or 'f' or 'i' or 'j' or 'l' or 'r' or 't' => 0.42
  'm' or 'w' or 'M' or 'W' or '@' or '%' => 1.0
  'a'..='z' or '0'..='9' or '-'          => 0.64
  0..=127                                => 0.84
  else                                   => 1.3
}

fn widest_label(axis: Axis) -> F64 {
  axis.ticks.map(tick => width_of(tick.label, label_size)).max() else panic("an axis has ticks")
}

// ## The curve

// The box that the curve is drawn in.
data Frame { left: F64, right: F64, top: F64, bottom: F64, x_axis: Axis, y_axis: Axis }

fn Frame.x(self, liters: F64) -> F64 { @left + @x_axis.fraction(liters) * (@right - @left) }
fn Frame.y(self, ratio: F64) -> F64 { @bottom - @y_axis.fraction(ratio) * (@bottom - @top) }

// A point that's off the scale is put at the edge.
fn Frame.place(self, point: Point) -> Point { Point { x: @x(point.x), y: @y(point.y) } }

fn Page.add_curve(edit self, curve: Curve) {
  frame = Frame {
    left: margin
      + 2.0 * text_size
      + max(widest_label(curve.y_axis), widest_label(curve.x_axis) / 2.0),
    right: page_width - margin - widest_label(curve.x_axis) / 2.0,
    top: @bottom + margin,
    bottom: @bottom + margin + frame_height,
    x_axis: curve.x_axis,
    y_axis: curve.y_axis,
  }

  @add_axes(frame)
  scale = if curve.marks.size > 100 { 0.5 } else { 1.0 }
  for mark in curve.marks {
    symbol = symbol_for(mark, curve)
    is_off_scale = symbol is :above | :below | :beyond
    @add(symbol.draw(frame.place(mark.point), if is_off_scale { 1.0 } else { scale }))
  }

  for mark in curve.marks {
    if mark.is_named { @add(Symbol.named.draw(frame.place(mark.point))) }
  }

  if curve.line is some((start, end)) { @add(fitted_line(frame.place(start), frame.place(end))) }
}

fn Page.add_axes(edit self, frame: Frame) {
  (left, right, top, bottom) = (frame.left, frame.right, frame.top, frame.bottom)
  for tick in frame.y_axis.ticks {
    y = frame.y(tick.value)
    @add("<path d=\"M{px(left)} {px(y)}H{px(right)}\" stroke=\"#ddd\"/>")
    @add_label(tick.label, Point { x: left - 8.0, y: y + 4.0 }, "end")
  }

  spacing = (right - left) / F64(frame.x_axis.ticks.size - 1)
  is_crowded = widest_label(frame.x_axis) + label_size > spacing
  for i, tick in frame.x_axis.ticks {
    x = frame.x(tick.value)
    @add("<path d=\"M{px(x)} {px(top)}V{px(bottom)}\" stroke=\"#ddd\"/>")
    if not is_crowded or i % 3 == 0 {
      @add_label(tick.label, Point { x, y: bottom + 20.0 }, "middle")
    }
  }

  @add(
    "<path d=\"M{px(left)} {px(top)}V{px(bottom)}H{px(right)}V{px(top)}Z\" fill=\"none\" stroke=\"#333\"/>"
  )
  @bottom = bottom + 42.0
  @add_label("V (L)", Point { x: (left + right) / 2.0, y: @bottom }, "middle", text_size)
  middle = "{px(margin + 10.0)} {px((top + bottom) / 2.0)}"
  @add(
    "<text transform=\"translate({middle}) rotate(-90)\" text-anchor=\"middle\" font-size=\"{px(text_size)}\">t/V (s/L)</text>"
  )
}

fn fitted_line(start: Point, end: Point) -> Html {
  "<line class=\"fit\" x1=\"{px(start.x)}\" y1=\"{px(start.y)}\" x2=\"{px(end.x)}\" y2=\"{px(end.y)}\" stroke=\"black\" stroke-width=\"1.2\"/>"
}

// ## Symbols and their key

// They differ in shape as well as color, for a report that's printed in black and white.
table Symbol | label: Str                   | color: Str | is_filled: Bool | outline: Str {
  transient  | "Transient"                  | "#d97b00"  | false           | "M-3.5 -3.5h7v7h-7z"
  region     | "Linear region"              | "#2b8ccc"  | true            | "M-4 0a4 4 0 0 0 8 0a4 4 0 0 0 -8 0z"
  rest       | "Other readings"             | "#666"     | false           | "M0 -5l5 5l-5 5l-5 -5z"
  above      | "Transient, above the scale" | "#d97b00"  | true            | "M0 -5l5 9h-10z"
  below      | "Transient, below the scale" | "#d97b00"  | true            | "M0 5l5 -9h-10z"
  beyond     | "Transient, past the V axis" | "#d97b00"  | true            | "M5 0l-9 5v-10z"
  named      | "Named in the reason"        | "#c00"     | false           | "M-9 0a9 9 0 0 0 18 0a9 9 0 0 0 -18 0z"
}

fn Symbol.draw(self, at: Point, scale: F64 = 1.0) -> Html {
  fill = if @is_filled { @color } else { "none" }
  "<path class=\"{@name}\" transform=\"translate({px(at.x)} {px(at.y)}) scale({px(scale)})\" d=\"{@outline}\" fill=\"{fill}\" stroke=\"{@color}\" stroke-width=\"1.5\"/>"
}

fn symbol_for(mark: Mark, curve: Curve) -> Symbol {
  match mark.part {
    :transient if mark.point.y > curve.y_axis.high() => :above
    :transient if mark.point.y < curve.y_axis.low() => :below
    :transient if mark.point.x > curve.x_axis.high() => :beyond
    :transient => :transient
    :region => :region
    :rest => :rest
  }
}

fn is_in_key(symbol: Symbol, curve: Curve) -> Bool {
  match symbol {
    :transient | :rest => true
    :named => curve.marks.any(mark => mark.is_named)
    :region | :above | :below | :beyond =>
      curve.marks.any(mark => symbol_for(mark, curve) == symbol)
  }
}

fn Page.add_key(edit self, curve: Curve) {
  var at = Point { x: margin, y: @bottom + margin }
  for symbol in Symbol.all {
    if is_in_key(symbol, curve) { @add(symbol.draw(@add_key_label(symbol.label, edit at))) }
  }

  if curve.line is not none {
    middle = @add_key_label("Fitted line", edit at)
    @add(
      fitted_line(Point { ..middle, x: middle.x - 10.0 }, Point { ..middle, x: middle.x + 10.0 })
    )
  }

  @bottom = at.y
}

// Moves `at` past the label, and returns where its symbol goes.
fn Page.add_key_label(edit self, label: Str, edit at: Point) -> Point {
  width = 26.0 + width_of(label, label_size)
  if at.x + width > page_width - margin { at = Point { x: margin, y: at.y + margin } }
  @add_label(label, Point { x: at.x + 26.0, y: at.y + 4.0 }, "start")
  middle = Point { x: at.x + 10.0, y: at.y }
  at.x += width + 16.0
  middle
}
