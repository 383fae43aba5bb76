import ./figure { figure_of, served }
import ./runs { RunId }
import ./samples { bend, good, reading, repeated }

fn between(text: Str, before: Str, after: Str) -> Str {
  (_, some(rest)) = text.cut_text(before) else panic("it isn't there")
  rest.cut_text(after).0
}

fn number_in(element: Str, name: Str) -> F64 {
  between(element, " {name}=\"", "\"").to_float() else panic("it isn't a number")
}

// The elements of this class that are in the plot. The last of all is the key's.
fn drawn(image: Str, class: Str) -> List<Str> {
  elements = image.lines().filter(line => line.contains(" class=\"{class}\""))
  elements.first_items(max(elements.size - 1, 0))
}

// Reads a place on the page as V and t/V, by the numbers along the axes.
fn read_off(image: Str, x: F64, y: F64) -> Text {
  "{by_labels(image, "middle", "x", x).to_fixed(1)},{by_labels(image, "end", "y", y + 4.0).to_fixed(1)}"
}

fn by_labels(image: Str, anchor: Str, coordinate: Str, place: F64) -> F64 {
  ticks = image.lines()
    .filter(line => line.contains("text-anchor=\"{anchor}\""))
    .filter_map(line => {
      (try between(line, ">", "<").to_float(), number_in(line, coordinate))
    })

  ((low, start), (high, end)) = (ticks[0], ticks[ticks.size - 1])
  low + (high - low) * (place - start) / (end - start)
}

fn places(image: Str, class: Str) -> Text {
  drawn(image, class)
    .map(element => {
      [x, y] = between(element, "translate(", ")").words().filter_map(word => word.to_float())
        else panic("it has no place")
      read_off(image, x, y)
    })
    .join(" ")
}

test "each reading and each end of the line is where the axes say" {
  image = draw(figure_of(served(bend())))
  expect places(image, "transient") == "1.0,53.0"
  expect places(image, "region") == List.filled_by(11, i => "{i + 2}.0,{56 + 3 * i}.0").join(" ")
  expect places(image, "rest") == "13.0,97.0 14.0,124.0 15.0,167.0 16.0,226.0"

  [line] = drawn(image, "fit") else panic("there isn't one line")
  expect read_off(image, number_in(line, "x1"), number_in(line, "y1")) == "2.0,56.0"
  expect read_off(image, number_in(line, "x2"), number_in(line, "y2")) == "12.0,86.0"
  for text in [
    "V (L)", "t/V (s/L)", "Transient", "Linear region", "Other readings", "Fitted line",
  ] {
    expect image.contains(">{text}</text>")
  }
}

test "a refused run's named reading is ringed, and it has no region or line, even in the key" {
  image = draw(figure_of(served(repeated())))
  expect places(image, "named") == "2.0,36.0" and drawn(image, "rest").size == 12
  expect not image.contains("region") and not image.contains("<line")
}

test "a reading in the transient that's off the scale is marked at the edge" {
  (liters, seconds, class, place) =
    each((0.0001, 1.0, "above", "0.0,95.0"), (0.5, 1.0, "below", "0.5,70.0"))
  var items = good()
  items.insert(1, reading(seconds, liters))
  image = draw(figure_of(served(items)))
  expect places(image, class) == place and drawn(image, "transient").is_empty()
}

test "a reading in the transient that's past the later volumes is marked at the edge" {
  image = draw(figure_of(served([reading(60.0, 60.0), reading(61.0, 2.0), reading(62.0, 30.0)])))
  expect places(image, "beyond") == "30.0,1.0"
}

test "with nothing to draw, there's just the caption" {
  image = draw(figure_of(:refused("it's <gone>")))
  expect not image.contains("<path")
    and image.count("<text") == image.count(`<text class="caption"`)
  expect image.contains(">Refused: it&#39;s &lt;gone&gt;<")
}

test "text of any length is wrapped to the page, and none is lost" (id: RunId, count: u8) {
  text = id.repeat(count % 32 + 1)
  lines = wrap(text, text_size)
  expect lines.join("") == text
  expect lines.all(line => not line.is_empty() and width_of(line, text_size) <= 752.0)
}

test "a line is broken after a space if it has one" {
  expect wrap("word ".repeat(20), text_size) == ["word ".repeat(17), "word ".repeat(3)]
}

test "whatever the readings, everything is drawn on the page" (items: List<(u8, i8, u8, i8)>) {
  readings = items.map(((t, t_exponent, v, v_exponent)) => {
    reading(F64.from_decimal(t, t_exponent / 4), F64.from_decimal(v, v_exponent / 4))
  })

  image = draw(figure_of(served(readings)))
  for element in image.lines().filter(line => line.contains("translate(")) {
    [x, y] = between(element, "translate(", ")").words().filter_map(word => word.to_float())
      else panic("it has no place")
    expect 0.0 < x < page_width and 0.0 < y < number_in(image, "height")
  }
}
