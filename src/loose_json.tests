fn keep_a(body: Str) -> Text { blank_unused(body, (name, _) => name == "a").utf8_lossy() }

test keep_a {
  `{"a":1,"x":NaN}`             => `{"a":1,"":0   }`
  `{"x":{"a":"}"},"\u0061":1}`  => `{"":0         ,"\u0061":1}`
  `{"a":[{"x":[1,],"a":NaN}]}`  => `{"a":[{"":0    ,"a":NaN}]}`
  `{"a":["x",1,] /* "x":1, */}` => `{"a":["x",1,] /* "x":1, */}`
}

test "a field whose end can't be told is left alone, so that it swallows no other" {
  body = each(
    `[{"x":"5" pipe"},{"a":1,"x":"5" pipe"}]`,
    `[{"x":["5" pipe"]},{"a":1,"x":["5" pipe"]}]`,
    `[{"x":[1},{"a":1,"x":1]}]`,
    `{"x":1 "a":1}`,
    `{"":,"a":1}`,
    `{"x":[1,2`,
  )
  expect keep_a(body) == body
}

test "any bytes keep their size" (body: List<u8>) {
  expect blank_unused(body, (_, _) => false).size == body.size
}
