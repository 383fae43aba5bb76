fn keep_a(body: Str) -> Text? { erase_unused(body, (name, _) => name == "a")?.utf8_lossy() }

test keep_a {
  `{"a":1,"x":NaN}`             => `{"a":1,"":0   }`
  `{"x":{"a":"}"},"\u0061":1}`  => `{"":0         ,"\u0061":1}`
  `{"a":[{"x":[1,],"a":NaN}]}`  => `{"a":[{"":0    ,"a":NaN}]}`
  `{"x":http://b, }`            => `{"":0          }`
  `{"x":1, }`                   => `{"":0 , }`
  `{"a":["x",1,] /* "x":1, */}` => `{"a":["x",1,] /* "x":1, */}`
}

test "a field whose end can't be told is never guessed at, so that it swallows no other" {
  body = each(
    `[{"x":"5" pipe"},{"a":1,"x":"5" pipe"}]`,
    `[{"x":["5" pipe"]},{"a":1,"x":["5" pipe"]}]`,
    `[{"x":[1},{"a":1,"x":1]}]`,
    `{"x":1 "a":1}`,
    `{"":,"a":1}`,
    `{"x":[1,2`,
    `{"x":C: "a":1}`,
    `{"x":[b]}//,"a":1}`,
    `{"x":{"b","a":1,"y":c}}`,
    "\{\"x\":[b//,\"a\":1,\"y\":c\n]\}",
    `{"x": "a":1}`,
    `{"x":[b,"a":1,"y":c]}`,
    `{"x":{b,"a":1,"y":c}}`,
    `{"x":/*.csv,"a":1,"y":*/1}`,
    `{"x":[/*.csv],"a":1,"y":[*/]}`,
    `{"x":5/*,"a":1,"y":*/b}`,
    `{"x":b,/*.csv,"a":1,"y":*/"z":1}`,
  )
  expect keep_a(body) is none
}

test "the example of each rule leaves the field's end unclear" {
  fields = each(
    `"x": b,/*.csv, "a": 1, "y": */ "z": 1`,
    `"x": /*.csv, "a": 1, "y": */ 1`,
    `"x": [/*.csv], "a": 1, "y": [*/]`,
    `"x": 5/*, "a": 1, "y": */b`,
    `"x":, "a": 1`,
    `"x": "5" pipe", "a": 1, "y": "5" pipe"`,
    `"x": [1}, {"a": 1, "y": 1]`,
    `"x": [b, "a": 1, "y": c]`,
  )
  expect keep_a("[\{{fields}\}]") is none
}

test "a field that has comments or text in it is erased whole if its end is clear" {
  value = each(
    "1// see http://plc/1, \"b\": 2\n",
    "// one, \"two\"\n1",
    `1 /* , "a": 2 */`,
    `b/* c, d */`,
    "[\n// \{\"a\":1\},\{\"a\":2\},\n]",
    "\{\"b\"://c, \"a\": 2\n1\}",
    `{b: "c", d: [1]}`,
    `{1,2}`,
    `[http://plc/1,{"a":http://plc/2}]`,
    "http://plc/1 // one, two\n",
  )
  expect keep_a("\{\"x\":{value},\"a\":1\}")?.replace(" ", "") == `{"":0,"a":1}`
}

test "any bytes keep their size" (body: List<u8>) {
  if erase_every_field(body) is some(erased) { expect erased.size == body.size }
}
