// Reads around the parts of a reply that aren't strict JSON.
import json

// Returns none unless this is one whole JSON value, apart from such faults as a bare NaN or a stray
// byte in a string.
pub fn parse(body: [u8]) -> json.Doc? {
  strict = json.make_strict(body.utf8_lossy(), :null)
  options = json.Options { allow_duplicates: true, keep_deeper_raw: true }
  json.parse_with(strict, options) catch _ { none }
}

// Whether all of a reply came, whatever its fields hold.
pub fn is_whole(body: [u8]) -> Bool {
  parse(blank_unused(body, (_, _) => false) else body) is not none
}

// Says where the fault is and what it is, as in "readings[0].time_s is needed".
pub fn describe(error: json.Error) -> Text {
  if error.path.is_empty() { "{error.reason}" } else { "{error.path} {error.reason}" }
}

const blank_field = `"":0`

// Replaces each unused field with a blank one, so that nothing in it can upset a strict reader.
// Everything else stays as it is, and where it is. `is_used` is given a field's name and its depth,
// which is 1 in the outermost object. Returns none if it's unclear where an unused field ends.
pub fn blank_unused(body: [u8], is_used: fn(Str, Int) -> Bool) -> List<u8>? {
  var blanked = copy body, depth = 0, at = next_token(body, 0)
  while at < body.size {
    var next = next_token(body, token_end(body, at))
    if body[at] is '{' | '[' { depth += 1 }
    if body[at] is '}' | ']' { depth -= 1 }
    if body[at] == '"' and body.get(next) == ':' {
      name = json.unquote(body[at..token_end(body, at)].utf8_lossy())
      if not (name is some(text) and is_used(text, depth)) {
        next = try field_end(body, next + 1)
        blanked[at..next].copy_from(blank_field.pad_end(next - at))
      }
    }

    at = next
  }

  blanked
}

// Returns the position of the comma or bracket that ends the field whose value starts here.
fn field_end(body: [u8], start: Size) -> Size? {
  end = try value_end(body, start)
  var next = end
  while body.get(next) is some(',' | '{' | '}' | '[' | ']') { next = next_token(body, next + 1) }

  // Text that isn't JSON may go on past a comma or a bracket, if no name comes straight after.
  if body[end..next].has('/') and not is_json(body[start..end]) { return none }
  after = next_token(body, end + 1)
  is_trailing = body[end] == ',' and body.get(after) == '}'
  if is_trailing and not is_json(body[start..end]) { after } else { end }
}

// Only an `object` starts with a name in quotes. `braces` are any others, as in {1,2}.
table Bracket | closer: u8 {
  list        | ']'
  object      | '}'
  braces      | '}'
}

// Returns the position of the first comma or bracket after the value which starts here. It's none
// if the value is empty or cut short, or if a quote, a bracket, a name or a comment is out of
// place, since a guess could then swallow fields that are used.
fn value_end(body: [u8], start: Size) -> Size? {
  var open = List<Bracket>(), previous: u8 = ':', end = start, must_parse = false
  loop {
    at = next_token(body, end)
    token = try body.get(at)

    // What looks like a comment may be text. One that would hide a field is trusted only in a value
    // that's JSON without it, and not where it could be all of the value or close a bracket.
    gap = body[end..at]
    if may_hide_field(gap) {
      if end == start
          or (open.last() is some(bracket) and may_hide_field(gap.cut(bracket.closer).1 else [])) {
        return none
      }

      must_parse = true
    }

    if open.is_empty() and token is ',' | '}' | ']' {
      return if at == start or (must_parse and parse(body[start..at]) is none) { none } else { at }
    }

    if token is '"' | '{' | '[' and previous is not ':' | ',' | '{' | '[' { return none }
    match token {
      '{' => open.push(if is_name_at(body, next_token(body, at + 1)) { :object } else { :braces })
      '[' => open.push(:list)
      '}' | ']' => if open.pop()?.closer != token { return none }
      ':' => if previous == '"' and open.last() != :object { return none }
      else => {}
    }

    is_address =
      body[at..].starts_with("://") and (body[at - 1].is_letter() or body[at - 1].is_digit())
    end = if is_address { address_end(body, at) } else { token_end(body, at) }
    previous = if is_address { '/' } else { token }
  }
}

fn is_json(text: [u8]) -> Bool { json.find_error(text, false) is none }

// Whether this has a comma, and then what may be a field's name.
fn may_hide_field(text: [u8]) -> Bool { text.cut(',').1?.cut('"').1?.has(':') == true }

fn is_name_at(body: [u8], at: Size) -> Bool {
  body.get(at) == '"' and body.get(next_token(body, token_end(body, at))) == ':'
}

// An address has no comments. It may have brackets of its own, and commas between its words.
fn address_end(body: [u8], start: Size) -> Size {
  var depth = 0
  for at in start..body.size {
    match body[at] {
      '{' | '[' => depth += 1
      '}' | ']' if depth > 0 => depth -= 1
      ',' if body.get(at + 1) is some('a'..='z' | 'A'..='Z' | '0'..='9') => {}
      0..=' ' | '"' | ',' | '}' | ']' => return at
      else => {}
    }
  }

  body.size
}

// Skips spaces, stray bytes and comments.
fn next_token(body: [u8], start: Size) -> Size {
  var at = start
  while at < body.size {
    rest = body[at..]
    if rest.starts_with("//") {
      at += rest.find_or_end('\n')
    } else if rest.starts_with("/*") {
      at += (rest[2..].find_bytes("*/") else return body.size) + 4
    } else if rest[0] is '!'..='~' {
      break
    } else {
      at += 1
    }
  }

  at
}

// A token is a string or a single byte.
fn token_end(body: [u8], start: Size) -> Size {
  if body[start] != '"' { return start + 1 }
  var at = start + 1
  while at < body.size {
    if body[at] == '"' { return at + 1 }
    at += if body[at] == '\\' { 2 } else { 1 }
  }

  body.size
}
