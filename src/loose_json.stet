// Reads around the parts of a reply that aren't strict JSON.
import json

// Returns none unless this is one whole JSON value, apart from such faults as a bare NaN or a stray
// byte in a string.
pub fn parse(body: [u8]) -> json.Doc? {
  strict = json.make_strict(body.utf8_lossy(), :null)
  options = json.Options { allow_duplicates: true, keep_deeper_raw: true }
  json.parse_with(strict, options) catch _ { none }
}

// Whether all of a reply came, whatever its fields hold.
pub fn is_whole(body: [u8]) -> Bool { parse(blank_unused(body, (_, _) => false)) is not none }

const blank_field = `"":0`

// Replaces each unused field with a blank one, so that nothing in it can upset a strict reader.
// Everything else stays as it is, and where it is. `is_used` is given a field's name and its depth,
// which is 1 in the outermost object.
pub fn blank_unused(body: [u8], is_used: fn(Str, Int) -> Bool) -> List<u8> {
  var blanked = copy body, depth = 0, at = next_token(body, 0)
  while at < body.size {
    var next = next_token(body, token_end(body, at))
    if body[at] is '{' | '[' { depth += 1 }
    if body[at] is '}' | ']' { depth -= 1 }
    if body[at] == '"' and body.get(next) == ':' {
      name = json.unquote(body[at..token_end(body, at)].utf8_lossy())
      if not (name is some(text) and is_used(text, depth)) {
        next = value_end(body, next + 1) else break
        blanked[at..next].copy_from(blank_field.pad_end(next - at))
      }
    }

    at = next
  }

  blanked
}

// Returns the position of the comma or bracket that ends the value which starts here. It's none if
// the value is empty or cut short, or if its quotes or brackets are out of place, since a guess
// could then swallow fields that are used.
fn value_end(body: [u8], start: Size) -> Size? {
  var closers = List<u8>(), previous: u8 = ':', at = next_token(body, start)
  while at < body.size {
    token = body[at]
    if closers.is_empty() and token is ',' | '}' | ']' {
      return if at > start { at } else { none }
    }

    if token is '"' | '{' | '[' and previous is not ':' | ',' | '{' | '[' { return none }
    match token {
      '{' => closers.push('}')
      '[' => closers.push(']')
      '}' | ']' => if closers.pop() != token { return none }
      else => {}
    }

    previous = token
    at = next_token(body, token_end(body, at))
  }

  none
}

// Skips spaces, stray bytes and comments.
fn next_token(body: [u8], start: Size) -> Size {
  var at = start
  while at < body.size {
    rest = body[at..]
    if rest.starts_with("//") {
      at += rest.find_or_end('\n')
    } else if rest.starts_with("/*") {
      at += (rest[2..].find_bytes("*/") else return body.size) + 4
    } else if rest[0] is '!'..='~' {
      break
    } else {
      at += 1
    }
  }

  at
}

// A token is a string or a single byte.
fn token_end(body: [u8], start: Size) -> Size {
  if body[start] != '"' { return start + 1 }
  var at = start + 1
  while at < body.size {
    if body[at] == '"' { return at + 1 }
    at += if body[at] == '\\' { 2 } else { 1 }
  }

  body.size
}
