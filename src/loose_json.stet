// Reads around the parts of a reply that aren't strict JSON.
import json

// Returns none unless this is one whole JSON value, apart from such faults as a bare NaN or a stray
// byte in a string.
pub fn parse(body: [u8]) -> json.Doc? {
  strict = json.make_strict(body.utf8_lossy(), :null)
  options = json.Options { allow_duplicates: true, keep_deeper_raw: true }
  json.parse_with(strict, options) catch _ { none }
}

// Says where the fault is and what it is, as in "readings[0].time_s is needed".
pub fn describe(error: json.Error) -> Text {
  if error.path.is_empty() { "{error.reason}" } else { "{error.path} {error.reason}" }
}

// Whether all of a reply came. Any field may hold text that `parse` would turn down, so they're all
// erased first. If it's unclear where one ends, the reply is tried as it is.
pub fn is_whole(body: [u8]) -> Bool { parse(erase_every_field(body) else body) is not none }

fn erase_every_field(body: [u8]) -> List<u8>? { erase_unused(body, is_used: (_, _) => false) }

// ## Erasing unused fields

const placeholder = `"":0`

// Replaces each unused field with a placeholder, so that nothing in it can upset a strict reader.
// Everything else stays as it is, and where it is. `is_used` is given a field's name and its depth,
// which is 1 in the outermost object. Returns none if it's unclear where an unused field ends.
pub fn erase_unused(body: [u8], is_used: fn(Str, Int) -> Bool) -> List<u8>? {
  var erased = copy body, depth = 0, at = next_token(body, 0)
  while at < body.size {
    var next = next_token(body, token_end(body, at))
    if body[at] is '{' | '[' { depth += 1 }
    if body[at] is '}' | ']' { depth -= 1 }
    if body[at] == '"' and body.get(next) == ':' {
      name = json.unquote(body[at..token_end(body, at)].utf8_lossy())
      if not (name is some(text) and is_used(text, depth)) {
        next = try field_end(body, next + 1)
        erased[at..next].copy_from(placeholder.pad_end(next - at))
      }
    }

    at = next
  }

  erased
}

// ## Where a field ends
//
// An unused field may hold text that isn't JSON, which has no sure end. A wrong guess could swallow
// a field that's used, so each rule here finds one way in which the end is in doubt.

// Returns the position of the comma or bracket that ends the field whose value starts here.
fn field_end(body: [u8], start: Size) -> Size? {
  end = try value_end(body, start)
  value = body[start..end]
  if may_run_into_comment(value, body[end..]) { return none }
  end + own_comma_size(value, body[end..])
}

// Text may go on past a comma or a bracket, and what looks like a comment there may be more of it.
//
//     "x": b,/*.csv, "a": 1, "y": */ "z": 1
fn may_run_into_comment(value: [u8], rest: [u8]) -> Bool {
  var at = 0
  while rest.get(at) is some(',' | '{' | '}' | '[' | ']') { at = next_token(rest, at + 1) }
  rest[..at].has('/') and not is_json(value)
}

// A comma between text and the object's end is part of that text, and is erased with it. After JSON
// it's a trailing comma, and stays.
//
//     {"x": http://b, }
fn own_comma_size(value: [u8], rest: [u8]) -> Size {
  next = next_token(rest, 1)
  if rest[0] == ',' and rest.get(next) == '}' and not is_json(value) { next } else { 0 }
}

fn is_json(text: [u8]) -> Bool { json.find_error(text, false) is none }

// What's known of a value, part of the way through it.
data Value {
  open: List<Bracket> = [],            // the brackets that haven't been closed, outermost first
  previous: Token = :colon,            // At first, that's the one after the field's name.
  has_doubtful_comment: Bool = false,  // whether a comment in it may hide a field
}

// Returns the position of the first comma or bracket after the value which starts here. It's none
// if the reply is cut short, or if that position is in doubt.
fn value_end(body: [u8], start: Size) -> Size? {
  var value = Value {}, end = start
  loop {
    at = next_token(body, end)
    if at == body.size { return none }

    skipped = body[end..at]
    if may_hide_field(skipped) {
      if may_be_whole_value(body[start..end]) or value.may_close_in(skipped) { return none }
      value.has_doubtful_comment = true
    }

    (token, after) = read_token(body, at)
    if value.is_ended_by(token) {
      text = body[start..at]
      return if is_left_out(text) or value.may_have_false_comment(text) { none } else { at }
    }

    if value.lacks_separator(token) or value.is_wrong_closer(token) or value.is_stray_name(token) {
      return none
    }

    value.add(token)
    end = after
  }
}

fn Value.is_ended_by(self, token: Token) -> Bool {
  @open.is_empty() and token is :comma | :closer(_)
}

fn Value.add(edit self, token: Token) {
  if token is :opener(bracket) { @open.push(bracket) }
  if token is :closer(_) { _ = @open.pop() }
  @previous = token
}

// What looks like a comment may be text that runs into the next field. It may if it has a comma,
// and then what may be a field's name.
//
//     /*.csv, "a": 1, "y": */
fn may_hide_field(comment: [u8]) -> Bool { comment.cut(',').1?.cut('"').1?.has(':') == true }

// With nothing before it, such a comment may be all of the field's value.
//
//     "x": /*.csv, "a": 1, "y": */ 1
fn may_be_whole_value(before_comment: [u8]) -> Bool { before_comment.is_empty() }

// It may also hold the value's last bracket, with the hidden field after that.
//
//     "x": [/*.csv], "a": 1, "y": [*/]
fn Value.may_close_in(self, comment: [u8]) -> Bool {
  @open.last() is some(bracket) and may_hide_field(comment.cut(bracket.closer).1 else [])
}

// Anywhere else, it's trusted only if the value is JSON without it. This one isn't.
//
//     "x": 5/*, "a": 1, "y": */b
fn Value.may_have_false_comment(self, text: [u8]) -> Bool {
  @has_doubtful_comment and parse(text) is none
}

// A value has to have something in it, if only a space.
//
//     "x":, "a": 1
fn is_left_out(text: [u8]) -> Bool { text.is_empty() }

// A quote or a bracket in the middle of text may pair up with one in another field.
//
//     "x": "5" pipe", "a": 1, "y": "5" pipe"
fn Value.lacks_separator(self, token: Token) -> Bool {
  token is :string | :opener(_) and @previous is not :colon | :comma | :opener(_)
}

// A bracket of the wrong kind may close the object that the field is in.
//
//     [{"x": [1}, {"a": 1, "y": 1]}]
fn Value.is_wrong_closer(self, token: Token) -> Bool {
  token is :closer(byte) and @open.last()?.closer != byte
}

// Unless it's in an object of the value's own, a name belongs to another field.
//
//     "x": [b, "a": 1, "y": c]
fn Value.is_stray_name(self, token: Token) -> Bool {
  token is :colon and @previous is :string and @open.last() != :object
}

// ## Tokens

// A `text` is a whole address, or else one byte of a number, a word or anything else.
type Token = opener(Bracket) | closer(u8) | comma | colon | string | text

// Only an `object` starts with a name in quotes. `braces` are any others, as in {1,2}.
table Bracket | closer: u8 {
  list        | ']'
  object      | '}'
  braces      | '}'
}

// Returns the token that starts here, and the position after it.
fn read_token(body: [u8], at: Size) -> (Token, Size) {
  token: Token = match body[at] {
    ':' if is_address_at(body, at) => return (:text, address_end(body, at))
    '{' => :opener(if is_name_at(body, next_token(body, at + 1)) { :object } else { :braces })
    '[' => :opener(:list)
    '}' | ']' => :closer(body[at])
    ',' => :comma
    ':' => :colon
    '"' => :string
    else => :text
  }

  (token, token_end(body, at))
}

fn is_name_at(body: [u8], at: Size) -> Bool {
  body.get(at) == '"' and body.get(next_token(body, token_end(body, at))) == ':'
}

// Whether this is the colon in an address, whose slashes start no comment.
//
//     "x": http://plc/1
fn is_address_at(body: [u8], at: Size) -> Bool {
  body[at..].starts_with("://") and (body[at - 1].is_letter() or body[at - 1].is_digit())
}

// An address has no comments. It may have brackets of its own, and commas between its words.
fn address_end(body: [u8], start: Size) -> Size {
  var depth = 0
  for at in start..body.size {
    match body[at] {
      '{' | '[' => depth += 1
      '}' | ']' if depth > 0 => depth -= 1
      ',' if body.get(at + 1) is some('a'..='z' | 'A'..='Z' | '0'..='9') => {}
      0..=' ' | '"' | ',' | '}' | ']' => return at
      else => {}
    }
  }

  body.size
}

// Skips spaces, stray bytes and comments.
fn next_token(body: [u8], start: Size) -> Size {
  var at = start
  while at < body.size {
    rest = body[at..]
    if rest.starts_with("//") {
      at += rest.find_or_end('\n')
    } else if rest.starts_with("/*") {
      at += (rest[2..].find_bytes("*/") else return body.size) + 4
    } else if rest[0] is '!'..='~' {
      break
    } else {
      at += 1
    }
  }

  at
}

// Returns the position after the string or the single byte that starts here.
fn token_end(body: [u8], start: Size) -> Size {
  if body[start] != '"' { return start + 1 }
  var at = start + 1
  while at < body.size {
    if body[at] == '"' { return at + 1 }
    at += if body[at] == '\\' { 2 } else { 1 }
  }

  body.size
}
