// Reads a level in Quake's .map format. It's read as bytes, since old levels aren't UTF-8.
//
//     {
//     "classname" "worldspawn"
//     {
//     ( 0 0 16 ) ( 0 1 16 ) ( 1 0 16 ) stone 0 0 0 1 1
//     ...
//     }
//     }
import ./space { Plane, plane_through }

// Where something is written in the file. `line` is the one that it starts on.
pub data Span { start: Size, end: Size, line: Int } where start <= end

// A texture's name in lower case, and Quake II's flags, which can make it water or a ladder. Having
// no flags isn't the same as having zeros, since a compiler may then use the texture's own.
pub data Material { name: List<u8>, flags: List<Text>? = none }

pub type Face { pub readonly plane: Plane, pub material: Material, pub span: Span }
  // So `==` tells whether two faces have one plane, whichever points they were written with.
  claim @plane.ideal().is_in_lowest_terms()

pub fn Face.new(plane: Plane, material: Material, span: Span) -> Face {
  proved require plane.ideal().is_in_lowest_terms()

  Face { plane, material, span }
}

// Entities, and each one's blocks, are numbered from 0, as level editors number them.
pub data Block {
  entity: Size,
  number: Size,
  is_in_world: Bool = false,  // Its entity counts as one with the rest of the world's.
  faces: List<Face>,
  span: Span,
}

// What a block is part of in the game. It can only stand in for a block with the same owner.
pub type Owner = world | entity(Size)

pub fn Block.owner(self) -> Owner {
  if @is_in_world { :world } else { :entity(@entity) }
}

pub fn planes_of(faces: [Face]) -> List<Plane> { faces.map(face => face.plane) }

pub table Mistake | message: Str {
  no_entity       | "expected \{ to start an entity"
  in_entity       | "expected a \"key\", a block or the } that ends the entity"
  no_value        | "expected a \"value\" after the key"
  open_quote      | "this quote is never closed"
  runaway_quote   | "this quote runs over a line that starts with a brace, so its closing quote may be missing"
  in_block        | "expected a face's three points or the } that ends the block"
  no_point        | "expected a point, such as ( 0 64 -16 )"
  not_whole       | "a coordinate isn't a whole number"
  too_large       | "a coordinate doesn't fit in 64 bits"
  no_material     | "expected a material after the three points"
  bad_alignment   | "expected only numbers after the material"
  hidden_text     | "a comment goes on after a carriage return, so save the file with other line endings"
  zero_byte       | "there's a zero byte, so the file may be damaged"
}

pub data Unreadable { line: Int, mistake: Mistake }

pub fn parse(text: [u8]) -> List<Block> {
  if text.find(0) is some(at) {
    fail Unreadable { line: 1 + text[..at].count(byte => byte == '\n'), mistake: :zero_byte }
  }

  var reader = Reader { text }, entities = List<Entity>()
  if text.starts_with(byte_order_mark) { reader.at = byte_order_mark.size }
  loop {
    reader.expect_byte('{', :no_entity)
    entities.push(reader.entity(entities.size))
    if reader.next_byte() is none { return blocks_of(entities) }
  }
}

data Property { key: List<u8>, value: List<u8> }
data Entity { properties: List<Property> = [], blocks: List<Block> = [] }

// Groups and layers only organize a mapper's work. Tools differ on which of two classnames counts,
// so all of them have to be the world's.
fn Entity.is_world(self) -> Bool {
  names = @properties.filter(property => property.key == "classname")
  not names.is_empty()
    and names.all(name => name.value == "worldspawn" or name.value == "func_group")
}

fn Entity.is_omitted(self) -> Bool {
  @properties.any(
    property => property.key == "_tb_layer_omit_from_export" and property.value == "1"
  )
}

// If a layer is omitted from export, some blocks may never reach the game, so no entities are
// joined.
fn blocks_of(take entities: List<Entity>) -> List<Block> {
  is_all_exported = not entities.any(entity => entity.is_omitted())
  var blocks = List<Block>()
  for entity in take entities {
    is_in_world = is_all_exported and entity.is_world()
    for block in take entity.blocks { blocks.push(Block { ..block, is_in_world }) }
  }

  blocks
}

const byte_order_mark: [u8; 3] = [0xef, 0xbb, 0xbf]

type Reader { text: [u8], at: Size = 0, line: Int = 1 }

fn Reader.entity(edit self, number: Size) -> Entity {
  var entity = Entity {}
  while not @eat('}') {
    if @next_byte() == '{' {
      entity.blocks.push(@block(number, entity.blocks.size))
    } else {
      entity.properties.push(Property { key: @quoted(:in_entity), value: @quoted(:no_value) })
    }
  }

  entity
}

fn Reader.block(edit self, entity: Size, number: Size) -> Block {
  (start, line) = (@at, @line)
  @expect_byte('{', :in_entity)
  var faces = List<Face>()
  while @next_byte() == '(' { faces.push(@face()) }
  @expect_byte('}', :in_block)
  Block { entity, number, faces, span: Span { start, end: @at, line } }
}

fn Reader.face(edit self) -> Face {
  (start, line) = (@at, @line)
  plane = plane_through(@point(), @point(), @point())
  name = @material_name()
  var end = @at, numbers = List<F64>(), alignment_size = 5
  while @next_byte() is some(byte) and byte is not '(' | '}' {
    if @eat('[') or @eat(']') {
      alignment_size = 11  // Valve 220 has two axes in brackets, in place of two offsets.
    } else {
      numbers.push(@number_word().to_float() else fail @error(:bad_alignment))
    }

    end = @at
  }

  flags = flags_of(numbers.split_off(min(alignment_size, numbers.size)))
  Face(plane, Material { name, flags }, Span { start, end, line })
}

fn flags_of(take numbers: List<F64>) -> List<Text>? {
  if numbers.is_empty() { return none }
  while numbers.last() == 0.0 { _ = numbers.pop() }  // Editors may leave zeros off the end.
  numbers.map(flag => "{flag}")
}

fn Reader.point(edit self) -> [Int; 3] {
  @expect_byte('(', :no_point)
  point = [@coordinate(), @coordinate(), @coordinate()]
  @expect_byte(')', :no_point)
  point
}

// Some editors write a whole number as 64.000000.
fn Reader.coordinate(edit self) -> Int {
  word = @number_word()
  if word.is_empty() { fail @error(:no_point) }
  (whole, fraction) = word.cut('.')
  digits = whole.strip_prefix("-") else whole.strip_prefix("+") else whole
  if digits.is_empty() or not digits.all(byte => byte.is_digit()) { fail @error(:not_whole) }
  if fraction is some(places) and places.any(byte => byte != '0') { fail @error(:not_whole) }
  whole.to_int() else fail @error(:too_large)
}

// A name runs to the next blank, or else is in quotes, so it may be "{fence" or "*water". An
// unquoted one can't start with `(` or `}`, which are taken for the next face or the block's end.
fn Reader.material_name(edit self) -> List<u8> {
  line = @line
  first = @next_byte()
  if @line != line or first is none | some('(' | '}') {
    fail Unreadable { line, mistake: :no_material }
  }

  if first == '"' { return @quoted(:no_material).lower_ascii() }
  start = @at
  while @text.get(@at) is some(byte) and not is_blank(byte) { @at += 1 }
  @text[start..@at].lower_ascii()
}

fn Reader.number_word(edit self) -> List<u8> {
  _ = @next_byte()
  start = @at
  while @text.get(@at) is some(byte) and not ends_number(byte) { @at += 1 }
  copy @text[start..@at]
}

spec fn is_brace_at_line_start(text: [u8], at: Int) -> Bool {
  0 <= at < text.size and text[at] is '{' | '}' and any end in 0..at {
    text[end] is '\r' | '\n' and every between in end..at { text[between] <= ' ' }
  }
}

fn Reader.quoted(edit self, if_missing: Mistake) -> List<u8> {
  // Quotes never hide a line that opens or closes a block or an entity.
  claim if succeeds {
    every at in old @at..@at { not is_brace_at_line_start(@text, at) }
  }

  @expect_byte('"', if_missing)
  prove every at in old @at..@at { not is_brace_at_line_start(@text, at) }
  rest = @text[@at..]
  size = closing_quote(rest) else fail @error(:open_quote)
  for at in @at..@at + size {
    if @text[at] is '{' | '}' and starts_line(@text, at) { fail @error(:runaway_quote) }
  }

  @line += rest[..size].count(byte => byte == '\n')
  @at += size + 1
  copy rest[..size]
}

// True if only blanks come between a line's ending and this position.
fn starts_line(text: [u8], at: Size) -> Bool {
  text[..at].last_where(byte => byte is '\r' | '\n' or not is_blank(byte)) is some('\r' | '\n')
}

// A backslash escapes a quote only if the line's next quote may be the same value's. Otherwise it's
// the value's last character, as in "c:\quake\".
fn closing_quote(text: [u8]) -> Size? {
  var at = try text.find('"')
  while text[..at].ends_with("\\") {
    gap = text[at + 1..].find_where(byte => byte is '"' | '\n') else break
    next = at + 1 + gap
    if text[next] == '\n' or is_opening_quote(text, next) { break }
    at = next
  }

  at
}

// A quote that runs straight into a word can't close a value, so unless it's escaped it opens one.
fn is_opening_quote(text: [u8], at: Size) -> Bool {
  after = text.get(at + 1) else return false
  not text[..at].ends_with("\\") and after != '"' and not ends_number(after)
}

// True if this byte is blank or in a comment, whether or not a carriage return ends a comment.
spec fn is_safe_to_skip(text: [u8], at: Int) -> Bool {
  0 <= at < text.size
    and (text[at] <= ' ' or any start in 0..min(at + 1, text.size - 1) {
      text[start] == '/'
        and text[start + 1] == '/'
        and every between in start..at { text[between] is not '\r' | '\n' }
    })
}

// Skips spaces and comments, and returns the byte that's next.
fn Reader.next_byte(edit self) -> u8? {
  // No comment hides text that follows a carriage return.
  claim every at in old @at..@at { is_safe_to_skip(@text, at) }

  loop {
    byte = try @text.get(@at)
    if @text[@at..].starts_with("//") {
      @skip_comment()
    } else if is_blank(byte) {
      if byte == '\n' { @line += 1 }
      @at += 1
    } else {
      return byte
    }
  }
}

// The file can't settle whether a carriage return ends a comment, so only blanks may follow one.
fn Reader.skip_comment(edit self) {
  rest = @text[@at..]
  comment = rest[..rest.find_or_end('\n')]
  in_doubt = comment[comment.find_or_end('\r')..]
  if not in_doubt.all(is_blank) { fail @error(:hidden_text) }
  @at += comment.size
}

fn Reader.eat(edit self, byte: u8) -> Bool {
  if @next_byte() != byte { return false }
  @at += 1
  true
}

fn Reader.expect_byte(edit self, byte: u8, if_missing: Mistake) {
  if not @eat(byte) { fail @error(if_missing) }
}

fn Reader.error(self, mistake: Mistake) -> Unreadable { Unreadable { line: @line, mistake } }

fn is_blank(byte: u8) -> Bool { byte <= ' ' }

fn ends_number(byte: u8) -> Bool {
  is_blank(byte) or byte is '(' | ')' | '[' | ']' | '{' | '}' | '/'
}
