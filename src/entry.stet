// A contest entry that has been checked, and its cleaned level.
part proofs/entry

import parallel
import ./fate { Fate }
import ./level { Span }
import ./shape { Shape }

pub type Entry {
  pub readonly text: [u8],
  pub readonly shapes: List<Shape>,
  pub readonly fates: List<Fate>,
}
  claim not @text.has(0)  // Zero bytes may stand where blocks were lost.
  claim @fates.size == @shapes.size
  claim if fate.decide(@shapes) returns decided { @fates == decided }

pub fn check(text: [u8]) -> Entry {
  claim if succeeds { result.text == text }
  claim if succeeds and level.parse(text) returns blocks {
    result.shapes.map(shape => shape.block) == blocks
  }

  shapes = parallel.map(level.parse(text), block => Shape(block))
  Entry { text, fates: fate.decide(shapes), shapes }
}

// What goes of the block at this position: all of it, or else its useless faces.
pub spec fn Entry.removed_from(self, at: Int) -> [Span] {
  require 0 <= at < @shapes.size

  shape = @shapes[at]
  if @fates[at].stays() { shape.useless.map(face => face.span) } else { [shape.block.span] }
}

spec fn Entry.removed_before(self, count: Int) -> [Span] {
  require 0 <= count <= @shapes.size

  if count == 0 { [] } else { @removed_before(count - 1) + @removed_from(count - 1) }
}

// True if the byte at this position is in the span, or on lines that the span has to itself.
spec fn goes_with(text: [u8], span: Span, at: Int) -> Bool {
  opaque

  span.start <= at < span.end or any start in 0..=at {
    any end in at + 1..=text.size { are_own_lines(text, span, start, end) }
  }
}

// The first `count` bytes, apart from those that go with one of the spans.
spec fn left_of(text: [u8], count: Int, spans: [Span]) -> [u8] {
  require 0 <= count <= text.size

  if count == 0 { return [] }
  goes = any span in spans { goes_with(text, span, count - 1) }
  left_of(text, count - 1, spans) + if goes { [] } else { [text[count - 1]] }
}

// Returns the entry's own text, without the blocks and faces that go.
pub fn Entry.cleaned(self) -> List<u8> {
  claim result == left_of(@text, @text.size, @removed_before(@shapes.size))

  without(@text, @removed_spans())
}

// They're in the file's order.
fn Entry.removed_spans(self) -> List<Span> {
  claim result == @removed_before(@shapes.size)

  var spans = List<Span>()
  for at, shape in @shapes {
    if @fates[at].stays() {
      spans.append(shape.useless.map(face => face.span))
    } else {
      spans.push(shape.block.span)
    }
  }

  spans
}

// Panics if the spans overlap or are out of order.
fn without(text: [u8], spans: [Span]) -> List<u8> {
  claim result == left_of(text, text.size, spans)

  var cleaned = List<u8>(), done: Size = 0
  for at, span in spans {
    invariant done <= text.size and cleaned == left_of(text, done, spans[..at])

    (start, end) = with_own_lines(text, span)
    cleaned.extend(text[done..start])
    proof one_more_cut(text, spans[..at + 1], done, start, end)
    done = end
  }

  proof bytes_stay(text, spans, done, text.size)
  cleaned.extend(text[done..])
  cleaned
}

const spaces = ascii_set(" \t\r")

// True if the bytes from `start` to `end` are whole lines, with only spaces before the span, and
// only spaces and perhaps a comment after it.
spec fn are_own_lines(text: [u8], span: Span, start: Int, end: Int) -> Bool {
  opaque

  0 < start <= span.start
    and span.end < end <= text.size
    and text[start - 1] == '\n'
    and text[end - 1] == '\n'
    and (every at in start..span.start { text[at] is ' ' | '\t' | '\r' })
    and (every at in span.end..end - 1 { text[at] != '\n' })
    and any rest in span.end..end {
      (every at in span.end..rest { text[at] is ' ' | '\t' | '\r' })
        and (rest == end - 1 or (text[rest] == '/' and text[rest + 1] == '/'))
    }
}

// Widens a span to whole lines, if all that it shares them with is a comment after it.
fn with_own_lines(text: [u8], span: Span) -> (Size, Size) {
  claim result.0 <= result.1 <= text.size
  claim every at in 0..text.size { (result.0 <= at < result.1) == goes_with(text, span, at) }

  var start = span.start, end = text.skip(span.end, spaces)
  while start > 0 and spaces.has(text[start - 1]) { start -= 1 }
  if text[end..].starts_with("//") { end += text[end..].find_or_end('\n') }
  if text[..start].ends_with("\n") and text[end..].starts_with("\n") {
    prove are_own_lines(text, span, start, end + 1)
    (start, end + 1)
  } else {
    (span.start, span.end)
  }
}
