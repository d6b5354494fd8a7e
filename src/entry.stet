// A contest entry that has been checked, and its cleaned level.
import parallel
import ./fate { Fate }
import ./level { Span }
import ./shape { Shape }

pub type Entry { text: [u8], pub readonly shapes: List<Shape>, pub readonly fates: List<Fate> }
  claim @fates.size == @shapes.size

pub fn check(text: [u8]) -> Entry {
  shapes = parallel.map(level.parse(text), block => Shape(block))
  Entry { text, fates: fate.decide(shapes), shapes }
}

// Returns the entry's own text, without the blocks and faces that go.
pub fn Entry.cleaned(self) -> List<u8> {
  var cleaned = List<u8>(), done: Size = 0
  for span in @removed_spans() {
    (start, end) = with_own_lines(@text, span)
    cleaned.extend(@text[done..start])
    done = end
  }

  cleaned.extend(@text[done..])
  cleaned
}

// They're in the file's order.
fn Entry.removed_spans(self) -> List<Span> {
  var spans = List<Span>()
  for at, shape in @shapes {
    if @fates[at].stays() {
      spans.append(shape.useless.map(face => face.span))
    } else {
      spans.push(shape.block.span)
    }
  }

  spans
}

const spaces = ascii_set(" \t\r")

// Widens a span to whole lines, if all that it shares them with is a comment after it.
fn with_own_lines(text: [u8], span: Span) -> (Size, Size) {
  var start = span.start, end = text.skip(span.end, spaces)
  while start > 0 and spaces.has(text[start - 1]) { start -= 1 }
  if text[end..].starts_with("//") { end += text[end..].find_or_end('\n') }
  if text[..start].ends_with("\n") and text[end..].starts_with("\n") {
    (start, end + 1)
  } else {
    (span.start, span.end)
  }
}
