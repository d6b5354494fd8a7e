// Why copying the text between one cut and the next leaves just the bytes that don't go.
part of entry

spec fn none_go(text: [u8], from: Int, to: Int, spans: [Span]) -> Bool {
  every at in from..to {
    every span in spans { not goes_with(text, span, at) }
  }
}

proof fn bytes_stay(text: [u8], spans: [Span], from: Int, to: Int) {
  require 0 <= from <= to <= text.size, none_go(text, from, to, spans)
  decreases to
  claim left_of(text, to, spans) == left_of(text, from, spans) + text[from..to]

  if from < to { bytes_stay(text, spans, from, to - 1) }
}

proof fn bytes_go(text: [u8], spans: [Span], span: Span, from: Int, to: Int) {
  require 0 <= from <= to <= text.size, spans.has(span)
  require every at in from..to { goes_with(text, span, at) }
  decreases to
  claim left_of(text, to, spans) == left_of(text, from, spans)

  if from < to { bytes_go(text, spans, span, from, to - 1) }
}

proof fn one_more_cut(text: [u8], spans: [Span], done: Int, start: Int, end: Int) {
  require 0 <= done <= start <= end <= text.size, spans.size > 0
  require none_go(text, done, text.size, spans[..spans.size - 1])
  require every at in 0..text.size {
    (start <= at < end) == goes_with(text, spans[spans.size - 1], at)
  }

  claim left_of(text, end, spans)
    == left_of(text, done, spans[..spans.size - 1]) + text[done..start]
  claim none_go(text, end, text.size, spans)

  bytes_stay(text, spans, done, start)
  bytes_go(text, spans, spans[spans.size - 1], start, end)
}
