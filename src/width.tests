test "a width has up to three decimals, and is printed with three" {
  (typed, printed) = each(
    ("0.001", "0.001"),
    ("0.5", "0.500"),
    ("1.25", "1.250"),
    ("16", "16.000"),
    ("000000000000000000000016.000", "16.000"),
  )
  expect Width.read(typed) is some(width) and "{width}" == printed
}

test "nothing else is a width" {
  out_of_range = ["0", "0.000", "16.001", "17", "18446744073709551617"]
  misspelled = ["", ".", ".5", "1.", "0.5000", "+1", "-1", "1.-5", "1e0", "1.2.3", " 1", "1_0", "١"]
  for text in out_of_range[..] + misspelled[..] { expect Width.read(text) is none }
}

test "a width reads back as it was printed" (width: Width) { expect Width.read("{width}") == width }

test "a gap is rounded up, however little it's over" {
  huge = Whole(Int.max_value()).times(Whole(Int.max_value()))
  for thousandths in 0..16_000 {
    (top, bottom) = (Whole(thousandths * thousandths).times(huge), Whole(1_000_000).times(huge))
    next = Width { thousandths: thousandths + 1 }
    expect Width.covering(Distance { top: top.plus(Whole(1)), bottom }) == next
    expect Width.covering(next.distance()) == next
  }
}
