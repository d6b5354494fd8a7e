// A crack's width as it's typed and printed, with three decimals.
import ./distance { Distance, Square }
import ./whole { Whole }

type Thousandths = Int where 1 <= it <= 16_000

pub data Width { thousandths: Thousandths }

pub Width is Shown {
  fn text(self) -> Text { "{@thousandths / 1000}.{(@thousandths % 1000).zero_pad(3)}" }
}

pub Width is FromText {
  misfit = "has to be from 0.001 to 16, with three decimals at most"

  fn read(text: Str) -> Width? {
    (units, after_point) = text.cut('.')
    decimals = after_point else "0"
    if units.is_empty() or not 1 <= decimals.size <= 3 { return none }
    number = try "{units}{decimals.pad_end(3, '0')}".parse_digits(10)
    Width { thousandths: try Thousandths.of(number) }
  }
}

pub spec fn Width.square(self) -> Square {
  Square { top: @thousandths * @thousandths, bottom: 1000 * 1000 }
}

pub fn Width.distance(self) -> Distance {
  claim result.square() == @square()

  Distance { top: Whole(@thousandths * @thousandths), bottom: Whole(1_000_000) }
}

// Rounds up a distance that's more than 0, and no more than 16.
pub fn Width.covering(gap: Distance) -> Width {
  claim not result.square().is_below(gap.square())
  claim every less: Width {
    if less.thousandths == result.thousandths - 1 { less.square().is_below(gap.square()) }
  }

  just_under = gap.top.times(Whole(1_000_000)).minus(Whole(1)).floor_div(gap.bottom)
  :small(square) = just_under else panic("no gap is wider than 16")
  Width { thousandths: square.isqrt() + 1 }
}
