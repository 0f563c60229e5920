// How fast an input plays. It's an exact fraction, since a float would pick the wrong frame at a
// speed such as 0.1 or 1/3.

const max_term = 1_000_000_000

pub type Advance = Int where -max_term <= it <= max_term
pub type Period = Int where 1 <= it <= max_term

// The input moves on by `frames` for every `per` frames of its user.
pub data Speed { frames: Advance, per: Period }

pub const normal = Speed { frames: 1, per: 1 }

pub Speed is Shown, FromText {
  is_number = true
  misfit = "must be a speed such as \"1/3\", \"0.5\" or \"-2\", with at most 9 digits in a number"

  fn text(self) -> Text {
    if @per == 1 { "{@frames}" } else { "{@frames}/{@per}" }
  }

  fn read(text: Str) -> Speed? {
    (top, bottom) = text.cut('/')
    if bottom is some(per) { return fraction(try top.to_int(), try per.to_int()) }

    (whole, after_point) = text.cut('.')
    places = after_point else return fraction(try whole.to_int(), 1)
    if places.size > 9 or places.to_u64() is none { return none }
    fraction(try "{whole}{places}".to_int(), 10.pow(places.size))
  }
}

fn fraction(frames: Int, per: Int) -> Speed? {
  Speed { frames: try Advance.of(frames), per: try Period.of(per) }
}

expect Speed.read("24/25") == Speed { frames: 24, per: 25 }
expect Speed.read("-0.25") == Speed { frames: -25, per: 100 }
expect Speed.read("2") == Speed { frames: 2, per: 1 }

expect ["", "1/0", "1/-2", "1.", ".-5", "1.5/2", "1e3", "0.0000000001", "1000000001"].all(
  text => Speed.read(text) is none
)

test "a speed reads back from its text" (speed: Speed) { expect Speed.read("{speed}") == speed }
