// How far a ladder bends under a porter, in millimeters.
import ./seat { Span }
import ./site { Rig }

// A ladder can't bear a porter who would bend it further than this.
pub table limit(rig: Rig, is_gale: Bool) -> Int {
  :single | true => 150
  _       | _    => 300
}

// `kilograms` includes the porter.
pub table Pack | loads: Int | kilograms: u8 {
  light        | 1          | 70
  medium       | 2          | 95
  heavy        | 3          | 120
}

// `snow` is the kilograms that lie on the ladder.
pub fn sag(span: Span, pack: Pack, snow: Int = 0) -> Int {
  (Int(pack.kilograms) + snow) * span * span / 80_000
}

// Each crossing stretches the ropes, and leaves this much of its sag behind. Snow leaves none.
pub fn stretch(span: Span, pack: Pack) -> Int { sag(span, pack) / 40 }

pub proof fn longer_spans_sag_more(short: Span, long: Span, pack: Pack) {
  claim if short <= long { sag(short, pack) <= sag(long, pack) }
  claim if short <= long { stretch(short, pack) <= stretch(long, pack) }

  // Rounding hides a smaller difference than this.
  claim if 100 <= short and short + 10 <= long { sag(short, pack) < sag(long, pack) }
}

pub proof fn heavier_packs_sag_more(span: Span) {
  claim sag(span, :light) <= sag(span, :medium) <= sag(span, :heavy)
}

expect sag(200, :heavy) == 60
expect sag(400, :heavy) == 240
expect sag(400, :light) == 140
expect sag(300, :heavy, snow: 135) == 286
expect stretch(400, :heavy) == 6
