// The pairs of parts to play. They're all invented for this page, and none is a traditional piece.
import json { Json }
import ./notes { Bar }

pub const beats = 12

// In each beat the partner plays one note, and then she plays one.
pub const pulses = 2 * beats

pub type Pulse = Int where 0 <= it < pulses

// Both parts repeat, so a beat can have any number.
pub fn offbeat_of(beat: Int) -> Pulse { 2 * beat.floor_mod(beats) + 1 }

pub type Tune { pub readonly bars: List<Bar> } where bars.size == pulses
pub Tune is Json

// A tune is written as one digit for each pulse, which is the bar to strike.
pub fn Tune.parse(text: Str) -> Tune? {
  var bars = List<Bar>()
  for digit in text.bytes { bars.push(try Bar.of(try digit.to_digit(10))) }

  Tune.from_bars(bars)
}

pub fn Tune.from_bars(bars: [Bar]) -> Tune? {
  if bars.size == pulses { Tune { bars } } else { none }
}

pub fn Tune.digits(self) -> Text { @bars.map(bar => "{bar}").join("") }

pub fn Tune.partner_bar(self, beat: Int) -> Bar {
  claim result == @bars[(2 * beat).floor_mod(24)]

  @bars[offbeat_of(beat) - 1]
}

pub fn Tune.your_bar(self, beat: Int) -> Bar {
  claim result == @bars[(2 * beat + 1).floor_mod(24)]

  @bars[offbeat_of(beat)]
}

pub fn Tune.set_bar(edit self, pulse: Pulse, bar: Bar) { @bars[pulse] = bar }

pub table Preset | title: Str    | digits: Str {
  waterhole      | "Waterhole"   | "711822918700711822716600"
  tall_grass     | "Tall grass"  | "908078261718908078262617"
  gallop         | "Gallop"      | "006117280091182722711607"
  three_foals    | "Three foals" | "840951804915840941850419"
}

pub fn Preset.tune(self) -> Tune { Tune.parse(@digits) else panic("a preset has 24 digits") }
