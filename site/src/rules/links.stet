// A take as it's written in a link. Each note is five letters: four for its time, in base 16, and
// one for its bar and player. No note has the last letter, so a link that's cut short is noticed.
import ./notes { Bar, Strike, bar_count }
import ./takes { Take }

const letters_per_note = 5
const last_letter: u8 = 'z'

pub fn write(music: Take) -> Text {
  claim spells(result.bytes, music.strikes)

  var code = ""
  for strike in music.strikes {
    voice = if strike.player == :you { bar_count + strike.bar } else { strike.bar }
    code.push(letter(strike.at / 4096))
    code.push(letter(strike.at / 256 % 16))
    code.push(letter(strike.at / 16 % 16))
    code.push(letter(strike.at % 16))
    code.push(letter(voice))
  }

  code.push(last_letter)
  code
}

pub fn read(code: [u8]) -> Take? {
  claim if result is some(music) { spells(code, music.strikes) }
  claim every music: Take {
    if spells(code, music.strikes) { result == music }
  }

  if code.size % letters_per_note != 1 or code[code.size - 1] != last_letter { return none }
  var strikes = List<Strike>()
  for i in 0..code.size / letters_per_note {
    strikes.push(try read_note(code, letters_per_note * i))
  }

  Take.from_strikes(strikes)
}

// A link opens as the very take that it was made from, and not at all if any of its end is missing.
pub proof fn link_holds_whole_take(music: Take, cut: Size) {
  claim read(write(music).bytes) == music
  claim if cut < write(music).size { read(write(music).bytes[..cut]) is none }
}

spec fn spells(code: [u8], strikes: [Strike]) -> Bool {
  code.size == 5 * strikes.size + 1
    and code[code.size - 1] == 'z'
    and every i, strike in strikes { read_note(code, 5 * i) == strike }
}

fn read_note(code: [u8], from: Int) -> Strike? {
  at = 4096 * (try number(code[from], 16))
    + 256 * (try number(code[from + 1], 16))
    + 16 * (try number(code[from + 2], 16))
    + (try number(code[from + 3], 16))
  voice = try number(code[from + 4], 2 * bar_count)
  Strike { at, bar: voice % bar_count, player: if voice < bar_count { :partner } else { :you } }
}

fn letter(value: Int) -> u8 { 'a' + u8(value) }

fn number(written: u8, limit: Int) -> Int? {
  value = Int(written) - 'a'
  if 0 <= value < limit { value } else { none }
}
