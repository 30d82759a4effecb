// The notes that the two players strike. Every time is in milliseconds of playing.
import json { Json }

pub const bar_count = 10

// One of the xylophone's bars, counted from the lowest.
pub type Bar = Int where 0 <= it < bar_count

pub type Player = partner | you
pub Player is Json

pub data Strike is Json { at: Int, bar: Bar, player: Player }

// A strike that has been sorted into a stripe. A stripe has the id of the note that began it.
pub data Note { key id: Int, at: Int, bar: Bar, player: Player, stripe: Int }

pub fn Note.strike(self) -> Strike { Strike { at: @at, bar: @bar, player: @player } }
