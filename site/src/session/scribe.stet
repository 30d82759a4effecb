// Writes the bars that she strikes into her part, while she asks for that.
import ../library
import ../rules/notes { Bar, Note }
import ../rules/tunes { Pulse }

pub var is_writing = false

// The bars that she has just struck, which are to go into her part.
var unwritten = List<(Pulse, Bar)>()

pub fn toggle_writing() { @is_writing = not @is_writing }

pub fn hear(note: Note, beat: Int) {
  if @is_writing and note.player == :you { @unwritten.push((tunes.offbeat_of(beat), note.bar)) }
}

// Saving can run other code, so it waits until the playing of the note is over.
task write_down {
  run while not @unwritten.is_empty()

  for (pulse, bar) in replace(edit @unwritten, []) { library.set_bar(pulse, bar) }
}
