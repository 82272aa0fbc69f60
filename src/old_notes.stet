// The older reader and writer, python/join_notes.py. old_notes.py answers the port.
import glue
import ./note { Note }

pub port OldNotes {
  // Gives each line's note, or none if the reader refuses the line.
  read(lines: [Str]) readonly within forever -> ok(List<Note?>) | failed(glue.LibraryError)

  // Only the tests write notes, to give the readers something to read.
  write(note: Note) readonly -> Text fails glue.LibraryError
}
