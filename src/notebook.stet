// A file of notes, one on each line, which both readers have read in the same way.
import tasks
import ./line_breaks { first_line_break, odd_break_message }
import ./note { Note }
import ./old_notes { OldNotes }
import ./refusal { Refusal, refuse_if_any }
import ./retractions { Entry }
import ./shorthand

// It has a note for every line, even a blank one.
pub type Notebook { pub readonly notes: List<Note> }

pub fn Notebook.read(text: Str) -> Notebook {
  // **The readers agree.** The notes are what the new reader reads, and what the old one answered
  // when it was given the same lines, whole.
  claim if succeeds {
    text.lines().map(line => new_reading(line)) == result.notes.map(note => some(note))
  }

  claim before OldNotes.read(given) { given == text.lines() }
  claim if succeeds {
    any OldNotes.read(_) returned answer {
      answer is :ok(by_old) and by_old == result.notes.map(note => some(note))
    }
  }

  // **Good notes are read.** A refusal takes a bad line, or an old reader that died or didn't
  // agree.
  claim if fails {
    text.lines().any(line => first_line_break(line) is not none or new_reading(line) is none)
      or old_answer failed _
      or any OldNotes.read(_) returned answer {
        not (answer is :ok(by_old) and by_old == text.lines().map(line => new_reading(line)))
      }
  }

  lines = text.lines()
  refuse_odd_breaks(lines)
  readings = lines.map(line => new_reading(line))
  require_agreement(readings, old_readings(lines))
  if readings.has(none) {
    fail Refusal { cause: :bad_input, messages: mistakes(lines) }
  }

  notes = readings.map(reading => reading else panic("an unreadable line was refused"))
  Notebook { notes }
}

// To the readers such a break doesn't end the line, so a comment before it would silently swallow
// the notes after it.
fn refuse_odd_breaks(lines: [Str]) {
  for at, line in lines {
    c = first_line_break(line) else continue
    fail Refusal { cause: :bad_input, messages: ["notes line {at + 1}: {odd_break_message(c)}"] }
  }
}

fn new_reading(line: Str) -> Note? {
  some(shorthand.read_note(line)) catch _ { none }
}

fn mistakes(lines: [Str]) -> List<Text> {
  var messages = List<Text>()
  for at, line in lines {
    _ = shorthand.read_note(line) catch e {
      messages.push("notes line {at + 1}, column {e.column}: {e.mistake.message}")
    }
  }

  messages
}

fn old_readings(lines: [Str]) -> List<Note?> {
  answer = old_answer(lines) catch _ { fail old_reader_failure("it stopped without answering") }
  why = match answer {
    :ok(readings) if readings.size == lines.size => return readings
    :ok(readings) =>
      "it gave {readings.size.with_noun("answer")} for {lines.size.with_noun("line")}"
    :failed(error) => "{error.message}"
    :timed_out | :canceled | :malformed => "it didn't answer"
  }

  fail old_reader_failure(why)
}

// If Python's process dies the call panics, which this turns into a failure.
fn old_answer(lines: [Str]) -> OldNotes.read { tasks.isolated(() => OldNotes.read(lines)) }

fn old_reader_failure(why: Str) -> Refusal {
  Refusal { cause: :readers, messages: ["the old reader failed: {why}"] }
}

fn require_agreement(by_new: [Note?], by_old: [Note?]) {
  require by_new.size == by_old.size
  claim succeeds == (by_new == by_old)

  var differences = List<Text>()
  for at, reading in by_new {
    if reading != by_old[at] {
      differences.push(
        "notes line {at + 1}: the new reader {verdict(reading)}, but the old one {verdict(by_old[at])}"
      )
    }
  }

  refuse_if_any(:readers, differences)
}

fn verdict(reading: Note?) -> Text {
  if reading is some(note) { "reads {note}" } else { "refuses it" }
}

spec fn is_noted(entry: Entry, notes: [Note]) -> Bool {
  1 <= entry.line <= notes.size
    and notes[entry.line - 1].is_retraction == entry.is_retraction
    and notes[entry.line - 1].statements.has(entry.statement)
}

pub fn Notebook.entries(self) -> List<Entry> {
  // **No statement is lost or made up,** and each has the number of its line.
  claim every entry: Entry { result.has(entry) == is_noted(entry, @notes) }

  var entries = List<Entry>()
  for at, note in @notes {
    for done, statement in note.statements {
      invariant every entry: Entry {
        entries.has(entry)
          == (is_noted(entry, @notes[..at])
            or (entry.line == at + 1
              and entry.is_retraction == note.is_retraction
              and note.statements[..done].has(entry.statement)))
      }

      entries.push(Entry { line: at + 1, is_retraction: note.is_retraction, statement })
    }
  }

  entries
}

// Lists what each note says in full, retracted or not.
pub fn Notebook.expanded(self) -> Text {
  var text = ""
  for at, note in @notes {
    if not note.statements.is_empty() { text.add("line {at + 1}: {note}\n") }
  }

  text
}
