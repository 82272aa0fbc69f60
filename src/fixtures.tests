// Sets up a small dig from its rows and notes, and reads a report back.
import ./assembly { Assembly }
import ./find { Find }
import ./finds_list { read_finds }
import ./notebook { Notebook }
import ./retractions { Entry }

// Each row has a fragment, a layer, a clay and a rim.
pub fn finds_of(rows: [Str]) -> List<Find> {
  read_finds("fragment,layer,clay,rim\n{rows.join("\n")}")
}

pub fn entries_of(notes: [Str]) -> List<Entry> { Notebook.read(notes.join("\n")).entries() }

pub fn assembly_of(rows: [Str], notes: [Str]) -> Assembly {
  Assembly.of(finds_of(rows), entries_of(notes))
}

// Returns the lines of the section whose title begins in this way.
pub fn lines_under(title: Str, report: Str) -> List<Text> {
  found = report.split_text("\n\n").first_where(part => part.starts_with(title))
    else panic("no such section")
  found.lines()[1..].map(line => copy line.trim_prefix("  "))
}
