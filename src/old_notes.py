"""The Python side of old_notes.stet. It converts between Stet's types and those of join_notes."""

import join_notes
from stet import Fragment, Note, Relation, Statement

RELATIONS = {
    join_notes.JOINS: Relation.joins,
    join_notes.RESEMBLES: Relation.resembles,
    join_notes.EXCLUDES: Relation.excludes,
}
SIGNS = {relation: sign for sign, relation in RELATIONS.items()}


def read(lines):
    return [read_line(line) for line in lines]


def read_line(line):
    try:
        note = join_notes.read_note(line)
    except join_notes.NoteError:
        return None
    statements = [
        Statement(Fragment(*left), RELATIONS[sign], Fragment(*right))
        for left, sign, right in note.statements
    ]
    return Note(note.is_retraction, statements)


def write(note):
    statements = tuple(
        join_notes.Statement(old_fragment(each.left), SIGNS[each.relation], old_fragment(each.right))
        for each in note.statements
    )
    return join_notes.write_note(join_notes.Note(note.is_retraction, statements))


def old_fragment(fragment):
    return join_notes.Fragment(fragment.bag, fragment.piece)
