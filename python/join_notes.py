"""Writes and reads single pottery mending notes, in the registrar's shorthand.

    1041.1 + .2 ~ '57.3    # a comment
    retract 1041.1 + .2

A fragment is BAG.PIECE. After a note's first fragment, ".2" is in the same bag as the one before,
and "'57.3" is in the bag whose number is the one before with its last digits replaced. Each sign
is a statement about its two neighbours: + joins, ~ probably belongs with, ! can't share a pot with.

>>> note = read_note("1041.1+.2~'57.3")
>>> [str(statement) for statement in note.statements]
['1041.1 + 1041.2', '1041.2 ~ 1057.3']
>>> write_note(note)
"1041.1 + .2 ~ '57.3"
"""

import re
from typing import NamedTuple

JOINS, RESEMBLES, EXCLUDES = "+", "~", "!"

_BLANKS = " \t"
_SIGN = re.compile(r"([+~!])")
_RETRACTION = re.compile(r"retract[ \t]")
_FRAGMENT = re.compile(r"(?:(')?([0-9]{1,18}))?\.([0-9]{1,18})")


class NoteError(ValueError):
    """The text isn't a note, or the note has no text."""


class Fragment(NamedTuple):
    bag: int
    piece: int

    def __str__(self):
        return f"{self.bag}.{self.piece}"


class Statement(NamedTuple):
    left: Fragment
    sign: str
    right: Fragment

    def __str__(self):
        return f"{self.left} {self.sign} {self.right}"


class Note(NamedTuple):
    is_retraction: bool
    statements: tuple[Statement, ...]


def read_note(line):
    """Expands one line. A blank line or a comment gives a note with no statements."""
    text = line.partition("#")[0].strip(_BLANKS)
    if not text:
        return Note(False, ())

    retraction = _RETRACTION.match(text)
    parts = _SIGN.split(text[retraction.end():] if retraction else text)
    words, signs = parts[::2], parts[1::2]
    if not signs:
        raise NoteError("a note needs two fragments with a sign between them")

    fragments = []
    for word in words:
        previous_bag = fragments[-1].bag if fragments else None
        fragments.append(_read_fragment(word.strip(_BLANKS), previous_bag))
    return Note(bool(retraction), tuple(map(Statement, fragments, signs, fragments[1:])))


def _read_fragment(word, previous_bag):
    match = _FRAGMENT.fullmatch(word)
    if not match:
        raise NoteError(f"{word!r} isn't a fragment")

    apostrophe, digits, piece = match.groups()
    if digits and not apostrophe:
        return Fragment(int(digits), int(piece))
    if previous_bag is None:
        raise NoteError("the first fragment needs its whole bag number")
    if not digits:
        return Fragment(previous_bag, int(piece))

    start = str(previous_bag)[:-len(digits)]
    if not start:
        raise NoteError(f"'{digits} isn't shorter than bag {previous_bag}")
    return Fragment(int(start + digits), int(piece))


def write_note(note):
    """Abbreviates a note, each of whose statements has to start where the one before it ends."""
    if not note.statements:
        if note.is_retraction:
            raise NoteError("a retraction needs a statement")
        return ""

    previous = note.statements[0].left
    words = ["retract"] if note.is_retraction else []
    words.append(str(previous))
    for left, sign, right in note.statements:
        if left != previous:
            raise NoteError(f"{left} doesn't follow on from {previous}")
        words += [sign, f"{_abbreviate(right.bag, left.bag)}.{right.piece}"]
        previous = right
    return " ".join(words)


def _abbreviate(bag, previous_bag):
    digits, previous = str(bag), str(previous_bag)
    if digits == previous:
        return ""
    if len(digits) != len(previous) or digits[0] != previous[0]:
        return digits
    first_change = next(at for at, digit in enumerate(digits) if digit != previous[at])
    return "'" + digits[first_change:]
