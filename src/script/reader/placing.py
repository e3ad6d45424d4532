"""Says where each requirement stands among a script's statements, and refuses one that has no place."""
import ast
import itertools
from collections import deque

from stet import Refusal

from .comments import Note, read_comments


def lacks_count(note):
    """Makes the refusal of a note that names no count, where nothing shows which it's about."""
    if note.is_commented_out:
        advice = "its line is commented out, so remove this or name the count"
    elif note.is_in_brackets:
        advice = "this is inside a longer statement, so name the count"
    else:
        advice = "say which count this is about"
    return Refusal(note.line, f"{advice}, as in '# require body: even'")


def subject_of(note, assigned):
    """A note that names no count is about the variable that its statement assigns, so there has to be one."""
    if not (note.subject or assigned):
        raise lacks_count(note)
    return note.subject or assigned.name


def stands_for_whole(statement, line):
    """Says whether a line speaks for all of a statement's value. What follows `+=` is only a part of that."""
    value = None if isinstance(statement, ast.AugAssign) else getattr(statement, "value", None)
    holds_value = value is not None and value.lineno == line == value.end_lineno
    return holds_value or not statement.lineno < line < statement.end_lineno


class Placer:
    """Hands out each note once, so blocks have to be read in order."""

    def __init__(self, text):
        self.waiting = deque()
        self.other_comments = []
        self.indent = -1
        for comment in read_comments(text):
            if not isinstance(comment, Note):
                self.other_comments.append(comment)
            elif comment.is_commented_out and not comment.subject:
                raise lacks_count(comment)
            else:
                self.waiting.append(comment)

    def among(self, nodes):
        """Yields each of a block's statements with its own notes, and None with each note that stands between them."""
        if not nodes:
            return
        outer, self.indent = self.indent, nodes[0].col_offset
        for node, following in itertools.zip_longest(nodes, nodes[1:]):
            own = []
            for note in self.take(lambda note: note.line < node.lineno):
                if note.subject or note.follows == note.line or note.is_in_brackets:
                    yield None, [note]
                elif note.column == self.indent:
                    own.append(note)
                else:
                    raise lacks_count(note)
            own += self.beside(node, following)
            for note in own:
                if not note.subject and not stands_for_whole(node, note.line):
                    raise lacks_count(note)
            yield node, own

        # An `elif` is a block with no indent of its own, and the comments after it aren't in it.
        if self.indent > outer:
            last = nodes[-1].end_lineno
            yield None, list(self.take(lambda note: note.follows <= last and note.column >= self.indent))
        self.indent = outer

    def beside(self, node, following):
        """Takes the notes on a statement's own lines. Those of a compound one are left for its blocks."""
        if hasattr(node, "body") or isinstance(node, ast.Match):
            return []
        shares_last_line = following and following.lineno == node.end_lineno
        last = node.end_lineno - 1 if shares_last_line else node.end_lineno
        return self.take(lambda note: note.line <= last)

    def left_over(self):
        return self.take(lambda note: True)

    def take(self, is_wanted):
        while self.waiting and is_wanted(self.waiting[0]):
            yield self.waiting.popleft()
