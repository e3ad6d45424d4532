"""Finds the comments, which ast leaves out, and picks out those that state requirements."""
import ast
import io
import re
import tokenize
from dataclasses import dataclass

from stet import Comment, Refusal

LAYOUT = (tokenize.NL, tokenize.NEWLINE, tokenize.INDENT, tokenize.DEDENT)
BRACKETS = {
    tokenize.LPAR: 1, tokenize.LSQB: 1, tokenize.LBRACE: 1, tokenize.RPAR: -1, tokenize.RSQB: -1, tokenize.RBRACE: -1,
}

# What shows that a comment is a line of an assignment or a `return`.
CODE = re.compile(r"^return\b|^[)\]}]|[\w\]] *[-+*/%>]*= *[^= ]")


@dataclass
class Note:
    """A comment of the form `# require SUBJECT: WORDING`, whose subject may be empty."""

    line: int
    column: int
    follows: int  # the line of the last code before it, which is its own if it trails some
    is_in_brackets: bool
    is_commented_out: bool  # It comes after code that's in a comment itself.
    subject: str
    wording: str

    def subject_node(self):
        try:
            node = ast.parse(self.subject, mode="eval").body
        except SyntaxError:
            raise Refusal(self.line, f"'{self.subject}' isn't a count's name or a Python expression")
        if joins_counts(node):
            raise Refusal(self.line, f"'{self.subject}' joins counts, so write a requirement for each")

        # It isn't in the script's code, so its parts get empty spans.
        for part in ast.walk(node):
            part.lineno = part.end_lineno = self.line
            part.col_offset = part.end_col_offset = 0
            if isinstance(part, (ast.Lambda, ast.comprehension, ast.NamedExpr)):
                raise Refusal(self.line, f"work out '{self.subject}' in the script, and name it here")
        return node

    def words(self):
        """Returns each part of the wording that could be a name."""
        return re.findall(r"[\w\x80-\U0010ffff]+", self.wording)


def joins_counts(node):
    """To Python, `a and b` is just one of the two. In a test or a key, they aren't counts."""
    match node:
        case ast.BoolOp():
            return True
        case ast.IfExp(_, yes, no):
            return joins_counts(yes) or joins_counts(no)
        case ast.Subscript(table):
            return joins_counts(table)
    return any(map(joins_counts, ast.iter_child_nodes(node)))


def read_comments(text):
    """Yields a Note for each requirement, and a Comment for each other comment."""
    follows, depth = 0, 0
    for token in tokenize.generate_tokens(io.StringIO(text).readline):
        if token.type == tokenize.COMMENT:
            line, column = token.start
            is_commented_out = False
            for part in filter(None, map(str.strip, re.split(r"#(?!\d)", token.string))):
                if not re.match(r"require\b", part, re.IGNORECASE):
                    yield Comment(line, part)
                    is_commented_out |= follows != line and bool(CODE.search(part))
                    continue
                subject, colon, wording = part[len("require") :].partition(":")
                if not colon:
                    raise Refusal(line, "a requirement needs a colon, as in '# require: multiple of 4'")
                yield Note(line, column, follows, depth > 0, is_commented_out, subject.strip(), wording.strip())
        elif token.type not in LAYOUT:
            follows = token.end[0]
            depth += BRACKETS.get(token.exact_type, 0)
