"""The Python side of syntax.stet."""
import importlib.util
import warnings

from reader.statements import ScriptReader
from stet import Refusal

MAX_DEPTH = 256  # A value that's any deeper can't be passed to Stet.
PLAIN_TYPES = {int, bool, str, type(None)}  # Most fields have one of these, so it's quicker to skip them first.

warnings.simplefilter("ignore")  # The compiler's remarks on a script's style aren't ours to print.


def decode(source):
    try:
        text = importlib.util.decode_source(source)
        text.encode()  # Some codings can give half of a surrogate pair, which isn't text.
        return text
    except SyntaxError as error:
        raise Refusal(error.lineno, error.msg)
    except (ValueError, LookupError) as error:
        raise Refusal(None, str(error))


def depth(script):
    """Counts the levels of records and cases, one inside another."""
    levels, level = 0, [script]
    while level:
        parts = []
        for each in level:
            for name in each.__match_args__:
                field = getattr(each, name)
                if type(field) is list:
                    parts += field
                elif type(field) not in PLAIN_TYPES:
                    parts.append(field)
        levels, level = levels + 1, [part for part in parts if hasattr(part, "__match_args__")]
    return levels


def parse(text):
    return read(text, is_detailed=False)


def parse_in_detail(text):
    return read(text, is_detailed=True)


def read(text, is_detailed):
    try:
        compile(text, "script", "exec", dont_inherit=True)  # This finds what ast doesn't, such as a stray `break`.
        script = ScriptReader(text, is_detailed).script()
    except SyntaxError as error:
        raise Refusal(error.lineno, error.msg)
    except (RecursionError, MemoryError):
        script = None
    if script is None or depth(script) > MAX_DEPTH:
        raise Refusal(None, "the script is nested too deeply")
    return script
