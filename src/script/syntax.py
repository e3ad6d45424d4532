"""The Python side of syntax.stet."""
import importlib.util
import warnings

from reader.statements import ScriptReader
from stet import Refusal

warnings.simplefilter("ignore")  # The compiler's remarks on a script's style aren't ours to print.


def decode(source):
    try:
        text = importlib.util.decode_source(source)
        text.encode()  # Some codings can give half of a surrogate pair, which isn't text.
        return text
    except SyntaxError as error:
        raise Refusal(error.lineno, error.msg)
    except (ValueError, LookupError) as error:
        raise Refusal(None, str(error))


def parse(text):
    try:
        compile(text, "script", "exec", dont_inherit=True)  # This finds what ast doesn't, such as a stray `break`.
        return ScriptReader(text).script()
    except SyntaxError as error:
        raise Refusal(error.lineno, error.msg)
    except (RecursionError, MemoryError):
        raise Refusal(None, "the script is nested too deeply")
