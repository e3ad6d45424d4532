"""The Python side of syntax.stet."""
import importlib.util
import warnings

from reader.statements import ScriptReader
from stet import Refusal

warnings.simplefilter("ignore")  # The compiler's remarks on a script's style aren't ours to print.


def decode(source):
    try:
        return importlib.util.decode_source(source)
    except (ValueError, LookupError) as error:
        raise Refusal(None, str(error))


def parse(source):
    try:
        text = decode(source)
        compile(text, "script", "exec", dont_inherit=True)  # This finds what ast doesn't, such as a stray `break`.
        return ScriptReader(text).script()
    except SyntaxError as error:
        raise Refusal(error.lineno, error.msg)
    except (RecursionError, MemoryError):
        raise Refusal(None, "the script is nested too deeply")
