"""Says where an expression itself shows that its value isn't a number. The tracer follows that on."""
import ast

from stet import Sort

from .callees import callee
from .scopes import COMPREHENSIONS, has_own_yield, own_parts

DISPLAYS = (ast.List, ast.Tuple, ast.Set, ast.Dict, ast.JoinedStr, ast.Lambda, *COMPREHENSIONS)

# Calling one of these never gives a number.
MAKERS = {
    "list", "tuple", "set", "frozenset", "dict", "str", "repr", "format", "chr", "bytes", "input", "print", "open",
    "range", "sorted", "reversed", "zip", "map", "filter", "enumerate", "iter",
    "numpy.array", "numpy.asarray", "numpy.arange", "numpy.linspace", "numpy.zeros", "numpy.ones", "numpy.full",
}
MODULES = {"collections", "itertools"}
METHODS = {
    "join", "format", "split", "splitlines", "strip", "replace", "upper", "lower", "title", "read", "readline",
    "keys", "values", "items", "fromkeys", "copy", "tolist", "append", "extend", "sort", "update",
}


def widest(sorts):
    return max(sorts, key=[Sort.number, Sort.nothing, Sort.other].index, default=Sort.number)


class Sorts:
    def __init__(self, scopes):
        self.scopes = scopes
        self.results = {}

    def of(self, node):
        match node:
            case None | ast.Constant(None):
                return Sort.nothing
            case ast.Constant(value):
                return Sort.number if isinstance(value, (int, float)) else Sort.other
            case ast.Subscript(_, ast.Slice()):
                return Sort.other
            case ast.Call():
                return self.of_call(node)
        return Sort.other if isinstance(node, DISPLAYS) else Sort.number

    def of_call(self, call):
        meaning = self.scopes.meaning(call.func, self.scopes.scope_of(call))
        match meaning, call.func:
            case ast.ClassDef(), _:
                return Sort.other
            case ast.FunctionDef() | ast.AsyncFunctionDef(), _:
                return Sort.number if callee(call, meaning) else self.of_result(meaning)
            case str(), _ if meaning in MAKERS or meaning.split(".")[0] in MODULES:
                return Sort.other
            case _, ast.Attribute(_, name) if methods := self.scopes.methods_named(name):
                return widest(map(self.of_result, methods))
            case _, ast.Attribute(_, name) if name in METHODS:
                return Sort.other
        return Sort.number

    def of_result(self, function):
        """A function that isn't followed goes by what its `return`s show."""
        if function not in self.results:
            self.results[function] = Sort.number  # That stands where it calls itself.
            returned = [part.value for part in own_parts(function) if isinstance(part, ast.Return)]
            self.results[function] = Sort.other if has_own_yield(function) else widest(map(self.of, returned))
        return self.results[function]
