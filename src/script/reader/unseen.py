"""Finds where a script may run code that isn't followed, since that could change any field or item."""
import ast
import sys

from .callees import callee
from .scopes import FUNCTIONS

# These can give a value that runs code as it's looped over, or that `+=` changes throughout.
LAZY = {"map", "filter", "iter", "itertools", "heapq", "collections.Counter", "collections.deque"}

# These run none of the script's code but its special methods.
PLAIN = {"int", "float", "str", "repr", "format", "list", "dict", "set", "hash", "type", "isinstance"}


def spelling(node):
    """Returns the name or the text that's written at a node, if there is one."""
    match node:
        case ast.Name(name) | ast.Attribute(_, name) | ast.FunctionDef(name) | ast.Constant(str(name)):
            return name
    return ""


def is_write(node):
    return isinstance(node, (ast.Attribute, ast.Subscript)) and not isinstance(node.ctx, ast.Load)


class UnseenCode:
    def __init__(self, scopes):
        self.scopes = scopes

        # The searches take time, and none of them matters unless the script writes a field or an item.
        self.nodes = list(scopes.around) if any(map(is_write, scopes.around)) else []

        # Any decorator may make a method into a property.
        self.properties = {
            scopes.field_name(node.name, node)
            for node in self.nodes
            if isinstance(node, FUNCTIONS) and scopes.is_in_class(node)
            if any(self.meaning(each) not in ("staticmethod", "classmethod") for each in node.decorator_list)
        }

        # What's calm depends on whether there's lazy code, so it's worked out afresh once that's known.
        self.has_lazy_code, self.calm_functions = False, {}
        dropped = {node.value for node in self.nodes if isinstance(node, ast.Expr)}
        self.has_lazy_code = any(self.may_be_lazy(node, node not in dropped) for node in self.nodes)
        self.calm_functions = {}

    def meaning(self, node):
        return self.scopes.meaning(node, self.scopes.scope_of(node))

    def mentions(self, node, names):
        """Says whether a node may mean one of these dotted names, or something in one of these modules."""
        if not isinstance(node, (ast.Name, ast.Attribute)):
            return False
        symbol = isinstance(node, ast.Name) and self.scopes.find(node.id, self.scopes.scope_of(node))
        meanings = symbol.meanings if symbol else [self.meaning(node)]
        return any(each in names or each.split(".")[0] in names for each in meanings if isinstance(each, str))

    def may_be_lazy(self, node, is_kept):
        match node:
            case ast.Yield() | ast.YieldFrom():
                return True
            case ast.GeneratorExp():
                return not self.is_calm(node)
            case ast.Call(function) if is_kept and (node.args or node.keywords):
                name = self.meaning(function)  # Another module's generator may hold on to its arguments.
                return isinstance(name, str) and "." in name and name.split(".")[0] not in sys.stdlib_module_names
        return spelling(node) in ("__iter__", "__next__") or self.mentions(node, LAZY)

    def runs_when_looped_over(self, source):
        is_range = isinstance(source, ast.Call) and self.meaning(source.func) == "range"
        return self.has_lazy_code and not (is_range or isinstance(source, (ast.Tuple, ast.List, ast.Constant)))

    def is_property(self, node):
        return isinstance(node, ast.Attribute) and self.scopes.field_name(node.attr, node) in self.properties

    def runs_at(self, node):
        """Says whether the node itself may run such code, whatever its parts do."""
        match node:
            case ast.Call(function):
                return callee(node, self.meaning(function)) is None
            case ast.Yield() | ast.YieldFrom() | ast.Await() | ast.AsyncFor() | ast.comprehension(is_async=1):
                return True
            case ast.With() | ast.AsyncWith() | ast.ClassDef():
                return True
            case ast.Import([ast.alias(module)]) | ast.ImportFrom(module):
                return module != "math"
            case ast.Import():
                return True
            case ast.FunctionDef() | ast.AsyncFunctionDef():
                return bool(node.decorator_list) or not self.is_calm(node.args, node.returns)
            case ast.AnnAssign():
                return not self.is_calm(node.annotation)
            case ast.Raise():  # It makes an instance of a class that it's given.
                return any(not isinstance(self.meaning(each), str) for each in ast.iter_child_nodes(node))
            case ast.For(iter=source) | ast.comprehension(iter=source) | ast.Starred(source):
                return self.runs_when_looped_over(source)
            case ast.Compare(_, tests, sources):
                searched = [each for test, each in zip(tests, sources) if isinstance(test, (ast.In, ast.NotIn))]
                return any(map(self.runs_when_looped_over, searched))
            case ast.Tuple(ctx=ast.Store()) | ast.List(ctx=ast.Store()):
                return self.has_lazy_code
            case ast.MatchClass():
                return bool(self.properties)
        return self.is_property(node)

    def is_calm(self, *nodes):
        """Says whether running this code surely leaves every field and item as it was."""
        return not any(self.may_change(part) for node in nodes if node for part in ast.walk(node))

    def may_change(self, node):
        if not isinstance(node, ast.Call):
            return self.runs_at(node) or is_write(node) or isinstance(node, ast.AugAssign)

        meaning = self.meaning(node.func)
        if self.runs_at(node):
            return meaning not in PLAIN or self.has_lazy_code
        if not isinstance(meaning, ast.FunctionDef):
            return False
        if meaning not in self.calm_functions:
            self.calm_functions[meaning] = False  # That stands if it calls itself.
            self.calm_functions[meaning] = self.is_calm(*meaning.body)
        return not self.calm_functions[meaning]
