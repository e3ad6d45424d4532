"""Gives a variable to each field or item that's assigned, such as `self.body` or `sts['body']`."""
import ast
import re
from functools import cached_property

from stet import Key, Slot

from .scopes import FUNCTIONS, may_yield
from .unseen import is_write, spelling

# Python only runs these methods at a call, a `with` or a loop, where they're allowed for. The rest aren't methods.
HARMLESS = {
    "__init__", "__new__", "__post_init__", "__call__", "__enter__", "__exit__", "__iter__", "__next__",
    "__dict__", "__doc__", "__main__", "__match_args__", "__name__", "__slots__",
}

# With one of these, what's read back may not be what was assigned.
ACCESSORS = {"__getattribute__", "__setattr__", "__getitem__", "__setitem__", "__get__", "__set__"}

# These can run code at any time, or reach a field or an item in some way that isn't written as one.
BACK_DOORS = {
    "property", "functools.cached_property", "collections.defaultdict", "collections.ChainMap",
    "collections.UserDict", "collections.UserList", "threading", "_thread", "concurrent", "multiprocessing",
    "signal", "weakref", "gc", "ctypes", "inspect", "importlib", "__import__", "__main__", "sys.modules",
    "sys.settrace", "sys.setprofile", "sys._getframe",
}
BACK_DOOR_FIELDS = {"__globals__", "f_globals", "f_locals", "default_factory"}


def is_special(name):
    return bool(re.fullmatch(r"__[a-z][a-z_]*__", name)) and name not in HARMLESS


def has_hooks(unseen):
    """Says whether a field or an item could change with nothing written at that point to show it."""
    scopes, allowed_for = unseen.scopes, set()
    for node in unseen.nodes:
        match node:
            case ast.FunctionDef(decorator_list=decorators) if scopes.is_in_class(node):
                allowed_for.update(part for each in decorators for part in ast.walk(each))
            case ast.Call(function, [factory]) if unseen.meaning(function) == "collections.defaultdict":
                if unseen.is_calm(factory.body if isinstance(factory, ast.Lambda) else ast.Call(factory, [], [])):
                    allowed_for.add(function)

    def is_hook(node):
        name = spelling(node)
        match node:
            case _ if isinstance(node, FUNCTIONS) and is_special(node.name):
                return node.name in ACCESSORS or node.decorator_list or not unseen.is_calm(*node.body)
            case ast.FunctionDef(decorator_list=[]):  # A generator cleans up whenever it's dropped.
                return any(may_yield(part) for part in ast.walk(node) if isinstance(part, (ast.Try, ast.With)))
            case ast.Constant() | ast.Attribute(ctx=ast.Store()) if is_special(name):
                return True
            case ast.keyword(str(keyword)) if is_special(keyword):
                return True
            case ast.Name(ctx=ast.Store()) if scopes.is_in_class(node):
                return is_special(name)

            # A property that's taken from its class may be given a second name.
            case ast.Name() if scopes.is_in_class(node) and scopes.field_name(name, node) in unseen.properties:
                return True
            case ast.Attribute(owner) if unseen.is_property(node):
                return isinstance(unseen.meaning(owner), ast.ClassDef)
        return name in BACK_DOOR_FIELDS or unseen.mentions(node, BACK_DOORS)

    return any(is_hook(node) for node in unseen.nodes if node not in allowed_for)


class Slots:
    def __init__(self, unseen):
        self.unseen, self.scopes = unseen, unseen.scopes
        self.labels = {}  # Python's own dictionary knows that `(1, 2)` and `(1.0, 2)` are one key.
        self.unbound = {}
        self.symbols = {}

        writes = filter(is_write, unseen.nodes)
        assigned = [node for node in writes if isinstance(node.ctx, ast.Store) and self.identity(node)]
        for node in [] if assigned and has_hooks(unseen) else assigned:
            owner, _, key = identity = self.identity(node)
            if identity not in self.symbols:
                self.symbols[identity] = self.scopes.new_symbol(ast.unparse(node))
                self.symbols[identity].slot = Slot(owner.id, key)

    @cached_property
    def are_fields_items(self):
        return any(
            spelling(node) in ("__dict__", "__getstate__") or self.unseen.mentions(node, {"vars"})
            for node in self.unseen.nodes
        )

    def find(self, node):
        """Returns the symbol of a field or an item, if it's followed."""
        return self.symbols.get(self.identity(node))

    def identity(self, node):
        match node:
            case ast.Attribute(ast.Name(name)) | ast.Subscript(ast.Name(name)):
                key = self.key(node)
                owner = self.scopes.find(name, self.scopes.scope_of(node)) or self.unbound_symbol(name)
                if not owner.is_volatile and key not in (Key.anything, Key.any_item):
                    return owner, type(node), key

    def unbound_symbol(self, name):
        if name not in self.unbound:
            self.unbound[name] = self.scopes.new_symbol(name)
        return self.unbound[name]

    def key(self, node):
        """Says what a write to a field or an item may change."""
        if isinstance(node, ast.Attribute):
            if self.unseen.is_property(node) or node.attr == "__dict__":
                return Key.anything
            name = self.scopes.field_name(node.attr, node)
            return Key.label(repr(name)) if self.are_fields_items else Key.field(name)

        try:
            value = ast.literal_eval(node.slice)
            label = self.labels.setdefault(value, repr(value))
        except (ValueError, TypeError, OverflowError):
            return Key.any_item
        if isinstance(value, (int, float)) and abs(value) < 2**53 and value == int(value):
            return Key.index(int(value))
        return Key.any_item if isinstance(value, complex) else Key.label(label)

    def changed_in_place(self, node):
        """Says what a statement such as `a += b` may change, if `a` isn't a number."""
        if self.unseen.runs_when_looped_over(node.value):
            return Key.anything
        match node:
            case ast.AugAssign(op=ast.BitOr()):
                return Key.any_item
            case _ if self.unseen.has_lazy_code:  # It may be an array from another module.
                return Key.any_index
            case ast.AugAssign(value=ast.Constant(int() | float())):
                return None
        return Key.any_index if isinstance(node.op, ast.Add) else None
