"""Works out which variable each name refers to, by Python's rules of scope."""
import ast
import builtins
import math
from dataclasses import dataclass, field

from stet import Refusal, Slot

FUNCTIONS = (ast.FunctionDef, ast.AsyncFunctionDef)
DEFINITIONS = (*FUNCTIONS, ast.ClassDef)
COMPREHENSIONS = (ast.ListComp, ast.SetComp, ast.DictComp, ast.GeneratorExp)
LOOPS = (ast.For, ast.AsyncFor, ast.While)
YIELDS = (ast.Yield, ast.YieldFrom)


@dataclass(eq=False)
class Symbol:
    id: int
    name: str
    # What each binding gives it: a definition's node, the dotted name of an import, or None.
    meanings: list = field(default_factory=list)
    first_line: float = math.inf
    is_set_once: bool = False
    is_volatile: bool = False
    slot: Slot | None = None

    def meaning(self):
        return self.meanings[0] if len(set(self.meanings)) == 1 and not self.is_volatile else None


@dataclass(eq=False)
class Scope:
    node: ast.AST
    parent: "Scope | None"
    symbols: dict = field(default_factory=dict)
    declared: dict = field(default_factory=dict)  # each name's `global` or `nonlocal` statement


def split_scope(node):
    """Returns the parts of a scope's node that run outside it, and those that run inside it."""
    if isinstance(node, ast.ClassDef):
        return node.decorator_list + node.bases + node.keywords, node.body
    if isinstance(node, COMPREHENSIONS):
        first, *later = node.generators
        results = [node.key, node.value] if isinstance(node, ast.DictComp) else [node.elt]
        return [first.iter], [first.target, *first.ifs, *later, *results]
    presets = [preset for preset in node.args.defaults + node.args.kw_defaults if preset]
    if isinstance(node, ast.Lambda):
        return presets, [node.body]
    return node.decorator_list + presets, node.body


def own_parts(node):
    """Yields all that's in a node, but not in the definitions inside it."""
    for child in ast.iter_child_nodes(node):
        yield child
        if not isinstance(child, (*DEFINITIONS, ast.Lambda)):
            yield from own_parts(child)


def has_own_yield(node):
    """Says whether the node's own code yields. An inner definition's `yield` makes only that one a generator."""
    return any(isinstance(part, YIELDS) for part in own_parts(node))


def may_yield(node):
    """Searches inner definitions too, since a `yield` in one's default or decorator belongs to the code around it.

    This is for where a guarantee rests on there being none. Finding too many there only means that less is followed.
    """
    return any(isinstance(part, YIELDS) for part in ast.walk(node))


def names_bound_by(node):
    """Returns each name that the node itself binds, with its meaning."""
    match node:
        case ast.Name(name, ast.Store() | ast.Del()):
            return [(name, None)]
        case ast.FunctionDef() | ast.AsyncFunctionDef() | ast.ClassDef():
            return [(node.name, node)]
        case ast.Import(names):
            return [(each.asname or each.name.split(".")[0], each.name) for each in names]
        case ast.ImportFrom("math", [ast.alias("*")], 0):
            return [(name, f"math.{name}") for name in dir(math) if not name.startswith("_")]
        case ast.ImportFrom(_, [ast.alias("*")]):
            raise Refusal(node.lineno, "'import *' could replace any name, so list the names")
        case ast.ImportFrom(module, names, level):
            prefix = f"{'.' * level}{module}.".removeprefix("builtins.")
            return [(each.asname or each.name, prefix + each.name) for each in names]
        case ast.ExceptHandler() | ast.MatchAs() | ast.MatchStar() if node.name:
            return [(node.name, None)]
        case ast.MatchMapping() if node.rest:
            return [(node.rest, None)]
    return []


class Scopes:
    def __init__(self, tree):
        self.symbols = []
        self.module = Scope(tree, None)
        self.of_node = {}
        self.around = {}  # the scope that each node is in

        # Binding comes second, since `nonlocal` may refer to a name that's bound further down.
        self.bindings = []
        self.visit(tree, self.module, is_in_loop=False)
        for binding in sorted(self.bindings, key=lambda binding: binding[0] in binding[1].declared):
            self.bind(*binding)

        self.methods = {}  # those of every class, by name
        for node in self.of_node:
            if isinstance(node, FUNCTIONS) and self.is_in_class(node):
                self.methods.setdefault(node.name, []).append(node)

    def visit(self, node, scope, is_in_loop):
        self.around[node] = scope
        for name, meaning in names_bound_by(node):
            self.bindings.append((name, scope, node, meaning, is_in_loop))

        children = ast.iter_child_nodes(node)
        if isinstance(node, (ast.Global, ast.Nonlocal)):
            scope.declared.update((name, node) for name in node.names)
        elif isinstance(node, ast.NamedExpr):
            owner = scope
            while isinstance(owner.node, COMPREHENSIONS):
                owner = owner.parent
            self.bindings.append((node.target.id, owner, node, None, is_in_loop))
            children = [node.value]
        elif isinstance(node, (*DEFINITIONS, *COMPREHENSIONS, ast.Lambda)):
            inner = self.of_node[node] = Scope(node, scope)
            for part in ast.iter_child_nodes(node.args) if hasattr(node, "args") else []:
                if isinstance(part, ast.arg):
                    self.bindings.append((part.arg, inner, part, None, False))
            children, inside = split_scope(node)
            for child in inside:
                self.visit(child, inner, is_in_loop=False)

        for child in children:
            self.visit(child, scope, is_in_loop or isinstance(node, LOOPS))

    def bind(self, name, scope, node, meaning, is_in_loop):
        owner = self.owner(name, scope) if name in scope.declared else scope
        if name not in owner.symbols:
            owner.symbols[name] = self.new_symbol(name)
            if owner is self.module and hasattr(builtins, name):
                owner.symbols[name].meanings.append(name)  # It's the builtin until it's bound.

        symbol = owner.symbols[name]
        symbol.meanings.append(meaning)
        symbol.first_line = min(symbol.first_line, node.lineno)
        symbol.is_set_once = owner is self.module and len(symbol.meanings) == 1 and not is_in_loop
        symbol.is_volatile |= (
            owner is not scope or isinstance(node, ast.NamedExpr) or isinstance(scope.node, COMPREHENSIONS)
        )

    def new_symbol(self, name):
        self.symbols.append(Symbol(len(self.symbols), name))
        return self.symbols[-1]

    def owner(self, name, scope):
        while scope is not self.module and not isinstance(scope.declared.get(name), ast.Global):
            if name in scope.symbols:
                return scope
            scope = scope.parent
            while isinstance(scope.node, ast.ClassDef):
                scope = scope.parent
        return self.module

    def find(self, name, scope):
        """Returns None for a builtin, or a name that's never bound."""
        return self.owner(name, scope).symbols.get(name)

    def scope_of(self, node):
        return self.around.get(node, self.module)  # An annotation isn't visited.

    def is_in_class(self, node):
        return isinstance(self.scope_of(node).node, ast.ClassDef)

    def class_around(self, node):
        """Returns the innermost class that a node is in, even by way of a method, or None."""
        scope = self.scope_of(node)
        while scope and not isinstance(scope.node, ast.ClassDef):
            scope = scope.parent
        return scope and scope.node

    def methods_named(self, *names):
        return [method for name in names for method in self.methods.get(name, [])]

    def field_name(self, name, node):
        """Inside `class Cuff`, Python takes `__body` to mean `_Cuff__body`."""
        around = self.class_around(node)
        owner = around.name.lstrip("_") if around else ""
        return f"_{owner}{name}" if owner and name.startswith("__") and not name.endswith("__") else name

    def is_bound_by_line(self, name, scope, line):
        if name in scope.symbols:
            return scope.symbols[name].first_line <= line
        return self.find(name, scope) is not None or hasattr(builtins, name)

    def meaning(self, node, scope):
        """Returns the definition or the dotted name that an expression surely refers to, or None."""
        match node:
            case ast.Name(name):
                symbol = self.find(name, scope)
                return symbol.meaning() if symbol else name
            case ast.Attribute(value, name) if isinstance(module := self.meaning(value, scope), str):
                return f"{module}.{name}".removeprefix("builtins.")
