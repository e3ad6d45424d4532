"""Finds values that reach a variable through code that isn't followed, as a method's arguments do.

A column mustn't replace such a value if it was worked out from the chart.
"""
import ast
from collections import defaultdict

from stet import Target

from .callees import callee
from .scopes import FUNCTIONS, names_bound_by
from .unseen import spelling

ADDERS = {"append", "extend", "insert", "add"}
CONSTRUCTORS = ("__init__", "__new__")


def parameters_of(function):
    return [part for part in ast.iter_child_nodes(function.args) if isinstance(part, ast.arg)]


def decorators_of(function):
    return set(map(spelling, getattr(function, "decorator_list", [])))


class Flows:
    def __init__(self, scopes):
        self.scopes = scopes
        self.found = []  # each expression's node, and a place that its value may reach
        self.passed = set()  # the parameters that the script may give something other than their defaults
        self.lambdas, self.calls = defaultdict(list), {}

    def find(self):
        for node in self.scopes.around:
            match node:
                case ast.Assign([ast.Name() as name], ast.Lambda() as function):
                    self.lambdas[self.symbol(name)].append(function)
                case ast.Call(function, arguments, keywords):
                    self.calls.update(dict.fromkeys([function, *arguments, *(each.value for each in keywords)], node))
        for node in self.scopes.around:
            self.note_bindings(node)
            for function in self.functions_meant_by(node):
                self.note_use(function, node)

    def symbol(self, name):
        return self.scopes.find(name.id, self.scopes.scope_of(name))

    def add(self, source, name, scope):
        if symbol := self.scopes.find(name, scope):
            self.found.append((source, Target(symbol.id, source.lineno)))

    def note_bindings(self, node):
        scope = self.scopes.scope_of(node)
        match node:
            case ast.NamedExpr(target, source) | ast.withitem(source, ast.expr() as target):
                self.bind(source, target, scope)
            case ast.ListComp() | ast.SetComp() | ast.DictComp() | ast.GeneratorExp():
                for each in node.generators:
                    self.bind(each.iter, each.target, self.scopes.of_node[node])
            case ast.Match(source, cases):
                for case in cases:
                    self.bind(source, case.pattern, scope)
            case ast.Call(ast.Attribute(ast.Name(name), method), [*_, source]) if method in ADDERS:
                self.add(source, name, scope)
            case ast.Assign([ast.Subscript(ast.Name(name), key)], source) if not isinstance(key, ast.Constant):
                self.add(source, name, scope)
            case ast.FunctionDef(args=given) | ast.AsyncFunctionDef(args=given) | ast.Lambda(args=given):
                presets = [*zip(reversed(given.posonlyargs + given.args), reversed(given.defaults))]
                for parameter, preset in presets + [*zip(given.kwonlyargs, given.kw_defaults)]:
                    if preset:
                        self.add(preset, parameter.arg, self.scopes.of_node[node])

    def bind(self, source, pattern, scope):
        for part in ast.walk(pattern):
            for name, _ in names_bound_by(part):
                self.add(source, name, scope)

    def functions_meant_by(self, node):
        """A method goes by its name alone, and a class stands for its constructors."""
        match node:
            case ast.Lambda():
                return [node]
            case ast.FunctionDef(name) | ast.AsyncFunctionDef(name):  # Python or a decorator may call it.
                is_special = name.startswith("__") and name not in CONSTRUCTORS
                return [node] if is_special or decorators_of(node) - {"staticmethod", "classmethod"} else []
            case ast.Attribute(ast.Call(ast.Name("super")), name) if owner := self.scopes.class_around(node):
                return self.inherited(owner, [name])
            case ast.Name("cls") | ast.Attribute(_, "__class__") | ast.Call(ast.Name("type"), [_]):
                return self.scopes.methods_named(*CONSTRUCTORS)
            case ast.Attribute(_, name) | ast.Constant(str(name)):
                return self.scopes.methods_named(name)
            case ast.Name(ctx=ast.Load()) if symbol := self.symbol(node):
                functions = [each for each in symbol.meanings if isinstance(each, FUNCTIONS)]
                for meaning in (each for each in symbol.meanings if isinstance(each, ast.ClassDef)):
                    functions += self.own(meaning, CONSTRUCTORS) or self.inherited(meaning, CONSTRUCTORS)
                return functions + self.lambdas.get(symbol, [])
        return []

    def own(self, owner, names):
        return [each for each in self.scopes.methods_named(*names) if self.scopes.class_around(each) is owner]

    def inherited(self, owner, names):
        family = [owner]
        for member in family:
            symbols = [self.symbol(base) for base in member.bases if isinstance(base, ast.Name)]
            bases = [each for symbol in symbols if symbol for each in symbol.meanings if isinstance(each, ast.ClassDef)]
            family += [each for each in bases if each not in family]
        return [method for base in family[1:] for method in self.own(base, names)]

    def note_use(self, function, mention):
        call = self.calls.get(mention)
        if call and call.func is mention:
            pairs = self.matched(call, function)
            self.passed.update(parameter for _, parameter in pairs)
            if callee(call, self.scopes.meaning(mention, self.scopes.scope_of(call))):
                return
        else:  # It may be given anything, and is likely to get what's passed beside it, as by `map`.
            self.passed.update(parameters_of(function))
            is_function = not isinstance(mention, ast.Constant) and getattr(function, "name", "") not in CONSTRUCTORS
            others = call.args + [each.value for each in call.keywords] if call and is_function else []
            pairs = [(each, parameter) for each in others if each is not mention for parameter in parameters_of(function)]
        for source, parameter in pairs:
            self.add(source, parameter.arg, self.scopes.of_node[function])

    def matched(self, call, function):
        """Pairs each argument with the parameters that it may go to."""
        given, pairs = function.args, []
        left = (given.posonlyargs + given.args)[self.has_receiver(call, function) :]
        is_in_step = True
        for argument in call.args:
            is_in_step &= not isinstance(argument, ast.Starred)
            takers = [left.pop(0)] if left and is_in_step else [*left, given.vararg]
            pairs += [(argument, taker) for taker in takers if taker]
        for keyword in call.keywords:
            named = [each for each in left + given.kwonlyargs if keyword.arg in (each.arg, None)]
            takers = named if named and keyword.arg else [*named, given.kwarg]
            pairs += [(keyword.value, taker) for taker in takers if taker]
        return pairs

    def has_receiver(self, call, function):
        decorators = decorators_of(function)
        if not self.scopes.is_in_class(function) or "staticmethod" in decorators:
            return False
        owner = call.func.value if isinstance(call.func, ast.Attribute) else None
        is_through_class = isinstance(self.scopes.meaning(owner, self.scopes.scope_of(call)), ast.ClassDef)
        return "classmethod" in decorators or not is_through_class
