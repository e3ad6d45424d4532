"""Reduces statements to assignments, branches and loops."""
import ast
import unicodedata

from stet import (
    Assignment, Branch, Flow, Form, Function, Header, Loop, Mention, Operation, Parameter, Pattern, Refusal,
    Requirement, Script, Statement, Target, Variable,
)

from .expressions import ExpressionReader, as_tuple, made_up, nothing, unknown, unseen
from .flows import Flows
from .placing import Placer, subject_of
from .scopes import DEFINITIONS, has_own_yield, names_bound_by, split_scope
from .unseen import is_write

UNSEEN = Statement.evaluate(unseen())


def one_of(*blocks):
    """Makes a block that runs any one of these."""
    *earlier, result = blocks
    for block in reversed(earlier):
        result = [Statement.branch(Branch(unknown(), block, result))]
    return result


def interruptible(body, after, recoveries):
    """Reaching a check in the body doesn't rule out an exception, so this isn't a choice between blocks."""
    if not recoveries:
        return body + after
    return [Statement.branch(Branch(None, body + after, one_of(*recoveries)))]


def forget(variables, line, operation=Operation.earlier):
    """Makes a block after which nothing is known of the variables."""
    patterns = [Pattern.single(Target(variable, line)) for variable in variables]
    value = made_up(Form.apply(operation, []))
    return [Statement.assign(Assignment([pattern], value, None)) for pattern in patterns]


def in_turn(targets, lookups):
    """Python works out each target's index between one write and the next, and here they're all done last."""
    parts = [part for target in targets for part in ast.walk(target)]
    has_work = any(isinstance(part, (ast.BinOp, ast.Call)) for part in parts)
    return [UNSEEN, *lookups, UNSEEN] if has_work and sum(map(is_write, parts)) > 1 else lookups


def as_name(word):
    """Python normalizes the names in code, so the same is done to those in a comment."""
    return unicodedata.normalize("NFKC", word)


class ScriptReader(ExpressionReader):
    def __init__(self, text, is_detailed):
        self.text = text
        self.tree = ast.parse(text)
        super().__init__(text, self.tree, is_detailed)
        self.flows = Flows(self.scopes)
        if is_detailed:
            self.flows.find()
        self.functions = {}
        self.assigned = []  # the variable of each assignment that has been read
        self.placer = Placer(text)
        self.requirements = []

    def script(self):
        body = self.block(self.tree.body) + [self.check(note) for note in self.placer.left_over()]
        classes = [scope for node, scope in self.scopes.of_node.items() if isinstance(node, ast.ClassDef)]
        exposed = self.read.union(*(scope.symbols.values() for scope in classes))
        passed_around = {meaning for symbol in exposed for meaning in symbol.meanings}
        functions = [
            Function(*self.functions[node], node not in self.called or node in passed_around)
            for node in self.function_ids
        ]
        variables = [
            Variable(each.name, len(each.meanings) == 1, each.is_set_once, each.is_volatile, each.slot)
            for each in self.scopes.symbols
        ]
        flows = [Flow(self.span(source), target) for source, target in self.flows.found]
        comments, has_lazy_code = self.placer.other_comments, self.unseen.has_lazy_code
        return Script(self.text, variables, functions, body, self.requirements, comments, flows, has_lazy_code)

    def block(self, nodes):
        """Reads statements, and puts a check wherever a requirement stands among them."""
        block = []
        for node, notes in self.placer.among(nodes):
            block += self.checked_statement(node, notes) if node else map(self.check, notes)
        return block

    def checked_statement(self, node, notes):
        """A note with no subject is about the value that the statement assigns or returns."""
        if notes and isinstance(node, ast.Return) and node.value:
            result = self.scopes.new_symbol("the result")
            pattern = Pattern.single(Target(result.id, node.lineno))
            return [
                Statement.assign(Assignment([pattern], self.expression(node.value), self.span(node))),
                *(self.check(note, result) for note in notes),
                Statement.leave(made_up(Form.variable(result.id))),
            ]

        block, assigned = self.statement(node), None
        if isinstance(node, (ast.Assign, ast.AnnAssign, ast.AugAssign)):
            match block:
                case [Statement.assign(Assignment([Pattern.single(target), *others] as patterns)), *_]:
                    assigned = self.scopes.symbols[target.variable]
                    if notes and others and assigned.slot:  # The other targets may change it again.
                        assigned = self.scopes.new_symbol(assigned.name)
                        patterns.insert(0, Pattern.single(Target(assigned.id, target.line)))
        return block + [self.check(note, assigned) for note in notes]

    def check(self, note, assigned=None):
        subject = subject_of(note, assigned)
        if note.subject:
            node = note.subject_node()
            self.scopes.visit(node, self.scope, is_in_loop=False)
            for name in (part.id for part in ast.walk(node) if isinstance(part, ast.Name)):
                if not self.scopes.is_bound_by_line(name, self.scope, note.line):
                    raise Refusal(note.line, f"no count named '{name}' has been worked out by this line")
            count = self.expression_in_comment(node)
        else:
            count = made_up(Form.variable(assigned.id))

        self.requirements.append(Requirement(note.line, subject, note.wording, self.mentions(note)))
        return Statement.check(len(self.requirements) - 1, count)

    def mentions(self, note):
        found = ((word, self.scopes.find(as_name(word), self.scope)) for word in note.words())
        return [Mention(word, symbol.id) for word, symbol in found if symbol]

    def statement(self, node):
        match node:
            case ast.Assign(targets, value):
                return self.assignment(node, targets, value)
            case ast.AnnAssign(target, _, value):
                return (self.assignment(node, [target], value) if value else []) + self.unseen_at(node)
            case ast.AugAssign(target, op, value):
                result = self.expression(ast.copy_location(ast.BinOp(target, op, value), node))
                lookups = []  # All but the write itself are in the result already.
                pattern = self.pattern(target, lookups)
                assignment = Assignment([pattern], result, None, self.slots.changed_in_place(node))
                return [Statement.assign(assignment), *lookups[-1:]]
            case ast.Delete(targets):
                return [statement for target in targets for statement in self.deletion(target)]
            case ast.Return(value):
                return [Statement.leave(self.expression(value) if value else nothing())]
            case ast.If(test, yes, no):
                return [Statement.branch(Branch(self.expression(test), self.block(yes), self.block(no)))]
            case ast.While() | ast.For() | ast.AsyncFor():
                return self.loop(node)
            case ast.Break():
                return [Statement.break_loop]
            case ast.Continue():
                return [Statement.continue_loop]
            case ast.Raise():
                return [*self.evaluate(ast.iter_child_nodes(node)), *self.unseen_at(node), Statement.stop]
            case ast.Assert():
                return [Statement.evaluate(self.perhaps(node, self.expressions(ast.iter_child_nodes(node))))]
            case ast.Try() | ast.TryStar():
                return self.attempt(node)
            case ast.With() | ast.AsyncWith():
                return self.context(node)
            case ast.Match(subject, cases):
                # A case may bind some names and then fail to match.
                start = self.evaluate([subject]) + self.evaluate([case.pattern for case in cases])
                start += self.unseen_unless_calm(*(part for case in cases for part in (case.pattern, case.guard)))
                arms = [self.evaluate([case.guard] if case.guard else []) + self.block(case.body) for case in cases]
                is_total = ast.unparse(cases[-1].pattern) == "_" and not cases[-1].guard
                return start + (one_of(*arms) if is_total else one_of(*arms, []))
            case ast.FunctionDef() | ast.AsyncFunctionDef() | ast.ClassDef():
                definition = self.outcome(node, self.define(node))
                naming = forget([self.assign(node.name)], node.lineno, Operation.definition)
                return [Statement.evaluate(definition), *naming]
        return self.evaluate([node]) + self.unseen_at(node)

    def unseen_at(self, node):
        return [UNSEEN] if self.unseen.runs_at(node) else []

    def unseen_unless_calm(self, *nodes):
        """Stands for code that may have run by now, though it's only followed on another route."""
        return [] if self.unseen.is_calm(*nodes) else [UNSEEN]

    def evaluate(self, nodes):
        """Reads nodes that hold no statements, and forgets the names that they bind."""
        block = []
        for node in nodes:
            block += map(Statement.evaluate, self.expressions([node]))
            for part in [] if isinstance(node, (ast.expr, ast.Expr)) else ast.walk(node):
                for name, _ in names_bound_by(part):
                    if name in self.scope.symbols:
                        operation = Operation.earlier if isinstance(node, ast.Delete) else Operation.other
                        block += forget([self.assign(name)], part.lineno, operation)
        return block

    def deletion(self, target):
        if isinstance(target, (ast.Tuple, ast.List)):
            return self.statement(ast.Delete(target.elts))
        return self.write(target) if is_write(target) else self.evaluate([ast.Delete([target])])

    def write(self, node):
        """Reads a write to a field or an item, which isn't to be read back."""
        return [*self.evaluate([node]), Statement.overwrite(self.slots.key(node))]

    def assign(self, name):
        self.assigned.append(self.scopes.find(name, self.scope).id)
        return self.assigned[-1]

    def assigned_since(self, mark):
        return list(dict.fromkeys(self.assigned[mark:]))

    def assignment(self, node, targets, value):
        match targets:
            case [ast.Tuple([_, ast.Name("_")]) | ast.List([_, ast.Name("_")])] if quotient := self.quotient_in(value):
                dropped = ast.copy_location(ast.Constant(None), value)
                value = ast.copy_location(ast.Tuple([quotient, dropped]), value)

        is_unpacked = all(isinstance(target, (ast.Tuple, ast.List)) for target in targets)
        result = self.expression(as_tuple(value) if is_unpacked else value)
        lookups = []
        patterns = [self.pattern(target, lookups) for target in targets]
        return [Statement.assign(Assignment(patterns, result, self.span(node))), *in_turn(targets, lookups)]

    def pattern(self, node, lookups):
        """Adds to `lookups` what a target evaluates, such as the index in `counts[n // 2]`."""
        match node:
            case ast.Name(name):
                return Pattern.single(Target(self.assign(name), node.lineno))
            case ast.Tuple(items) | ast.List(items):
                return Pattern.several([self.pattern(item, lookups) for item in items])
            case ast.Starred(rest):
                return Pattern.rest(self.pattern(rest, lookups))
            case ast.Attribute(value) if self.scopes.meaning(value, self.scope) in ("math", "builtins"):
                raise Refusal(node.lineno, f"replacing '{ast.unparse(node)}' could change any count")

        if symbol := self.slot(node):
            self.assigned.append(symbol.id)
            return Pattern.single(Target(symbol.id, node.lineno))

        # Any other item or field gets a variable of its own, which the script never reads back.
        lookups += self.write(node)
        return Pattern.single(Target(self.scopes.new_symbol(ast.unparse(node)).id, node.lineno))

    def loop(self, node):
        mark, body = len(self.assigned), []
        match node:
            case ast.While(ast.Constant(True)):
                header = Header.as_long_as(made_up(Form.number(1)))
            case ast.While(test):
                header = Header.as_long_as(self.expression(test))
            case _:
                pattern, source = self.pattern(node.target, body), self.expression(as_tuple(node.iter))
                header = Header.over(pattern, unseen(source) if self.unseen.runs_at(node) else source)
                body = in_turn([node.target], body)
        body += self.block(node.body)
        changed = self.assigned_since(mark)
        otherwise = self.block(node.orelse)
        return [Statement.repeat(Loop(header, body, otherwise, changed, node.lineno, has_own_yield(node)))]

    def attempt(self, node):
        """An exception may come at any point, so a handler knows nothing of what was assigned."""
        mark = len(self.assigned)
        body = self.block(node.body)
        handlers = []
        for handler in node.handlers:
            if handler.name:
                self.assign(handler.name)
            handlers.append(self.evaluate([handler.type] if handler.type else []) + self.block(handler.body))
        interrupted = forget(self.assigned_since(mark), node.lineno)
        interrupted += self.unseen_unless_calm(*(each.type for each in node.handlers))
        if isinstance(node, ast.TryStar):  # Its handlers may run one after another.
            interrupted += self.unseen_unless_calm(*node.handlers)
        block = interruptible(body, self.block(node.orelse), [interrupted + handler for handler in handlers])
        if not node.finalbody:
            return block

        if any(isinstance(part, (ast.Break, ast.Continue)) for part in ast.walk(node)):
            raise Refusal(node.lineno, "'break' and 'continue' can't be followed through 'finally'")
        interrupted = forget(self.assigned_since(mark), node.lineno)
        final = self.block(node.finalbody)
        return one_of([Statement.cleaned_up(block), *final], [*interrupted, UNSEEN, *final, Statement.stop])

    def context(self, node):
        """A context manager may swallow an exception, and so cut its block short. A file doesn't."""
        start = self.evaluate(node.items)
        mark = len(self.assigned)
        body = self.block(node.body)
        managers = [item.context_expr for item in node.items]
        if all(isinstance(each, ast.Call) and self.scopes.meaning(each.func, self.scope) == "open" for each in managers):
            return start + body
        block = interruptible(body, [], [forget(self.assigned_since(mark), node.lineno)])
        return [*start, UNSEEN, Statement.cleaned_up(block), UNSEEN]

    def define(self, node):
        self.function_id(node)
        outside, inside = split_scope(node)
        inner = self.scopes.of_node[node]
        parameters = self.parameters(node.args, inner) if hasattr(node, "args") else []
        self.scope = inner
        body = self.block(inside) if isinstance(node, DEFINITIONS) else self.evaluate(inside)
        if isinstance(node, ast.GeneratorExp):  # It may pause, and then go on from any of its parts.
            body = [statement for part in body for statement in (part, UNSEEN)]
        self.scope = inner.parent
        self.functions[node] = parameters, [symbol.id for symbol in inner.symbols.values()], body
        return self.expressions(outside)

    def parameters(self, node, inner):
        positional = node.posonlyargs + node.args
        presets = [None] * (len(positional) - len(node.defaults)) + node.defaults + node.kw_defaults
        return [
            Parameter(
                Target(inner.symbols[each.arg].id, each.lineno),
                each in positional,
                self.preset(preset),
                each in self.flows.passed,
            )
            for each, preset in zip(positional + node.kwonlyargs, presets)
        ]

    def preset(self, node):
        """Reads a parameter's default, if it means the same at a call as it did at the definition."""
        if not node:
            return None
        for part in ast.walk(node):
            if isinstance(part, ast.Name):
                symbol = self.scopes.find(part.id, self.scope)
                if not (symbol and symbol.is_set_once):
                    return None
            elif isinstance(part, ast.expr) and not isinstance(part, (ast.Constant, ast.BinOp, ast.UnaryOp)):
                return None
        return self.expression(node)
