"""Where the file may have copied each object to, whatever the order of its lines."""
import ast
from collections import defaultdict
from functools import cache

from .calls import is_plain
from .containers import KEEPERS, MERGERS, SETTERS, TAKERS, inputs_of
from .meanings import is_call_of, meaning
from .members import entries_of, given_by
from .places import MAX_DEPTH, NAMESPACE, NOTHING, Place, reachable
from .scopes import FUNCTIONS, name_bound_by, walk
from .sharing import pauses


def mark_variables(scope):
    """A comprehension's own variables go with the scope that it's in."""
    own_nodes, nodes = set(scope.nodes), list(walk(scope.body))
    targets = [each for node in nodes if isinstance(node, ast.comprehension) for each in ast.walk(node.target)]
    for node in nodes + targets:
        if name := node.id if isinstance(node, ast.Name) else name_bound_by(node):
            node.variable = (scope.owner_of(name) if node in own_nodes else scope, name)


class Copies:
    def __init__(self, code):
        self.code = code
        self.sources = defaultdict(set)  # What a place may be.
        self.contents = defaultdict(set)  # What else can be got at from it.
        for scope in code.scopes.values():
            mark_variables(scope)
        for scope in code.scopes.values():
            self.read_signature(scope)
            for node in scope.nodes:
                self.read_statement(node, scope)
                self.read_expression(node)
        self.may_be = cache(self.may_be)

    def may_be(self, place):
        return reachable([place], lambda each: self.sources.get(each, NOTHING))

    def onward(self, place):
        return self.sources.get(place, NOTHING) | self.contents.get(place, NOTHING)

    def place(self, node):
        match node:
            case ast.Name() | ast.Call() if hasattr(node, "instance_of"):
                return Place("instance", node.instance_of)
            case ast.Name():
                return Place("variable", node.variable)
            case ast.Attribute(ctx=ast.Load()) if node.attr in SETTERS or node.attr in self.code.methods:
                return Place("value", node)
            case ast.Attribute():
                return Place("attribute", node.attr)
            case ast.Subscript(slice=ast.Slice()) | ast.NamedExpr() | ast.Await() | ast.Starred(ctx=ast.Store()):
                return self.place(node.value)
            case ast.Subscript() | ast.Starred():
                return self.items(self.place(node.value))
        return Place("value", node)

    def items(self, place):
        inner = Place(place.kind, place.which, min(place.depth + 1, MAX_DEPTH))
        self.contents[place].add(inner)
        return inner

    def copy(self, target, source):
        self.sources[target].add(source)
        self.share_items(target, source)

    def share_items(self, target, source):
        while max(target.depth, source.depth) < MAX_DEPTH:
            target, source = self.items(target), self.items(source)
            self.sources[target].add(source)
            self.contents[source].add(target)  # What's put in the copy is in the original.

    def put(self, target, node):
        if not isinstance(node, ast.Constant):
            self.copy(target, self.place(node))

    def give(self, target, source):
        self.copy(self.place(target), source)
        if isinstance(target, (ast.Tuple, ast.List)):
            # In `name, center = pair`, the name isn't the center, though each may be an item of the pair.
            for part in target.elts:
                self.give(part, item := Place("item", part))
                self.contents[item].add(self.items(source))
                self.contents[source].add(item)
                self.share_items(item, self.items(source))

    def read_signature(self, scope):
        if isinstance(scope.node, ast.Lambda):
            self.put(Place("result", scope), scope.node.body)
        if not scope.parameters:
            return
        if hasattr(scope, "instance_of"):
            self.copy(Place("variable", (scope, scope.parameters[0])), Place("instance", scope.instance_of))
        args = scope.node.args
        positional = [*args.posonlyargs, *args.args]
        defaults = [*zip(reversed(positional), reversed(args.defaults)), *zip(args.kwonlyargs, args.kw_defaults)]
        for arg, default in defaults:
            if default:
                self.put(Place("variable", (scope, arg.arg)), default)
        for arg in positional + args.kwonlyargs:
            if isinstance(owner := meaning(arg.annotation), ast.ClassDef):
                self.copy(Place("variable", (scope, arg.arg)), Place("instance", owner))

    def read_statement(self, node, scope):
        for target, value in given_by(node):
            if not isinstance(value, ast.Constant):
                self.give(target, self.place(value))
        if isinstance(scope.node, ast.ClassDef) and name_bound_by(node) and not isinstance(node, FUNCTIONS):
            self.copy(Place("attribute", name_bound_by(node)), Place("variable", node.variable))
        match node:
            case ast.NamedExpr():
                self.put(self.place(node.target), node.value)
            case ast.AugAssign(value=ast.List() | ast.Dict() | ast.Set() | ast.Tuple()):
                self.share_items(self.place(node.target), self.place(node.value))
            case ast.For() | ast.AsyncFor() | ast.comprehension():
                self.give(node.target, self.items(self.place(node.iter)))
            case ast.withitem() if node.optional_vars:
                self.give(node.optional_vars, self.place(node.context_expr))
            case ast.Match():
                for part in walk([case.pattern for case in node.cases]):
                    if name_bound_by(part):
                        self.put(Place("variable", part.variable), node.subject)
            case ast.Return() if node.value:
                self.put(Place("result", scope), node.value)
            case ast.Yield() if node.value:
                self.put(self.items(Place("result", scope)), node.value)
            case ast.YieldFrom():
                self.put(Place("result", scope), node.value)
            case ast.FunctionDef() | ast.AsyncFunctionDef() | ast.ClassDef():
                self.sources[Place("variable", node.variable)].add(Place("code", node))

    def read_expression(self, node):
        match node:
            case ast.Attribute():
                self.read_attribute(node)
            case ast.Call():
                self.read_call(node)
            case ast.IfExp():
                self.put(self.place(node), node.body)
                self.put(self.place(node), node.orelse)
            case ast.BoolOp():
                for each in node.values:
                    self.put(self.place(node), each)
            case ast.BinOp():
                self.share_items(self.place(node), self.place(node.left))
                self.share_items(self.place(node), self.place(node.right))
            case ast.List(ctx=ast.Load()) | ast.Tuple(ctx=ast.Load()) | ast.Set():
                for each in node.elts:
                    self.put(self.items(self.place(node)), each)
            case ast.ListComp(elt=item) | ast.SetComp(elt=item) | ast.GeneratorExp(elt=item) | ast.DictComp(value=item):
                self.put(self.items(self.place(node)), item)
        if isinstance(node, (ast.Lambda, ast.GeneratorExp)):
            self.sources[self.place(node)].add(Place("code", node))
        for _, value in entries_of(node):
            self.put(self.items(self.place(node)), value)

    def read_attribute(self, node):
        owner, stored, value = self.place(node.value), Place("attribute", node.attr), self.place(node)
        self.contents[owner].add(stored)
        if stored == NAMESPACE or node.attr in SETTERS:
            self.contents[value].add(owner)
        if value != stored:
            self.copy(value, stored)
            for method in self.code.methods_of(node.value, [node.attr]):
                self.copy(value, Place("code", method.node) if is_plain(method) else Place("result", method))
        elif isinstance(node.ctx, ast.Store):
            for setter in self.code.accessors(node):
                for name in setter.parameters[1:]:
                    self.copy(Place("variable", (setter, name)), stored)

    def read_call(self, call):
        result, (callees, is_other) = self.place(call), self.code.callees(call)
        for function, arguments in callees:
            packed = {each.arg for each in [function.node.args.vararg, function.node.args.kwarg] if each}
            for name, value in arguments:
                parameter = Place("variable", (function, name))
                self.put(self.items(parameter) if name in packed else parameter, value)
                if hasattr(function, "instance_of") and name == function.parameters[0]:  # As in Center.take(center).
                    self.contents[Place("instance", function.instance_of)].add(parameter)
            self.copy(result, Place("result", function))
            if pauses(function):
                self.sources[result].add(Place("paused", function.node))
        if isinstance(owner := meaning(call.func), ast.ClassDef):
            self.copy(result, Place("instance", owner))
        if is_call_of(call, "builtins.vars") and call.args:
            self.copy(result, NAMESPACE)
            self.contents[NAMESPACE].add(self.place(call.args[0]))
        if is_other and not is_call_of(call, "builtins.len", "builtins.print"):
            self.read_other_call(call, result)

    def read_other_call(self, call, result):
        """It may return what it's handed, or a part of that, or something that holds it."""
        inputs = [self.place(each) for each in inputs_of(call) if not isinstance(each, ast.Constant)]
        if not isinstance(call.func, ast.Attribute):
            method, receiver = None, self.place(call.func)
        else:
            method, receiver = call.func.attr, self.place(call.func.value)
        for each in inputs:
            if method in KEEPERS:
                self.copy(self.items(receiver), each)
            elif method in MERGERS:
                self.share_items(receiver, each)
            self.copy(result, self.items(each))
            self.share_items(result, each)
        self.contents[result].update(inputs)
        if method in TAKERS:
            self.copy(result, self.items(receiver))
        elif method == "items":
            self.share_items(self.items(result), receiver)
        elif method == "values":
            self.share_items(result, receiver)
        elif method != "keys":
            self.contents[result].add(receiver)
