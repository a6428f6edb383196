"""Where a call of code outside the file may put what it's handed. Of Python's own functions, that's known."""
import ast

from .constructors import fill, is_made_in_sight
from .containers import COPIERS, DICTIONARIES, KEEPERS, KEY_SETTERS, MERGERS, PAIRERS, PICKERS, SCALARS, TAKERS, VIEWS
from .containers import as_bound, inputs_of, is_constructor, method_of
from .meanings import is_call_of, meaning
from .places import Definition, MadeBy
from .scopes import FUNCTIONS
from .shapes import MAKERS


class OtherCalls:
    def __init__(self, graph, relays):
        self.graph, self.code, self.relays = graph, graph.code, relays

    def read(self, call, result):
        graph = self.graph
        self.relays.add_call(call)
        if (method := method_of(call)) in KEEPERS | MERGERS:
            self.read_filling(as_bound(call), method)
        is_known = self.read_construction(call, result) or self.read_known_call(call, result)
        if graph.mode.copy_holds_original or not is_known:
            self.guess_at_call(call, result)
        if is_known:
            return
        if method in VIEWS:
            graph.link(result, graph.place(call.func.value))  # It's as long as its dictionary.
        else:
            graph.add_outside(result)
            self.hide_inputs(call, result)

    def read_construction(self, call, result):
        """For one that may make one of the file's objects. Returns whether it's sure to do no more than this finds."""
        graph, selves = self.graph, self.code.selves
        if isinstance(owner := meaning(call.func), ast.ClassDef):
            fill(graph, owner, call)
            graph.add_contents(result, list(map(graph.place, inputs_of(call))))
            return is_made_in_sight(owner, self.code)
        match call.func:
            case ast.Attribute(value=maker, attr="__init__") if maker in selves:
                fill(graph, selves[maker], call)
            case ast.Attribute(attr="__new__") if call.args and call.args[0] in selves:
                graph.copy(result, graph.place(call.args[0]))
                return True
            case ast.Attribute(value=maker, attr="__class__") | ast.Call(ast.Name("type"), [maker]) | maker:
                family = self.code.family(selves[maker]) if maker in selves else set()
                for owner in family.intersection(self.code.classes):  # It may be cls(…) or type(self)(…).
                    self.relays.call(Definition(owner), call, is_direct=True)
        return False

    def hide_inputs(self, call, result):
        """Any part of its result may be any part of what it's handed, or of what its receiver was."""
        graph = self.graph
        inputs = graph.inputs(call)
        if is_call_of(call, "builtins.map"):
            inputs = inputs[:1] + list(map(graph.items, inputs[1:]))
        elif is_call_of(call, "builtins.getattr"):
            inputs = inputs[2:]
        if not is_constructor(call):
            graph.unseen.add_reader(result)
        graph.unseen.hide(result, inputs)
        graph.unseen.expose(result, result)
        graph.unseen.expose(graph.place(call.func.value if method_of(call) else call.func), result)

    def read_filling(self, call, method):
        graph = self.graph
        receiver = graph.place(call.func.value)
        if method in MERGERS:
            return graph.merge_inputs(receiver, call, takes_pairs=method == "update")
        has_key = method in KEY_SETTERS | {"insert"} and len(call.args) > 1
        for each in inputs_of(call)[has_key:]:
            graph.put(graph.items(receiver), each)

    def read_known_call(self, call, result):
        """Returns whether it's one of Python's own, whose result holds no more than this finds."""
        graph = self.graph
        inputs = graph.inputs(call)
        if is_call_of(call, "collections.defaultdict") and call.args:
            self.read_factory(graph.items(result), call.args[0])
            graph.merge_inputs(result, ast.Call(call.func, call.args[1:], call.keywords), takes_pairs=True)
        elif is_call_of(call, "dataclasses.field"):
            for each in call.keywords:
                (self.read_factory if each.arg == "default_factory" else graph.put)(result, each.value)
        elif is_call_of(call, "builtins.sum"):
            for each in inputs:
                graph.merge(result, each, takes_pairs=True)
        elif is_call_of(call, *COPIERS):
            graph.merge_inputs(result, call, takes_pairs=is_call_of(call, *DICTIONARIES))
            for each in inputs if is_call_of(call, "copy.copy") else []:
                graph.unseen.expose(each, result)  # It has the same attributes.
        elif is_call_of(call, "builtins.dict.fromkeys"):
            for each in call.args[1:]:
                graph.put(graph.items(result), each)
        elif is_call_of(call, "builtins.next") and call.args:
            graph.copy(result, graph.items(graph.place(call.args[0])))
            for default in call.args[1:]:
                graph.put(result, default)
        elif is_call_of(call, *PAIRERS):
            for each in inputs:
                graph.share_items(graph.items(result), each)
        elif is_call_of(call, *PICKERS):
            for each in inputs:
                graph.copy(result, graph.items(each))
            for each in inputs_of(call)[1 if len(call.args) == 1 else 0 :]:  # Any but the one that it goes through.
                graph.put(result, each)
        elif method_of(call) == "popitem" or method_of(call) == "copy" and not inputs_of(call):
            graph.share_items(result, graph.place(call.func.value))
        elif method_of(call) in TAKERS:
            graph.copy(result, graph.items(graph.place(call.func.value)))
            for default in call.args[1:]:
                graph.put(result, default)
        else:
            return is_call_of(call, *SCALARS) or is_call_of(call, "builtins.vars") and bool(call.args)
        return True

    def read_factory(self, target, factory):
        """Gives the target whatever a function of no arguments may make."""
        graph = self.graph
        match factory:
            case ast.Call(args=[maker, inner]) if is_call_of(factory, "functools.partial"):
                if meaning(maker) == "collections.defaultdict":
                    return self.read_factory(graph.items(target), inner)
        self.relays.add_factory(graph.place(factory), target)
        is_method = isinstance(factory, ast.Attribute) and self.code.methods_of(factory.value, [factory.attr])
        is_defined = isinstance(meaning(factory), (*FUNCTIONS, ast.ClassDef)) or isinstance(factory, ast.Lambda)
        if not is_method and not is_defined and meaning(factory) not in MAKERS + SCALARS:
            graph.add_outside(made := MadeBy(factory))
            graph.copy(target, made)
            graph.add_contents(made, [graph.place(factory)])

    def guess_at_call(self, call, result):
        """It may return what it's handed, or a part of that, or something that holds it."""
        graph = self.graph
        inputs = graph.inputs(call)
        method, receiver = method_of(call), graph.place(call.func.value if method_of(call) else call.func)
        for each in inputs:
            graph.copy(result, graph.items(each))
            graph.share_items(result, each)
        graph.add_contents(result, inputs)
        if method == "items":
            graph.share_items(graph.items(result), receiver)
        elif method == "values":
            graph.share_items(result, receiver)
        elif method not in TAKERS | {"keys"}:
            graph.add_contents(result, [receiver])
