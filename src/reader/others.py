"""Where a call of code outside the file may put what it's handed. Of Python's own functions, that's known."""
import ast

from .containers import COPIERS, DICTIONARIES, KEEPERS, KEY_SETTERS, MERGERS, PAIRERS, PICKERS, SCALARS, TAKERS, VIEWS
from .containers import as_bound, inputs_of, is_constructor, method_of
from .meanings import is_call_of, meaning
from .places import SENT, MadeBy
from .scopes import FUNCTIONS
from .shapes import MAKERS


class OtherCalls:
    def __init__(self, copies):
        self.copies = copies

    def read_reflection(self, call, result):
        copies = self.copies
        match call.args:
            case [owner] if is_call_of(call, "builtins.vars"):
                copies.read_attribute(namespace := ast.Attribute(owner, "__dict__", ast.Load()))
                copies.copy(result, copies.place(namespace))
            case [owner, ast.Constant(str(name)), *_] if is_call_of(call, "builtins.getattr"):
                copies.read_attribute(attribute := ast.Attribute(owner, name, ast.Load()))
                copies.copy(result, copies.place(attribute))
            case [owner, *_] if is_call_of(call, "builtins.getattr"):
                copies.opened.add((copies.place(owner), result))
            case [owner, ast.Constant(str(name)), value] if is_call_of(call, "builtins.setattr"):
                copies.read_attribute(attribute := ast.Attribute(owner, name, ast.Store()))
                copies.put(copies.place(attribute), value)
            case [owner, _, value] if is_call_of(call, "builtins.setattr"):
                copies.stuffed.add((copies.place(owner), copies.place(value)))
            case [] if method_of(call) == "_asdict":
                copies.opened.add((copies.place(call.func.value), result))
            case [value] if method_of(call) in ("send", "asend"):
                copies.unseen.hide(SENT, [copies.place(value)])

    def read(self, call, result):
        copies = self.copies
        if (method := method_of(call)) in KEEPERS | MERGERS:
            self.read_filling(as_bound(call), method)
        is_known = copies.classes.read_call(call) or self.read_known_call(call, result)
        if copies.is_wary or not is_known:
            self.guess_at_call(call, result)
        if is_known:
            return
        if method in VIEWS:
            copies.link(result, copies.place(call.func.value))  # It's as long as its dictionary.
        else:
            copies.outside.add(result)
            self.hide_inputs(call, result)

    def hide_inputs(self, call, result):
        """Any part of its result may be any part of what it's handed, or of what its receiver was."""
        copies = self.copies
        inputs = [copies.place(each) for each in inputs_of(call) if not isinstance(each, ast.Constant)]
        if is_call_of(call, "builtins.map"):
            inputs = inputs[:1] + list(map(copies.items, inputs[1:]))
        elif is_call_of(call, "builtins.getattr"):
            inputs = inputs[2:]
        if not is_constructor(call):
            copies.unseen.readers.add(result)
        copies.unseen.hide(result, inputs)
        copies.unseen.expose(result, result)
        copies.unseen.expose(copies.place(call.func.value if method_of(call) else call.func), result)

    def read_filling(self, call, method):
        copies = self.copies
        receiver = copies.place(call.func.value)
        if method in MERGERS:
            return copies.merge_inputs(receiver, call, takes_pairs=method == "update")
        has_key = method in KEY_SETTERS | {"insert"} and len(call.args) > 1
        for each in inputs_of(call)[has_key:]:
            copies.put(copies.items(receiver), each)

    def read_known_call(self, call, result):
        """Returns whether it's one of Python's own, whose result holds no more than this finds."""
        copies = self.copies
        inputs = [copies.place(each) for each in inputs_of(call) if not isinstance(each, ast.Constant)]
        if is_call_of(call, "collections.defaultdict") and call.args:
            self.read_factory(copies.items(result), call.args[0])
            copies.merge_inputs(result, ast.Call(call.func, call.args[1:], call.keywords), takes_pairs=True)
        elif is_call_of(call, "dataclasses.field"):
            for each in call.keywords:
                (self.read_factory if each.arg == "default_factory" else copies.put)(result, each.value)
        elif is_call_of(call, "builtins.sum"):
            for each in inputs:
                copies.merge(result, each, takes_pairs=True)
        elif is_call_of(call, *COPIERS):
            copies.merge_inputs(result, call, takes_pairs=is_call_of(call, *DICTIONARIES))
            for each in inputs if is_call_of(call, "copy.copy") else []:
                copies.unseen.expose(each, result)  # It has the same attributes.
        elif is_call_of(call, "builtins.dict.fromkeys"):
            for each in call.args[1:]:
                copies.put(copies.items(result), each)
        elif is_call_of(call, "builtins.next") and call.args:
            copies.copy(result, copies.items(copies.place(call.args[0])))
            for default in call.args[1:]:
                copies.put(result, default)
        elif is_call_of(call, *PAIRERS):
            for each in inputs:
                copies.share_items(copies.items(result), each)
        elif is_call_of(call, *PICKERS):
            for each in inputs:
                copies.copy(result, copies.items(each))
            for each in inputs_of(call)[1 if len(call.args) == 1 else 0 :]:  # Any but the one that it goes through.
                copies.put(result, each)
        elif method_of(call) == "popitem" or method_of(call) == "copy" and not inputs_of(call):
            copies.share_items(result, copies.place(call.func.value))
        elif method_of(call) in TAKERS:
            copies.copy(result, copies.items(copies.place(call.func.value)))
            for default in call.args[1:]:
                copies.put(result, default)
        else:
            return is_call_of(call, *SCALARS) or is_call_of(call, "builtins.vars") and bool(call.args)
        return True

    def read_factory(self, target, factory):
        """Gives the target whatever a function of no arguments may make."""
        copies = self.copies
        match factory:
            case ast.Call(args=[maker, inner]) if is_call_of(factory, "functools.partial"):
                if meaning(maker) == "collections.defaultdict":
                    return self.read_factory(copies.items(target), inner)
        copies.relays.factories.append((copies.place(factory), target))
        is_method = isinstance(factory, ast.Attribute) and copies.code.methods_of(factory.value, [factory.attr])
        is_defined = isinstance(meaning(factory), (*FUNCTIONS, ast.ClassDef)) or isinstance(factory, ast.Lambda)
        if not is_method and not is_defined and meaning(factory) not in MAKERS + SCALARS:
            copies.outside.add(made := MadeBy(factory))
            copies.copy(target, made)
            copies.contents[made].add(copies.place(factory))

    def guess_at_call(self, call, result):
        """It may return what it's handed, or a part of that, or something that holds it."""
        copies = self.copies
        inputs = [copies.place(each) for each in inputs_of(call) if not isinstance(each, ast.Constant)]
        method, receiver = method_of(call), copies.place(call.func.value if method_of(call) else call.func)
        for each in inputs:
            copies.copy(result, copies.items(each))
            copies.share_items(result, each)
        copies.contents[result].update(inputs)
        if method == "items":
            copies.share_items(copies.items(result), receiver)
        elif method == "values":
            copies.share_items(result, receiver)
        elif method not in TAKERS | {"keys"}:
            copies.contents[result].add(receiver)
