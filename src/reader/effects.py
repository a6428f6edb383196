"""Which of a routine's fields each of its nodes makes unknown."""
import ast

from stet import Effect

from .copies import Place
from .deeds import Rebinding, is_pause
from .scopes import name_bound_by


class Threats:
    """The deeds that may change each of a routine's fields."""

    def __init__(self, scope, deeds):
        self.fields = scope.fields
        self.by_member, self.by_handing, self.by_rebinding = {}, {}, {}
        places = {node.id: deeds.copies.place(node) for node in scope.nodes if isinstance(node, ast.Name)}
        for holder, member in scope.fields.values():
            variable = scope.variable_of(holder)
            place = places.get(holder, Place("variable", variable))
            self.by_member[member] = deeds.leading_to(member, member._replace(name=None))
            self.by_handing[holder] = deeds.leading_to(*deeds.copies.may_be(place))
            self.by_rebinding[holder] = deeds.leading_to(Rebinding(variable))

    def losses_at(self, node):
        def among(threats):
            return {each for each, deeds in threats.items() if not deeds.isdisjoint(node.deeds)} if node.deeds else set()

        members, handed = among(self.by_member), among(self.by_handing)
        rebound = among(self.by_rebinding) | {name_bound_by(node)}

        # A holder that's handed over may be the same object as any other of its kind.
        kinds = {member.is_key for holder, member in self.fields.values() if holder in handed}
        return [
            text
            for text, (holder, member) in self.fields.items()
            if is_pause(node)
            or holder in rebound
            or member in members
            or member.is_key in kinds
            or any(each.covers(member) for each, _ in node.assignments)
        ]


def mark_effects(scope, deeds):
    threats = Threats(scope, deeds)
    for node in scope.nodes:
        if node.deeds or node.assignments or name_bound_by(node) or is_pause(node):
            node.losses = threats.losses_at(node)


def effects_of(nodes, spared=()):
    """What these nodes do, leaving out their parts."""
    lost = dict.fromkeys(text for node in nodes for text in getattr(node, "losses", []))
    return [Effect.loses(text) for text in lost if text not in spared]
