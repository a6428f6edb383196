"""Which of a routine's fields each of its nodes makes unknown."""
from stet import Effect

from .deeds import ANYTHING, Rebinding, assignments_by, is_pause
from .scopes import name_bound_by


def mark_effects(scope, deeds):
    threats = {}  # The deeds that may change each field.
    for text, (holder, member) in scope.fields.items():
        any_member = member._replace(name=None)
        threats[text] = deeds.leading_to(ANYTHING, member, any_member, Rebinding(scope.variable_of(holder)))

    for node in scope.nodes:
        bound, assigned = name_bound_by(node), [member for member, _ in assignments_by(node)]
        if bound or assigned or node.deeds or is_pause(node):
            node.losses = [
                text
                for text, (holder, member) in scope.fields.items()
                if holder == bound
                or is_pause(node)
                or any(each.covers(member) for each in assigned)
                or not threats[text].isdisjoint(node.deeds)
            ]


def effects_of(nodes, spared=()):
    """What these nodes do, leaving out their parts."""
    lost = dict.fromkeys(text for node in nodes for text in getattr(node, "losses", []))
    return [Effect.loses(text) for text in lost if text not in spared]
