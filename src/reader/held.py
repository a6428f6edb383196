"""What one of a routine's names may hold, and the deeds that may hand that to code outside the file."""
import ast

from .places import NOTHING, Place, below, reachable


class Held:
    def __init__(self, variable, deeds):
        self.deeds, self.copies = deeds, deeds.copies
        self.place = Place("variable", variable)
        self.places = self.copies.may_be(self.place)
        self.shown = reachable([self.place], self.copies.shown_sources)

    def siblings(self):
        """The other parts of what it was unpacked from, and their items. It's none of those."""
        found = set()
        for source, parts in (self.copies.unpacked[each] for each in self.places if each in self.copies.unpacked):
            if not any(map(self.has_one_object_twice, self.copies.may_be(source))):
                found.update(parts)
        return found.union(*map(below, found)) - self.places

    def has_one_object_twice(self, place):
        def copied_from(each):
            return {source for source in self.copies.shown_sources(each) if source.depth == 0 and source.kind != "item"}

        match place:
            case Place("value", ast.BinOp(op=ast.Mult()), 0):
                return True
            case Place("value", ast.Tuple(parts) | ast.List(parts), 0):
                starts = [each for each in map(self.copies.place, parts) if each.depth == 0]
                found = [each for start in starts for each in reachable([start], copied_from)]
                return len(set(found)) < len(found)
        return False

    def leading_to(self, deeds, apart):
        """These deeds, and all that may lead to one of them without going through one that's apart."""
        return reachable(deeds, lambda deed: self.deeds.causes.get(deed, NOTHING) - apart)

    def handings(self, apart):
        return self.leading_to(self.places, apart)
