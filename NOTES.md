# Notes

## Open questions about the spec
- **Does "every path" include paths that the conditions rule out?** We take it that it does: a test may go either way, unless it's a literal such as `while True`. So the path shown for a drift may be one that no input takes.
- **Are Python's floats exact?** The spec asks for exact fractions, so `0.1` is one tenth and `x / 3` is a third of x. A routine that really computes in floats may miss a printed equation by its rounding.
- **Is a `raise` an exit?** We take it that it is, if nothing in the routine is sure to catch it. An exception from a call that leaves the routine isn't listed as one.

## Rules that must always hold
1. An equation that's printed at an exit is true there, whichever way the routine went.
2. A counter that was given a nonlinear or unknown value keeps none of its old relationships.
3. My equation is accepted whenever it follows from the printed ones, however I arrange its terms, and never otherwise.
4. When my equation is refused, I'm shown a path to that exit on which its sides differ, and the amount is right.
5. No number is ever rounded or overflows.
6. My script is read, and never run.
