// The paths through branches, loops and asserts.
import ../main { run }
import ./helpers { found }
import ./scripts { balance }

with main

test "branches keep what holds in all of them" {
  expect found("if n: a = 1; b = 0\nelif items: a = 0; b = 1\nelse: a = b = 0.5") == "a + b == 1"
  expect found("a = 1 if n else 0; b = 1 - a") == "a + b == 1"
  expect found("match n:\n case 1: a = 1\n case _: a = 1") == "a == 1"
  expect found("match n:\n case 1: a = 1\n case 2: a = 1") == ""
  expect found("if n: a = 1") == ""
}

test "each exit has its own equations" {
  expect found("a = 0\nif n: return\na = 1\nreturn\nreturn") == "a == 0 | a == 1"
  expect found("a = b = 0\nwhile n:\n a += 1\n if items: return\n b += 1") == "a == b + 1 | b == a"
}

test "a loop may run any number of times, or be left early" {
  expect found("a = 0\nwhile n: n -= 1; a += 2") == "2*old(n) == 2*n + a"
  expect found("a = b = 0\nwhile n:\n a += 1\n if items: continue\n b += 1") == ""
  expect found("a = b = 0\nwhile n:\n a += 1\n if items: break\n b += 1\nelse: a += 1")
    == "a == b + 1"
  expect found("a = 0\nwhile True:\n a = 1\n if n: break") == "a == 1"
  expect found("a = b = c = 0\nwhile n: a = b; b = c; c = 1") == ""
}

test "no path goes on past an assert of False or zero, and it isn't an exit" {
  failure = "assert " + each("False", "0", "0.0", "0j", "0x0", "(False)") + each("", ", 'why'")
  expect found("a = 0\nif n: a = 1; {failure}; return\nreturn") == "a == 0"
  expect found("a = 0\nwith suppress(E): a = 1; {failure}; a = 2") == "a == 1"
  expect found("a = 0\ntry: a = 1; {failure}; a = 2\nexcept KeyError: a += 2") == "a == 3"
  expect found("a = 0\ntry: a = 1; {failure}; a = 2\nfinally: return") == "a == 1"
}

test "any other assert may pass or fail, and teaches no equation" {
  other = "assert " + each("True", "1", "None", "''", "not True", "a == n", "n, False")
  expect found("a = 0\n{other}\nb = 1") == "a == 0, b == 1"
  expect found("a = 0\ntry: {other}; a = 1\nexcept AssertionError: pass") == ""
}

test "a branch that ends in assert False loses no ballot" {
  source = """
    def tally(ballots):
        received = counted = rejected = 0
        for ballot in ballots:
            received += 1
            if ballot.kind == "valid":
                counted += 1
            elif ballot.kind == "spoiled":
                rejected += 1
            else:
                assert False, "unknown kind"
        return counted
    """
  expect run(source, ["-e", balance]) == 0
  expect Stdout.out == """
    tally, line 1
      at the return on line 11
        received == counted + rejected
        holds: received == counted + rejected

    1 of 1 check passed

    """
}

test "assert 0 in a try only goes to the handler" {
  source = """
    def tally(ballots):
        received = counted = rejected = 0
        for ballot in ballots:
            received += 1
            try:
                if ballot.is_valid:
                    counted += 1
                else:
                    assert 0
            except AssertionError:
                rejected += 1
        return counted
    """
  expect run(source, ["-e", balance]) == 0
  expect Stdout.out == """
    tally, line 1
      at the return on line 12
        received == counted + rejected
        holds: received == counted + rejected

    1 of 1 check passed

    """
}

test "the lines after assert False aren't run" {
  source = """
    def tally(closed):
        counted = 0
        try:
            counted += 1
            assert False
            counted += 10
        except AssertionError:
            counted += 2
        return counted
    """
  expect run(source) == 0
  expect Stdout.out == """
    tally, line 1
      at the return on line 9
        counted == 3

    """
}

test "any other assert may pass" {
  source = """
    def tally(ballots):
        received = counted = rejected = 0
        for ballot in ballots:
            received += 1
            if ballot.kind == "valid":
                counted += 1
            elif ballot.kind == "spoiled":
                rejected += 1
            else:
                assert ballot.is_blank
        return counted
    """
  expect run(source, ["-e", balance]) == 1
  expect Stdout.out == """
    tally, line 1
      at the return on line 11
        no equations
        NOT ESTABLISHED: received == counted + rejected
          on this path, the left side ends 1 more than the right
          line  code                               way            left - right
             2  received = counted = rejected = 0                 0
             3  for ballot in ballots:             next item
             4  received += 1                                     1
             5  if ballot.kind == "valid":         false
             7  elif ballot.kind == "spoiled":     false
             3  for ballot in ballots:             no more items
            11  return counted

    1 of 1 check failed

    """
}
