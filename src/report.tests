// How the report is laid out.
import ./main { run }
import ./tests/scripts { balance, two_routines }

with main

test "each routine's exits are listed with their equations" {
  expect run(two_routines) == 0
  expect Stdout.out == """
    tally, line 1
      at the return on line 6
        received == counted + rejected + 1
      at the end, after line 10
        received == counted + rejected

    Center.serve, line 13
      no exit is reached

    Center.rest, line 17
      at the end, after line 18
        no equations

    """
}

test "an expected equation is judged at each exit" {
  expect run(two_routines, ["-r", "tally", "--expect", balance]) == 1
  expect Stdout.out == """
    tally, line 1
      at the return on line 6
        received == counted + rejected + 1
        NOT ESTABLISHED: received == counted + rejected
          on this path, the left side ends 1 more than the right
          line  code                               way        left - right
             2  received = counted = rejected = 0             0
             3  for ballot in ballots:             next item
             4  received += 1                                 1
             5  if ballot.is_forged:               true
             6  return None
      at the end, after line 10
        received == counted + rejected
        holds: received == counted + rejected

    1 of 2 checks failed

    """
}

test "an equation is checked in the routines that have all its counters" {
  source = "def a(n): m = n\ndef b(n): pass\ndef c(): pass"
  expect run(source, ["-e", "m = n", "-e", "n = old(n)"]) == 0
  expect Stdout.out == """
    a, line 1
      at the end, after line 1
        m == n
        holds: m = n
        holds: n = old(n)

    b, line 2
      not checked, as it has no counter m: m = n
      at the end, after line 2
        no equations
        holds: n = old(n)

    c, line 3
      at the end, after line 3
        no equations

    3 of 3 checks passed, and 1 more couldn't be made

    """
}
