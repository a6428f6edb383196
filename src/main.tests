import ./tests/scripts { one_start }

with main

test "a file that's missing or isn't Python is refused" {
  expect run("x = 1\nx +") == 2
  Env.arguments = ["other.py"]
  expect main() == 2
  expect Stdout.out == ""
  expect Log.lines == [
    "tally-equations: tally.py:2: invalid syntax",
    "tally-equations: other.py: no such file or folder",
  ]
}

test "a raise is checked like any exit, unless raises are skipped" {
  source = "def f(n):\n if n < 0: raise ValueError\n m = n"
  expect run(source, ["-e", "m == n", "--skip-raises"]) == 0
  expect not Stdout.out.contains("raise")
  expect run(source, ["-e", "m == n"]) == 1
  expect Stdout.out.contains("at the raise on line 2\n    no equations\n    NOT ESTABLISHED")
}

test "an equation may begin with a minus" {
  option = each("-e", "--expect")
  expect run(one_start, [option, "-pending == counted + rejected - received"]) == 0
  expect run(one_start, [option, "-(pending + counted) == -received"]) == 1
}
