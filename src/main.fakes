// Lets a test run the whole command. Its file has to say `with main`.
import system { FakeDisk, FakeEnv, FakeLog, FakeStdout }

with Env = FakeEnv.new(),
  Fs, Disk = FakeDisk.new(),
  Log = FakeLog.new(),
  Stdout, Console = FakeStdout.new()

// Runs the command on a file named tally.py, and returns its exit code.
pub fn run(source: Str, options: [Str] = []) -> u8 {
  Fs.files["tally.py"] = copy source.bytes
  Env.arguments = ["tally.py"]
  for option in options { Env.arguments.push(option) }
  main()
}
