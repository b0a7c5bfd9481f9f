import system { FakeEnv, FakeLog, FakeStdout, Stdout }

test "the sample shows its style, an inherited author and a flagged entry" {
  var stdout = FakeStdout.new()
  code = with Console, Stdout = edit stdout, Log = FakeLog.new() { main() }
  output = stdout.out.utf8_lossy()
  expect code == 0 and output.starts_with("Style: APA\n")
  expect output.contains("\nEntry 3\n  author    Shannon, C. E. (from entry 2)\n  year      1950\n")
  expect output.contains("\nEntry 4 (doesn't fit the style)\n  leftover  Turing AM. Computing")
}

test "with --ris, it prints the records and nothing else" {
  var stdout = FakeStdout.new()
  code = with Console, Stdout = edit stdout,
      Log = FakeLog.new(),
      Env = FakeEnv { arguments: ["--ris"], trusts_arguments: true } {
    main()
  }

  output = stdout.out.utf8_lossy()
  expect code == 0 and output.starts_with("TY  - JOUR\nAU  - Liskov, B.\n")
  expect output.count("\nER  - \n") == 4 and output.ends_with("433-60.\nER  - \n")
}
