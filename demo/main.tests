import system { FakeDisk, FakeEnv, FakeLog, FakeStdout, Stdout }

test "the sample shows its style, an inherited author and a flagged entry" {
  var stdout = FakeStdout.new()
  code = with Console, Stdout = edit stdout, Log = FakeLog.new() { main() }
  output = stdout.out.utf8_lossy()
  expect code == 0 and output.starts_with("Style: APA\n")
  expect output.contains("\nEntry 3\n  author    Shannon, C. E. (from entry 2)\n  year      1950\n")
  expect output.contains("\nEntry 4 (doesn't fit the style)\n  leftover  Turing AM. Computing")
}

test "with --ris, it prints the records and nothing else" {
  var stdout = FakeStdout.new()
  code = with Console, Stdout = edit stdout,
      Log = FakeLog.new(),
      Env = FakeEnv { arguments: ["--ris"], trusts_arguments: true } {
    main()
  }

  output = stdout.out.utf8_lossy()
  expect code == 0 and output.starts_with("TY  - JOUR\nAU  - Liskov, B.\n")
  expect output.count("\nER  - \n") == 4 and output.ends_with("433-60.\nER  - \n")
}

test "given two files, it prints its usage" {
  var stdout = FakeStdout.new(), log = FakeLog.new()
  code = with Console, Stdout = edit stdout,
      Log = edit log,
      Env = FakeEnv { arguments: ["a.txt", "b.txt"], trusts_arguments: true } {
    main()
  }

  expect code == 2 and stdout.out.is_empty() and log.lines == ["usage: demo [--ris] [FILE]"]
}

test "it reads the file that it's given, even if no style fits" {
  var stdout = FakeStdout.new(), disk = FakeDisk.new()
  disk.files["list.txt"] = copy "Handout".bytes
  code = with Console, Stdout = edit stdout,
      Log = FakeLog.new(),
      Fs, Disk, FileInfo, FileControl = edit disk,
      Env = FakeEnv { arguments: ["list.txt"], trusts_arguments: true } {
    main()
  }

  expect code == 0
  expect stdout.out.utf8_lossy()
    == "Style: none fits\n\nEntry 1 (doesn't fit the style)\n  leftover  Handout\n"
}
