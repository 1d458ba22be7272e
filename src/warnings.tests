import server/scenarios { CommandResult, run_command }

// Work that takes as many seconds as its argument says, and then prints how its wait ended.
fn work_for_a_while() -> u8 {
  [argument] = Env.args() else panic("the test gives one argument")
  seconds = argument.to_int() else panic("the argument is a number")
  end = notify_if_slow(10s, "still working", () => tasks.sleep(Duration.from_seconds(seconds)))
  Console.print("{end}")
  0
}

test "quick work gets no notice, and isn't delayed" with scenarios {
  seconds = each(0, 9)
  scenarios.run(work_for_a_while, autostart: false, () => {
    began = Clock.monotonic()
    expect run_command("{seconds}") == CommandResult { stdout: "woke\n" }
    expect Clock.monotonic() - began < Duration.from_seconds(seconds) + 500ms
  })
}

test "slow work gets one notice, and runs to its end" with scenarios {
  scenarios.run(work_for_a_while, autostart: false, () => {
    expect run_command("{each(11, 45)}")
      == CommandResult { stdout: "woke\n", stderr: "still working\n" }
  })
}
