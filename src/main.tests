// The tests in command/ run the real main on a simulated machine. These need main's private names.
import server/scenarios { CommandResult, run_command }

pub fn with_tool(scene: fn()) {
  scenarios.run(
    main,
    autostart: false,
    files: [("old.svg", "an earlier picture"), ("old.txt", "earlier steps")],
    scene,
  )
}

pub type Side = Int where 1 <= it <= 10_000

// Making a puzzle this large takes too long for a test, so this command stops after its options.
fn stop_after_options() -> u8 {
  _ = read_options() catch e { return cli.report(e) }
  0
}

test "the options of a window that's just within the limit are accepted" (side: Side)
    with scenarios {
  scenarios.run(stop_after_options, autostart: false, () => {
    for columns in [side, 1, 2, 100, 10_000] {
      expect run_command("--columns {columns} --rows {10_000 / columns}") == CommandResult {}
    }

    expect run_command("--columns 666") == CommandResult {}
    expect run_command("--rows 1000") == CommandResult {}
  })
}
