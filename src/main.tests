// These tests run the real main on a simulated machine.
import server/scenarios { CommandResult, run_command }

const kestrel: Str = embed "../examples/kestrel.json"

fn with_tool(scene: fn()) {
  scenarios.run(
    main,
    autostart: false,
    files: [("kestrel.json", kestrel), ("bad.json", "[")],
    scene,
  )
}

test "a design is read" with scenarios {
  with_tool(() => {
    expect run_command("kestrel.json") == CommandResult { stdout: "Kestrel 3U: 8 panels\n" }
  })
}

test "bad input exits with 2" with scenarios {
  with_tool(() => {
    expect run_command("x")
      == CommandResult { exit_code: 2, stderr: "wings: x: no such file or folder\n" }
    expect run_command("bad.json").exit_code == 2
  })
}
