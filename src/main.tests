import server/scenarios { run_command }

fn with_tool(scene: fn()) { scenarios.run(main, autostart: false, scene) }

test "the stops are listed in order" with scenarios {
  with_tool(() => {
    expect run_command("stops").stdout.starts_with("Airport\nAllsops\nBomas\n")
  })
}
