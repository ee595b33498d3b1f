import server/scenarios { run_command }

test "the demo compares the worst operation with the budget" with scenarios {
  scenarios.run(main, autostart: false, () => {
    roomy = run_command("--cells 2000")
    expect roomy.exit_code == 0 and roomy.stdout.contains("within the budget of 12")

    tight = run_command("--cells 2000 --budget 1")
    expect tight.exit_code == 1 and tight.stdout.contains("OVER the budget of 1")

    exact = run_command("--cells 0 --budget 1")
    expect exact.exit_code == 0 and exact.stdout.contains("1 bucket, within the budget of 1")
  })
}
