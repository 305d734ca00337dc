// These tests run the real main on a simulated machine.
import server/scenarios { CommandResult, run_command, write_file }

with scenarios

const pool_json = `
  {
    "memory_budget_mb": 400,
    "languages": {
      "python": {"version": "3.12", "command": ["python3.12"], "memory_mb": 100},
      "java": {"version": "21", "command": ["java21"], "memory_mb": 300}
    }
  }
  `

fn with_pool(scene: fn()) {
  scenarios.run(main, autostart: false, files: [("judge/pool.json", pool_json)], scene)
}

fn warmpool(arguments: Str, input: Str = "") -> CommandResult {
  run_command("--pool judge {arguments}", input)
}

test "check says what's wrong with a config" {
  with_pool(() => {
    expect warmpool("check") == CommandResult {}
    write_file("judge/pool.json", pool_json.replace("400", "200"))
    expect warmpool("check") == CommandResult {
      exit_code: 1,
      stderr: "warmpool: pool.json: one java runner needs more than the whole memory budget\n",
    }

    expect run_command("--pool elsewhere check").exit_code == 1
  })
}
