// These tests run the real main on a simulated machine.
import server/scenarios { read_file, run_command }

fn with_tool(scene: fn()) {
  scenarios.run(main, autostart: false, files: [("taken", "")], scene)
}

test "it saves the pages in a new folder, and the same ones for the same seed" with scenarios {
  with_tool(() => {
    ran = run_command("--level easy --seed 7 --out class/monday")
    expect ran.exit_code == 0 and ran.stdout.starts_with("Saved ladder-easy-7-plan.svg")
    expect run_command("-l easy -s 7") == ran

    for name in ["ladder-easy-7-plan.svg", "ladder-easy-7-key.svg"] {
      page = read_file("class/monday/{name}") else panic("it wasn't saved")
      expect page.starts_with("<svg") and read_file("./{name}") == page
      expect page.contains("The Key") == name.contains("key")
    }
  })
}

test "a seed that's picked at random makes the same puzzle again" with scenarios {
  with_tool(() => {
    ran = run_command("--level easy")
    seed = ran.stdout.split('-').get(2) else panic("no file was named")
    expect run_command("--level easy --seed {seed}") == ran
  })
}

test "a wrong option exits with 2, and a folder that can't be made with 1" with scenarios {
  with_tool(() => {
    for wrong in ["--level expert", "--seed -1", "--seed 4294967296", "--seed x", "extra"] {
      expect run_command(wrong).exit_code == 2
    }

    ran = run_command("--level easy --out taken")
    expect ran.exit_code == 1 and ran.stdout == "" and ran.stderr.contains("taken")
  })
}
