// A scene runs the real main on a simulated machine, in a workspace named guide. Those here are for
// `init` and the command line, and each other command has a file of them in scenes/.
import server/scenarios { CommandResult, run_command }
import ./scenes/helpers/editor { both, refusal, save_both }

pub fn with_workspace(scene: fn()) {
  scenarios.run(main, autostart: false, () => {
    expect run_command("guide init") == CommandResult {}
    scene()
  })
}

test "someone else's folder is left alone" with scenarios {
  scenarios.run(main, autostart: false, files: [("guide/notes", "mine")], () => {
    expect refusal("init").contains("empty")
    expect refusal("save fees en -", "Fees") == "guide isn't a workspace, which `init` makes"
  })
}

test "any option but --only may be repeated" with scenarios {
  with_workspace(() => {
    save_both("fees", "Fees", "Droits")
    expect both("approve fees --en 2 --en 1 --fr 1") == "Approved fees as en 1 = fr 1.\n"
    expect both("publish --accept-loss --accept-loss").starts_with("Edition 1 is now live")
  })
}
