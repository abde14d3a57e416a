// Runs the real main on a simulated machine, for the tests of the whole command.
import server/scenarios { CommandResult, main_host, read_file, run_command }
import ./main

// Runs a test's commands on a machine that has this map in town.map.
pub fn with_map(map: Str, scene: fn()) {
  scenarios.run(main.main, autostart: false, files: [("town.map", map)], scene)
}

pub data Output { report: Text, picture: Text }

// What a command makes of this map. It has to succeed, with no message.
pub fn output_of(map: Str, options: Str = "") -> Output {
  var output = Output { report: "", picture: "" }
  with_map(map, () => {
    run = run_command("town.map out.svg {options}")
    expect run == CommandResult { stdout: run.stdout }
    output = Output { report: run.stdout, picture: read_file("out.svg") else panic("it was saved") }
  })

  // In the picture of a change, the right panel's road stays open or stays closed.
  is_change = options.contains("--open") or options.contains("--close")
  expect output.picture.contains(" stays ") == is_change
  output
}

// The command has to end with this code and this message. It prints no report, and no file is
// written or changed.
pub fn check_refusal(map: Str, arguments: Str, exit_code: u8, message: Str) {
  with_map(map, () => {
    before = main_host().edit_disk(disk => copy disk.files)
    expect run_command(arguments) == CommandResult { exit_code, stderr: "slowroad: {message}\n" }
    expect main_host().edit_disk(disk => copy disk.files) == before
  })
}
