// These tests run the real main on a simulated machine.
import server/scenarios { CommandResult, run_command, write_file }
import ./fixtures { small_json, small_json_with }

fn with_tool(scene: fn()) {
  scenarios.run(main, autostart: false, () => {
    write_file("small.json", small_json)
    scene()
  })
}

test "check accepts a good campaign, and says what's wrong with a bad one" with scenarios {
  with_tool(() => {
    expect run_command("check small.json") == CommandResult { stdout: "3 customers on 3 servers\n" }
    write_file("bad.json", small_json_with([("cedar", "ash")]))
    expect run_command("check bad.json")
      == CommandResult { exit_code: 2, stderr: "pools: two servers are named ash\n" }
    expect run_command("check x")
      == CommandResult { exit_code: 2, stderr: "pools: \"x\": no such file or folder\n" }
  })
}

test "a damaged file is read or refused, without a panic" (position: u16, new_byte: u8?) {
  var input = copy small_json
  index = Int(position) % input.size
  if new_byte is some(byte) { input[index] = byte } else { input.truncate(index) }
  _ = campaign_file.parse(input) catch InvalidCampaign(_) {}
}
