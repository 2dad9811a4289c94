// Where the poem comes from, what can't be read, and a pipe that closes.
import server/scenarios { CommandResult, run_command, start_command }
import ../main { bad_request_result, with_tool }

test "a poem comes from a file or from standard input" with scenarios {
  with_tool(() => {
    expect run_command("fit -w 40 poem.txt") == CommandResult { stdout: "rain\n        falls\n" }
    expect run_command("fit -w 40", input: "a  b") == CommandResult { stdout: "a  b\n" }
  })
}

test "input that can't be read is refused" with scenarios {
  with_tool(() => {
    expect run_command("fit -w 40 x") == bad_request_result("\"x\": no such file or folder")
    expect run_command("fit -w 40", input: [0xff])
      == bad_request_result("the poem isn't plain text in UTF-8")
    expect run_command("fit -w 40", input: "a\n\u{1b}")
      == bad_request_result("line 2 has a control character, U+001B")
  })
}

test "a reader that goes away ends the tool with 141" with scenarios {
  with_tool(() => {
    process = start_command("fit -w 40 poem.txt")
    process.close_output()
    expect process.wait_for_exit(1m) == 141
  })
}

test "words stay aligned across tabs, wide characters and CR LF" with scenarios {
  with_tool(() => {
    expect run_command("fit --width 8 --pin align", input: "雨\train\r\n\tfalls\r\n")
      == CommandResult { stdout: "雨 rain\n   falls\n" }
  })
}
