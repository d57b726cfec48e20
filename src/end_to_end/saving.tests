// Files that can't be read or written, and saves that are interrupted.
import server/scenarios {
  CommandResult, check_all_or_nothing, check_concurrent, read_file, run_command, start_command,
}
import ./setup { last_list, merged, refused, with_tool }

test "files that can't be used" with scenarios {
  with_tool(() => {
    expect run_command("build missing") == refused("padlist: missing: no such file or folder\n")
    expect run_command("build community fixes -o ./fixes")
      == refused("padlist: --out would overwrite the input fixes\n")
    expect run_command("build community fixes -o community")
      == refused("padlist: --out would overwrite the input community\n")
    expect run_command("build community -o nowhere/out") == CommandResult {
      exit_code: 3,
      stderr: "padlist: the output was lost: nowhere/out: no such file or folder\n",
    }

    expect run_command("build").exit_code == 2
  })
}

test "whatever fails, the saved list is the old one or the new one" with scenarios {
  with_tool(() => check_all_or_nothing("build community fixes -o out"))
}

test "a build that can't save leaves the last list, or says that it hasn't" with scenarios {
  with_tool(() => {
    var ended = CommandResult {}
    simulate(only: [:error], () => { ended = run_command("build community fixes -o out") })
    if ended.exit_code == 0 or ended.stderr.contains("the new list is in place") {
      expect read_file("out") == merged
    } else if ended.exit_code == 2 or ended.stderr.contains("the output was lost") {
      expect read_file("out") == last_list
    } else {
      // It also couldn't read the file back, or couldn't write its message.
      expect ended.exit_code == 3
      expect ended.stderr == "" or ended.stderr.contains("may not have been saved")
      expect read_file("out") == merged or read_file("out") == last_list
    }
  })
}

test "a sync that fails once the list is replaced is reported as that" with scenarios {
  with_tool(() => {
    var ended = CommandResult {}
    simulate(replay: "error(Disk.sync_yielding, 2, failed(other))", () => {
      ended = run_command("build community fixes -o out")
    })

    expect ended == CommandResult {
      exit_code: 3,
      stderr: "padlist: the new list is in place, but may not last: out: the system reported an error\n",
    }
  })
}

test "two builds at once act as if one ran after the other" with scenarios {
  with_tool(() => check_concurrent("build community -o out", "build fixes -o out"))
}

test "a reader that goes away ends the tool with 141" with scenarios {
  with_tool(() => {
    process = start_command("build community")
    process.close_output()
    expect process.wait_for_exit(1m) == 141
  })
}
