// What the commands say about input that they can't read.
import server/scenarios { run_command, write_file }
import ../main { refusal, with_tool }

test "input that can't be read gets exit code 2" with scenarios {
  with_tool(() => {
    expect run_command("check nowhere plan") == refusal(2, "nowhere: no such file or folder")
    expect run_command("check town -", input: [255]) == refusal(2, "-: this isn't UTF-8 text")
    expect run_command("check town -") == refusal(2, "-:1: the plan is empty")
    expect run_command("replay town -") == refusal(2, "-:1: the plan is empty")
    write_file("bad", "\ndepot")
    expect run_command("check bad plan") == refusal(2, "bad:2: expected `depot NAME`")
    expect run_command("check town").exit_code == 2
  })
}

test "every command refuses a problem with no stations, whatever the plan is" with scenarios {
  text = each(
    "",
    "\u{feff} \r\n",
    "# Monday\n\n# station Hill capacity 9 stock 8 target 3\n",
    "depot station\n",
    "depot Yard\ndepot Shed\nroad Yard Shed 4\nvan Red capacity 5 load 2 shift 60 base Yard\nstop 3\n",
  )
  with_tool(() => {
    write_file("bare", text)
    write_file("idle", "route Red\n")
    refused = refusal(2, "./bare:1: the problem has no stations")
    expect run_command("plan ./bare") == refused
    for command in ["check", "replay"] {
      expect run_command("{command} ./bare idle") == refused
      expect run_command("{command} ./bare -", input: "route Red\npick 5 Hill\n") == refused
      expect run_command("{command} ./bare nowhere") == refused
    }
  })
}

test "a mistake on a line is reported ahead of having no stations" with scenarios {
  with_tool(() => {
    write_file("bad", "depot Yard\nstaton Hill capacity 5 stock 5 target 2\n")
    keywords = "station, depot, van, road, oneway, stop, range, keep, handling"
    expect run_command("plan bad")
      == refusal(2, "bad:2: expected one of {keywords}, but found staton")

    // Roads are read in a later pass than places.
    write_file("bad", "depot Yard\nroad Yard Hill 4\n")
    expect run_command("plan bad") == refusal(2, "bad:2: there's no station or depot called Hill")
  })
}

test "every command refuses a range that leaves out its target" with scenarios {
  command = each("plan bad", "check bad plan", "replay bad plan")
  with_tool(() => {
    write_file("bad", "station Hill capacity 15 stock 4 target 8\nrange Hill 2 to 7\n")
    expect run_command(command) == refusal(2, "bad:2: Hill's range leaves out its target")
  })
}
