// These tests run the real main on a simulated machine.
import server/scenarios { CommandResult, read_file, run_command }

fn with_tool(scene: fn()) { scenarios.run(main, autostart: false, scene) }

fn says(arguments: Str) -> Text {
  result = run_command(arguments)
  expect result.exit_code == 0
  result.stderr
}

fn panels_saved() -> Int { read_file("slate.svg")?.count("<g class='panel'") else 0 }

fn refusal(exit_code: u8, message: Str) -> CommandResult {
  CommandResult { exit_code, stderr: "lullaby: {message}\n" }
}

test "play says how the game stands" with scenarios {
  with_tool(() => {
    expect says("play 1")
      == "After 0 beats the turtle has heard 0 of 3 notes. From its start, the cave can be won in 14.\n"
    expect says("play 1 .drd....d....")
      == "After 13 beats the turtle has heard 2 of 3 notes. From its start, the cave can be won in 14.\n"
    expect says("play 1 .DRD....D.....")
      == "The turtle is asleep after 14 beats, the fewest possible.\n"
    expect says("play 1 ....") == "Note 2 came out of turn on beat 4, and startled the turtle.\n"
  })
}

test "the cave's fewest beats don't read as the beats that this game still needs" with scenarios {
  with_tool(() => {
    moves = "dr{".".repeat(20)}"
    verdict =
      "After 22 beats the turtle has heard 0 of 3 notes. From its start, the cave can be won in 14."
    expect says("play 1 {moves} -o slate.svg") == "{verdict}\n"
    expect read_file("slate.svg") is some(slate) and slate.contains("aria-label='{verdict}'")
    expect hint_for("1 {moves}")[0].contains("Beats to go: 16.")
  })
}

test "play says when a game is lost, though the turtle isn't startled yet" with scenarios {
  with_tool(() => {
    expect says("play 1 .")
      == "After 1 beat the turtle has heard 0 of 3 notes. From its start, the cave can be won in 14.\n"

    lost = "After 2 beats the turtle has heard 0 of 3 notes. The game can't be won any more."
    expect run_command("play 1 .. -o slate.svg")
      == CommandResult { exit_code: 0, stderr: "{lost}\n" }
    slate = read_file("slate.svg") else panic("no slate")
    expect slate.contains(lost.replace("'", "&#39;")) and not slate.contains("can be won")
  })
}

test "solve finishes the game from where the player left it" with scenarios {
  with_tool(() => {
    expect says("solve 1 dr")
      == "The solver's ending: .ullddlurrrd.........\nThe turtle is asleep after 23 beats. It can be done in 14.\n"
    expect says("solve 1 .drd....d.....") == says("play 1 .drd....d.....")
    expect run_command("solve 1 ....")
      == refusal(1, "no ending can follow these moves, so go back to '.'")
    expect run_command("solve 21 .")
      == refusal(1, "no ending can follow these moves, so start again")
  })
}

test "solve gives its ending before it saves the slate" with scenarios {
  with_tool(() => {
    ending = "The solver's ending: uu........\n"
    verdict = "The turtle is asleep after 14 beats, the fewest possible.\n"
    expect run_command("solve 5 rrdl -o slate.svg")
      == CommandResult { exit_code: 0, stderr: ending + verdict }

    unsaved = run_command("play 5 -o missing/slate.svg").stderr
    expect run_command("solve 5 rrdl -o missing/slate.svg")
      == CommandResult { exit_code: 3, stderr: ending + unsaved }
  })
}

test "a move that isn't allowed is refused" with scenarios {
  with_tool(() => {
    expect run_command("play 1 .u") == refusal(2, "move 2 (up) runs into rock")
    expect run_command("solve 1 l") == refusal(2, "move 1 (left) runs into the eel's own neck")
    expect run_command("play 1 .....") == refusal(2, "the game is over before move 5")
    expect run_command("play 1 dx")
      == refusal(2, "'x' isn't a move: use u, d, l and r to glide, . to lie still, and w to wait")
    expect run_command("play one") == refusal(2, "SEED has to be an integer (see --help)")
  })
}

test "the slate is printed, or saved if there's a file to save it in" with scenarios {
  with_tool(() => {
    printed = run_command("play 1 .d").stdout
    expect printed.starts_with("<svg ") and printed.ends_with("</svg>\n")
    expect printed.contains("After 2 beats the turtle has heard 0 of 3 notes.")
    expect run_command("play 1 .d -o slate.svg").stdout == ""
    expect read_file("slate.svg") == printed

    // A command that's refused leaves the last slate alone.
    expect run_command("play 1 u -o slate.svg").exit_code == 2
    expect run_command("solve 1 .... -o slate.svg").exit_code == 1
    expect read_file("slate.svg") == printed

    expect run_command("play 1 -o missing/slate.svg")
      == refusal(3, "couldn't write the slate: \"missing/slate.svg\": no such file or folder")
  })
}

fn hint_for(arguments: Str) -> List<Text> {
  result = run_command("hint {arguments}")
  expect result.exit_code == 0 and result.stderr == "" and result.stdout.ends_with("\n")
  result.stdout.lines().map(line => copy line)
}

test "a hint says whether the game is on course, and what to do next" with scenarios {
  with_tool(() => {
    expect hint_for("5") == ["On course. Beats to go: 14.", "Next: swallow note 1 on beat 1."]
    expect hint_for("5 'RDL .'") == [
      "Off course since beat 2. Beats to go: 11. Beats wasted: 1.",
      "Next: swallow note 3 on beat 6.",
    ]
    expect hint_for("1 .drd....")
      == ["On course. Beats to go: 6.", "Next: hum note 1 left on beat 9."]
    expect hint_for("1 .drd....d....") == ["On course. Beats to go: 1.", "Next: let the notes fly."]
    expect hint_for("1 .drd....d.....") == ["On course. Beats to go: 0.", "The turtle is asleep."]
  })
}

test "a hint says where a game was lost, and goes on from the beat before" with scenarios {
  with_tool(() => {
    expect hint_for("7 'DDR ..r.'") == [
      "Lost on beat 5. Go back to 'ddr.'.",
      "On course. Beats to go: 15.",
      "Next: swallow note 1 on beat 7.",
    ]
    expect hint_for("3 .l.d") == [
      "Lost on beat 3. Go back to '.l'.",
      "Off course since beat 1. Beats to go: 20. Beats wasted: 3.",
      "Next: swallow note 3 on beat 3.",
    ]
    expect hint_for("21 .") == [
      "Lost on beat 1. Start again.",
      "On course. Beats to go: 18.",
      "Next: swallow note 3 on beat 1.",
    ]

    // The turtle is only startled on beat 4.
    expect hint_for("1 ..")[0] == "Lost on beat 2. Go back to '.'."
    expect hint_for("1 ....") == hint_for("1 ..")
  })
}

test "a hint shows as many moves as it's asked for, if the ending has that many" with scenarios {
  with_tool(() => {
    expect hint_for("5 'RDL .' --show 3") == hint_for("5 rdl.") + ["Play: 'rdl. uu.'"]
    expect hint_for("7 ddr..r. --show 2") == hint_for("7 ddr..r.") + ["Play: 'ddr. rr'"]
    expect hint_for("21 . --show 1") == hint_for("21 .") + ["Play: 'd'"]
    expect hint_for("1 .drd....d.... --show 5")
      == ["On course. Beats to go: 1.", "Next: let the notes fly.", "Play: '.drd....d.... .'"]
    expect hint_for("-1 --show +2")
      == ["On course. Beats to go: 18.", "Next: swallow note 2 on beat 2.", "Play: 'uu'"]
    for many in ["6", "+6", "99", "9".repeat(30)] {
      expect hint_for("1 .drd.... --show {many}")
        == hint_for("1 .drd....") + ["Play: '.drd.... d.....'"]
    }

    expect hint_for("5 rdl.uu......... --show 2")
      == ["Off course since beat 2. Beats to go: 0. Beats wasted: 1.", "The turtle is asleep."]
  })
}

test "--show only takes a whole number from 1 up" with scenarios {
  with_tool(() => {
    for count in ["0", "00", "-1", "1.5", "1e3", "two", "+", "''", "' 1'"] {
      expect run_command("hint 5 --show {count}")
        == refusal(2, "--show must be a whole number from 1 up (see --help)")
    }
  })
}

test "a hint refuses what play does" with scenarios {
  with_tool(() => {
    for arguments in ["1 .u", "1 l", "1 .....", "1 dx", "one", "9223372036854775808"] {
      refused = run_command("hint {arguments} -o slate.svg")
      expect refused.exit_code == 2 and refused == run_command("play {arguments}")
    }

    expect run_command("hint 1 --show 0 -o slate.svg").exit_code == 2
    expect read_file("slate.svg") is none
  })
}

test "a hint's lines are printed once its slate is saved, and not if it can't be" with scenarios {
  with_tool(() => {
    expect hint_for("7 ddr..r. --show 2 -o slate.svg") == hint_for("7 ddr..r. --show 2")
    slate = read_file("slate.svg") else panic("no slate")
    expect slate.contains("Lost on beat 5.") and panels_saved() == 1 + 7 + 2

    for seed in [1, 5] {
      expect run_command("hint {seed} -o missing/slate.svg")
        == refusal(3, "couldn't write the slate: \"missing/slate.svg\": no such file or folder")
    }
  })
}

test "a w plays as that many periods would, and draws the same slate" with scenarios {
  with_tool(() => {
    expect says("play 5 rrdluuwww -o slate.svg")
      == "The turtle is asleep after 14 beats, the fewest possible.\n"
    expect read_file("slate.svg") == run_command("play 5 rrdluu........").stdout
    expect run_command("play 5 rrdluuW") == run_command("play 5 rrdluu...")
    expect run_command("play 5 'rrdluu w w'") == run_command("play 5 rrdluu......")
    expect run_command("solve 5 rrdluu.w") == run_command("solve 5 rrdluu...")
    expect says("play 1 ww") == "Note 2 came out of turn on beat 4, and startled the turtle.\n"
    expect run_command("play 1 ww -o slate.svg")
      == CommandResult { exit_code: 0, stderr: says("play 1 ....") }
    expect hint_for("5 rrdluuwww") == ["On course. Beats to go: 0.", "The turtle is asleep."]

    _ = hint_for("25 rrwu --show 2 -o waited.svg")
    _ = hint_for("25 rr...u --show 2 -o counted.svg")
    expect read_file("waited.svg") is some(slate) and read_file("counted.svg") == slate
  })
}

test "a w is refused if nothing would happen, and a refusal counts letters" with scenarios {
  with_tool(() => {
    for command in ["play -o slate.svg", "solve -o slate.svg", "hint -o slate.svg"] {
      expect run_command("{command} 1 dww")
        == refusal(2, "move 3 (wait) has no end, since nothing would happen")
      expect run_command("{command} 5 rrdluuwu") == refusal(2, "move 8 (up) runs into rock")
      expect run_command("{command} 5 'rrd luu www w'")
        == refusal(2, "the game is over before move 10")
      expect run_command("{command} 1 ww.") == refusal(2, "the game is over before move 3")
      expect run_command("{command} 1 ....W") == refusal(2, "the game is over before move 5")
    }

    expect read_file("slate.svg") is none
  })
}

test "the help says how to wait" with scenarios {
  with_tool(() => { expect run_command("--help").stdout.contains("A w waits") })
}

test "a wait that's kept is given back as a w, and periods as periods" with scenarios {
  with_tool(() => {
    expect hint_for("5 'rrdluu W' --show 2")
      == ["On course. Beats to go: 5.", "Next: hum note 2 right on beat 12.", "Play: 'rrdluuw ..'"]
    expect hint_for("7 ddr.rrd.lllwu --show 9") == [
      "Off course since beat 16. Beats to go: 4. Beats wasted: 1.",
      "Next: hum note 3 right on beat 19.",
      "Play: 'ddr.rrd.lllwu ....'",
    ]
    expect hint_for("25 rrwu --show 2") == [
      "Lost on beat 6. Go back to 'rrw'.",
      "Off course since beat 1. Beats to go: 15. Beats wasted: 1.",
      "Next: swallow note 2 on beat 8.",
      "Play: 'rrw ..'",
    ]
    expect run_command("solve 25 rrwu")
      == refusal(1, "no ending can follow these moves, so go back to 'rrw'")
    expect hint_for("5 rrdluu...w. --show 9").last() == "Play: 'rrdluu...w. .'"
    expect hint_for("5 rrdluu..w --show 9").last() == "Play: 'rrdluu..w .....'"
  })
}

test "of a wait that loses the game, the beats that can be kept are periods" with scenarios {
  with_tool(() => {
    expect hint_for("5 w --show 3") == hint_for("5 .... --show 3")
    expect hint_for("5 w --show 3") == [
      "Lost on beat 3. Go back to '..'.",
      "Off course since beat 1. Beats to go: 14. Beats wasted: 2.",
      "Next: swallow note 1 on beat 3.",
      "Play: '.. rdl'",
    ]
    expect hint_for("5 w")[0] == "Lost on beat 3. Go back to '..'."
    expect hint_for("1 ww")[0] == "Lost on beat 2. Go back to 'w'."
    expect hint_for("21 w")[0] == "Lost on beat 1. Start again."
    expect run_command("solve 5 ww")
      == refusal(1, "no ending can follow these moves, so go back to '..'")
  })
}

// These are the moves of a game in cave 38 that has so many beats, most of them in waits.
fn long_game(beats: Int) -> Text { "38 l{"w".repeat(132)}{".".repeat(beats - 987)}" }

test "a game of 1,000 beats is drawn whole, and the solver's beats don't count" with scenarios {
  set_time_limit(120s)
  with_tool(() => {
    expect says("play {long_game(1000)} -o slate.svg").starts_with("After 1,000 beats")
    expect panels_saved() == 1 + 1000
    expect says("solve {long_game(1000)} -o slate.svg").contains("asleep after 1,020 beats")
    expect panels_saved() == 1 + 1020
    _ = hint_for("{long_game(1000)} --show 3 -o slate.svg")
    expect panels_saved() == 1 + 1000 + 3
  })
}

test "a longer game is refused, and leaves the old slate as it was" with scenarios {
  with_tool(() => {
    too_long = refusal(2, "a game of 1,001 beats is too long to draw, since the limit is 1,000")
    _ = says("play 1 -o slate.svg")
    slate = read_file("slate.svg")
    for command in [
      "play", "solve", "play -o slate.svg", "solve -o slate.svg", "hint -o slate.svg",
    ] {
      expect run_command("{command} {long_game(1001)}") == too_long
    }

    expect read_file("slate.svg") == slate
    expect hint_for(long_game(1001)) == [
      "Off course since beat 1. Beats to go: 21. Beats wasted: 1006.",
      "Next: hum note 2 right on beat 1002.",
    ]
  })
}

test "the beats that a hint takes back count toward the limit" with scenarios {
  with_tool(() => {
    moves = "1 dr{".".repeat(984)}..ul.dr.u...l.."
    expect hint_for(moves)[0].starts_with("Lost on beat 999.")
    expect run_command("hint {moves} -o slate.svg").stderr.contains("1,001 beats is too long")
  })
}

test "a move that isn't allowed, or a game that can't be solved, is reported first" with scenarios {
  with_tool(() => {
    waits = "l{"w".repeat(140)}"
    for command in ["play", "solve", "hint -o slate.svg"] {
      expect run_command("{command} 38 {waits}r")
        == refusal(2, "move 142 (right) runs into the eel's own neck")
    }

    expect run_command("solve 38 {waits}dw")
      == refusal(1, "no ending can follow these moves, so go back to '{waits}d....'")
    expect run_command("play 38 {waits}dw").stderr.contains("too long to draw")
  })
}
