// A power cut costs nothing that was in the logbook at the last quit.
import server/scenarios { start_command }
import /src/screen { carries_on, not_saved, seconds_on, warning }
import /src/script { route_of }
import /test/typing { typed }
import ./machine {
  kill, logbook_bytes, on_new_machine, press, quit, screen_of, start, zero_logbook,
}

test "a power cut loses nothing from an earlier run that was quit" with scenarios {
  on_new_machine(() => {
    quit(start("99", "Time 0:00"), "→ Q")
    press(start("99", "Time 0:01"), "→×2", "Time 0:03")
    scenarios.power_loss()
    expect seconds_on(screen_of(start("99", carries_on))) is some(1..=3)
  })
}

test "whenever the power fails, the logbook opens, with what it had at the last quit"
    with scenarios {
  set_time_limit(300s)
  on_new_machine(() => {
    quit(start("99", "Time 0:00"), "→ Q")
    simulate(only: [:crash, :power_loss], () => {
      game = start_command("99", has_terminal: true)
      game.type_text(typed("→ ← ".repeat(8) + "Q"))
      scenarios.wait(1s)
      kill(game)
    })

    resumed = screen_of(start("99", "Time"))
    expect not resumed.contains(warning) and seconds_on(resumed) is some(1..=17)
  })
}

test "zeros among the moves since the last quit cost only those, but earlier ones are damage"
    with scenarios {
  set_time_limit(120s)
  on_new_machine(() => {
    quit(start("4", "Time 0:00"), "{route_of(4)} Q")
    cut_off = start("2", "Time 0:00")
    press(cut_off, "→ ← ".repeat(150), "Time 5:00")
    kill(cut_off)
    zero_logbook(4096, 8191)

    game = start("4", "Time 0:00")
    expect not screen_of(game).contains(warning)
    expect press(game, "L", "Logbook").lines()[1..4]
      == ["Tower 2   under way at 1:59", "Tower 4   best 7:27 ★★★", ""]
    press(game, "Enter →", "Time 2:00")
    kill(game)
    quit(start("2", "Time 2:00"))

    zero_logbook(20, 29)
    damaged = logbook_bytes()
    unsaved = start("2", warning)
    expect screen_of(unsaved).contains("Time 0:00") and screen_of(unsaved).contains(not_saved)
    quit(unsaved, "→ Q Y")
    expect logbook_bytes() == damaged
  })
}
