// What survives kills, power cuts and a failing disk.
import io
import sim
import server/scenarios { main_host, power_loss, run_command, write_file }
import ./machine { logged, with_machine }
import ./messages { contest_reply, mode_reply }
import ./samples { first_line, second_line, two_entries }

// Whether a run has left a line whose sync failed. That's the one excuse for losing the next run's
// contacts.
fn has_unsaved_line() -> Bool { main_host().edit_disk(disk => disk.has_lost_writes()) }

// Follows a faulty run of `two_entries` with another run, and then with a power cut. `is_excused`
// only covers the second run's contact, since the first run stops at a failed sync.
fn check_after_faults(faulty_output: Str, is_excused: Bool = false, cuts_power: Bool = true) {
  resumed = run_command("log", input: ":grid FN31\nN3DEF 144 FN42")
  expect resumed.exit_code == 0
  if cuts_power { power_loss() }

  reported = faulty_output.count("#")
  kept = logged().filter(line => line.ends_with(" 144 FN31 FN42")).map(line => copy line[..5])
  expect kept.size >= reported and "K1ABC W2XYZ".starts_with(kept[..reported].join(" "))
  if is_excused { return }

  expect kept.size > reported
  expect kept.join(" ") is "N3DEF" | "K1ABC N3DEF" | "K1ABC W2XYZ N3DEF"
  expect resumed.stdout.contains("Score {kept.size} (")
}

test "whatever fails, the contacts that were reported stay logged, and logging goes on"
    with scenarios {
  // Any two of these are tried together, with no excuse. The next tests try all three.
  left_out: sim.FaultKind = each(:error, :crash, :power_loss)
  with_machine(() => {
    ran = simulate(except: [left_out], () => run_command("log", input: two_entries))
    check_after_faults(ran.stdout, cuts_power: left_out is not :power_loss)
  })
}

test "with errors, kills and power cuts together, only what follows an unsaved line can be lost"
    with scenarios {
  with_machine(() => {
    ran = simulate(() => run_command("log", input: two_entries))
    check_after_faults(ran.stdout, is_excused: has_unsaved_line())
  })
}

// `simulate` mostly tries one fault at a time, so this one makes sure of all three in every run.
test "whichever change to the disk fails, and wherever a kill comes, a power cut loses no more"
    with scenarios {
  (change, operation) = (each(0..12), each(1..=100))
  with_machine(() => {
    main_host().edit_disk(disk => { disk.failing_changes = [change] })
    (ran, killed) = sim.pause_at_file_operation(
      operation,
      1m,
      () => run_command("log", input: two_entries),
      caller => sim.kill(caller),
    )
    if operation == 100 { expect killed is none }  // So no operation was left out.
    if change == 11 and killed is none { expect ran.exit_code == 0 }  // Nor was any change.

    main_host().edit_disk(disk => { disk.failing_changes = [] })
    is_excused = has_unsaved_line()
    if killed is none { expect not is_excused }
    check_after_faults(ran.stdout, is_excused)
  })
}

test "whatever fails, nothing that the log held is changed, however it ended" with scenarios {
  (earlier, count) = each((first_line, 1), (first_line.trim(), 1), (second_line[..39], 0))
  with_machine(() => {
    write_file("log", earlier)
    io.sync("log")
    io.sync_parent("log")
    var reported = 0
    simulate(() => {
      reported = run_command("log", input: ":grid FN31\nW2XYZ 144 FN42").stdout.count("#")
    })

    power_loss()
    expect io.read("log").starts_with(earlier)
    resumed = run_command("log", input: ":grid FN31\nW2XYZ 144 FN42")
    expect resumed.exit_code == 0
    expect resumed.stdout.ends_with("{(count + 1).with_noun("point", "points")} x 1 mult)\n")
    if reported > 0 { expect resumed.stdout.contains("DUPE") }
  })
}

const settings = ":contest K2ROV/R JAN\n:mode CW"

// Checks that the log still has each of `settings` that the output says is set.
fn check_settings_kept(output: Str) {
  power_loss()
  resumed = run_command("log")
  expect resumed.exit_code == 0
  for told in [contest_reply, mode_reply] {
    if output.contains(told) { expect resumed.stdout.contains(told) }
  }
}

test "whatever fails, a contest or a mode that was reported survives a power cut" with scenarios {
  with_machine(() => {
    ran = simulate(() => run_command("log", input: settings))
    check_settings_kept(ran.stdout)
  })
}

test "a contest or a mode that a run starts with survives a power cut, even after a kill"
    with scenarios {
  operation = each(1..=80)
  with_machine(() => {
    (ran, killed) = sim.pause_at_file_operation(
      operation,
      1m,
      () => run_command("log", input: settings),
      caller => sim.kill(caller),
    )
    if operation == 80 { expect killed is none }  // So no operation was left out.

    check_settings_kept(ran.stdout + run_command("log").stdout)
  })
}
