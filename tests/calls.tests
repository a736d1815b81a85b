// Tests a call with several corners: their order, their tasks, and how it fails.

import tasks
import /model/parts { Corner }
import /model/reason { Reason }
import /model/samples {
  amplifier_through, at_supply, inverter, is_close, quartz_board, ringing_board, room,
  squegging_board,
}
import /startup { Problem }
import ./helpers {
  expect_dead, expect_inconclusive, expect_start, outcome_at, reason_of, report_at, report_of,
  seconds_to_start, simulate_board,
}

test "a corner that squegs doesn't lose the dead one or the overdriven one beside it" {
  outcomes = simulate_board(squegging_board(), [2.0, 3.0, 5.0].map(at_supply))
  expect_dead(outcomes[0], 0.335)
  expect_inconclusive(outcomes[1], at_supply(3.0), :squegs, 1.672)
  expect_start(outcomes[2], 2.91e-3, 134.3e-6, is_overdriven: true)
}

test "a corner that rings at half the frequency doesn't lose the others" {
  outcomes = simulate_board(ringing_board(), [3.0, 0.5, 0.1].map(at_supply))
  expect_inconclusive(outcomes[0], at_supply(3.0), :subharmonic, 9.33)
  expect is_close(seconds_to_start(report_of(outcomes[1])), 2.73, 5e-3)
  expect report_of(outcomes[2]).startup == :never_starts
}

test "a corner that's too extreme still fails the call, even after an inconclusive one" {
  corners = [3.0, 0.5, 0.1, 1e200].map(at_supply)
  expect simulate_board(ringing_board(), corners) fails :unresolvable(3)
}

test "reports keep the corners' order, though the quick ones finish first" {
  // The low supplies never start, so those tasks end at once. There are more than run at a time.
  amplifier = inverter(4e-4, 1e-4)
  corners = List.filled_by(20, i => Corner {
    supply: if i % 9 == 0 { 3.0 } else { 1.0 },
    temperature: F64(i),
  })

  alone = corners.map(corner => report_at(quartz_board(amplifier), corner))
  expect alone.map(report => report.corner) == corners
  expect alone.count(report => report.startup is :starts_after(_)) == 3
  simulate(only: [], () => {
    expect simulate_board(quartz_board(amplifier), corners).map(report_of) == alone
  })
}

test "a stalled corner and dead ones keep their places, in any order of tasks" {
  amplifier = amplifier_through([(1.5 - 1e-9, -1e-12), (1.5 + 1e-9, 1e-12)])
  corners = [room, Corner { ..room, supply: 0.2 }, Corner { ..room, supply: 0.1 }]
  simulate(only: [], () => {
    reports = simulate_board(quartz_board(amplifier), corners).map(report_of)
    expect reports.map(report => report.corner) == corners
    expect reports.map(report => report.startup) == [:stalls, :never_starts, :never_starts]
  })
}

test "no corners give no reports" {
  expect simulate_board(quartz_board(inverter(1e-3, 1e-3)), []).is_empty()
}

test "a corner that overflows is named" {
  corners = [Corner { ..room, supply: 0.1 }, Corner { ..room, supply: 1e200 }]
  expect simulate_board(quartz_board(inverter(1e-3, 1e-3)), corners) fails :unresolvable(1)
}

test "of two corners that fail, the first is named, though the second fails sooner" {
  // The first fails only once it has grown enough to use the leap, and the second at once.
  amplifier = amplifier_through([(0.0, -1.5e-3), (2.0, 5e-4), (2.5, 1e-3), (2.500001, 10.0)])
  corners = [room, Corner { ..room, supply: 1e200 }]
  simulate(only: [], () => {
    expect simulate_board(quartz_board(amplifier), corners) fails :unresolvable(0)
  })
}

test "a call ends as it would if its corners were simulated one at a time" {
  // These never start, overflow at once, and ring. The first that fails alone decides.
  supplies = List.filled_by(3, _ => each(0.1, 1e200, 3.0))
  corners = supplies.map(at_supply)
  match supplies.find(1e200) {
    none => expect simulate_board(ringing_board(), corners).map(outcome => reason_of(outcome))
      == supplies.map(supply => if supply == 3.0 { Reason.subharmonic } else { none })
    some(i) => expect simulate_board(ringing_board(), corners) fails Problem.unresolvable(i)
  }
}

test "each corner gets what it would get alone, whatever its neighbor does" {
  set_time_limit(120s)

  // At these supplies a board is dead, starts, and squegs or rings.
  (tested, supplies) =
    each((squegging_board(), [2.0, 5.0, 3.0]), (ringing_board(), [0.1, 0.5, 3.0]))
  corners = List.filled_by(2, _ => at_supply(each(supplies)))
  expect simulate_board(tested, corners) == corners.map(corner => outcome_at(tested, corner))
}

test "a canceled call fails, and doesn't report half a start-up" {
  _ = tasks.within(1ms, () => {
    _ = tasks.sleep(1s)
    expect report_at(quartz_board(inverter(1e-3, 1e-3)), room) fails :canceled
  })
}

test "a problem's message names the corner" {
  expect "{Problem.unresolvable(7)}".contains("index 7 is too extreme")
}
