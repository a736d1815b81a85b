// Simulates the sample boards and checks their outcomes, for the tests in this folder.

import /model/parts { Corner }
import /model/reason { Reason }
import /model/samples { Board, is_close }
import /outcome { Outcome, Report }
import /startup { simulate_corners }

pub fn simulate_board(tested: Board, corners: [Corner]) -> List<Outcome> {
  simulate_corners(tested.circuit, tested.crystal, tested.amplifier, corners)
}

pub fn report_of(outcome: Outcome) -> Report {
  :reported(report) = outcome else panic("it's inconclusive")
  report
}

pub fn reason_of(outcome: Outcome) -> Reason? {
  if outcome is :inconclusive(inconclusive) { inconclusive.reason } else { none }
}

pub fn outcome_at(tested: Board, corner: Corner) -> Outcome { simulate_board(tested, [corner])[0] }

pub fn report_at(tested: Board, corner: Corner) -> Report { report_of(outcome_at(tested, corner)) }

pub fn seconds_to_start(report: Report) -> F64 {
  :starts_after(seconds) = report.startup else panic("it didn't start")
  seconds
}

pub fn expect_dead(outcome: Outcome, loop_gain: F64) {
  expect report_of(outcome).startup == :never_starts and report_of(outcome).peak_drive_level == 0.0
  expect is_close(report_of(outcome).loop_gain, loop_gain, 5e-3)
}

pub fn expect_start(outcome: Outcome, seconds: F64, watts: F64, is_overdriven: Bool) {
  report = report_of(outcome)
  expect is_close(seconds_to_start(report), seconds, 5e-3)
  expect is_close(report.drive_level, watts, 5e-3)
  expect report.is_overdriven == is_overdriven
}

pub fn expect_inconclusive(outcome: Outcome, corner: Corner, reason: Reason, loop_gain: F64) {
  :inconclusive(inconclusive) = outcome else panic("it got a report")
  expect inconclusive.corner == corner and inconclusive.reason == reason
  expect is_close(inconclusive.loop_gain, loop_gain, 5e-3)
}
