import ./model/samples { quartz, room }
import ./outcome { Inconclusive, Startup }

const limits = Limits { least_loop_gain: 4.0, deadline: 0.01, least_drain_swing: 3.0 }
const crystal = Crystal { ..quartz, max_drive_level: 12.0 }

// It meets every limit exactly.
const barely = Report {
  corner: room,
  transconductance: 1e-3,
  loop_gain: 4.0,
  startup: :starts_after(0.01),
  settled_amplitude: 1e-3,
  gate_swing: 1.0,
  drain_swing: 3.0,
  drive_level: 12.0,
  peak_drive_level: 12.0,
  is_overdriven: false,
  envelope: [],
}

fn starting(loop_gain: F64, drive_level: F64) -> Outcome {
  :reported(Report {
    ..barely,
    loop_gain,
    drive_level,
    peak_drive_level: max(drive_level, 12.0),
    is_overdriven: drive_level > 12.0,
  })
}

fn inconclusive(loop_gain: F64) -> Outcome {
  :inconclusive(Inconclusive { corner: room, transconductance: 1e-3, loop_gain, reason: :squegs })
}

fn verdict_on(outcomes: [Outcome]) -> Verdict { judge(outcomes, crystal, limits) }

test "meeting every limit exactly passes, with a headroom of one" {
  expect verdict_on([:reported(barely)]) == :passed(1.0)
}

test "a corner that starts has each fault that applies, however narrowly" {
  (is_weak, is_late) = (each(false, true), each(false, true))
  (is_small, is_overdriven) = (each(false, true), each(false, true))
  peaks_over = each(false, true)
  report = Report {
    ..barely,
    loop_gain: if is_weak { 4.0.nextafter(0.0) } else { 4.0 },
    startup: :starts_after(if is_late { 0.01.nextafter(1.0) } else { 0.01 }),
    drain_swing: if is_small { 3.0.nextafter(0.0) } else { 3.0 },
    peak_drive_level: if peaks_over { 12.0.nextafter(13.0) } else { 12.0 },
    is_overdriven,
  }

  applies = [false, is_weak, is_late, is_small, is_overdriven, peaks_over and not is_overdriven]
  expect faults_of(:reported(report), crystal, limits)
    == Fault.all.filter(fault => applies[Int(fault)])
}

test "a corner that never starts or stalls has only that fault" {
  startup = each(Startup.never_starts, Startup.stalls)
  report = Report { ..barely, startup, loop_gain: 0.5, drain_swing: 0.0 }
  expect faults_of(:reported(report), crystal, limits) == [:does_not_start]
}

test "an inconclusive corner leaves a trial undecided, unless it has too little gain" {
  expect verdict_on([starting(8.0, 1.0), inconclusive(4.0)]) == :undecided
  expect verdict_on([starting(8.0, 1.0), inconclusive(3.9)])
    == :failed([FaultyCorner { index: 1, faults: [:too_little_gain] }])
}

test "a fault fails a trial even beside an inconclusive corner, and every faulty corner is listed" {
  outcomes = [inconclusive(9.0), starting(3.0, 13.0), starting(8.0, 1.0), starting(8.0, 13.0)]
  expect verdict_on(outcomes) == :failed([
    FaultyCorner { index: 1, faults: [:too_little_gain, :overdriven] },
    FaultyCorner { index: 3, faults: [:overdriven] },
  ])
}

test "the headroom is set by the lowest gain or the highest drive level, wherever they are" {
  expect verdict_on([starting(20.0, 4.0), starting(8.0, 1.0), starting(40.0, 2.0)]) == :passed(2.0)
  expect verdict_on([starting(20.0, 4.0), starting(8.0, 1.0), starting(40.0, 8.0)]) == :passed(1.5)
}

test "a drive level that rounds to nothing leaves the headroom to the gain" {
  expect verdict_on([starting(8.0, 0.0)]) == :passed(2.0)
}

fn best_among(verdicts: [Verdict]) -> Size? {
  best_of(verdicts.map(verdict => Trial { resistance: 0.0, outcomes: [], verdict }))
}

test "the passing trial with the most headroom is best, and the earliest in a tie" {
  expect best_among([:undecided, :passed(1.0)]) == 1
  expect best_among([:passed(1.1), :failed([]), :passed(1.5), :passed(1.2), :passed(1.5)]) == 2
}

test "no trial is best if none passes" {
  expect best_among([]) is none
  expect best_among([:undecided, :failed([])]) is none
}
