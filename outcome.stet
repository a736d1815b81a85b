// What a caller is told about one corner.

import ./model/envelope { Sample }
import ./model/parts { Corner }
import ./model/reason { Reason }

// Whether a corner starts, and when.
pub type Startup =
  // The envelope reaches ninety percent of its settled amplitude, this many seconds after it
  // begins. That's zero if the kick is already so large.
  | starts_after(F64)
  // The small-signal loop gain is below one.
  | never_starts
  // The loop gain isn't below one, but the envelope still doesn't settle clear of the noise.
  | stalls

// What one corner does. If it doesn't start, its amplitude, swings and drive levels are zero.
pub data Report {
  corner: Corner,
  // The amplifier's small-signal transconductance at its bias point, in siemens.
  transconductance: F64,
  // The negative resistance that the crystal sees, over its own resistance.
  loop_gain: F64,
  startup: Startup,
  // The peak current in the crystal's motional arm once it has settled, in amps.
  settled_amplitude: F64,
  // The gate's settled swing, in volts from peak to peak.
  gate_swing: F64,
  // The drain's settled swing, in volts from peak to peak.
  drain_swing: F64,
  // The power that the crystal dissipates once it has settled, in watts.
  drive_level: F64,
  // The most power that it dissipates from time zero until it has settled, in watts. That counts
  // the kick itself, and any surge after the envelope's last sample.
  peak_drive_level: F64,
  // Whether the settled drive level exceeds the crystal's rating.
  is_overdriven: Bool,
  // The envelope from the larger of the kick and the noise, until it first reaches 99% of the
  // settled amplitude. It's empty if it doesn't start.
  envelope: List<Sample>,
}

// A corner that has the gain to start, but may or may not be safe. It has no time, amplitude, drive
// levels or overdrive flag, since a zero or a false would look like a pass.
pub data Inconclusive {
  corner: Corner,
  // The amplifier's small-signal transconductance at its bias point, in siemens.
  transconductance: F64,
  // The negative resistance that the crystal sees, over its own resistance.
  loop_gain: F64,
  reason: Reason,
}

// The result for one corner.
pub type Outcome = reported(Report) | inconclusive(Inconclusive)
