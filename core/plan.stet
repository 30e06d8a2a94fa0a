// What a carmaker decides for one hardware variant before its rollout starts.

import ./problem { Problem }

// Both numbers count only the cars that get their offer in this wave.
pub data Wave { cap: Int, healthy_needed: Int }

// Allows `percent` of some number, and `spare` more, so that bad luck in a small wave needn't halt
// it.
pub data Allowance { percent: u16, spare: u32 }

// Allows `percent` of the exposed cars that would normally be missing, and `spare` more. What's
// normal is the share of waiting cars that are missing, but at least `usual_share` percent.
pub data MissingAllowance { percent: u16, spare: u32, usual_share: u16 }

pub data Plan {
  // After the last of these comes the general release, which has no cap.
  waves: List<Wave>,
  // How long a car has to stay healthy on the update.
  observation: Duration,
  // A car that goes longer than this without a health report is silent.
  max_silence: Duration,
  // How long a wave keeps places for segments whose cars haven't turned up.
  reserve: Duration,
  // Of the faults that the updated cars would have had at the waiting cars' rate.
  faults: Allowance,
  // Of the installs that were tried.
  failed_installs: Allowance,
  // Without this, missing cars halt nothing.
  missing: MissingAllowance? = none,
  // How long a car has to start its install. Without this, offers never lapse.
  offer_life: Duration? = none,
}

pub fn Plan.problem(self) -> Problem? {
  if @waves.is_empty() { return :no_waves }

  // A wave that needed no cars would pass untested, and one that needed too many never could.
  if not @waves.all(wave => 1 <= wave.healthy_needed <= wave.cap) { return :bad_wave }
  if @observation <= 0s or @max_silence <= 0s or @reserve <= 0s { return :bad_duration }
  if @offer_life is some(life) and life <= 0s { return :bad_duration }
  if @missing is some(allowance) and allowance.usual_share > 100 { return :bad_share }
  none
}
