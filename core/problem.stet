// Why a call was refused. A call that's refused changes nothing.
pub type Problem =
  | empty_name
  | no_waves
  | bad_wave
  | bad_duration
  | bad_share
  | unknown_variant
  | variant_exists
  | unknown_car
  | car_exists
  | unknown_offer
  | not_halted
  | stale_order
  | cap_too_low
  | not_failed
  | bad_snapshot
