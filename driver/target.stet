// Measures the speed of sound by the echo of a plate that hangs at a surveyed distance.

import ./bounce { is_bounce }
import ./config { Config }
import ./displaced { Displaced }
import ./echo { Echo, Echoes, clean_blur_mm }
import ./scan { Scan }
import ./sound { Earshot, Factor, max_distance_mm, uncorrected }

// The water has to be this far below the target, or it could be what's in the window.
const clearance_mm = 500

// How far to listen. Which echoes are in range isn't known until the target has been heard.
pub fn earshot_mm(config: Config) -> Earshot {
  if config.target_mm is none { config.range_mm } else { sound.earshot_mm(config.range_mm) }
}

// If the shot hears the target, returns the factor that puts its echo at the surveyed distance.
// `last` is the last level's echo.
pub fn hear(scan: Scan, last: Echo?, displaced: Displaced, config: Config) -> Factor? {
  claim if result is some(factor) {
    config.target_mm is some(at_mm)
      and (if last is some(water) { water.distance_mm >= at_mm + 500 })
      and scan.arrivals().count(arrival => scan.is_near_target(arrival, at_mm)) == 1
      and any plate in scan.arrivals() {
        scan.is_near_target(plate, at_mm)
          and plate.blur_mm <= 5
          and sound.distance_mm(plate.flight_us, scan.speed, factor) == at_mm
      }
  }

  target_mm = try config.target_mm
  below_mm = target_mm + clearance_mm
  if last is some(water) and water.distance_mm < below_mm { return none }
  if scan.arrivals().count(arrival => scan.is_in_window(arrival, target_mm)) != 1 { return none }

  plate = try scan.arrivals().first_where(arrival => scan.is_in_window(arrival, target_mm))
  if plate.blur_mm > clean_blur_mm { return none }

  // The last level may be a stray's, with the water in the window. Correcting by that would hold
  // the water still and move the stray, which would then be trusted, and the water learned.
  if displaced.has_heard_old_surface_like(plate.strength_db, below_mm) { return none }

  factor = sound.factor_for(plate.flight_us, scan.speed, target_mm)
  if has_echo_from(scan.echoes(max_distance_mm, factor: factor), below_mm, config) { return factor }

  // The correction may have put the only echo behind beyond the longest range. It still counts, or
  // the gauge would go by the thermometer, and give it as a level.
  is_heard = factor > uncorrected and has_echo_from(scan.echoes(max_distance_mm), below_mm, config)
  if is_heard { factor } else { none }
}

// Whether a real echo comes from `below_mm` or farther. Nothing under water echoes, so the echo in
// the window then isn't the water's.
fn has_echo_from(echoes: Echoes, below_mm: Int, config: Config) -> Bool {
  echoes.all().any(found => {
    found.distance_mm >= below_mm and not is_bounce(found, echoes.all(), config.bounce_loss_db)
  })
}
