// Describes a radar and its site, and finds the mistakes that a number's range can't rule out.

import ./antenna { Antenna }
import ./scans { Pattern }
import ./sectors { SectorRules }
import ./sky { Zone }

pub data Settings {
  antenna: Antenna,
  forbidden: List<Zone>,
  survey: Pattern,
  // From the start of one survey to the start of the next.
  survey_period: Duration where it > 0s,
  sectors: SectorRules,
}

pub type BadSettings =
  // The zone at this index has its lowest elevation above its highest, so it would forbid nothing.
  | zone_upside_down(Size)
  | no_tilts
  | tilts_not_rising
  // A pattern's speed is more than the azimuth motor's top speed.
  | too_fast
  | whole_survey_forbidden
  // A survey would take this long, which is more than its period.
  | survey_too_long(Duration)

pub spec fn is_sound(settings: Settings) -> Bool {
  (every zone in settings.forbidden { zone.lowest <= zone.highest })
    and is_sound_pattern(settings.antenna, settings.survey)
    and is_sound_pattern(settings.antenna, settings.sectors.pattern)
}

spec fn is_sound_pattern(antenna: Antenna, pattern: Pattern) -> Bool {
  not pattern.tilts.is_empty()
    and (every i in 1..pattern.tilts.size { pattern.tilts[i - 1] < pattern.tilts[i] })
    and pattern.speed <= antenna.azimuth.top_speed
}

pub fn Settings.mistake(self) -> BadSettings? {
  claim (result is none) == is_sound(self)

  if @forbidden.find_where(zone => zone.lowest > zone.highest) is some(index) {
    return :zone_upside_down(index)
  }

  mistake_in(@survey, @antenna) else mistake_in(@sectors.pattern, @antenna)
}

fn mistake_in(pattern: Pattern, antenna: Antenna) -> BadSettings? {
  claim (result is none) == is_sound_pattern(antenna, pattern)

  if pattern.tilts.is_empty() { return :no_tilts }
  for i in 1..pattern.tilts.size {
    if pattern.tilts[i] <= pattern.tilts[i - 1] { return :tilts_not_rising }
  }

  if pattern.speed > antenna.azimuth.top_speed { :too_fast } else { none }
}
