// The settings of a made-up radar, for the demo and the tests.
#pragma once

#include <iterator>

#include "chooser.hpp"

inline radar::Settings site_settings() {
  static scanchooser_Zone forbidden[] = {
      // A town to the north, from 350° to 15°.
      {.azimuths = {.start = 350'00, .width = 25'00}, .lowest = -90'00, .highest = 4'00},
      // A mast beside the radar.
      {.azimuths = {.start = 200'00, .width = 4'00}, .lowest = -90'00, .highest = 10'00},
  };
  static int64_t survey_tilts[] = {50, 2'00, 4'50, 9'00, 16'00};
  static int64_t sector_tilts[] = {50, 1'50, 2'50, 4'00, 6'00, 8'00, 11'00, 14'00, 18'00};

  return {
      .antenna = {.azimuth = {.top_speed = 30'00, .acceleration = 20'00},
                  .elevation = {.top_speed = 15'00, .acceleration = 15'00},
                  .settling = radar::second / 2},
      .forbidden = {forbidden, std::size(forbidden), 0},
      .survey = {.tilts = {survey_tilts, std::size(survey_tilts), 0}, .speed = 20'00},
      .survey_period = 360 * radar::second,
      .sectors = {.pattern = {.tilts = {sector_tilts, std::size(sector_tilts), 0}, .speed = 16'00},
                  .margin = 2'00,
                  .neighbor_gap = 10'00,
                  .widest = 90'00},
  };
}
