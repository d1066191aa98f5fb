// Checks that one order among a thousand cells is chosen quickly. No estimate allows for the time
// that choosing takes, so a slow choice could make a survey late.
#include <cstdio>
#include <ctime>
#include <random>
#include <vector>

#include "expect.hpp"
#include "site.hpp"

using radar::second;

// The target for any site that keeps the demo's limit of 90° on a sector's width.
constexpr double most_seconds_to_choose = 1.3;
// This is tighter because it's for a survey that's only 2 s away.
constexpr double most_seconds_near_survey = 1;
// Some crowds have no limit on a sector's width, and so have several times as many sectors to try.
// This leaves room for those on a slower machine.
constexpr double most_seconds_in_any_crowd = 5;

struct TimedOrder {
  radar::Order order;
  double seconds;
};

// Measures the processor's time, so that a busy machine doesn't add to it.
static TimedOrder timed_order(radar::Chooser &chooser, radar::Position antenna) {
  std::clock_t start = std::clock();
  auto order = chooser.next_order(0, antenna);
  double seconds = double(std::clock() - start) / CLOCKS_PER_SEC;
  EXPECT(order.kind != scanchooser_Order_survey);
  return {order, seconds};
}

// Reports a thousand cells that begin within `spread` of north, and are narrower than `width`.
static void report_random_cells(radar::Chooser &chooser, std::mt19937 &random, int spread, int width,
                                bool is_followed) {
  auto below = [&](int limit) { return int64_t(random() % limit); };
  for (radar::CellId id = 0; id < 1000; id++) {
    chooser.report_cell(0, {id, below(spread), below(width), below(18'00), below(30)});
    if (is_followed) chooser.follow_cell(0, id, 60 * second);
  }
}

struct Crowd {
  int masts;
  // The cells begin within this many hundredths of a degree.
  int spread;
  int widest_sector;
  int seconds_to_survey;
  bool is_followed = false;
};

// Returns the time for one order among a thousand cells.
static double seconds_to_choose(Crowd crowd) {
  std::vector<scanchooser_Zone> masts;
  for (int i = 0; i < crowd.masts; i++) masts.push_back({{i * 360'00 / crowd.masts, 1'00}, -90'00, 10'00});
  auto settings = site_settings();
  settings.forbidden = {masts.data(), masts.size(), 0};
  settings.sectors.widest = crowd.widest_sector;

  radar::Chooser chooser(settings, crowd.seconds_to_survey * second);
  std::mt19937 random;
  report_random_cells(chooser, random, crowd.spread, 15'00, crowd.is_followed);
  return timed_order(chooser, {0, 0}).seconds;
}

static void choosing_does_not_hold_up_the_survey() {
  Crowd crowd = {.masts = 30, .spread = 360'00, .widest_sector = 90'00, .seconds_to_survey = 2};
  EXPECT(seconds_to_choose(crowd) < most_seconds_near_survey);
}

// The limit leaves room for a slower machine.
static void choosing_is_quick_in_any_crowd() {
  for (int masts : {2, 30}) {
    for (int spread : {1, 70'00, 360'00}) {
      for (int widest : {90'00, 360'00}) {
        for (int seconds : {2, 30, 3000}) {
          for (bool is_followed : {false, true}) {
            EXPECT(seconds_to_choose({masts, spread, widest, seconds, is_followed}) < most_seconds_in_any_crowd);
          }
        }
      }
    }
  }
}

// Reports a thousand cells whose starts are `spacing` apart, and expects a prompt clockwise sweep at 0.5°.
// They aren't random, so that the choice can be checked too.
static void expect_quick_choice(radar::Chooser &chooser, int spacing, radar::Position antenna, int from, int to) {
  for (int i = 0; i < 1000; i++) {
    chooser.report_cell(0, {radar::CellId(i), i * spacing, (1 + i % 19) * 100, (1 + i % 17) * 100, i % 31});
  }

  auto [order, seconds] = timed_order(chooser, antenna);
  EXPECT(order.kind == scanchooser_Order_sector && order.sector.elevation == 50);
  EXPECT(radar::start_of(order.sector).azimuth == from && radar::end_of(order.sector).azimuth == to);
  EXPECT(seconds <= most_seconds_to_choose);
}

// Returns tilts that rise in even steps to 15°.
static std::vector<int64_t> even_tilts(int count) {
  std::vector<int64_t> tilts;
  for (int k = 1; k <= count; k++) tilts.push_back(k * 15'00 / count);
  return tilts;
}

static void choosing_is_quick_with_a_horizon_listed_by_the_degree() {
  std::vector<scanchooser_Zone> zones;
  for (int k = 0; k < 360; k++) zones.push_back({{k * 1'00, 1'00}, -90'00, k % 4 * 1'00});
  auto tilts = even_tilts(30);
  auto settings = site_settings();
  settings.survey_period = 900 * second;
  settings.forbidden = {zones.data(), zones.size(), 0};
  settings.sectors.pattern.tilts = {tilts.data(), tilts.size(), 0};

  radar::Chooser chooser(settings, 600 * second);
  expect_quick_choice(chooser, 36, {0, 0}, 28'01, 28'99);
}

static void choosing_is_quick_with_a_slow_dish_straight_up() {
  std::vector<scanchooser_Zone> zones;
  for (int k = 0; k < 30; k++) zones.push_back({{k * 12'00, 2'00}, -90'00, (1 + k % 10) * 1'00});
  auto settings = site_settings();
  settings.survey_period = 900 * second;
  settings.forbidden = {zones.data(), zones.size(), 0};
  settings.antenna.elevation.top_speed = 2'00;

  radar::Chooser chooser(settings, 240 * second);
  expect_quick_choice(chooser, 9, {0, 90'00}, 2'01, 11'99);
}

// Draws a site, a thousand cells, the time that's left and where the dish points, and times one order.
static double seconds_to_choose_at_random(unsigned seed) {
  std::mt19937 random(seed);
  auto below = [&](int limit) { return int64_t(random() % limit); };
  auto one_of = [&](std::vector<int> values) { return values[below(values.size())]; };

  std::vector<scanchooser_Zone> zones;
  int spacing = one_of({1'00, 1'00, 12'00, 180'00}), width = spacing / one_of({1, 6}), height = one_of({4'00, 10'00});
  for (int start = 0; start < 360'00; start += spacing) zones.push_back({{start, width}, -90'00, below(height)});
  auto tilts = even_tilts(one_of({9, 20, 30}));

  auto settings = site_settings();
  settings.survey_period = 3 * 3600 * second;
  settings.forbidden = {zones.data(), zones.size(), 0};
  settings.sectors.pattern.tilts = {tilts.data(), tilts.size(), 0};
  settings.antenna.elevation.top_speed = one_of({50, 2'00, 15'00});
  if (below(3) == 0) settings.antenna.azimuth.top_speed = settings.survey.speed = settings.sectors.pattern.speed = 2'00;

  // The dish can always reach the survey's start in less time than this.
  radar::Chooser chooser(settings, (200 + below(one_of({200, 2000}))) * second);
  int spread = one_of({1, 90'00, 360'00});
  bool is_followed = below(3) == 0;
  report_random_cells(chooser, random, spread, 20'00, is_followed);
  return timed_order(chooser, {below(360'00), one_of({0, 90'00})}).seconds;
}

static void choosing_is_quick_at_any_site() {
  for (unsigned seed = 0; seed < 150; seed++) {
    double seconds = seconds_to_choose_at_random(seed);
    if (seconds > most_seconds_to_choose) std::printf("site %u took %.1f s\n", seed, seconds);
    EXPECT(seconds <= most_seconds_to_choose);
  }
}

int main() {
  choosing_is_quick_in_any_crowd();
  choosing_does_not_hold_up_the_survey();
  choosing_is_quick_at_any_site();
  choosing_is_quick_with_a_horizon_listed_by_the_degree();
  choosing_is_quick_with_a_slow_dish_straight_up();
}
