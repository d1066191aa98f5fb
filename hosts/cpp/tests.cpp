// Checks that each call, and each way of refusing one, works from C++.
#include <random>
#include <vector>

#include "expect.hpp"
#include "site.hpp"

using radar::second;

static std::optional<scanchooser_Refusal> refusal_of(auto call) {
  try {
    call();
  } catch (const radar::Refused &refused) {
    return refused.reason;
  }
  return std::nullopt;
}

static bool is_refused(scanchooser_Refusal reason, auto call) { return refusal_of(call) == reason; }

static std::string complaint_about(const radar::Settings &settings) {
  try {
    radar::Chooser chooser(settings, 0);
  } catch (const std::invalid_argument &error) {
    return error.what();
  }
  return "";
}

constexpr radar::Position east = {.azimuth = 90'00, .elevation = 0};

static void a_survey_runs_to_its_end() {
  radar::Chooser chooser(site_settings(), 60 * second);
  auto order = chooser.next_order(0, east);
  EXPECT(order.kind == scanchooser_Order_wait && 54 * second < order.wait && order.wait < 55 * second);

  radar::Moment now = order.wait;
  int sweeps = 0;
  while ((order = chooser.next_order(now, east)).kind == scanchooser_Order_survey) {
    chooser.finish_sweep(now += 10 * second, order.survey);
    sweeps++;
  }
  EXPECT(sweeps == 7);
  EXPECT(chooser.survey_due() == 420 * second);
}

static radar::Detection storm(radar::CellId id, int64_t start) {
  return {.id = id, .start = start, .width = 10'00, .top = 5'00, .growth = 0};
}

static void cells_split_merge_and_die() {
  radar::Chooser chooser(site_settings(), 0);
  chooser.report_cell(10 * second, storm(1, 90'00));
  chooser.report_cell(20 * second, storm(2, 110'00));

  chooser.split_cell(1, storm(3, 85'00), storm(4, 96'00));
  EXPECT(!chooser.last_scan(1) && chooser.last_scan(3) == 10 * second && chooser.last_scan(4) == 10 * second);
  EXPECT(is_refused(scanchooser_Refusal_id_in_use, [&] { chooser.merge_cells(2, 4, storm(3, 0)); }));

  chooser.merge_cells(2, 4, storm(2, 100'00));
  EXPECT(chooser.last_scan(2) == 10 * second);

  chooser.remove_cell(2);
  EXPECT(is_refused(scanchooser_Refusal_unknown_cell, [&] { chooser.remove_cell(2); }));
}

static void a_sector_stops_short_of_the_town() {
  radar::Chooser chooser(site_settings(), 300 * second);
  chooser.report_cell(0, storm(1, 10'00));
  auto order = chooser.next_order(0, east);
  EXPECT(order.kind == scanchooser_Order_sector && order.sector.turn == scanchooser_Turn_anticlockwise);
  EXPECT(radar::start_of(order.sector).azimuth == 22'00);
  EXPECT(radar::end_of(order.sector).azimuth == 15'01);
}

static void the_growing_cell_is_found_among_a_thousand() {
  radar::Chooser chooser(site_settings(), 300 * second);
  for (int i = 0; i < 1000; i++) chooser.report_cell(0, storm(i, i * 36));
  auto growing = storm(700, 252'00);
  growing.growth = 500;
  chooser.report_cell(0, growing);

  auto order = chooser.next_order(0, east);
  EXPECT(order.kind == scanchooser_Order_sector);
  auto swept = order.sector.azimuths;
  EXPECT(swept.start <= 250'00 && 264'00 <= swept.start + swept.width && swept.width < 30'00);
}

static void a_refused_call_leaves_the_chooser_working() {
  radar::Chooser chooser(site_settings(), 0);
  radar::Sweep sweep = chooser.next_order(second, east).survey;
  EXPECT(is_refused(scanchooser_Refusal_bad_angle, [&] { chooser.next_order(second, {INT64_MIN, 0}); }));
  EXPECT(is_refused(scanchooser_Refusal_bad_angle, [&] { chooser.report_cell(second, storm(1, 400'00)); }));
  EXPECT(is_refused(scanchooser_Refusal_time_went_back, [&] { chooser.finish_sweep(0, sweep); }));
  EXPECT(is_refused(scanchooser_Refusal_bad_time, [&] { chooser.finish_sweep(1'800'000'000'000'000'000, sweep); }));
  chooser.finish_sweep(second, sweep);
  EXPECT(is_refused(scanchooser_Refusal_not_ordered, [&] { chooser.finish_sweep(second, sweep); }));
}

static void a_blank_sweep_is_refused() {
  radar::Chooser chooser(site_settings(), 0);
  radar::Sweep sweep = chooser.next_order(0, east).survey;
  EXPECT(is_refused(scanchooser_Refusal_not_ordered, [&] { chooser.finish_sweep(second, radar::Sweep{}); }));
  EXPECT(is_refused(scanchooser_Refusal_not_ordered, [] { radar::start_of({}); }));
  EXPECT(is_refused(scanchooser_Refusal_not_ordered, [] { radar::end_of({}); }));
  chooser.finish_sweep(second, sweep);
}

constexpr radar::Detection low_storm = {.id = 1, .start = 60'00, .width = 10'00, .top = 1'00, .growth = 25};

static void a_scan_still_counts_if_giving_up_was_refused() {
  radar::Chooser chooser(site_settings(), 300 * second);
  chooser.report_cell(0, low_storm);
  chooser.finish_sweep(6 * second, chooser.next_order(0, {0, 0}).sector);
  radar::Sweep sweep = chooser.next_order(6 * second, {72'00, 50}).sector;
  EXPECT(is_refused(scanchooser_Refusal_time_went_back, [&] { chooser.give_up_sweep(5 * second, sweep); }));
  EXPECT(is_refused(scanchooser_Refusal_not_ordered, [&] { chooser.give_up_sweep(7 * second, radar::Sweep{}); }));
  EXPECT(is_refused(scanchooser_Refusal_bad_time, [&] { chooser.give_up_sweep(INT64_MAX, sweep); }));
  chooser.finish_sweep(9 * second, sweep);
  EXPECT(chooser.last_scan(1) == 9 * second);
}

static void a_dish_that_cannot_reach_the_top_tilt_keeps_working() {
  radar::Chooser chooser(site_settings(), 0);
  chooser.report_cell(0, low_storm);
  int given_up = 0;
  for (radar::Moment now = 0; now < 3500 * second;) {
    auto order = chooser.next_order(now, east);
    if (order.kind == scanchooser_Order_wait) {
      now = order.wait;
    } else if (order.kind == scanchooser_Order_sector) {
      chooser.finish_sweep(now += 3 * second, order.sector);
    } else if (order.survey.elevation < 16'00) {
      chooser.finish_sweep(now += 15 * second, order.survey);
    } else {
      chooser.give_up_sweep(now += 15 * second, order.survey);
      given_up++;
    }
  }
  EXPECT(given_up == 10 && chooser.survey_due() == 3600 * second);
  EXPECT(chooser.last_scan(1) > 3490 * second);
}

using Ids = std::vector<radar::CellId>;

static void a_scan_says_which_cells_it_is_for() {
  radar::Chooser chooser(site_settings(), 300 * second);
  chooser.report_cell(0, storm(UINT64_MAX, 90'00));
  chooser.report_cell(0, storm(4, 92'00));
  EXPECT(chooser.cells_in_scan().empty());
  chooser.next_order(0, east);
  EXPECT(chooser.cells_in_scan() == (Ids{4, UINT64_MAX}));
}

static bool is_followed(const radar::Chooser &chooser, radar::CellId id, radar::Duration interval, radar::Moment due) {
  auto following = chooser.following(id);
  return following && following->interval == interval && following->due == due;
}

static void a_cell_is_followed_until_it_is_stopped() {
  radar::Chooser chooser(site_settings(), 300 * second);
  chooser.report_cell(0, low_storm);
  EXPECT(!chooser.following(1) && !chooser.following(9));
  chooser.follow_cell(5 * second, 1, 60 * second);

  for (radar::Duration interval : {INT64_MIN, second - 1, 3600 * second + 1, INT64_MAX}) {
    EXPECT(is_refused(scanchooser_Refusal_bad_interval, [&] { chooser.follow_cell(9 * second, 1, interval); }));
  }
  EXPECT(is_refused(scanchooser_Refusal_bad_time, [&] { chooser.follow_cell(INT64_MAX, 1, second); }));
  EXPECT(is_refused(scanchooser_Refusal_time_went_back, [&] { chooser.follow_cell(0, 1, second); }));
  EXPECT(is_refused(scanchooser_Refusal_unknown_cell, [&] { chooser.follow_cell(9 * second, 9, second); }));
  EXPECT(is_refused(scanchooser_Refusal_unknown_cell, [&] { chooser.stop_following(9); }));
  EXPECT(is_followed(chooser, 1, 60 * second, 5 * second));

  chooser.stop_following(1);
  EXPECT(!chooser.following(1));
}

constexpr radar::Request gauges = {.start = 100'00, .width = 20'00, .elevation = 3'00};

static void a_request_waits_until_it_is_withdrawn() {
  radar::Chooser chooser(site_settings(), 300 * second);
  EXPECT(!chooser.is_request_waiting());
  chooser.request_sweep(gauges);

  for (int64_t angle : {INT64_MIN, INT64_MAX}) {
    EXPECT(is_refused(scanchooser_Refusal_bad_angle, [&] { chooser.request_sweep({angle, angle, angle}); }));
  }
  EXPECT(is_refused(scanchooser_Refusal_forbidden_direction, [&] { chooser.request_sweep({0, 360'00, 3'00}); }));
  EXPECT(chooser.is_request_waiting());

  chooser.withdraw_request();
  EXPECT(!chooser.is_request_waiting());
}

static void the_calibration_circle_is_run_once() {
  radar::Chooser chooser(site_settings(), 300 * second);
  chooser.report_cell(0, low_storm);
  chooser.request_sweep({.start = 360'00, .width = 360'00, .elevation = 90'00});

  auto order = chooser.next_order(0, {0, 0});
  EXPECT(order.kind == scanchooser_Order_sector && order.sector.elevation == 90'00);
  EXPECT(radar::start_of(order.sector).azimuth == 0 && order.sector.azimuths.width == 360'00);
  EXPECT(!chooser.is_request_waiting() && chooser.cells_in_scan().empty());

  chooser.finish_sweep(30 * second, order.sector);
  EXPECT(chooser.last_scan(1) == 0 && chooser.next_order(30 * second, {0, 0}).sector.elevation == 50);
}

static void a_sweep_that_never_fits_is_refused() {
  auto settings = site_settings();
  settings.sectors.pattern.speed = 1'00;
  radar::Chooser chooser(settings, 300 * second);
  chooser.report_cell(0, low_storm);
  EXPECT(is_refused(scanchooser_Refusal_sweep_too_long, [&] { chooser.request_sweep({0, 360'00, 90'00}); }));
}

// Overwrites one byte of the value, half of the time.
static auto damaged(auto value) {
  static std::mt19937 random;
  size_t index = random() % (2 * sizeof value);
  if (index < sizeof value) reinterpret_cast<unsigned char *>(&value)[index] = random();
  return value;
}

// Whatever a call is given, it either works, or is refused and leaves the survey to carry on.
static void no_argument_ends_the_process() {
  for (int trial = 0; trial < 10'000; trial++) {
    radar::Chooser chooser(site_settings(), 0);
    radar::Detection one = storm(1, 90'00), other = storm(2, 110'00);
    chooser.report_cell(0, one);
    chooser.report_cell(0, other);
    radar::Sweep sweep = chooser.next_order(0, east).survey;
    try {
      switch (trial % 10) {
        case 0: chooser.next_order(damaged(second), damaged(east)); break;
        case 1: chooser.finish_sweep(damaged(second), damaged(sweep)); break;
        case 2: chooser.report_cell(damaged(second), damaged(one)); break;
        case 3: chooser.split_cell(damaged(one.id), damaged(one), damaged(storm(3, 0))); break;
        case 4: chooser.merge_cells(damaged(one.id), damaged(other.id), damaged(one)); break;
        case 5: chooser.remove_cell(damaged(one.id)); break;
        case 6: chooser.give_up_sweep(damaged(second), damaged(sweep)); break;
        case 7: chooser.follow_cell(damaged(second), damaged(one.id), damaged(second)); break;
        case 8: chooser.stop_following(damaged(one.id)); break;
        case 9: chooser.request_sweep(damaged(gauges)); break;
      }
    } catch (const radar::Refused &) {
      EXPECT(chooser.last_scan(1) == 0 && chooser.last_scan(2) == 0 && !chooser.following(1));
      EXPECT(!chooser.is_request_waiting());
      chooser.finish_sweep(0, sweep);
    }
  }
}

static void giving_up_is_refused_just_as_finishing_is() {
  for (int trial = 0; trial < 2000; trial++) {
    radar::Chooser one(site_settings(), 0), other(site_settings(), 0);
    one.next_order(second, east);
    radar::Sweep sweep = damaged(other.next_order(second, east).survey);
    radar::Moment now = damaged(second);
    EXPECT(refusal_of([&] { one.give_up_sweep(now, sweep); }) == refusal_of([&] { other.finish_sweep(now, sweep); }));
  }
}

static void bad_settings_throw() {
  auto settings = site_settings();
  settings.survey_period = second;
  EXPECT(complaint_about(settings).starts_with("a survey takes"));

  settings = site_settings();
  settings.antenna.azimuth.acceleration = 0;
  EXPECT(complaint_about(settings).find("valid Acceleration") != std::string::npos);
}

int main() {
  a_survey_runs_to_its_end();
  cells_split_merge_and_die();
  a_sector_stops_short_of_the_town();
  the_growing_cell_is_found_among_a_thousand();
  a_refused_call_leaves_the_chooser_working();
  no_argument_ends_the_process();
  a_blank_sweep_is_refused();
  a_scan_still_counts_if_giving_up_was_refused();
  a_dish_that_cannot_reach_the_top_tilt_keeps_working();
  giving_up_is_refused_just_as_finishing_is();
  a_scan_says_which_cells_it_is_for();
  a_cell_is_followed_until_it_is_stopped();
  a_request_waits_until_it_is_withdrawn();
  the_calibration_circle_is_run_once();
  a_sweep_that_never_fits_is_refused();
  bad_settings_throw();
}
