// A control program for half an hour of storms, with a simulated antenna, detector and clock.
// It follows one of them, prints what the radar did, and exits with 1 if it broke a rule.
#include <algorithm>
#include <cmath>
#include <cstdio>
#include <cstdlib>
#include <map>

#include "site.hpp"

using radar::second;
constexpr radar::Moment minute = 60 * second;
constexpr int64_t full_turn = 360'00;

static void require(bool is_true, const char *rule) {
  if (is_true) return;
  std::printf("BROKEN: %s\n", rule);
  std::exit(1);
}

static int64_t wrapped(int64_t azimuth) { return (azimuth % full_turn + full_turn) % full_turn; }

// Stands in for the pedestal and the transmitter, with arithmetic of its own.
struct Hardware {
  radar::Settings settings;
  radar::Moment now = 0;
  radar::Position pointing = {0, 0};

  void travel_to(const radar::Sweep &sweep) {
    auto start = radar::start_of(sweep);
    int64_t turn = std::min(wrapped(start.azimuth - pointing.azimuth), wrapped(pointing.azimuth - start.azimuth));
    now += std::max(time_to_turn(turn, settings.antenna.azimuth),
                    time_to_turn(std::abs(start.elevation - pointing.elevation), settings.antenna.elevation));
    now += settings.antenna.settling;
    pointing = {start.azimuth, start.elevation};
  }

  void run(const radar::Sweep &sweep) {
    transmit();
    for (int64_t step = 0; step < sweep.azimuths.width; step++) {
      pointing.azimuth = wrapped(pointing.azimuth + (sweep.turn == scanchooser_Turn_clockwise ? 1 : -1));
      transmit();
    }
    now += time_to_turn(sweep.azimuths.width, {sweep.speed, settings.antenna.azimuth.acceleration});
  }

 private:
  static radar::Moment time_to_turn(int64_t angle, scanchooser_Axis axis) {
    if (angle == 0) return 0;
    double peak = std::min<double>(axis.top_speed, std::sqrt(double(angle) * axis.acceleration));
    return radar::Moment((angle / peak + peak / axis.acceleration) * second);
  }

  void transmit() const {
    for (size_t i = 0; i < settings.forbidden.size; i++) {
      auto zone = settings.forbidden.data[i];
      bool is_inside = wrapped(pointing.azimuth - zone.azimuths.start) <= zone.azimuths.width &&
                       zone.lowest <= pointing.elevation && pointing.elevation <= zone.highest;
      require(!is_inside, "never transmit in a forbidden direction");
    }
  }
};

// Stands in for the signal processing. The storms drift clockwise by half a degree a minute.
struct Weather {
  std::map<radar::CellId, radar::Detection> cells = {
      {1, {.id = 1, .start = 60'00, .width = 16'00, .top = 10'00, .growth = 25}},
      {2, {.id = 2, .start = 140'00, .width = 8'00, .top = 5'00, .growth = 0}},
      {3, {.id = 3, .start = 152'00, .width = 6'00, .top = 4'00, .growth = 5}},
      {4, {.id = 4, .start = 250'00, .width = 10'00, .top = 3'00, .growth = -10}},
      {5, {.id = 5, .start = 335'00, .width = 20'00, .top = 7'00, .growth = 10}},
  };
  int minutes = 0;

  void report(radar::Chooser &chooser, radar::Moment now) {
    while (minutes < now / minute) {
      minutes++;
      for (auto &[id, cell] : cells) cell.start = wrapped(cell.start + 50);
      if (minutes == 10) split(chooser, 1, 6);
      if (minutes == 16) merge(chooser, 2, 3);
      if (minutes == 22) remove(chooser, 4);
    }
    for (auto &[id, cell] : cells) chooser.report_cell(now, cell);
  }

 private:
  void split(radar::Chooser &chooser, radar::CellId id, radar::CellId new_id) {
    auto &parent = cells.at(id);
    parent.width /= 2;
    cells[new_id] = {new_id, wrapped(parent.start + parent.width + 2'00), parent.width, parent.top, 0};

    auto last_scan = chooser.last_scan(id);
    chooser.split_cell(id, parent, cells[new_id]);
    require(chooser.last_scan(id) == last_scan && chooser.last_scan(new_id) == last_scan, "parts inherit");
    std::printf("       cell %d splits off from cell %d\n", int(new_id), int(id));
  }

  void merge(radar::Chooser &chooser, radar::CellId id, radar::CellId other) {
    cells.at(id).width = wrapped(cells.at(other).start - cells.at(id).start) + cells.at(other).width;
    cells.erase(other);
    chooser.merge_cells(id, other, cells.at(id));
    std::printf("       cell %d merges into cell %d\n", int(other), int(id));
  }

  void remove(radar::Chooser &chooser, radar::CellId id) {
    cells.erase(id);
    chooser.remove_cell(id);
    std::printf("       cell %d dies\n", int(id));
  }
};

static void print_cells(radar::Moment now, const char *event, const std::vector<radar::CellId> &ids) {
  std::printf("%02d:%02d  %s", int(now / minute), int(now / second % 60), event);
  for (radar::CellId id : ids) std::printf(" %d", int(id));
  std::printf("\n");
}

// The storm that's being studied. It splits after ten minutes, and both parts are then followed.
constexpr radar::CellId studied = 1;

int main() {
  Hardware hardware{site_settings()};
  Weather weather;
  radar::Chooser chooser(hardware.settings, 10 * second);
  std::map<radar::CellId, int> scans;
  int surveys = 0;
  radar::Moment last_survey_due = -1;
  int visits = 0, late_visits = 0;
  bool was_survey = false;

  weather.report(chooser, hardware.now);
  chooser.follow_cell(hardware.now, studied, minute);

  while (hardware.now < 30 * minute) {
    weather.report(chooser, hardware.now);
    radar::Moment visit_due = chooser.following(studied)->due;
    radar::Order order = chooser.next_order(hardware.now, hardware.pointing);
    if (order.kind == scanchooser_Order_wait) {
      hardware.now = order.wait;
      continue;
    }

    // A cell's due time moves on as a visit to it begins.
    if (chooser.following(studied)->due != visit_due) {
      require(hardware.now == visit_due || was_survey, "only a survey makes this storm's visit late");
      visits++;
      if (hardware.now > visit_due) late_visits++;
      print_cells(hardware.now, "visit begins, for", chooser.cells_in_scan());
    }

    bool is_survey = order.kind == scanchooser_Order_survey;
    was_survey = is_survey;
    const radar::Sweep &sweep = is_survey ? order.survey : order.sector;
    hardware.travel_to(sweep);
    if (is_survey && chooser.survey_due() != last_survey_due) {
      last_survey_due = chooser.survey_due();
      require(std::abs(hardware.now - last_survey_due) < second / 1000, "each survey starts on time");
      surveys++;
    }
    hardware.run(sweep);
    chooser.finish_sweep(hardware.now, sweep);

    std::vector<radar::CellId> scanned;
    for (auto &[id, cell] : weather.cells) {
      if (chooser.last_scan(id) != hardware.now) continue;
      scanned.push_back(id);
      scans[id]++;
    }
    if (!scanned.empty()) print_cells(hardware.now, is_survey ? "SURVEY saw" : "sector saw", scanned);
  }

  std::printf("\n%d surveys, all on time\n", surveys);
  std::printf("%d visits to cell %d, of which surveys held up %d\n", visits, int(studied), late_visits);
  for (auto &[id, cell] : weather.cells) {
    std::printf("cell %d, growing %2d%% a minute: %d scans\n", int(id), int(cell.growth), scans[id]);
  }
  require(surveys == 5, "a survey every six minutes");
  require(visits == 4 * surveys, "a visit every minute between surveys");
  require(scans[1] > scans[5] && scans[5] > scans[2], "faster growth gets more scans");
}
