// Wraps the library's C interface in a class that frees itself, and throws when a call is refused.
// Angles are in hundredths of a degree, and times in microseconds. Use it from one thread at a time.
#pragma once

#include <memory>
#include <optional>
#include <stdexcept>
#include <string>
#include <vector>

// Otherwise the library's types are hidden, and g++ warns about each class that holds one.
#define STET_HIDES_NOTHING 1
#include "scanchooser.h"

namespace radar {

using CellId = uint64_t;
using Detection = scanchooser_Detection;
using Duration = scanchooser_Duration;
using Following = scanchooser_Following;
using Moment = scanchooser_Moment;
using Order = scanchooser_Order;
using Pointing = scanchooser_Pointing;
using Position = scanchooser_Position;
using Request = scanchooser_Request;
using Settings = scanchooser_Settings;
using Sweep = scanchooser_Sweep;

constexpr Duration second = 1'000'000;

// The call changed nothing, and the chooser can still be used.
struct Refused : std::runtime_error {
  explicit Refused(scanchooser_Refusal refusal) : runtime_error(describe(refusal)), reason(refusal) {}
  scanchooser_Refusal reason;

 private:
  static const char *describe(scanchooser_Refusal refusal) {
    switch (refusal) {
      case scanchooser_Refusal_bad_angle: return "an angle is out of range";
      case scanchooser_Refusal_time_went_back: return "the clock went back";
      case scanchooser_Refusal_not_ordered: return "that sweep isn't the one that was ordered";
      case scanchooser_Refusal_unknown_cell: return "no cell has that id";
      case scanchooser_Refusal_id_in_use: return "two cells would have the same id";
      case scanchooser_Refusal_bad_time: return "the time is out of range, so it may not be in microseconds";
      case scanchooser_Refusal_bad_interval: return "the interval isn't from 1 s to 1 hour";
      case scanchooser_Refusal_forbidden_direction: return "some of the requested sweep is in a forbidden zone";
      case scanchooser_Refusal_sweep_too_long: return "the requested sweep is too long to fit between surveys";
    }
    return "the call was refused";
  }
};

// The C functions end the process if a time or a sweep is out of range, so each goes through one of these first.
inline Moment checked(Moment time) {
  auto result = scanchooser_checked_time(time);
  if (result.kind == scanchooser_MomentOrRefusal_failed) throw Refused(result.failed);
  return result.ok;
}

// This tries a call that edits nothing, since a chooser can't be relied on after a call of its own has stopped.
inline const Sweep &checked(const Sweep &sweep) {
  Pointing start;
  if (scanchooser_try_Sweep_start(nullptr, &sweep, &start) != scanchooser_RETURNED) {
    throw Refused(scanchooser_Refusal_not_ordered);
  }
  return sweep;
}

inline Pointing start_of(const Sweep &sweep) { return scanchooser_Sweep_start(&checked(sweep)); }
inline Pointing end_of(const Sweep &sweep) { return scanchooser_Sweep_end(&checked(sweep)); }

class Chooser {
 public:
  // Copies the settings, or throws std::invalid_argument if they can't work.
  Chooser(const Settings &settings, Moment first_survey) {
    scanchooser_ChooserOrBadSettings made;
    // A setting outside its range stops the call, which would end the process if it weren't tried.
    if (scanchooser_try_Chooser_new(nullptr, &settings, first_survey, &made) != scanchooser_RETURNED) {
      throw std::invalid_argument(scanchooser_stopped());
    }
    if (made.kind == scanchooser_ChooserOrBadSettings_failed) throw std::invalid_argument(describe(made.failed));
    handle_ = made.ok;
  }

  ~Chooser() { scanchooser_drop_Chooser(&handle_); }
  Chooser(const Chooser &) = delete;
  Chooser &operator=(const Chooser &) = delete;

  Order next_order(Moment now, const Position &antenna) {
    auto order = scanchooser_Chooser_next_order(&handle_, checked(now), &antenna);
    if (order.kind == scanchooser_OrderOrRefusal_failed) throw Refused(order.failed);
    return order.ok;
  }

  void finish_sweep(Moment now, const Sweep &sweep) {
    check(scanchooser_Chooser_finish_sweep(&handle_, checked(now), &checked(sweep)));
  }

  void give_up_sweep(Moment now, const Sweep &sweep) {
    check(scanchooser_Chooser_give_up_sweep(&handle_, checked(now), &checked(sweep)));
  }

  void report_cell(Moment now, const Detection &cell) {
    check(scanchooser_Chooser_report_cell(&handle_, checked(now), &cell));
  }

  void split_cell(CellId parent, const Detection &first_part, const Detection &second_part) {
    check(scanchooser_Chooser_split_cell(&handle_, parent, &first_part, &second_part));
  }

  void merge_cells(CellId one, CellId other, const Detection &merged) {
    check(scanchooser_Chooser_merge_cells(&handle_, one, other, &merged));
  }

  void remove_cell(CellId id) { check(scanchooser_Chooser_remove_cell(&handle_, id)); }

  void follow_cell(Moment now, CellId id, Duration interval) {
    check(scanchooser_Chooser_follow_cell(&handle_, checked(now), id, interval));
  }

  void stop_following(CellId id) { check(scanchooser_Chooser_stop_following(&handle_, id)); }

  std::optional<Following> following(CellId id) const {
    auto found = scanchooser_Chooser_following(&handle_, id);
    return found.is_some ? std::optional(found.value) : std::nullopt;
  }

  void request_sweep(const Request &request) { check(scanchooser_Chooser_request_sweep(&handle_, &request)); }

  void withdraw_request() { scanchooser_Chooser_withdraw_request(&handle_); }

  bool is_request_waiting() const { return scanchooser_Chooser_is_request_waiting(&handle_); }

  std::optional<Moment> last_scan(CellId id) const {
    auto time = scanchooser_Chooser_last_scan(&handle_, id);
    return time.is_some ? std::optional(time.value) : std::nullopt;
  }

  std::vector<CellId> cells_in_scan() const {
    auto ids = scanchooser_Chooser_cells_in_scan(&handle_);
    std::unique_ptr<scanchooser_U64List, void (*)(scanchooser_U64List *)> owner(&ids, scanchooser_drop_U64List);
    return std::vector<CellId>(ids.data, ids.data + ids.size);
  }

  Moment survey_due() const { return scanchooser_Chooser_survey_due(&handle_); }

 private:
  static void check(scanchooser_NothingOrRefusal result) {
    if (result.kind == scanchooser_NothingOrRefusal_failed) throw Refused(result.failed);
  }

  static std::string describe(const scanchooser_BadSettings &mistake) {
    switch (mistake.kind) {
      case scanchooser_BadSettings_zone_upside_down:
        return "forbidden[" + std::to_string(mistake.zone_upside_down) + "] has its lowest above its highest";
      case scanchooser_BadSettings_no_tilts: return "a pattern has no tilts";
      case scanchooser_BadSettings_tilts_not_rising: return "a pattern's tilts aren't in rising order";
      case scanchooser_BadSettings_too_fast: return "a pattern is faster than the azimuth motor";
      case scanchooser_BadSettings_whole_survey_forbidden: return "every direction of the survey is forbidden";
      case scanchooser_BadSettings_survey_too_long:
        return "a survey takes " + std::to_string(mistake.survey_too_long / 1000) + " ms, which is over its period";
    }
    return "the settings can't work";
  }

  scanchooser_Chooser handle_;
};

}  // namespace radar
