// A C++17 wrapper for the splitter. It frees what the library makes, and turns errors into exceptions.
// The structs and their fields are described in the generated volley.h.
#pragma once

#include <optional>
#include <stdexcept>
#include <string>
#include <utility>
#include <vector>

// Otherwise the structs are hidden, and g++ warns about every class that holds one.
#ifndef STET_HIDES_NOTHING
#define STET_HIDES_NOTHING
#endif
#include "volley.h"

namespace volley {

using Point = volley_Vec3F64;
using Flight = volley_Flight;
using Settings = volley_Settings;
using Microseconds = volley_Moment;

// Lets a `for` run over one of the library's lists.
template <class T>
struct Items {
  const T *data;
  size_t size;
  const T *begin() const { return data; }
  const T *end() const { return data + size; }
};

template <class List>
auto items(const List &list) {
  return Items<std::remove_pointer_t<decltype(list.data)>>{list.data, list.size};
}

// Owns its flights and their lists, so keep it for as long as you draw them. It may outlive the splitter.
class Report {
 public:
  explicit Report(const volley_Report &made) : value_(made) {}
  Report(Report &&other) noexcept : value_(std::exchange(other.value_, std::nullopt)) {}
  ~Report() {
    if (value_) volley_drop_Report(&*value_);
  }

  auto flights() const & { return items(value_->flights); }
  auto floor_contacts() const & { return items(value_->floor_contacts); }
  auto rallies() const & { return items(value_->rallies); }
  auto rejected() const & { return items(value_->rejected); }

  // A `for` over a temporary's list would outlive it, so give the report a name first.
  void flights() const && = delete;
  void floor_contacts() const && = delete;
  void rallies() const && = delete;
  void rejected() const && = delete;

 private:
  std::optional<volley_Report> value_;
};

// Returns where to draw the ball, or nothing if the time is outside the flight.
inline std::optional<volley_PathPoint> point_at(const Flight &flight, Microseconds time) {
  if (time < flight.start.time || time > flight.end.time) return std::nullopt;
  return volley_Flight_point_at(&flight, time).value;
}

// Use each splitter from one thread at a time.
class Splitter {
 public:
  // Throws std::invalid_argument if a setting is out of range.
  explicit Splitter(const Settings &settings = volley_default_settings()) {
    volley_SplitterOrBadSetting made;
    if (volley_try_Splitter_new(nullptr, &settings, &made) != volley_RETURNED) {
      throw std::invalid_argument(volley_stopped());
    }
    if (made.kind == volley_SplitterOrBadSetting_failed) {
      throw std::invalid_argument(std::string(name_of(made.failed)) + " is out of range");
    }
    handle_ = made.ok;
  }

  Splitter(const Splitter &) = delete;
  Splitter &operator=(const Splitter &) = delete;
  ~Splitter() {
    if (handle_) volley_drop_Splitter(&*handle_);
  }

  // Throws std::invalid_argument, and changes nothing, if the time isn't after the last frame's.
  Report push(Microseconds time, const std::vector<Point> &positions) {
    if (time < -max_time || time > max_time) throw std::invalid_argument("the time is out of range");

    volley_ReportOrOutOfOrder result;
    check(volley_try_Splitter_push(nullptr, handle(), time, {positions.data(), positions.size()}, &result));
    if (result.kind == volley_ReportOrOutOfOrder_failed) {
      throw std::invalid_argument("a frame has to come after " + std::to_string(result.failed.latest));
    }
    return Report(result.ok);
  }

  // Says when the referee's whistle blew. Throws std::invalid_argument, and changes nothing, unless that's
  // from 1 s before the latest frame up to that frame. Returns the number of the rally that it came too
  // late to stop, if there is one. That rally's result has been reported, and doesn't stand.
  std::optional<int64_t> whistle(Microseconds time) {
    if (time < -max_time || time > max_time) throw std::invalid_argument("the time is out of range");

    volley_IntOrNoneOrBadWhistle result;
    check(volley_try_Splitter_whistle(nullptr, handle(), time, &result));
    if (result.kind == volley_IntOrNoneOrBadWhistle_failed) throw std::invalid_argument(reason_for(result.failed));
    if (!result.ok.is_some) return std::nullopt;
    return result.ok.value;
  }

  // Reports all that's still undecided. The splitter can't be used afterward.
  Report finish() {
    volley_Report result;
    check(volley_try_Splitter_finish(nullptr, {handle()}, &result));
    handle_.reset();
    return Report(result);
  }

 private:
  // The library's times reach about 18,000 years each way.
  static constexpr Microseconds max_time = Microseconds{1} << 59;

  static const char *name_of(volley_BadSetting setting) {
    switch (setting) {
      case volley_BadSetting_frame_interval: return "frame_interval";
      case volley_BadSetting_noise: return "noise";
      case volley_BadSetting_net_height: return "net_height";
      case volley_BadSetting_max_gap: return "max_gap";
      case volley_BadSetting_min_speed_observations: return "min_speed_observations";
      default: return "a setting";
    }
  }

  static const char *reason_for(volley_BadWhistle refusal) {
    switch (refusal) {
      case volley_BadWhistle_too_early: return "a whistle can't be over 1 s before the latest frame";
      case volley_BadWhistle_too_late: return "a whistle can't be after the latest frame";
      default: return "a whistle can't come before any frame";
    }
  }

  volley_Splitter *handle() {
    if (!handle_) throw std::logic_error("the splitter has finished");
    return &*handle_;
  }

  // A bug or a lack of memory costs the splitter, which mustn't be freed, but not the broadcast.
  void check(volley_TryStatus status) {
    if (status == volley_RETURNED) return;
    handle_.reset();
    throw std::runtime_error(volley_stopped());
  }

  std::optional<volley_Splitter> handle_;
};

}  // namespace volley
