// Tests the built library through its C++ wrapper.
#include "splitter.hpp"

#include <algorithm>
#include <chrono>
#include <cmath>
#include <cstdio>
#include <cstdlib>
#include <random>
#include <type_traits>

#define EXPECT(condition)                                         \
  do {                                                            \
    if (!(condition)) {                                           \
      std::printf("FAILED at line %d: %s\n", __LINE__, #condition); \
      std::exit(1);                                               \
    }                                                             \
  } while (false)

using volley::Microseconds;
using volley::Point;

template <class Error, class Call>
static bool throws(Call call) {
  try {
    call();
  } catch (const Error &) {
    return true;
  }
  return false;
}

// `for (auto &flight : splitter.push(...).flights())` would run after its report had been freed.
// So each list can be had from a report that has a name, and none from a temporary.
#define LENDS_ONLY_FROM_NAMED(list)                                                 \
  constexpr auto get_##list = [](auto &&report)                                     \
      -> decltype(void(std::forward<decltype(report)>(report).list())) {};          \
  static_assert(std::is_invocable_v<decltype(get_##list), const volley::Report &>); \
  static_assert(!std::is_invocable_v<decltype(get_##list), volley::Report>)

LENDS_ONLY_FROM_NAMED(flights);
LENDS_ONLY_FROM_NAMED(floor_contacts);
LENDS_ONLY_FROM_NAMED(rallies);
LENDS_ONLY_FROM_NAMED(rejected);

// The ball's position in each millisecond of a toss, a serve, a pass, a set, a spike and a bounce.
static std::vector<Point> simulate_rally() {
  struct Hit { Point velocity; double until_height; };
  const Hit hits[] = {{{1.2, 0, 8}, 3.2},     {{26, 1, 0.5}, 0.8},   {{-4, 0.3, 8.5}, 2.5},
                      {{0.2, -3.5, 7}, 3.2}, {{-22, 8, -6}, 0.105}, {{-10, 4, 6}, 0.105}};
  std::vector<Point> path{{-10.5, 0, 1.5}};
  for (auto [v, until_height] : hits) {
    for (Point p = path.back(); v.z > 0 || p.z > until_height; path.push_back(p)) {
      double kept = 1 - 0.036 * std::hypot(v.x, v.y, v.z) * 0.001;
      v = {v.x * kept, v.y * kept, v.z * kept - 9.81 * 0.001};
      p = {p.x + v.x * 0.001, p.y + v.y * 0.001, p.z + v.z * 0.001};
    }
  }
  return path;
}

// Plays a rally every 20 seconds, among spare balls and strays, on a clock that counts from 1970.
// With whistles, there's one during each toss, one after each point, and one in every other rally's pass.
static void test_match(int rally_count, int frame_ms, int spare_count, bool has_whistles = false) {
  const Microseconds start = 1'800'000'000'000'000;
  const std::vector<Point> path = simulate_rally();
  std::mt19937 random(1);
  std::normal_distribution<double> error(0, 0.02);
  std::uniform_real_distribution<double> unit(0, 1);
  auto seen = [&](Point p) { return Point{p.x + error(random), p.y + error(random), p.z + error(random)}; };

  volley::Settings settings = volley_default_settings();
  settings.frame_interval = frame_ms * 1000;
  volley::Splitter splitter(settings);

  std::vector<int> times_reported;
  int serves = 0, rallies = 0;
  Microseconds last_touch = 0;
  auto check = [&](const volley::Report &report, Microseconds now) {
    for (const auto &flight : report.flights()) {
      for (const auto &observation : volley::items(flight.observations)) times_reported.at(observation.id)++;
      if (flight.start.kind == volley_ContactKind_touch) EXPECT(flight.start.time == last_touch);
      last_touch = flight.end.time;
      EXPECT(volley::point_at(flight, flight.end.time) && !volley::point_at(flight, flight.end.time + 1));
      if (!flight.is_serve) continue;

      serves++;
      EXPECT(flight.launch_speed.is_some && std::abs(flight.launch_speed.value.meters_per_second - 26) < 1);
      EXPECT(flight.net_crossing.is_some);
    }
    for (const auto &observation : report.rejected()) times_reported.at(observation.id)++;
    for (const auto &rally : report.rallies()) {
      EXPECT(rally.number == ++rallies && rally.is_whistled == (has_whistles && rallies % 2 == 0));
      if (rally.is_whistled) {
        EXPECT(rally.touch_count == 2 && !rally.ends_on_floor && !rally.outcome.winner.is_some);
        EXPECT((rally.end - start) % 20'000'000 <= 2'800'000 && now - rally.end < 500'000);
        continue;
      }
      EXPECT(rally.touch_count == 4 && rally.ends_on_floor);
      EXPECT(rally.outcome.winner.is_some && rally.outcome.winner.value == volley_Side_right);
      EXPECT(rally.outcome.ending == volley_Ending_kill);
      EXPECT(now - rally.end < 500'000);
    }
  };

  std::chrono::duration<double, std::milli> total{}, slowest{};
  int64_t frames = 0;
  Microseconds now = start;
  for (size_t ms = 0; ms < size_t(rally_count) * 20'000; ms += frame_ms, frames++) {
    std::vector<Point> positions;
    for (int spare = 0; spare < spare_count; spare++) positions.push_back(seen({4.0 * spare - 10, 7, 1}));
    if (ms % 20'000 < path.size() && unit(random) > 0.05) positions.push_back(seen(path[ms % 20'000]));
    if (unit(random) < 0.2) positions.push_back({18 * unit(random) - 9, 9 * unit(random) - 4.5, 5 * unit(random)});
    times_reported.resize(times_reported.size() + positions.size());

    now = start + Microseconds(ms) * 1000;
    auto before = std::chrono::steady_clock::now();
    volley::Report report = splitter.push(now, positions);
    decltype(total) took = std::chrono::steady_clock::now() - before;
    total += took;
    slowest = std::max(slowest, took);
    check(report, now);

    bool is_stopped = ms % 40'000 == 22'800;
    if (has_whistles && (ms % 20'000 == 800 || ms % 20'000 == 6'400 || is_stopped)) EXPECT(!splitter.whistle(now));
  }
  check(splitter.finish(), now);

  EXPECT(serves == rally_count && rallies == rally_count);
  EXPECT(std::all_of(times_reported.begin(), times_reported.end(), [](int count) { return count == 1; }));
  std::printf("%d rallies, a frame every %d ms: a push took %.3f ms on average, and %.1f ms at most\n", rally_count,
              frame_ms, total.count() / double(frames), slowest.count());
}

static void test_mistakes() {
  volley::Settings settings = volley_default_settings();
  settings.noise = -1;
  EXPECT(throws<std::invalid_argument>([&] { volley::Splitter{settings}; }));
  settings = volley_default_settings();
  settings.max_gap = INT64_MAX;
  EXPECT(throws<std::invalid_argument>([&] { volley::Splitter{settings}; }));

  volley::Splitter splitter;
  EXPECT(throws<std::invalid_argument>([&] { splitter.whistle(0); }));
  volley::Report first = splitter.push(1000, {{NAN, 0, 0}});
  EXPECT(first.rejected().size == 1);
  splitter.push(2000, {{0, 0, 1}});
  EXPECT(throws<std::invalid_argument>([&] { splitter.push(2000, {}); }));
  EXPECT(throws<std::invalid_argument>([&] { splitter.push(INT64_MAX, {}); }));
  for (Microseconds time : {INT64_MIN, Microseconds{2000 - 1'000'001}, Microseconds{2001}, INT64_MAX}) {
    EXPECT(throws<std::invalid_argument>([&] { splitter.whistle(time); }));
  }
  splitter.whistle(2000 - 1'000'000);
  splitter.whistle(2000);
  volley::Report last = splitter.finish();
  EXPECT(last.rejected().size == 1);
  EXPECT(throws<std::logic_error>([&] { splitter.push(3000, {}); }));
  EXPECT(throws<std::logic_error>([&] { splitter.whistle(2000); }));
}

int main() {
  test_mistakes();
  test_match(360, 16, 5);  // This is two hours of play.
  test_match(3, 1, 5);     // These are the fastest cameras that the library takes.
  test_match(30, 16, 5, true);
  test_match(2, 1, 5, true);
}
