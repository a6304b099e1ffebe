// A small caller. It reads frames from standard input, and prints what a broadcast would show.
// Each line is a frame: a time in microseconds, and then x, y and z for each ball in it.
// A line `whistle TIME` says when the referee's whistle blew.
#include <cstdio>
#include <iostream>
#include <sstream>

#include "splitter.hpp"

static double seconds(volley::Microseconds time) { return double(time) / 1e6; }

static const char *mark(bool is_estimate) { return is_estimate ? " (estimate)" : ""; }

static const char *name_of(volley_Side side) { return side == volley_Side_left ? "left" : "right"; }

static const char *kind_of(const volley::Flight &flight) {
  switch (flight.kind) {
    case volley_FlightKind_serve: return "serve";
    case volley_FlightKind_toss: return "toss";
    case volley_FlightKind_net: return "net";
    case volley_FlightKind_block: return "block";
    case volley_FlightKind_attack: return "attack";
    case volley_FlightKind_free_ball: return "free ball";
    case volley_FlightKind_pass: return "pass";
    case volley_FlightKind_set: return "set";
    default: return "unknown";
  }
}

static const char *call_of(const volley_FloorContact &landing) {
  switch (landing.call) {
    case volley_Call_in: return "in";
    case volley_Call_out: return "out";
    default: return "too close";
  }
}

static const char *ending_of(const volley_Outcome &outcome) {
  switch (outcome.ending) {
    case volley_Ending_ace: return " by an ace";
    case volley_Ending_block: return " by a block";
    case volley_Ending_kill: return " by a kill";
    case volley_Ending_serve_error: return " by a serve error";
    case volley_Ending_error: return " by an error";
    default: return ", ending unknown";
  }
}

static void show_outcome(const volley_Outcome &outcome) {
  if (outcome.winner.is_some) {
    std::printf("  %s wins", name_of(outcome.winner.value));
  } else {
    std::printf("  no winner");
  }
  std::printf("%s%s\n", ending_of(outcome), mark(outcome.is_estimate));
}

// Prints the ball's heights along the way, with a ~ on those that are estimates.
static void show_path(const volley::Flight &flight) {
  std::printf("  heights");
  for (int step = 0; step <= 8; step++) {
    auto point = volley::point_at(flight, flight.start.time + (flight.end.time - flight.start.time) * step / 8);
    std::printf(" %s%.1f", point->is_estimate ? "~" : "", point->position.z);
  }
  std::printf("\n");
}

static void show(const volley::Report &report) {
  for (const auto &flight : report.flights()) {
    std::printf("%s from %.2f s to %.2f s", flight.is_serve ? "Serve" : "Flight", seconds(flight.start.time),
                seconds(flight.end.time));
    if (flight.launch_speed.is_some) {
      const auto &speed = flight.launch_speed.value;
      std::printf(", %.0f km/h%s", speed.meters_per_second * 3.6, mark(speed.is_estimate));
    }
    if (flight.net_crossing.is_some) {
      const auto &crossing = flight.net_crossing.value;
      std::printf(", %.2f m over the net%s", crossing.clearance, mark(crossing.is_estimate));
    }
    std::printf("\n  %s", kind_of(flight));
    if (flight.side.is_some) std::printf(" by %s", name_of(flight.side.value));
    std::printf("\n");
    if (flight.is_serve) show_path(flight);
  }
  for (const auto &landing : report.floor_contacts()) {
    std::printf("Landed at x = %.2f, y = %.2f%s\n", landing.position.x, landing.position.y, mark(landing.is_estimate));
    std::printf("  %s, with a margin of %.2f m and a doubt of %.2f m\n", call_of(landing), landing.margin, landing.doubt);
  }
  for (const auto &rally : report.rallies()) {
    std::printf("Rally %lld is over. Touches: %lld\n", (long long)rally.number, (long long)rally.touch_count);
    if (rally.is_whistled) {
      std::printf("  stopped by the whistle\n");
    } else {
      show_outcome(rally.outcome);
    }
  }
  std::fflush(stdout);
}

static volley::Report push_line(volley::Splitter &splitter, const std::string &line) {
  std::istringstream fields(line);
  volley::Microseconds time;
  if (!(fields >> time)) throw std::invalid_argument("expected a time");

  std::vector<volley::Point> positions;
  while (!(fields >> std::ws).eof()) {
    volley::Point point;
    if (!(fields >> point.x >> point.y >> point.z)) throw std::invalid_argument("expected x, y and z");
    positions.push_back(point);
  }
  return splitter.push(time, positions);
}

// Returns false if the line isn't a whistle. One that's refused changes nothing, so the frames go on.
static bool whistle_line(volley::Splitter &splitter, const std::string &line, long number) {
  std::istringstream fields(line);
  std::string word;
  if (!(fields >> word) || word != "whistle") return false;

  volley::Microseconds time;
  if (!(fields >> time) || fields >> word) throw std::invalid_argument("expected a time, and nothing after it");
  try {
    if (auto rally = splitter.whistle(time)) {
      std::printf("Rally %lld was stopped by the whistle. Its result doesn't stand.\n", (long long)*rally);
      std::fflush(stdout);
    }
  } catch (const std::invalid_argument &refusal) {
    std::fprintf(stderr, "line %ld: %s\n", number, refusal.what());
  }
  return true;
}

int main() {
  volley::Splitter splitter;
  std::string line;
  for (long number = 1; std::getline(std::cin, line); number++) {
    if (line.empty() || line[0] == '#') continue;
    try {
      if (!whistle_line(splitter, line, number)) show(push_line(splitter, line));
    } catch (const std::exception &error) {
      std::fprintf(stderr, "line %ld: %s\n", number, error.what());
      return 1;
    }
  }
  show(splitter.finish());
}
