// Shares one rotator among some made-up satellites for an hour, and prints the schedule.
#include <inttypes.h>
#include <stdio.h>
#include <time.h>
#include "satpass.h"

static const char *const NAMES[] = {"A", "B", "G", "Stale"};
static const char *const CAUSES[] = {
  [satpass_Cause_swing] = "a swing", [satpass_Cause_beyond_stop] = "beyond a stop",
  [satpass_Cause_too_slow] = "too slow", [satpass_Cause_busy] = "busy",
};

static void print_times(const char *label, int64_t start, int64_t end) {
  char from[16], to[16];
  strftime(from, sizeof from, "%H:%M:%S", gmtime(&(time_t){start / 1000}));
  strftime(to, sizeof to, "%H:%M:%S", gmtime(&(time_t){end / 1000}));
  printf("%s %s to %s  ", label, from, to);
}

static void print_problem(const char *subject, satpass_Problem problem) {
  satpass_Str why = satpass_explain(problem);
  printf("%s: %.*s\n", subject, (int)why.size, why.data);
}

static void print_schedule(const satpass_Schedule *schedule) {
  for (size_t i = 0; i < schedule->left_out.size; i++) {
    print_problem(NAMES[schedule->left_out.data[i].satellite], schedule->left_out.data[i].problem);
  }

  for (size_t i = 0; i < schedule->passes.size; i++) {
    const satpass_ListedPass *pass = &schedule->passes.data[i];
    print_times("pass", pass->rise, pass->set);
    printf("%s  peak %2.0f\n", NAMES[pass->satellite], pass->peak_elevation);
    for (size_t k = 0; k < pass->gaps.size; k++) {
      print_times(" gap", pass->gaps.data[k].start, pass->gaps.data[k].end);
      puts(CAUSES[pass->gaps.data[k].cause]);
    }
  }

  // A controller follows these until the next schedule takes over. The span should run past that
  // moment by the longest time that a motor takes from stop to stop, which here is 75 s.
  for (size_t i = 0; i < schedule->turns.size; i++) {
    const satpass_Turn *turn = &schedule->turns.data[i];
    satpass_Correction doppler = turn->points.data[0].doppler;
    print_times("turn", turn->start, turn->end);
    printf("%s  park at %3.0f  receive %+5" PRId64 " Hz  transmit %+5" PRId64 " Hz\n",
           NAMES[schedule->passes.data[turn->pass].satellite], turn->park.azimuth / 1000.0,
           doppler.receive, doppler.transmit);
  }
}

int main(void) {
  const int64_t new_year_2027 = 1798761600000, hour = 3600000;
  satpass_Satellite satellites[] = {  // The most wanted is first.
    {.elements = {.epoch = new_year_2027, .inclination = 65, .ascending_node = 40, .eccentricity = 0.001,
                  .argument_of_perigee = 90, .mean_motion = 15, .decay = 0.00002},
     .downlink = 435000000, .uplink = 145900000},
    {.elements = {.epoch = new_year_2027, .inclination = 52, .eccentricity = 0.001,
                  .argument_of_perigee = 90, .mean_anomaly = 40, .mean_motion = 15},
     .downlink = 435000000, .uplink = 0},
    {.elements = {.epoch = new_year_2027, .mean_anomaly = 126, .mean_motion = 1.0027},
     .downlink = 435000000, .uplink = 145900000},
    {.elements = {.epoch = new_year_2027 - 480 * hour, .inclination = 98, .mean_motion = 14},
     .downlink = 137100000, .uplink = 0},
  };
  satpass_ScheduleRequest request = {
    .satellites = {.data = satellites, .size = sizeof satellites / sizeof *satellites},
    .station = {.latitude = 48, .longitude = 11, .altitude = 500, .horizon = 0},
    .span = {.start = new_year_2027 + 3 * hour, .end = new_year_2027 + 4 * hour},
    .rotator = {
      .azimuth = {.low_stop = 0, .high_stop = 450000, .speed = 6000},
      .elevation = {.low_stop = 0, .high_stop = 90000, .speed = 3000},
    },
    .antenna = {.azimuth = 0, .elevation = 0},
    .tolerance = 5000,
    .shortest_turn = 60,
  };

  satpass_ScheduleOrProblem schedule = satpass_schedule(&request);
  if (schedule.kind == satpass_ScheduleOrProblem_failed) {
    print_problem("No schedule", schedule.failed);
    return 1;
  }

  print_schedule(&schedule.ok);
  satpass_drop_Schedule(&schedule.ok);
  return 0;
}
