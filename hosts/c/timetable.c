// The shortest use of the library. It lists a morning's passes of a made-up satellite.
#include <inttypes.h>
#include <stdio.h>
#include <time.h>
#include "satpass.h"

static void print_time(int64_t unix_ms) {
  time_t seconds = unix_ms / 1000;
  char text[16];
  strftime(text, sizeof text, "%H:%M:%S", gmtime(&seconds));
  fputs(text, stdout);
}

static void print_pass(const satpass_Pass *pass) {
  const satpass_Point *first = &pass->points.data[0];
  print_time(pass->rise);
  printf(" to ");
  print_time(pass->set);
  printf("  rises at %3.0f  peak %2.0f  %+6" PRId64 " Hz  park at %3.0f  gaps: %zu\n",
         first->satellite.azimuth, pass->peak_elevation, first->doppler.receive,
         pass->park.azimuth / 1000.0, pass->gaps.size);
}

int main(void) {
  const int64_t new_year_2027 = 1798761600000, hour = 3600000;
  satpass_Request request = {
    .elements = {
      .epoch = new_year_2027, .inclination = 65, .ascending_node = 40, .eccentricity = 0.001,
      .argument_of_perigee = 90, .mean_anomaly = 0, .mean_motion = 15, .decay = 0.00002,
    },
    .station = {.latitude = 48, .longitude = 11, .altitude = 500, .horizon = 0},
    .span = {.start = new_year_2027 + hour, .end = new_year_2027 + 12 * hour},
    .frequency = 435000000,
    .rotator = {
      .azimuth = {.low_stop = 0, .high_stop = 450000, .speed = 6000},
      .elevation = {.low_stop = 0, .high_stop = 90000, .speed = 3000},
    },
    .antenna = {.azimuth = 0, .elevation = 0},
    .tolerance = 5000,
  };

  satpass_PassListOrProblem plan = satpass_plan(&request);
  if (plan.kind == satpass_PassListOrProblem_failed) {
    satpass_Str why = satpass_explain(plan.failed);
    fprintf(stderr, "No plan: %.*s\n", (int)why.size, why.data);
    return 1;
  }

  for (size_t i = 0; i < plan.ok.size; i++) print_pass(&plan.ok.data[i]);
  satpass_drop_PassList(&plan.ok);
  return 0;
}
