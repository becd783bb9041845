// A rotator controller with a simulated clock, radio and motors. It follows a day's plan on each of
// several rotators, and fails if the antenna hits a stop or loses the satellite without a warning.
#include <inttypes.h>
#include <math.h>
#include <stdio.h>
#include <stdlib.h>
#include "satpass.h"

static const int64_t NEW_YEAR_2027 = 1798761600000, HOUR = 3600000;

// ---- The simulated hardware ----

typedef struct {
  satpass_Axis axis;
  double position, target;  // Millidegrees.
  int moves;
} Motor;

typedef struct {
  int64_t now;
  Motor azimuth, elevation;
  int64_t receive_hz;
} Hardware;

static void expect(bool is_true, const char *what) {
  if (is_true) return;
  printf("FAILED: %s\n", what);
  exit(1);
}

// A motor runs at full speed until it's at its target, and knows nothing of its stops.
static void run_motor(Motor *motor, int64_t ms) {
  double most = (double)motor->axis.speed * ms / 1000;
  motor->position += fmax(-most, fmin(most, motor->target - motor->position));
  expect(motor->axis.low_stop <= motor->position && motor->position <= motor->axis.high_stop,
         "the rotator stays within its stops");
}

static void wait_until(Hardware *hardware, int64_t time) {
  expect(time >= hardware->now, "the plan is in order");
  run_motor(&hardware->azimuth, time - hardware->now);
  run_motor(&hardware->elevation, time - hardware->now);
  hardware->now = time;
}

static void set_target(Motor *motor, double target) {
  if (target != motor->target) motor->moves++;
  motor->target = target;
}

static void send_to(Hardware *hardware, satpass_Position position) {
  set_target(&hardware->azimuth, position.azimuth);
  set_target(&hardware->elevation, position.elevation);
}

// ---- Watching what the antenna does ----

static double degrees_off(const Hardware *hardware, satpass_Look satellite) {
  const double radians = M_PI / 180;
  double antenna = hardware->elevation.position / 1000 * radians, target = satellite.elevation * radians;
  double apart = (hardware->azimuth.position / 1000 - satellite.azimuth) * radians;
  double cosine = sin(antenna) * sin(target) + cos(antenna) * cos(target) * cos(apart);
  return acos(fmax(-1, fmin(1, cosine))) / radians;
}

static bool is_in_gap(const satpass_Pass *pass, int64_t time) {
  for (size_t i = 0; i < pass->gaps.size; i++) {
    if (pass->gaps.data[i].start <= time && time <= pass->gaps.data[i].end) return true;
  }
  return false;
}

// ---- The controller ----

static const char *cause_text(satpass_Cause cause) {
  switch (cause) {
    case satpass_Cause_swing: return "the antenna has to swing around";
    case satpass_Cause_beyond_stop: return "the satellite is beyond a stop";
    default: return "the rotator can't keep up";
  }
}

static void announce(const satpass_Pass *pass) {
  int64_t minute = pass->rise / 60000 % 1440;
  printf("  %02" PRId64 ":%02" PRId64 " peak %2.0f, parking at %3.0f/%.0f\n", minute / 60, minute % 60,
         pass->peak_elevation, pass->park.azimuth / 1000.0, pass->park.elevation / 1000.0);
  for (size_t i = 0; i < pass->gaps.size; i++) {
    const satpass_Gap *gap = &pass->gaps.data[i];
    printf("        gap of %.0f s from %.0f s after rise: %s\n", (gap->end - gap->start) / 1000.0,
           (gap->start - pass->rise) / 1000.0, cause_text(gap->cause));
  }
}

static void follow(Hardware *hardware, const satpass_Request *request, const satpass_Pass *pass) {
  announce(pass);
  send_to(hardware, pass->park);

  for (size_t i = 0; i < pass->points.size; i++) {
    const satpass_Point *point = &pass->points.data[i];
    wait_until(hardware, point->time);
    hardware->receive_hz = request->frequency + point->doppler.receive;
    if (i + 1 < pass->points.size) send_to(hardware, point[1].antenna);

    double heard_hz = request->frequency * (1 - point->satellite.range_rate / 299792.458);
    expect(fabs(hardware->receive_hz - heard_hz) < 1, "the radio is on the signal");
    expect(is_in_gap(pass, hardware->now) || degrees_off(hardware, point->satellite) <= request->tolerance / 1000.0,
           "the antenna is on the satellite, outside the gaps that were announced");
  }

  wait_until(hardware, pass->set);
}

static void run_day(const char *title, satpass_Axis azimuth, satpass_Axis elevation, int64_t least_move) {
  satpass_Request request = {
    .elements = {
      .epoch = NEW_YEAR_2027, .inclination = 97.7, .ascending_node = 40, .eccentricity = 0.001,
      .argument_of_perigee = 90, .mean_anomaly = 0, .mean_motion = 15, .decay = 0.00002,
    },
    .station = {.latitude = 48, .longitude = 11, .altitude = 500, .horizon = 0},
    .span = {.start = NEW_YEAR_2027 + HOUR, .end = NEW_YEAR_2027 + 25 * HOUR},
    .frequency = 435000000,
    .rotator = {.azimuth = azimuth, .elevation = elevation},
    .antenna = {.azimuth = 180000, .elevation = 0},
    .tolerance = 5000,
    .least_move = least_move,
  };
  Hardware hardware = {
    .now = request.span.start,
    .azimuth = {azimuth, request.antenna.azimuth, request.antenna.azimuth},
    .elevation = {elevation, request.antenna.elevation, request.antenna.elevation},
  };

  // With a heap, running out of memory ends just the call, and not the controller.
  satpass_Heap heap = {0};
  satpass_PassListOrProblem plan;
  expect(satpass_try_plan(&heap, &request, &plan) == satpass_RETURNED, "the planner returns");
  expect(plan.kind == satpass_PassListOrProblem_ok, "the request is accepted");

  printf("%s\n", title);
  for (size_t i = 0; i < plan.ok.size; i++) follow(&hardware, &request, &plan.ok.data[i]);
  printf("  %d moves in azimuth, and %d in elevation\n", hardware.azimuth.moves, hardware.elevation.moves);
  satpass_free_heap(&heap);  // This frees the plan too.
}

static satpass_Axis axis(int low_degrees, int high_degrees, int degrees_per_second) {
  return (satpass_Axis){
    .low_stop = low_degrees * 1000, .high_stop = high_degrees * 1000, .speed = degrees_per_second * 1000,
  };
}

int main(void) {
  run_day("One turn, with its stop at north", axis(0, 360, 6), axis(0, 90, 3), 0);
  run_day("A turn and a quarter", axis(0, 450, 6), axis(0, 90, 3), 0);
  run_day("The same, with a least move of 2 degrees", axis(0, 450, 6), axis(0, 90, 3), 2000);
  run_day("One turn, and it can flip", axis(0, 360, 6), axis(0, 180, 3), 0);
  run_day("A slow one on a balcony that faces south", axis(90, 270, 1), axis(0, 90, 1), 0);
  return 0;
}
