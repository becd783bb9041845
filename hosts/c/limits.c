// Tests what only the built library shows: refusals as C sees them, running out of memory, calls from
// several threads, and the largest requests.
#include <math.h>
#include <pthread.h>
#include <stdio.h>
#include <stdlib.h>
#include <string.h>
#include "satpass.h"

static const int64_t EPOCH = 1798761600000, HOUR = 3600000, DAY = 86400000;

static void expect(bool is_true, const char *what) {
  if (is_true) return;
  printf("FAILED: %s\n", what);
  exit(1);
}

// The longest span that any elements are trusted for.
static satpass_Request four_weeks(double inclination, double eccentricity, double mean_motion) {
  return (satpass_Request){
    .elements = {
      .epoch = EPOCH, .inclination = inclination, .ascending_node = 40, .eccentricity = eccentricity,
      .argument_of_perigee = 90, .mean_motion = mean_motion,
    },
    .station = {.latitude = 48, .longitude = 11, .altitude = 500},
    .span = {.start = EPOCH - 14 * DAY, .end = EPOCH + 14 * DAY},
    .frequency = 435000000,
    .rotator = {.azimuth = {.high_stop = 360000, .speed = 6000}, .elevation = {.high_stop = 90000, .speed = 3000}},
    .tolerance = 5000,
  };
}

static size_t count_points(const satpass_Request *request) {
  satpass_PassListOrProblem plan = satpass_plan(request);
  expect(plan.kind == satpass_PassListOrProblem_ok, "the request is accepted");
  size_t count = 0;
  for (size_t i = 0; i < plan.ok.size; i++) count += plan.ok.data[i].points.size;
  satpass_drop_PassList(&plan.ok);
  return count;
}

static void expect_refusal(satpass_Request request, satpass_Problem problem) {
  satpass_PassListOrProblem plan = satpass_plan(&request);
  expect(plan.kind == satpass_PassListOrProblem_failed && plan.failed == problem, "a bad request is refused");
  expect(satpass_explain(problem).size > 0, "a refusal is explained");
}

static void test_refusals(void) {
  satpass_Request request;
  memset(&request, 0, sizeof request);
  expect_refusal(request, satpass_Problem_bad_mean_motion);
  memset(&request, 0xff, sizeof request);
  expect_refusal(request, satpass_Problem_bad_epoch);
  expect_refusal(four_weeks(NAN, 0, 15), satpass_Problem_bad_inclination);

  request = four_weeks(65, 0, 15);
  request.least_move = 20001;
  expect_refusal(request, satpass_Problem_bad_least_move);
  expect(satpass_Problem_bad_shortest_turn == 21 && satpass_Problem_bad_least_move == 22,
         "problems keep their numbers");

  request = four_weeks(65, 0, 15);
  request.elements.decay = 0.0004;
  expect_refusal(request, satpass_Problem_elements_too_old);
  satpass_SpanOrProblem trusted = satpass_trusted_span(&request.elements);
  expect(trusted.kind == satpass_SpanOrProblem_ok && trusted.ok.end == EPOCH + 5 * DAY, "drag shortens the trust");
  request.span = trusted.ok;
  expect(count_points(&request) > 0, "the trusted span can be planned");
}

static void test_memory_limit(void) {
  satpass_Request request = four_weeks(65, 0.001, 15);
  satpass_Heap heap = {.limit = 1 << 20};
  satpass_PassListOrProblem plan;
  expect(satpass_try_plan(&heap, &request, &plan) != satpass_RETURNED, "four weeks don't fit in a megabyte");

  request.span.end = request.span.start + DAY;
  satpass_Heap fresh = {.limit = 1 << 20};
  expect(satpass_try_plan(&fresh, &request, &plan) == satpass_RETURNED, "a day does");
  satpass_free_heap(&fresh);
}

static void *plan_low_orbit(void *count) {
  satpass_Request request = four_weeks(65, 0.001, 15);
  *(size_t *)count = count_points(&request);
  return NULL;
}

static void test_threads(void) {
  size_t alone, counts[3];
  pthread_t threads[3];
  plan_low_orbit(&alone);
  for (int i = 0; i < 3; i++) expect(!pthread_create(&threads[i], NULL, plan_low_orbit, &counts[i]), "a thread starts");
  for (int i = 0; i < 3; i++) {
    pthread_join(threads[i], NULL);
    expect(counts[i] == alone && alone > 100000, "calls at the same time give the same plan");
  }
}

static void test_largest_requests(void) {
  satpass_Request geostationary = four_weeks(0, 0, 1.0027);
  expect(count_points(&geostationary) == 28 * 86400 + 1, "a satellite that never sets has a point for each second");

  // Both motors are too slow for this least move, which takes the most work.
  satpass_Request spared = four_weeks(5, 0, 1.0027);
  spared.least_move = 20000;
  spared.rotator.azimuth.speed = spared.rotator.elevation.speed = 10;
  expect(count_points(&spared) == 28 * 86400 + 1, "so it has with a least move");

  // A crawling rotator under a satellite that hovers near the zenith has a great many ways to go on.
  satpass_Request hovering = four_weeks(2.08, 0.0152, 1.0027);
  hovering.station = (satpass_Station){.latitude = 1.018, .longitude = 29.58};
  hovering.span = (satpass_Span){.start = EPOCH, .end = EPOCH + 6 * HOUR};
  hovering.rotator.azimuth = (satpass_Axis){.low_stop = -31572, .high_stop = 653511, .speed = 1};
  hovering.rotator.elevation.speed = 1;
  hovering.antenna.elevation = 90000;
  hovering.tolerance = 7590;
  expect(count_points(&hovering) == 6 * 3600 + 1, "a hovering satellite is planned");
}

// Schedules four weeks of 100 satellites. The last few never set, and the rest are low.
static void test_largest_schedule(int low_count, int64_t least_move) {
  satpass_Satellite satellites[100];
  for (int i = 0; i < 100; i++) {
    satpass_Request one = i < low_count ? four_weeks(50 + i / 2, 0.001, 13 + i / 40.0) : four_weeks(0, 0, 1.0027);
    if (i < low_count) one.elements.ascending_node = i * 37 % 360;
    satellites[i] = (satpass_Satellite){.elements = one.elements, .downlink = one.frequency};
  }

  satpass_Request shared = four_weeks(0, 0, 1);
  satpass_ScheduleRequest request = {
    .satellites = {.data = satellites, .size = 100}, .station = shared.station, .span = shared.span,
    .rotator = shared.rotator, .tolerance = shared.tolerance, .shortest_turn = 1, .least_move = least_move,
  };
  satpass_ScheduleOrProblem made = satpass_schedule(&request);
  expect(made.kind == satpass_ScheduleOrProblem_ok && made.ok.left_out.size == 0, "100 satellites are scheduled");

  size_t points = 0;
  for (size_t i = 0; i < made.ok.turns.size; i++) {
    expect(i == 0 || made.ok.turns.data[i - 1].end < made.ok.turns.data[i].start, "turns don't overlap");
    points += made.ok.turns.data[i].points.size;
  }
  expect(points > 25 * 86400, "the antenna is seldom idle");
  satpass_drop_Schedule(&made.ok);

  request.satellites = (satpass_SatelliteList){0};
  made = satpass_schedule(&request);
  expect(made.kind == satpass_ScheduleOrProblem_failed && made.failed == satpass_Problem_bad_satellite_count,
         "a list with no satellites is refused");
}

int main(int argc, char **argv) {
  if (argc > 1 && !strcmp(argv[1], "slowest")) {
    test_largest_schedule(0, 0);
    test_largest_schedule(0, 20000);
    test_largest_schedule(99, 20000);
    return 0;
  }

  test_refusals();
  test_memory_limit();
  test_threads();
  test_largest_requests();
  test_largest_schedule(99, 0);
  return 0;
}
