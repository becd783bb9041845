// When a plan or a schedule announces a gap, and which cause it gives.

import random
import ../satpass { plan, schedule }
import ../src/aim
import ../src/area { Position }
import ../src/gaps { Gap }
import ../src/orbit { Elements, UnixMs }
import ../src/planning { Pass, Request }
import ../src/rotator { Axis, Rotator }
import ../src/samples { as_tuples, at, day, degrees_off, epoch, low, rotator_with }
import ../src/sharing { LeftOut }
import ./answers { aims_at, only_pass, share_of, turning_in }
import ./generators { any_schedule_request }
import ./requests { a, alone, b, b_pass, during, on_balcony, plan_of_a }
import ./slow_model { booked_slowly, idle_slowly }

test "a gap is beyond a stop if the satellite is too high throughout, though the antenna swings" {
  pass = only_pass(Request {
    ..during(at(3, 14, 1000), at(4, 0)),
    elements: Elements {
      ..low,
      inclination: 77.0,
      ascending_node: 358.0,
      mean_anomaly: 96.0,
      mean_motion: 13.0,
    },
    rotator: Rotator {
      azimuth: Axis { low_stop: 0, high_stop: 360_000, speed: 3000 },
      elevation: Axis { low_stop: 30_000, high_stop: 30_000, speed: 3000 },
    },
    antenna: Position { azimuth: 341_035, elevation: 30_000 },
    tolerance: 2000,
  })

  gap = pass.gaps.first_where(gap => gap.start == at(3, 20, 25_000)) else panic("no such gap")
  expect gap.end == at(3, 28, 33_000) and turning_in(pass, gap).1 > 180_000
  expect gap.cause == :beyond_stop
}

test "a gap is a swing if the antenna goes around while the satellite is in reach" {
  pass = only_pass(Request { ..plan_of_a, rotator: rotator_with(0, 360, 90) })
  expect pass.gaps == [Gap { start: at(3, 14, 27_269), end: at(3, 15, 24_269), cause: :swing }]
}

fn pass_rising_at(rise: UnixMs, request: Request) -> Pass {
  plan(request).first_where(pass => pass.rise == rise) else panic("no pass rises then")
}

test "a gap is judged by the window, so the antenna may be well within the tolerance in one" {
  pass = pass_rising_at(at(1, 20, 21_428), Request {
    ..during(epoch, epoch + day),
    elements: Elements {
      ..low,
      inclination: 68.0,
      ascending_node: 343.0,
      mean_anomaly: 85.0,
      mean_motion: 14.0,
    },
    rotator: rotator_with(0, 450, 90),
    antenna: Position { azimuth: 380_000, elevation: 45_000 },
    tolerance: 20_000,
  })

  expect pass.gaps == [
    Gap { start: at(1, 28, 35_428), end: at(1, 28, 46_428), cause: :too_slow },
    Gap { start: at(1, 28, 58_428), end: at(1, 29, 10_428), cause: :too_slow },
  ]

  in_first = pass.points.filter(point => pass.gaps[0].start <= point.time <= pass.gaps[0].end)
  expect in_first.size == 12
  expect in_first.all(point => degrees_off(point.antenna, point.satellite) <= 13.4)
}

test "wider stops can lengthen a gap" {
  (high_stop, start, end) = each((350_000, 24_269, 29_269), (395_000, 43_269, 59_269))
  pass = pass_rising_at(at(1, 25, 45_269), Request {
    ..during(epoch, epoch + day),
    elements: Elements { ..low, inclination: 101.0, ascending_node: 148.0, mean_anomaly: 335.0 },
    rotator: Rotator {
      azimuth: Axis { low_stop: 0, high_stop, speed: 1000 },
      elevation: Axis { low_stop: 0, high_stop: 180_000, speed: 2000 },
    },
    tolerance: 20_000,
  })

  expect pass.gaps == [Gap { start: at(1, 31, start), end: at(1, 31, end), cause: :too_slow }]
}

test "a gap isn't busy if the satellite is out of reach throughout" {
  made = schedule(on_balcony([a, b], 250_000))
  expect as_tuples(made.passes[0].gaps) == [(at(3, 11, 1349), b_pass.end, :beyond_stop)]
}

test "a schedule lists each pass of a plan, and announces each lost second with its cause" (
  seed: u32,
) {
  var rng = random.new(seed)
  request = any_schedule_request(edit rng)
  made = schedule(request)
  expect made.passes.map(pass => (pass.rise, pass.satellite)).is_sorted()

  (_, useless) = booked_slowly(request)
  for satellite in 0..request.satellites.size {
    (listed, turns) = share_of(made, satellite)
    planned = plan(alone(request, satellite)) catch problem {
      expect made.left_out.has(LeftOut { satellite, problem }) and listed.is_empty()
      continue
    }

    expect listed.map(p => (p.rise, p.set, p.is_rise_cut, p.is_set_cut, p.peak_elevation))
      == planned.map(p => (p.rise, p.set, p.is_rise_cut, p.is_set_cut, p.peak_elevation))

    followed = Map.of(turns.flat_map(turn => turn.points), point => (point.time, point))
    for number, pass in planned {
      announced = listed[number].gaps
      for point in pass.points {
        is_on = followed.get(point.time) is some(own)
          and samples.degrees_off(own.antenna, point.satellite) <= F64(request.tolerance) / 1000.0
        expect is_on or announced.any(gap => gap.start <= point.time <= gap.end)
      }

      aims = aims_at(request, pass.points)
      if not aims.any(aim => aim.is_in_reach(request.rotator)) { expect announced == pass.gaps }

      idle = idle_slowly(request, pass.points)
      busy = List.filled_by(aims.size, i => {
        time = pass.points[i].time
        not idle[i]
          and not followed.has(time)
          and not useless.any(
            turn => turn.satellite == satellite and turn.start <= time <= turn.end
          )
      })

      for gap in announced {
        missed = List.filled_by(aims.size, i => i).filter(i => {
          time = pass.points[i].time
          gap.start <= time <= gap.end
            and not (followed.get(time) is some(own) and aims[i].is_met_by(own.antenna))
        })

        if missed.any(i => aims[i].is_in_reach(request.rotator)) {
          expect (gap.cause == :busy) == missed.any(i => busy[i])
          if missed.any(i => idle[i]) { expect gap.cause is :busy | :beyond_stop }
        } else {
          expect gap.cause == :beyond_stop
        }
      }
    }
  }
}

test "a schedule's gaps are in order, and raise no false alarms" (seed: u32) {
  var rng = random.new(seed)
  request = any_schedule_request(edit rng)
  made = schedule(request)
  for number, pass in made.passes {
    hits = made.turns
      .filter(turn => turn.pass == number)
      .flat_map(turn => turn.points)
      .filter(
        point => aim.aims_along(request.rotator, [point.satellite], request.tolerance)[0]
          .is_met_by(point.antenna)
      )
      .map(point => point.time)

    // A gap lies between each two hits that aren't neighbors, or else reaches an end of the pass.
    after_last = pass.rise + ((pass.set - pass.rise) / 1000 + 1) * 1000
    var expected = List<(UnixMs, UnixMs)>(), previous = pass.rise - 1000
    for time in hits + [after_last] {
      if time - previous > 1000 {
        expected.push((max(previous, pass.rise), min(time, pass.set)))
      }

      previous = time
    }

    expect pass.gaps.map(gap => (gap.start, gap.end)) == expected
  }
}
