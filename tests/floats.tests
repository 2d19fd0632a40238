// The proofs say little about an event that isn't equal to itself. So this compares the package
// with a plain model on floats, where each request for a NaN is an event of its own.
import scenarios
import ./cast { numbered }

type Reading = zero | minus_zero | one | nan

table value(reading: Reading) -> F64 {
  :zero       => 0.0
  :minus_zero => -0.0
  :one        => 1.0
  :nan        => 0.0 / 0.0
}

fn reading_of(event: F64) -> Reading {
  if event.is_nan() { return :nan }
  Reading.all.first_where(reading => value(reading).bits() == event.bits())
    else panic("only readings are requested")
}

data Sensor { requests: List<Reading>, awaits: Reading?, blocks: Reading?, steps: u8 }

fn requests(sensor: Sensor) -> List<F64> { sensor.requests.map(value) }
fn awaits(sensor: Sensor, event: F64) -> Bool { sensor.awaits == reading_of(event) }
fn blocks(sensor: Sensor, event: F64) -> Bool { sensor.blocks == reading_of(event) }
fn advance(sensor: Sensor, _event: F64) -> Sensor? { Sensor { ..sensor, steps: sensor.steps +% 1 } }

// The requests that count as one event.
data Group { readings: List<Reading>, requesters: List<Text> }

fn groups_of(sensors: [Sensor]) -> List<Group> {
  var groups = Map<Text, Group>()
  for at, sensor in sensors {
    for nth, reading in sensor.requests {
      key = match reading {
        :zero | :minus_zero => "zero"
        :one => "one"
        :nan => "nan {at} {nth}"
      }

      edit group = groups.get_or_insert(key, Group { readings: [], requesters: [] })
      group.readings.push(reading)
      group.requesters.push_unique("{at}")
    }
  }

  groups.values()
}

test "a reading advances just its requesters and those that await it" (
  sensors: List<Sensor>,
  number: Int,
) {
  expected = groups_of(sensors).filter_map(group => {
    free = try group.readings.first_where(reading => sensors.all(other => other.blocks != reading))
    (free, group.requesters)
  })

  var runner = numbered(sensors)
  offered = runner.permitted(requests, blocks)
  expect offered.map(request => (reading_of(request.event), request.requesters)) == expected

  outcome =
    runner.step(requests, awaits, blocks, advance, offer => scenarios.by_number(offer, number))
  :chose(choice) = outcome else {
    expect expected.is_empty()
    return
  }

  (reading, requesters) = expected[number.floor_mod(expected.size)]
  expect reading_of(choice.event) == reading
  for at, sensor in sensors {
    advances = requesters.has("{at}") or sensor.awaits == reading
    expect choice.advanced.has("{at}") == advances
    expect runner.state("{at}") == if advances { advance(sensor, choice.event) } else { sensor }
  }
}

test "a stall lists each reading with its requesters and blockers" (some_sensors: List<Sensor>) {
  // These make sure of a stall.
  sensors = some_sensors + Reading.all.map(reading => Sensor {
    requests: [reading],
    awaits: none,
    blocks: reading,
    steps: 0,
  })

  expected = groups_of(sensors).map(group => {
    var blockers = List<Text>()
    for at, sensor in sensors {
      if group.readings.any(reading => sensor.blocks == reading) { blockers.push("{at}") }
    }

    (group.readings[0], group.requesters, blockers)
  })

  var runner = numbered(sensors)
  expect runner.step(requests, awaits, blocks, advance, scenarios.first)
      is :stalled(:all_blocked(blocked))
    and blocked.map(request => (reading_of(request.event), request.requesters, request.blockers))
      == expected
}
