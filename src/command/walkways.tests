// Reports in which a walkway falls short.
import server/scenarios { CommandResult }
import /src/main { run_on, with_tool }
import ./black_rooms { BlackRoom, floor_lamp, label, partition, walkway, wall_lamp, work }

// The lamps of the label and of the aisle both spill onto the drawing.
fn shared_drawing(floor_lumens: Int, aisle_lux: Int) -> BlackRoom {
  BlackRoom {
    spotlights: [wall_lamp("label", 2.6, 1.3, 150, 15), floor_lamp("floor", 2.0, floor_lumens)],
    works: [work("Heron", 2.0, 1.5, `"max_lux": 50`)],
    labels: [label("1", 2.6, `"min_lux": 100`)],
    walkways: [walkway("aisle", 1.0, 3.0, "\"min_lux\": {aisle_lux}")],
  }
}

test "a walkway whose lamp is too weak gets all of it, before a label" with scenarios {
  with_tool(() => {
    expect run_on(shared_drawing(floor_lumens: 1200, aisle_lux: 50)) == CommandResult {
      exit_code: 1,
      stdout: """
        Dimmers
        Circuit  Lamps  Level
        label        1     5%
        floor        1   100%

        Works, in lux at the brightest point
        Work   Direct  Reflected  Total  Limit
        Heron    49.8        0.0   49.8   50.0

        Labels, in lux at the dimmest point
        Label  Direct  Reflected  Total  Minimum
        1        46.7        0.0   46.7    100.0  underlit

        Walkways, in lux at the dimmest point
        Walkway  Direct  Reflected  Total  Minimum
        aisle      38.8        0.0   38.8     50.0  underlit

        Every work is within its limit. Underlit:
          label "1" gets 46.7 of 100.0 lux: held back by the limit on "Heron"
          walkway "aisle" gets 38.8 of 50.0 lux: every dimmer at 100% would give it only 38.8

        """,
    }
  })
}

test "a walkway that a work holds back gets what's safe, before a label" with scenarios {
  with_tool(() => {
    expect run_on(shared_drawing(floor_lumens: 2400, aisle_lux: 70)) == CommandResult {
      exit_code: 1,
      stdout: """
        Dimmers
        Circuit  Lamps  Level
        label        1     5%
        floor        1    50%

        Works, in lux at the brightest point
        Work   Direct  Reflected  Total  Limit
        Heron    49.8        0.0   49.8   50.0

        Labels, in lux at the dimmest point
        Label  Direct  Reflected  Total  Minimum
        1        46.7        0.0   46.7    100.0  underlit

        Walkways, in lux at the dimmest point
        Walkway  Direct  Reflected  Total  Minimum
        aisle      38.8        0.0   38.8     70.0  underlit

        Every work is within its limit. Underlit:
          label "1" gets 46.7 of 100.0 lux: held back by the limit on "Heron"
          walkway "aisle" gets 38.8 of 70.0 lux: held back by the limit on "Heron"

        """,
    }
  })
}

test "a walkway that no lamp reaches costs a label nothing" with scenarios {
  with_tool(() => {
    room = BlackRoom {
      ..shared_drawing(floor_lumens: 1200, aisle_lux: 50),
      width: 6,
      partitions: [partition("screen", [4.0, 0.0], [4.0, 3.0])],
      walkways: [walkway("aisle", 4.5, 5.5, `"min_lux": 50`)],
    }

    expect run_on(room) == CommandResult {
      exit_code: 1,
      stdout: """
        Dimmers
        Circuit  Lamps  Level
        label        1    39%
        floor        1     0%

        Works, in lux at the brightest point
        Work   Direct  Reflected  Total  Limit
        Heron    32.3        0.0   32.3   50.0

        Labels, in lux at the dimmest point
        Label  Direct  Reflected  Total  Minimum
        1       100.6        0.0  100.6    100.0

        Walkways, in lux at the dimmest point
        Walkway  Direct  Reflected  Total  Minimum
        aisle       0.0        0.0    0.0     50.0  underlit

        Every work is within its limit. Underlit:
          walkway "aisle" gets 0.0 of 50.0 lux: every dimmer at 100% would give it only 0.0

        """,
    }
  })
}
