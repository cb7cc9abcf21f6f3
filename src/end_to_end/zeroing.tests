// Actions that zero sensors.
import server/scenarios
import ./command { printed, refused, rehearse }

with scenarios

test "each leg counts from its own start, and waiting zeroes nothing" {
  routine = """
    mechanism drive
    sensor encoder, heading
    action leg
      needs drive
      zero encoder
      run drive = 0.6
      until encoder >= 100
    action turn
      needs drive
      zero heading
      run drive = 0.3
      until heading >= 90
    tree
      sequence remember: auto
        do leg
        do turn
        do leg
    """
  readings = """
    tick,encoder,heading
    1,5230,180
    3,5329,
    4,5334,181
    5,,182
    7,,271
    8,5337,274
    9,5340,
    12,5438,
    14,5440,
    """
  expect rehearse(routine, readings, "--changes") == printed("""
    tick  drive            running
       1  0.6 leg@15       auto > leg@15
            * leg@15 starts: the routine begins
            * leg@15 zeroes encoder: the recording has 5230
       4  0 leg@15 (stop)  auto > turn (waiting)
            * leg@15 is done: `encoder >= 100` is true (encoder = 104)
            * turn is chosen: leg@15 is done
            * turn waits: leg@15 is using drive for its stop step
       5  0.3 turn         auto > turn
            * turn starts: it now has drive
            * turn zeroes heading: the recording has 182
       8  0 turn (stop)    auto > leg@17 (waiting)
            * turn is done: `heading >= 90` is true (heading = 92)
            * leg@17 is chosen: turn is done
            * leg@17 waits: turn is using drive for its stop step
       9  0.6 leg@17       auto > leg@17
            * leg@17 starts: it now has drive
            * leg@17 zeroes encoder: the recording has 5340
      14  0 leg@17 (stop)  -
            * leg@17 is done: `encoder >= 100` is true (encoder = 100)

    The routine succeeded at tick 14.

    """)
}

test "a zero outlasts its action and an interruption" {
  routine = """
    mechanism drive
    sensor encoder
    switch bumper
    action reset
      zero encoder
      takes 1 tick
    action leg
      needs drive
      run drive = 0.6
      until encoder >= 100
    action pause
    tree
      fallback: top
        sequence: guard
          if bumper
          do pause
        sequence remember: auto
          do reset
          do leg
    """
  readings = "tick,encoder,bumper\n1,500,false\n3,560,true\n5,565,false\n7,600,\n9,665,\n"
  expect rehearse(routine, readings, "--changes") == printed("""
    tick  drive         running
       1  -             top > auto > reset
            * reset starts: the routine begins; `bumper` is false
            * reset zeroes encoder: the recording has 500
       2  0.6 leg       top > auto > leg
            * reset is done: it ran its 1 tick
            * leg starts: reset is done
       3  0 leg (stop)  top > guard > pause
            * leg is interrupted: `bumper` is true, so guard takes priority
            * pause starts: `bumper` is true
       4  -             top > guard > pause
       5  0.6 leg       top > auto > leg
            * pause is interrupted: `bumper` is false, so guard fails
            * leg starts: `bumper` is false; auto resumes at step 2
       7  0 leg (stop)  -
            * leg is done: `encoder >= 100` is true (encoder = 100)

    The routine succeeded at tick 7.
    The readings go on to tick 9. To start the tree over, put it under `repeat`.

    """)
}

test "an action that starts again after an interruption zeroes its sensor again" {
  routine = """
    mechanism drive
    sensor encoder
    switch bumper
    action leg
      needs drive
      zero encoder
      run drive = 0.6
      until encoder >= 100
    action pause
    tree
      fallback: top
        sequence: guard
          if bumper
          do pause
        do leg
    """
  readings = "tick,encoder,bumper\n1,500,false\n3,560,true\n5,565,false\n7,600,\n9,665,\n"
  expect rehearse(routine, readings, "--changes") == printed("""
    tick  drive         running
       1  0.6 leg       top > leg
            * leg starts: the routine begins; `bumper` is false
            * leg zeroes encoder: the recording has 500
       3  0 leg (stop)  top > guard > pause
            * leg is interrupted: `bumper` is true, so guard takes priority
            * pause starts: `bumper` is true
       4  -             top > guard > pause
       5  0.6 leg       top > leg
            * pause is interrupted: `bumper` is false, so guard fails
            * leg starts: `bumper` is false
            * leg zeroes encoder: the recording has 565
       9  0 leg (stop)  -
            * leg is done: `encoder >= 100` is true (encoder = 100)

    The routine succeeded at tick 9.

    """)
}

test "each listed sensor is zeroed in each round, and its difference is rounded" {
  routine = """
    mechanism drive
    sensor left, right
    action reverse
      needs drive
      run drive = -0.5
      until left <= -0.2 and right <= -0.2
      zero right, left
    tree
      repeat: again
        do reverse
    """
  readings = """
    tick,left,right
    1,0.3,1.1
    2,0.2,1
    3,0.1,0.9
    4,0.05,
    5,-0.15,0.7000004
    6,-0.25,0.7
    """
  expect rehearse(routine, readings) == printed("""
    tick  drive             running
       1  -0.5 reverse      again > reverse
            * reverse starts: the routine begins
            * reverse zeroes right: the recording has 1.1
            * reverse zeroes left: the recording has 0.3
       2  -0.5 reverse      again > reverse
       3  0 reverse (stop)  again
            * reverse is done: `left <= -0.2 and right <= -0.2` is true (left = -0.2, right = -0.2)
       4  -0.5 reverse      again > reverse
            * reverse starts: again starts over
            * reverse zeroes right: the recording has 0.9
            * reverse zeroes left: the recording has 0.05
       5  0 reverse (stop)  again
            * reverse is done: `left <= -0.2 and right <= -0.2` is true (left = -0.2, right = -0.2)
       6  -0.5 reverse      again > reverse
            * reverse starts: again starts over
            * reverse zeroes right: the recording has 0.7
            * reverse zeroes left: the recording has -0.25

    The readings end at tick 6, with the routine still running: reverse.

    """)
}

test "an action that ends without starting zeroes nothing, and its reason shows the 0" {
  routine = """
    mechanism drive, horn
    sensor encoder
    switch blocked
    action leg
      needs drive
      zero encoder
      run drive = 0.6
      fail if blocked or encoder > 200
    action warn
      needs horn
      run horn = 1
    action quiet
    tree
      parallel: both
        repeat: retry
          do leg
        fallback: alarm
          sequence: far
            if encoder > 300
            do warn
          do quiet
    """
  readings = "tick,encoder,blocked\n1,400,true\n2,410,\n3,420,false\n4,430,\n5,440,true\n7,730,\n"
  expect rehearse(routine, readings) == printed("""
    tick  drive         horn           running
       1  -             1 warn         both > [retry | alarm > far > warn]
            * leg fails without starting: `blocked or encoder > 200` is true (blocked = true, encoder = 0)
            * warn starts: the routine begins; `encoder > 300` is true (encoder = 400)
       2  -             1 warn         both > [retry | alarm > far > warn]
       3  0.6 leg       1 warn         both > [retry > leg | alarm > far > warn]
            * leg starts: retry starts over; `blocked or encoder > 200` is false (blocked = false, encoder = 0)
            * leg zeroes encoder: the recording has 420
       4  0.6 leg       0 warn (stop)  both > [retry > leg | alarm > quiet]
            * warn is interrupted: `encoder > 300` is false (encoder = 10), so far fails
            * quiet starts: `encoder > 300` is false (encoder = 10)
       5  0 leg (stop)  -              both > [retry | alarm > quiet]
            * leg fails: `blocked or encoder > 200` is true (blocked = true, encoder = 20)
       6  -             -              both > [retry | alarm > quiet]
            * leg fails without starting: `blocked or encoder > 200` is true (blocked = true, encoder = 0)
       7  -             1 warn         both > [retry | alarm > far > warn]
            * quiet is interrupted: `encoder > 300` is true (encoder = 310), so far takes priority
            * warn starts: `encoder > 300` is true (encoder = 310)

    The readings end at tick 7, with the routine still running: warn.

    """)
}

test "a signal reads the recording, whatever has been zeroed" {
  routine = """
    sensor encoder
    signal far
      on encoder >= 600
    action leg
      zero encoder
      until far and encoder >= 0
    tree
      do leg
    """
  expect rehearse(routine, "tick,encoder\n1,500\n3,610\n", "--changes") == printed("""
    tick  running
       1  leg
            * leg starts: the routine begins
            * leg zeroes encoder: the recording has 500
       3  -
            * far turns on: `encoder >= 600` is true (encoder = 610)
            * leg is done: `far and encoder >= 0` is true (far = true, encoder = 110)

    The routine succeeded at tick 3.

    """)
}

// The first note spans two lines, and is still one cell.
test "a zero moves the goal of another action that's running" {
  routine = """
    sensor encoder
    signal far
      on encoder >= 600
    action leg
      zero encoder
      until encoder >= 150
    action watch
      zero encoder
      takes 1
    action look
      until far
    tree
      parallel: both
        do leg
        sequence: later
          do look
          do watch
    """
  readings =
    "note,tick,encoder\r\n\"start, at\r\nthe wall\",1,500\r\n,3,610\r\n,5,700\r\n,7,760\r\n"
  expect rehearse(routine, readings, "--changes") == printed("""
    tick  running
       1  both > [leg | later > look]
            * leg starts: the routine begins
            * leg zeroes encoder: the recording has 500
            * look starts: the routine begins
       3  both > [leg | later > watch]
            * far turns on: `encoder >= 600` is true (encoder = 610)
            * look is done: `far` is true
            * watch starts: look is done
            * watch zeroes encoder: the recording has 610
       4  both > leg
            * watch is done: it ran its 1 tick
       7  -
            * leg is done: `encoder >= 150` is true (encoder = 150)

    The routine succeeded at tick 7.

    """)
}

test "--timeline has no row or mark for a zero" {
  routine = """
    mechanism drive
    sensor encoder
    action leg
      needs drive
      zero encoder
      run drive = 0.6
      until encoder >= 100
    tree
      repeat: laps
        do leg
    """
  readings = "tick,encoder\n1,1000\n4,1100\n5,1110\n7,1205\n9,1210\n12,\n"
  expect rehearse(routine, readings, "--timeline") == printed("""
    tick          1        10
    repeat: laps  ############
      do leg      ###+####+###

    # running   ~ waiting   ! interrupted   + true or done   x false or failed   . not reached

    The readings end at tick 12, with the routine still running: leg.

    """)
}

test "zeroing a switch or a signal is a mistake at the zero line" {
  routine = """
    mechanism drive
    sensor encoder
    switch bumper
    action leg
      needs drive
      zero encoder, bumper
    tree
      do leg
    """
  declaration = each("switch bumper", "signal bumper\n on encoder > 1")
  line = 5 + declaration.lines().size
  written = routine.replace("switch bumper", declaration)
  expect rehearse(written, "tick,encoder,bumper\n1,0,false\n")
    == refused("a.tree:{line}: `bumper` doesn't read a number, so it can't be zeroed")
}

test "a second zero line is a mistake" {
  routine = """
    sensor encoder, heading
    action reset
      zero encoder
      takes 1 tick
      zero heading
    tree
      do reset
    """
  expect rehearse(routine, "tick,encoder,heading\n1,0,0\n")
    == refused("a.tree:5: `reset` already has such a line, at line 3")
}
