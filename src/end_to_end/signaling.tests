// Signals, from their lines in a routine to those in the chart.
import server/scenarios
import ./command { printed, refused, rehearse }

with scenarios

const stop_when_blocked: Str = """
  mechanism drive
  sensor range
  signal blocked
    on range < 30 for 2 ticks
    off range > 35 for 3 ticks
  action cruise
    needs drive
    run drive = 0.6
  action halt
    needs drive
  tree
    fallback: top
      sequence: avoid
        if blocked
        do halt
      do cruise
  """

test "a signal steadies a reading that jitters" {
  readings = "tick,range\n1,80\n2,29\n3,31\n4,29\n5,28\n6,33\n7,36\n8,37\n9,34\n10,38\n11,39\n12,40\n13,29\n14,50\n"
  expect rehearse(stop_when_blocked, readings) == printed("""
    tick  drive            running
       1  0.6 cruise       top > cruise
            * cruise starts: the routine begins; `blocked` is false
       2  0.6 cruise       top > cruise
       3  0.6 cruise       top > cruise
       4  0.6 cruise       top > cruise
       5  0 cruise (stop)  top > avoid > halt (waiting)
            * blocked turns on: `range < 30` is true (range = 28), for 2 ticks in a row
            * cruise is interrupted: `blocked` is true, so avoid takes priority
            * halt is chosen: `blocked` is true
            * halt waits: cruise is using drive for its stop step
       6  0 halt           top > avoid > halt
            * halt starts: it now has drive
       7  0 halt           top > avoid > halt
       8  0 halt           top > avoid > halt
       9  0 halt           top > avoid > halt
      10  0 halt           top > avoid > halt
      11  0 halt           top > avoid > halt
      12  0 halt (stop)    top > cruise (waiting)
            * blocked turns off: `range > 35` is true (range = 40), for 3 ticks in a row
            * halt is interrupted: `blocked` is false, so avoid fails
            * cruise is chosen: `blocked` is false
            * cruise waits: halt is using drive for its stop step
      13  0.6 cruise       top > cruise
            * cruise starts: it now has drive
      14  0.6 cruise       top > cruise

    The readings end at tick 14, with the routine still running: cruise.

    """)
}

test "a signal counts between rows and through a repeat, and its column is ignored" {
  routine = """
    mechanism arm, intake
    sensor current
    action grab
      needs intake
      run intake = 1
      takes 6 ticks
    action lift
      needs arm
      run arm = 0.8
      fail if stalled
      takes 20 ticks
    signal stalled
      on current > 40 for 4 ticks
    tree
      repeat: match
        sequence: cycle
          do grab
          do lift
    """
  readings = "tick,current,stalled\n0,5,yes\n5,55,\n12,5,no\n17,60,\n20,5,\n22,,\n"
  expect rehearse(routine, readings, "--changes") == printed("""
    tick  arm            intake         running
       0  -              1 grab         match > cycle > grab
            * grab starts: the routine begins
       6  0.8 lift       0 grab (stop)  match > cycle > lift
            * grab is done: it ran its 6 ticks
            * lift starts: grab is done
       7  0.8 lift       -              match > cycle > lift
       8  0 lift (stop)  -              match
            * stalled turns on: `current > 40` is true (current = 55), for 4 ticks in a row
            * lift fails: `stalled` is true
       9  -              1 grab         match > cycle > grab
            * grab starts: match starts over
      12  -              1 grab         match > cycle > grab
            * stalled turns off: `current > 40` is false (current = 5)
      15  0.8 lift       0 grab (stop)  match > cycle > lift
            * grab is done: it ran its 6 ticks
            * lift starts: grab is done
      16  0.8 lift       -              match > cycle > lift

    The readings end at tick 22, with the routine still running: lift.

    """)
}

test "a signal may start on, and its on line outranks its off line" {
  routine = """
    mechanism drive
    switch estop, reset
    signal locked
      starts on
      on estop for 2 ticks
      off reset for 2 ticks
    action cruise
      needs drive
      run drive = 0.5
    action rest
    tree
      fallback: top
        sequence: lockout
          if locked
          do rest
        do cruise
    """
  readings = "tick,estop,reset\n1,0,1\n3,0,0\n4,1,1\n8,0,1\n9,1,1\n10,0,1\n13,1,0\n14,0,0\n15,,\n"
  expect rehearse(routine, readings, "--changes") == printed("""
    tick  drive            running
       1  -                top > lockout > rest
            * rest starts: the routine begins; `locked` is true
       2  0.5 cruise       top > cruise
            * locked turns off: `reset` is true, for 2 ticks in a row
            * rest is interrupted: `locked` is false, so lockout fails
            * cruise starts: `locked` is false
       5  0 cruise (stop)  top > lockout > rest
            * locked turns on: `estop` is true, for 2 ticks in a row
            * cruise is interrupted: `locked` is true, so lockout takes priority
            * rest starts: `locked` is true
       6  -                top > lockout > rest
      11  0.5 cruise       top > cruise
            * locked turns off: `reset` is true, for 2 ticks in a row
            * rest is interrupted: `locked` is false, so lockout fails
            * cruise starts: `locked` is false

    The readings end at tick 15, with the routine still running: cruise.

    """)
}

test "a change is told on the first tick, and even if nothing uses the signal" {
  routine = "switch x\nsignal s\n starts on\n on x for 1500\naction idle\ntree\n do idle"
  expect rehearse(routine, "tick,x\n0,0\n1,1\n2000,", "--changes") == printed("""
    tick  running
       0  idle
            * s turns off: `x` is false
            * idle starts: the routine begins
    1500  idle
            * s turns on: `x` is true, for 1,500 ticks in a row

    The readings end at tick 2000, with the routine still running: idle.

    """)
}

const shoot_when_ready: Str = """
  mechanism shooter, feeder
  sensor rpm
  switch aimed
  action spin
    needs shooter
    run shooter = 1
  action hold
    needs feeder
    until ready
  action feed
    needs feeder
    run feeder = 1
    takes 2 ticks
  tree
    parallel any: shot
      do spin
      sequence: fire
        do hold
        do feed
  signal ready
    on at_speed and aimed
  signal at_speed
    off rpm < 2800 for 2
    on rpm >= 3000 for 3 ticks
  """

const spinning_up: Str = "tick,rpm,aimed\n1,1500,1\n2,3050,\n3,2950,\n4,3010,\n5,3040,\n6,3020,\n7,2900,\n8,2500,\n9,2600,\n12,3000,\n"

test "a signal sees a later one on the same tick, and they're told in their order" {
  expect rehearse(shoot_when_ready, spinning_up) == printed("""
    tick  shooter        feeder         running
       1  1 spin         0 hold         shot > [spin | fire > hold]
            * spin starts: the routine begins
            * hold starts: the routine begins
       2  1 spin         0 hold         shot > [spin | fire > hold]
       3  1 spin         0 hold         shot > [spin | fire > hold]
       4  1 spin         0 hold         shot > [spin | fire > hold]
       5  1 spin         0 hold         shot > [spin | fire > hold]
       6  1 spin         0 hold (stop)  shot > [spin | fire > feed (waiting)]
            * ready turns on: `at_speed and aimed` is true (at_speed = true, aimed = true)
            * at_speed turns on: `rpm >= 3000` is true (rpm = 3020), for 3 ticks in a row
            * hold is done: `ready` is true
            * feed is chosen: hold is done
            * feed waits: hold is using feeder for its stop step
       7  1 spin         1 feed         shot > [spin | fire > feed]
            * feed starts: it now has feeder
       8  1 spin         1 feed         shot > [spin | fire > feed]
       9  0 spin (stop)  0 feed (stop)  -
            * ready turns off: `at_speed and aimed` is false (at_speed = false, aimed = true)
            * at_speed turns off: `rpm < 2800` is true (rpm = 2600), for 2 ticks in a row
            * spin is interrupted: feed is done, so shot succeeds
            * feed is done: it ran its 2 ticks

    The routine succeeded at tick 9.
    The readings go on to tick 12. To start the tree over, put it under `repeat`.

    """)
}

test "--timeline has a row for each signal, between the ticks and the tree" {
  expect rehearse(shoot_when_ready, spinning_up, "--timeline") == printed("""
    tick                1
    signal ready        xxxxx+++x
    signal at_speed     xxxxx+++x
    parallel any: shot  ########+
      do spin           ########!
      sequence: fire    ########+
        do hold         #####++++
        do feed         .....~##+

    # running   ~ waiting   ! interrupted   + true or done   x false or failed   . not reached

    The routine succeeded at tick 9.
    The readings go on to tick 12. To start the tree over, put it under `repeat`.

    """)
}

test "a name that a signal has is a mistake where it's declared again" {
  routine = stop_when_blocked.replace("tree\n", "switch blocked\ntree\n")
  expect rehearse(routine, "tick,range,blocked\n1,80,0\n3,20,1\n")
    == refused("a.tree:11: `blocked` is declared twice")
}

test "signals that depend on each other are a mistake at the first of them" {
  routine = """
    mechanism drive
    switch bumper
    signal careful
      on stuck
    signal stuck
      on bumper for 3 ticks
      off free
    signal free
      on not stuck for 2 ticks
    action cruise
      needs drive
      run drive = 0.5
      until careful
    tree
      do cruise
    """
  expect rehearse(routine, "tick,bumper\n1,0\n3,1\n")
    == refused("a.tree:5: `stuck` depends on itself, through `free`")
}

test "`for` in an action or in the tree is a mistake that says to use a signal" {
  routine = """
    mechanism drive
    sensor range
    action cruise
      needs drive
      run drive = 0.6
      until range < 30 for 2 ticks
    tree
      do cruise
    """
  (written, line) = each(
    (routine, 6),
    (routine.replace("until", "fail if"), 6),
    (routine.replace("until", "#").replace("do cruise", "if range < 30 for 2 ticks"), 8),
  )
  expect rehearse(written, "tick,range\n1,80\n3,20\n") == refused(
    "a.tree:{line}: `for` can only end a signal's `on` or `off` line: use a " + "`signal` here"
  )
}
