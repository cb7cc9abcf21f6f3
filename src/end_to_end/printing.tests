// The chart, its reasons, `--changes` and `--timeline`.
import server/scenarios
import ../fixtures { routine_text }
import ../timelines
import ./command { printed, rehearse }

with scenarios

const dodging: Str = """
  fallback: top
    sequence
      if x
      do dodge
    parallel: work
      do cruise
      do lift
  """

test "the chart has each tick's commands, running branches and reasons" {
  expect rehearse(routine_text(dodging), "tick,x,y,z\n0,0,0,0\n1,1,,\n9,,,") == printed("""
    tick  drive             arm            running
       0  1 cruise          0.5 lift       top > work > [cruise | lift]
            * cruise starts: the routine begins; `x` is false
            * lift starts: the routine begins; `x` is false
       1  0 cruise (stop)   0 lift (stop)  top > sequence@3 > dodge (waiting)
            * cruise is interrupted: `x` is true, so sequence@3 takes priority
            * lift is interrupted: `x` is true, so sequence@3 takes priority
            * dodge is chosen: `x` is true
            * dodge waits: cruise is using drive for its stop step
       2  -1 dodge          -              top > sequence@3 > dodge
            * dodge starts: it now has drive
       3  -1 dodge          -              top > sequence@3 > dodge
       4  0.1 dodge (stop)  -              -
            * dodge is done: it ran its 2 ticks

    The routine succeeded at tick 4.
    The readings go on to tick 9. To start the tree over, put it under `repeat`.

    """)
}

test "the readings may end first, even at the largest tick" {
  readings = "tick,x,y,z\n9223372036854775806,0,0,0\n9223372036854775807,,,"
  expect rehearse(routine_text("do cruise"), readings).stdout.ends_with(
    "The readings end at tick 9223372036854775807, with the routine still running: cruise.\n"
  )
}

test "the tick column fits its title and the readings' last tick, however early the routine ends" {
  first = each(1, 9997)
  (last, title) = each((9999, "tick"), (10_000, " tick"), (100_000, "  tick"))
  ran = rehearse(routine_text("do lift"), "tick,x,y,z\n{first},0,0,0\n{last},,,")
  lines = ran.stdout.lines()
  expect lines[0].starts_with("{title}  drive")
  expect lines[4].starts_with("{"{first + 2}".pad_start(title.size)}  -")
}

test "an action that times out fails, and one whose `takes` ties with that is done" {
  routine = """
    mechanism arm
    sensor angle
    action raise
      needs arm
      run arm = 0.8
      stop arm = 0.1
      until angle >= 80
      timeout 3 ticks
    action lower
      needs arm
      run arm = -0.4
      timeout 2 ticks
      takes 2 ticks
    tree
      fallback: top
        do raise
        do lower
    """
  expect rehearse(routine, "tick,angle\n1,10\n3,45\n7,\n") == printed("""
    tick  arm               running
       1  0.8 raise         top > raise
            * raise starts: the routine begins
       2  0.8 raise         top > raise
       3  0.8 raise         top > raise
       4  0.1 raise (stop)  top > lower (waiting)
            * raise fails: it timed out after 3 ticks
            * lower is chosen: raise has failed
            * lower waits: raise is using arm for its stop step
       5  -0.4 lower        top > lower
            * lower starts: it now has arm
       6  -0.4 lower        top > lower
       7  0 lower (stop)    -
            * lower is done: it ran its 2 ticks

    The routine succeeded at tick 7.

    """)
}

test "a choice that lasts only for another's stop step is called off" {
  routine = """
    mechanism drive
    switch aimed
    action turn
      needs drive
      run drive = 0.3
      takes 2
    action cruise
      needs drive
      run drive = 1
    tree
      sequence: go
        fallback: ready
          if aimed
          do turn
        do cruise
    """
  readings = "tick,aimed\n1,1\n3,0\n4,1\n5,\n"
  expect rehearse(routine, readings) == printed("""
    tick  drive            running
       1  1 cruise         go > cruise
            * cruise starts: the routine begins; `aimed` is true
       2  1 cruise         go > cruise
       3  0 cruise (stop)  go > ready > turn (waiting)
            * cruise is interrupted: `aimed` is false, so go goes back to ready
            * turn is chosen: `aimed` is false
            * turn waits: cruise is using drive for its stop step
       4  1 cruise         go > cruise
            * turn is called off: `aimed` is true, so ready succeeds
            * cruise starts: `aimed` is true
       5  1 cruise         go > cruise

    The readings end at tick 5, with the routine still running: cruise.

    """)
}

test "an action that ended without starting names that reading when it's next chosen" {
  routine = """
    mechanism arm
    sensor angle
    switch jammed
    action hold
      needs arm
      run arm = 0.4
      fail if jammed
      until angle >= 80
    action wave
      needs arm
      run arm = -0.2
    tree
      parallel: both
        repeat: keep
          do hold
        do wave
    """
  readings = "tick,angle,jammed\n1,90,0\n4,70,\n6,85,\n7,60,1\n8,,0\n10,85,\n11,70,\n12,,\n"
  expect rehearse(routine, readings, "--changes") == printed("""
    tick  arm            running
       1  -0.2 wave      both > [keep | wave]
            * hold is done without starting: `angle >= 80` is true (angle = 90)
            * wave starts: the routine begins
       4  0 wave (stop)  both > [keep > hold (waiting) | wave (waiting)]
            * wave is interrupted: hold has priority for arm
            * hold is chosen: keep starts over; `angle >= 80` is false (angle = 70)
            * hold waits: wave is using arm for its stop step
            * wave waits: hold has priority for arm
       5  0.4 hold       both > [keep > hold | wave (waiting)]
            * hold starts: it now has arm
       6  0 hold (stop)  both > [keep | wave (waiting)]
            * hold is done: `angle >= 80` is true (angle = 85)
            * wave waits: hold is using arm for its stop step
       7  -0.2 wave      both > [keep | wave]
            * hold fails without starting: `jammed` is true
            * wave starts: it now has arm
       8  0 wave (stop)  both > [keep > hold (waiting) | wave (waiting)]
            * wave is interrupted: hold has priority for arm
            * hold is chosen: keep starts over; `jammed` is false
            * hold waits: wave is using arm for its stop step
            * wave waits: hold has priority for arm
       9  0.4 hold       both > [keep > hold | wave (waiting)]
            * hold starts: it now has arm
      10  0 hold (stop)  both > [keep | wave (waiting)]
            * hold is done: `angle >= 80` is true (angle = 85)
            * wave waits: hold is using arm for its stop step
      11  0.4 hold       both > [keep > hold | wave (waiting)]
            * hold starts: keep starts over
            * wave waits: hold has priority for arm

    The readings end at tick 12, with the routine still running: hold.

    """)
}

test "--changes leaves out the ticks on which nothing is new" {
  routine = routine_text("parallel: both\n do cruise\n do lift")
  expect rehearse(routine, "tick,x,y,z\n1,0,0,0\n50,,,", "--changes") == printed("""
    tick  drive            arm            running
       1  1 cruise         0.5 lift       both > [cruise | lift]
            * cruise starts: the routine begins
            * lift starts: the routine begins
       3  1 cruise         0 lift (stop)  both > cruise
            * lift is done: it ran its 2 ticks
       4  1 cruise         -              both > cruise

    The readings end at tick 50, with the routine still running: cruise.

    """)
}

test "--timeline draws each line of the tree against the ticks" {
  (routine, readings) = (routine_text(dodging), "tick,x,y,z\n7,0,0,0\n11,1,,\n14,,,")
  expect rehearse(routine, readings, "--timeline") == printed("""
    tick              7  10
    fallback: top     #######+
      sequence        xxxx###+
        if x          xxxx++++
        do dodge      ....~##+
      parallel: work  ####....
        do cruise     ####!...
        do lift       ##++....

    {timelines.legend}
    The routine succeeded at tick 14.

    """)
  expect rehearse(routine, readings, "--timeline --changes").exit_code == 2
}

test "a long timeline is cut into pages" {
  (last, rest) = each((50, ""), (51, "tick       51\ndo cruise  #\n\n"))
  first_page = "tick       1        10        20        30        40        50\ndo cruise  {"#".repeat(50)}\n\n"
  ran = rehearse(routine_text("do cruise"), "tick,x,y,z\n1,0,0,0\n{last},,,", "--timeline")
  expect ran.stdout.starts_with("{first_page}{rest}# running")
}
