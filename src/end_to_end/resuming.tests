// What a remembering sequence keeps when the tree leaves it, and where it resumes.
import server/scenarios
import ./command { printed, rehearse }

with scenarios

pub const shoot_and_leave: Str = """
  mechanism drive, shooter
  switch bumper
  action shoot
    needs shooter
    run shooter = 1
    takes 1 ticks
  action leave
    needs drive
    run drive = 0.5
    takes 4 ticks
  action pause
  tree
    fallback: top
      sequence: guard
        if bumper
        do pause
      sequence remember: auto
        parallel: both
          do shoot
          do leave
  """

test "a shot that's done isn't fired again when its parallel resumes" {
  expect rehearse(shoot_and_leave, "tick,bumper\n1,0\n3,1\n5,0\n1000005,\n") == printed("""
       tick  drive           shooter         running
          1  0.5 leave       1 shoot         top > auto > both > [shoot | leave]
               * shoot starts: the routine begins; `bumper` is false
               * leave starts: the routine begins; `bumper` is false
          2  0.5 leave       0 shoot (stop)  top > auto > both > leave
               * shoot is done: it ran its 1 tick
          3  0 leave (stop)  -               top > guard > pause
               * leave is interrupted: `bumper` is true, so guard takes priority
               * pause starts: `bumper` is true
          4  -               -               top > guard > pause
          5  0.5 leave       -               top > auto > both > leave
               * pause is interrupted: `bumper` is false, so guard fails
               * leave starts: `bumper` is false
          6  0.5 leave       -               top > auto > both > leave
          7  0.5 leave       -               top > auto > both > leave
          8  0.5 leave       -               top > auto > both > leave
          9  0 leave (stop)  -               -
               * leave is done: it ran its 4 ticks

    The routine succeeded at tick 9.
    The readings go on to tick 1000005. To start the tree over, put it under `repeat`.

    """)
}

test "a finished branch is kept, and one that was partway starts over" {
  routine = """
    mechanism drive, turret, shooter
    switch bumper
    action aim
      needs turret
      run turret = 0.3
      takes 1 ticks
    action shoot
      needs shooter
      run shooter = 1
      takes 1 ticks
    action turn
      needs drive
      run drive = -0.2
      takes 1 ticks
    action leave
      needs drive
      run drive = 0.5
      takes 4 ticks
    action pause
    tree
      fallback: top
        sequence: guard
          if bumper
          do pause
        sequence remember: auto
          parallel: both
            sequence: fire
              do aim
              do shoot
            sequence: move
              do turn
              do leave
    """
  expect rehearse(routine, "tick,bumper\n1,0\n4,1\n5,0\n12,\n") == printed("""
    tick  drive           turret        shooter         running
       1  -0.2 turn       0.3 aim       -               top > auto > both > [fire > aim | move > turn]
            * aim starts: the routine begins; `bumper` is false
            * turn starts: the routine begins; `bumper` is false
       2  0 turn (stop)   0 aim (stop)  1 shoot         top > auto > both > [fire > shoot | move > leave (waiting)]
            * aim is done: it ran its 1 tick
            * turn is done: it ran its 1 tick
            * shoot starts: aim is done
            * leave is chosen: turn is done
            * leave waits: turn is using drive for its stop step
       3  0.5 leave       -             0 shoot (stop)  top > auto > both > move > leave
            * shoot is done: it ran its 1 tick
            * leave starts: it now has drive
       4  0 leave (stop)  -             -               top > guard > pause
            * leave is interrupted: `bumper` is true, so guard takes priority
            * pause starts: `bumper` is true
       5  -0.2 turn       -             -               top > auto > both > move > turn
            * pause is interrupted: `bumper` is false, so guard fails
            * turn starts: `bumper` is false
       6  0 turn (stop)   -             -               top > auto > both > move > leave (waiting)
            * turn is done: it ran its 1 tick
            * leave is chosen: turn is done
            * leave waits: turn is using drive for its stop step
       7  0.5 leave       -             -               top > auto > both > move > leave
            * leave starts: it now has drive
       8  0.5 leave       -             -               top > auto > both > move > leave
       9  0.5 leave       -             -               top > auto > both > move > leave
      10  0.5 leave       -             -               top > auto > both > move > leave
      11  0 leave (stop)  -             -               -
            * leave is done: it ran its 4 ticks

    The routine succeeded at tick 11.
    The readings go on to tick 12. To start the tree over, put it under `repeat`.

    """)
}

test "a kept branch still has its conditions rechecked" {
  routine = """
    mechanism drive, shooter
    switch bumper, armed
    action shoot
      needs shooter
      run shooter = 1
      takes 1 ticks
    action leave
      needs drive
      run drive = 0.5
      takes 4 ticks
    action pause
    tree
      fallback: top
        sequence: guard
          if bumper
          do pause
        sequence remember: auto
          parallel: both
            sequence: fire
              if armed
              do shoot
            do leave
    """
  expect rehearse(routine, "tick,bumper,armed\n1,0,1\n2,1,\n3,0,\n5,,0\n6,,\n") == printed("""
    tick  drive           shooter         running
       1  0.5 leave       1 shoot         top > auto > both > [fire > shoot | leave]
            * shoot starts: the routine begins; `bumper` is false; `armed` is true
            * leave starts: the routine begins; `bumper` is false
       2  0 leave (stop)  0 shoot (stop)  top > guard > pause
            * shoot is done: it ran its 1 tick
            * leave is interrupted: `bumper` is true, so guard takes priority
            * pause starts: `bumper` is true
       3  0.5 leave       -               top > auto > both > leave
            * pause is interrupted: `bumper` is false, so guard fails
            * leave starts: `bumper` is false
       4  0.5 leave       -               top > auto > both > leave
       5  0 leave (stop)  -               -
            * leave is interrupted: `armed` is false, so both fails

    The routine failed at tick 5.
    The readings go on to tick 6. To start the tree over, put it under `repeat`.

    """)
}

test "a kept branch has the failure that came on the tick of the interruption" {
  routine = """
    switch bumper
    action pause
    action shoot
      takes 2
    action search
      timeout 2
    action leave
      takes 3
    tree
      fallback: top
        sequence: guard
          if bumper
          do pause
        sequence remember: auto
          parallel: both
            parallel any: either
              do shoot
              do search
            do leave
    """
  readings = "tick,bumper\n1,0\n3,1\n5,0\n8,\n"
  expect rehearse(routine, readings, "--timeline") == printed("""
    tick                        1
    fallback: top               #######+
      sequence: guard           xx##xxxx
        if bumper               xx++xxxx
        do pause                ..##!...
      sequence remember: auto   ##..###+
        parallel: both          ##..###+
          parallel any: either  ##..++++
            do shoot            ##+.++++
            do search           ##x.xxxx
          do leave              ##!.###+

    # running   ~ waiting   ! interrupted   + true or done   x false or failed   . not reached

    The routine succeeded at tick 8.

    """)
}

test "a step whose last action is done on the tick of the interruption is passed" {
  routine = """
    mechanism drive, turret, shooter
    switch bumper
    action aim
      needs turret
      run turret = 0.3
      takes 1 ticks
    action shoot
      needs shooter
      run shooter = 1
      takes 1 ticks
    action turn
      needs drive
      run drive = -0.2
      takes 1 ticks
    action pause
    tree
      fallback: top
        sequence: guard
          if bumper
          do pause
        sequence remember: auto
          sequence: fire
            do aim
            do shoot
          do turn
    """
  expect rehearse(routine, "tick,bumper\n1,0\n3,1\n4,0\n9,\n") == printed("""
    tick  drive          turret        shooter         running
       1  -              0.3 aim       -               top > auto > fire > aim
            * aim starts: the routine begins; `bumper` is false
       2  -              0 aim (stop)  1 shoot         top > auto > fire > shoot
            * aim is done: it ran its 1 tick
            * shoot starts: aim is done
       3  -              -             0 shoot (stop)  top > guard > pause
            * shoot is done: it ran its 1 tick
            * pause starts: `bumper` is true
       4  -0.2 turn      -             -               top > auto > turn
            * pause is interrupted: `bumper` is false, so guard fails
            * turn starts: `bumper` is false; auto resumes at step 2
       5  0 turn (stop)  -             -               -
            * turn is done: it ran its 1 tick

    The routine succeeded at tick 5.
    The readings go on to tick 9. To start the tree over, put it under `repeat`.

    """)
}

const aim_and_shoot: Str = """
  mechanism drive, gun
  switch bumper, clear
  action pause
    needs drive
    takes 1
  action aim
    needs gun
    run gun = 0.2
    takes 2
  action shoot
    needs gun
    run gun = 1
    takes 1
  tree
    fallback
      sequence
        if bumper
        do pause
      sequence remember: score
        sequence
          if clear
          do aim
        do shoot
  """

test "a bump doesn't let the gun fire past a guard that has failed" {
  readings = "tick,bumper,clear\n1,0,1\n3,1,0\n4,0,\n8,,\n"
  expect rehearse(aim_and_shoot, readings) == printed("""
    tick  drive           gun             running
       1  -               0.2 aim         fallback@15 > score > sequence@20 > aim
            * aim starts: the routine begins; `bumper` is false; `clear` is true
       2  -               0.2 aim         fallback@15 > score > sequence@20 > aim
       3  0 pause         0 aim (stop)    fallback@15 > sequence@16 > pause
            * aim is done: it ran its 2 ticks
            * pause starts: `bumper` is true
       4  0 pause (stop)  -               -
            * pause is done: it ran its 1 tick

    The routine failed at tick 4.
    The readings go on to tick 8. To start the tree over, put it under `repeat`.

    """)
}

test "a step whose guard failed as it was left is done again, and then passed" {
  readings = "tick,bumper,clear\n1,0,1\n3,1,0\n4,0,1\n6,1,\n7,0,\n8,,\n"
  expect rehearse(aim_and_shoot, readings) == printed("""
    tick  drive           gun             running
       1  -               0.2 aim         fallback@15 > score > sequence@20 > aim
            * aim starts: the routine begins; `bumper` is false; `clear` is true
       2  -               0.2 aim         fallback@15 > score > sequence@20 > aim
       3  0 pause         0 aim (stop)    fallback@15 > sequence@16 > pause
            * aim is done: it ran its 2 ticks
            * pause starts: `bumper` is true
       4  0 pause (stop)  0.2 aim         fallback@15 > score > sequence@20 > aim
            * pause is done: it ran its 1 tick
            * aim starts: `bumper` is false; `clear` is true
       5  -               0.2 aim         fallback@15 > score > sequence@20 > aim
       6  0 pause         0 aim (stop)    fallback@15 > sequence@16 > pause
            * aim is done: it ran its 2 ticks
            * pause starts: `bumper` is true
       7  0 pause (stop)  1 shoot         fallback@15 > score > shoot
            * pause is done: it ran its 1 tick
            * shoot starts: `bumper` is false; score resumes at step 2
       8  -               0 shoot (stop)  -
            * shoot is done: it ran its 1 tick

    The routine succeeded at tick 8.

    """)
}

test "a fallback that would have succeeded is passed, though the branch that it was on wouldn't" {
  routine = """
    mechanism gun
    switch bumper, clear, close
    action pause
    action aim
      needs gun
      run gun = 0.2
      takes 2
    action shoot
      needs gun
      run gun = 1
      takes 1
    tree
      fallback: top
        sequence: guard
          if bumper
          do pause
        sequence remember: score
          fallback: ready
            sequence: sight
              if clear
              do aim
            if close
          do shoot
    """
  readings = "tick,bumper,clear,close\n1,0,1,0\n3,1,0,1\n4,0,,0\n5,,,\n"
  expect rehearse(routine, readings) == printed("""
    tick  gun             running
       1  0.2 aim         top > score > ready > sight > aim
            * aim starts: the routine begins; `bumper` is false; `clear` is true
       2  0.2 aim         top > score > ready > sight > aim
       3  0 aim (stop)    top > guard > pause
            * aim is done: it ran its 2 ticks
            * pause starts: `bumper` is true
       4  1 shoot         top > score > shoot
            * pause is interrupted: `bumper` is false, so guard fails
            * shoot starts: `bumper` is false; score resumes at step 2
       5  0 shoot (stop)  -
            * shoot is done: it ran its 1 tick

    The routine succeeded at tick 5.

    """)
}

test "a remembering sequence that failed starts over once an earlier condition has failed" {
  routine = """
    mechanism arm, drive
    switch loaded, jammed
    action lift
      needs arm
      run arm = 1
      takes 1
    action drop
      needs arm
      run arm = -1
      fail if jammed
    action park
      needs drive
      run drive = 0.5
    tree
      fallback: top
        sequence remember: score
          if loaded
          do lift
          do drop
        do park
    """
  readings = "tick,loaded,jammed\n1,1,0\n4,,1\n6,0,0\n7,1,\n9,,\n"
  expect rehearse(routine, readings, "--changes") == printed("""
    tick  arm            drive          running
       1  1 lift         -              top > score > lift
            * lift starts: the routine begins; `loaded` is true
       2  0 lift (stop)  -              top > score > drop (waiting)
            * lift is done: it ran its 1 tick
            * drop is chosen: lift is done
            * drop waits: lift is using arm for its stop step
       3  -1 drop        -              top > score > drop
            * drop starts: it now has arm
       4  0 drop (stop)  0.5 park       top > park
            * drop fails: `jammed` is true
            * park starts: drop has failed
       5  -              0.5 park       top > park
       7  1 lift         0 park (stop)  top > score > lift
            * park is interrupted: `loaded` is true, so score takes priority
            * lift starts: `loaded` is true
       8  0 lift (stop)  -              top > score > drop (waiting)
            * lift is done: it ran its 1 tick
            * drop is chosen: lift is done
            * drop waits: lift is using arm for its stop step
       9  -1 drop        -              top > score > drop
            * drop starts: it now has arm

    The readings end at tick 9, with the routine still running: drop.

    """)
}
