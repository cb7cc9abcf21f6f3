// Parallel branches that compete for a mechanism, and those that are cut short.
import server/scenarios
import ./command { printed, rehearse }

with scenarios

test "an action on an earlier line takes a mechanism from one that's already running" {
  routine = """
    mechanism drive
    switch near
    action creep
      needs drive
      run drive = 0.2
      until not near
    action cruise
      needs drive
      run drive = 0.8
      stop drive = 0.1
    action wait_near
      until near
    tree
      parallel: both
        sequence: careful
          do wait_near
          do creep
        do cruise
    """
  expect rehearse(routine, "tick,near\n1,0\n2,1\n4,0\n5,\n") == printed("""
    tick  drive              running
       1  0.8 cruise         both > [careful > wait_near | cruise]
            * wait_near starts: the routine begins
            * cruise starts: the routine begins
       2  0.1 cruise (stop)  both > [careful > creep (waiting) | cruise (waiting)]
            * wait_near is done: `near` is true
            * cruise is interrupted: creep has priority for drive
            * creep is chosen: wait_near is done
            * creep waits: cruise is using drive for its stop step
            * cruise waits: creep has priority for drive
       3  0.2 creep          both > [careful > creep | cruise (waiting)]
            * creep starts: it now has drive
       4  0 creep (stop)     both > cruise (waiting)
            * creep is done: `not near` is true (near = false)
            * cruise waits: creep is using drive for its stop step
       5  0.8 cruise         both > cruise
            * cruise starts: it now has drive

    The readings end at tick 5, with the routine still running: cruise.

    """)
}

test "an action that never gets to start still interrupts a lower one, each time that it might" {
  routine = """
    mechanism drive, arm
    action nudge
      needs drive
      takes 3
    action climb
      needs drive, arm
    action lift
      needs arm
      takes 4
    tree
      parallel: all
        repeat: again
          do nudge
        do climb
        do lift
    """
  expect rehearse(routine, "tick\n1\n9\n", "--timeline") == printed("""
    tick             1
    parallel: all    #########
      repeat: again  #########
        do nudge     ###+###+#
      do climb       ~~~~~~~~~
      do lift        ###!###!#

    # running   ~ waiting   ! interrupted   + true or done   x false or failed   . not reached

    The readings end at tick 9, with the routine still running: nudge, lift.

    """)
}

test "a search that timed out isn't done later" {
  routine = """
    mechanism drive
    switch seen
    action timer
      takes 2
    action search
      needs drive
      run drive = 0.3
      until seen
    action park
      needs drive
      run drive = 1
      takes 4
    tree
      sequence
        parallel any
          do timer
          do search
        do park
    """
  readings = "tick,seen\n1,0\n5,1\n9,\n"
  expect rehearse(routine, readings, "--timeline") == printed("""
    tick            1
    sequence        #######+
      parallel any  ##++++++
        do timer    ##++++++
        do search   ##!.....
      do park       ..~####+

    # running   ~ waiting   ! interrupted   + true or done   x false or failed   . not reached

    The routine succeeded at tick 8.
    The readings go on to tick 9. To start the tree over, put it under `repeat`.

    """)
}

test "a branch that was cut short is reached again once nothing else ends its parallel" {
  routine = """
    mechanism drive
    switch safe, stalled
    action go
      needs drive
      run drive = 1
      fail if stalled
    action retreat
      needs drive
      run drive = -1
    tree
      fallback
        parallel
          if safe
          do go
        do retreat
    """
  readings = "tick,safe,stalled\n1,1,0\n2,0,\n4,,1\n5,,0\n6,1,\n8,0,\n9,,1\n11,1,\n12,,\n"
  expect rehearse(routine, readings, "--changes") == printed("""
    tick  drive             running
       1  1 go              fallback@11 > parallel@12 > go
            * go starts: the routine begins; `safe` is true
       2  0 go (stop)       fallback@11 > retreat (waiting)
            * go is interrupted: `safe` is false, so parallel@12 fails
            * retreat is chosen: `safe` is false
            * retreat waits: go is using drive for its stop step
       3  -1 retreat        fallback@11 > retreat
            * retreat starts: it now has drive
       6  0 retreat (stop)  fallback@11 > parallel@12 > go (waiting)
            * retreat is interrupted: `safe` is true, so parallel@12 takes priority
            * go is chosen: `safe` is true
            * go waits: retreat is using drive for its stop step
       7  1 go              fallback@11 > parallel@12 > go
            * go starts: it now has drive
       8  0 go (stop)       fallback@11 > retreat (waiting)
            * go is interrupted: `safe` is false, so parallel@12 fails
            * retreat is chosen: `safe` is false
            * retreat waits: go is using drive for its stop step
       9  -1 retreat        fallback@11 > retreat
            * retreat starts: it now has drive
      11  -1 retreat        fallback@11 > retreat
            * go fails without starting: `stalled` is true

    The readings end at tick 12, with the routine still running: retreat.

    """)
}

test "a remembering sequence that a timer cut short doesn't fail later, and shoot again" {
  routine = """
    mechanism drive, gun
    switch bumper
    action shoot
      needs gun
      run gun = 1
      takes 1
    action leave
      needs drive
      run drive = 1
      takes 4
      fail if bumper
    action timer
      takes 3
    action rest
      takes 3
    tree
      repeat
        sequence
          parallel any
            do timer
            sequence remember: score
              do shoot
              do leave
          do rest
    """
  readings = "tick,bumper\n1,0\n5,1\n6,0\n9,\n"
  expect rehearse(routine, readings, "--changes") == printed("""
    tick  drive           gun             running
       1  -               1 shoot         repeat@17 > sequence@18 > parallel@19 > [timer | score > shoot]
            * timer starts: the routine begins
            * shoot starts: the routine begins
       2  1 leave         0 shoot (stop)  repeat@17 > sequence@18 > parallel@19 > [timer | score > leave]
            * shoot is done: it ran its 1 tick
            * leave starts: shoot is done
       3  1 leave         -               repeat@17 > sequence@18 > parallel@19 > [timer | score > leave]
       4  0 leave (stop)  -               repeat@17 > sequence@18 > rest
            * timer is done: it ran its 3 ticks
            * leave is interrupted: timer is done, so parallel@19 succeeds
            * rest starts: timer is done
       5  -               -               repeat@17 > sequence@18 > rest
       7  -               -               repeat@17
            * rest is done: it ran its 3 ticks
       8  1 leave         -               repeat@17 > sequence@18 > parallel@19 > [timer | score > leave]
            * timer starts: repeat@17 starts over
            * leave starts: repeat@17 starts over; score resumes at step 2

    The readings end at tick 9, with the routine still running: timer, leave.

    """)
}

test "a remembering sequence that had failed starts over once it's cut short" {
  routine = """
    switch stop, clear
    action shoot
      takes 1
    action leave
    action rest
    tree
      sequence: top
        parallel any: either
          if stop
          sequence remember: score
            do shoot
            if clear
            do leave
        do rest
    """
  readings = "tick,stop,clear\n1,0,0\n2,1,\n3,,1\n4,0,\n6,,\n"
  expect rehearse(routine, readings, "--timeline") == printed("""
    tick                          1
    sequence: top                 ######
      parallel any: either        #++###
        if stop                   x++xxx
        sequence remember: score  #x.###
          do shoot                #+.#+.
          if clear                .x..+.
          do leave                ....##
      do rest                     .##!..

    # running   ~ waiting   ! interrupted   + true or done   x false or failed   . not reached

    The readings end at tick 6, with the routine still running: leave.

    """)
}
