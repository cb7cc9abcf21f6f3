# Drive to the goal and score a ball. Back away from anything we hit, and then carry on.
mechanism drive, arm, claw
sensor distance, arm_angle, battery
switch bumper

action approach
  needs drive
  run drive = 0.6
  until distance < 20

action raise_arm
  needs arm
  run arm = 0.8
  stop arm = 0.1        # just enough to hold it up
  until arm_angle >= 80
  timeout 10 ticks

action grip
  needs claw
  run claw = 1
  takes 2 ticks

action release
  needs claw, drive     # nothing may drive off while the ball drops
  run claw = -1
  takes 2 ticks

action back_off
  needs drive
  run drive = -0.4
  takes 2 ticks

action rest

tree
  repeat: match
    fallback: top
      sequence: brownout
        if battery < 9
        do rest
      sequence remember: escape
        if bumper
        do back_off
      sequence remember: score
        do grip
        parallel: line up
          do approach
          do raise_arm
        do release
