tick,distance,arm_angle,battery,bumper,note
1,120,0,12.4,false,
4,95,25,,,
5,90,40,,true,another robot hits us
6,,,,false,
10,70,65,,,
11,45,82,,,
12,30,,8.7,,the battery sags
13,,,11.9,,
15,18,,,,at the goal
18,,,,,
