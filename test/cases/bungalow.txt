Plan 1: 148 cm of new pipe

 ########################################################
#        TTTTOTTT::::::::::::::::......SSSSSSSSSSSSSSSSSS#
#        TTTTTTTT::::::::::::::::......SSSSSSSSSSSSSSSSSS#
#        TTTTTTTT::::::::::::::::......SSSSSSSSSSSSSSSSSS#
#        TTTTTTTT::::::::::::::::......SSSSSSSSSSSSSSSSSS#
#        TTTTTTTT::::::::@:::::::......SSSSSSSSSSSSSSSSSS#
#        TTTTTTTT::::::::**::::::......SSSSSSSSSSSSSSSSSS#
#        TTTTTTTT::::::::**:::::@......SSSSSSSSSSSSSSSSSS#
#    ............::::::::*:*::::*......SSSSSSSSSSSSSSSSSS#
#    ............::::::::*::*:::*......SSSSSSSSSSSSSSSSSS#
#    ............:::::::::*::*::*................        #
#    ............:::::::::*:::*:*................BBBBBBBB#
#    ............::::::::::*:::**................BBBBBBBBO
#    ................      *...*@................BBBBBBBB#
#    ................      .*..*.................BBBBBBBB#
#    ................      .*.**.................BBBBBBBB#
#                          *.**..................        #
#                  ///     ****..................        #
#XX                ////////***                           #
#XX                ////////**/                           #
#XX                ////////**///                         #
#XX                ////////**/////                       #
#XX                ////////**//////                      #
#XX                ////////**///////                     #
#                  ////////**///////                     #
#                  ////////**///////                     #
 ##################        **      ######################
Each character is 5 cm wide and 10 cm tall.

The toilet is on the top wall, from (40, 180) to (80, 250).
  Pipe: 20 cm, to the drain at (60, 250)
  Clear in front: (20, 100) to (100, 180)
  Clear for transfer, on the sitter's left: (80, 130) to (160, 250)
The basin is on the right wall, from (240, 97) to (280, 147).
  Pipe: 18 cm, to the drain at (280, 140)
  Clear in front: (130, 84) to (240, 160)
The shower is on the right wall, from (190, 160) to (280, 250).
  Pipe: 110 cm, to the drain at (280, 140)
  Clear in front: (110, 130) to (190, 250)
Seen from the hall, the door opens inward, hinged on the left.
The chair comes in forwards, and leaves forwards.
It changes between forward and reverse 6 times.

Plan 2: 150 cm of new pipe

 ########################################################
#  SSSSSSSSSSOSSSSSSS    TTTTTTTT::::::::::::::::        #
#  SSSSSSSSSSSSSSSSSS    TTTTTTTT::::::::::::::::        #
#  SSSSSSSSSSSSSSSSSS    TTTTTTTT::::::::::::::::        #
#  SSSSSSSSSSSSSSSSSS    TTTTTTTT::::::::::::::::        #
#  SSSSSSSSSSSSSSSSSS    TTTTTTTT::::::@:::::::::        #
#  SSSSSSSSSSSSSSSSSS    TTTTTTTT::::::*:::::::::        #
#  SSSSSSSSSSSSSSSSSS    TTTTTTTT::::::*:::::::::        #
#  SSSSSSSSSSSSSSSSSS............::::::*:::::::::        #
#  SSSSSSSSSSSSSSSSSS............::::::*:::::::::        #
#  ..............................:::***::::::::::BBBBBBBB#
#  .............................*****::::::::::::BBBBBBBB#
#  ........................*****@**::::::::::::::BBBBBBBBO
#  .............@****************................BBBBBBBB#
#  ............**********....**..................BBBBBBBB#
#  ................***....***....................        #
#  ..................******                              #
#  ...................***.*      //                      #
#XX                      **////////                      #
#XX                     /**////////                      #
#XX                   ////*////////                      #
#XX                  /////**///////                      #
#XX                 //////**///////                      #
#XX                ///////**///////                      #
#                 ////////**///////                      #
#                 ////////**///////                      #
 ##################       **       ######################
Each character is 5 cm wide and 10 cm tall.

The toilet is on the top wall, from (119, 180) to (159, 250).
  Pipe: 99 cm, to the drain at (60, 250)
  Clear in front: (99, 100) to (179, 180)
  Clear for transfer, on the sitter's left: (159, 130) to (239, 250)
The basin is on the right wall, from (240, 115) to (280, 165).
  Pipe: 0 cm, to the drain at (280, 140)
  Clear in front: (130, 102) to (240, 178)
The shower is on the top wall, from (9, 160) to (99, 250).
  Pipe: 51 cm, to the drain at (60, 250)
  Clear in front: (9, 80) to (129, 160)
Seen from the hall, the door opens inward, hinged on the right.
The chair comes in forwards, and leaves forwards.
It changes between forward and reverse 10 times.

Plan 3: 178 cm of new pipe

 ########################################################
#      BBBBBBOBBB  TTTTTTTT::::::::::::::::              #
#      BBBBBBBBBB  TTTTTTTT::::::::::::::::              #
#      BBBBBBBBBB  TTTTTTTT::::::::::::::::              #
#      BBBBBBBBBB  TTTTTTTT::::::::::::::::              #
#   ...............TTTTTTTT::::::::@:::::::              #
#   ...............TTTTTTTT:::::::**:::::::              #
#   ...............TTTTTTTT:::::::*::::::::              #
#   .......................::::::**::::::::              #
#   .......................::::::*:::::::::              #
#   .......................:::::**:::::::::              #
#   .......................::::**::::::::::              #
#   .......................:::***::::::::::              O
#   ........@................***.......SSSSSSSSSSSSSSSSSS#
#   ........**..............****.......SSSSSSSSSSSSSSSSSS#
#   ........**********@....**.*........SSSSSSSSSSSSSSSSSS#
#            **        *...*.**........SSSSSSSSSSSSSSSSSS#
#             **       .*..*.*.........SSSSSSSSSSSSSSSSSS#
#XX            **      .**.***.........SSSSSSSSSSSSSSSSSS#
#XX              **   ******...........SSSSSSSSSSSSSSSSSS#
#XX                *** ...**...........SSSSSSSSSSSSSSSSSS#
#XX                    ...**...........SSSSSSSSSSSSSSSSSS#
#XX                    ...**...........                  #
#XX                    ...**...........                  #
#                      ...**...........                  #
#                         **                             #
 ##################///////**///////######################
                   ///////**////////
                   ///////**////////
                   ///////**///////
                   ////////*//////
                   ////////*/////
                   ////////*///
                   ////////*
                   /////

Each character is 5 cm wide and 10 cm tall.

The toilet is on the top wall, from (91, 180) to (131, 250).
  Pipe: 71 cm, to the drain at (60, 250)
  Clear in front: (71, 100) to (151, 180)
  Clear for transfer, on the sitter's left: (131, 130) to (211, 250)
The basin is on the top wall, from (28, 210) to (78, 250).
  Pipe: 7 cm, to the drain at (60, 250)
  Clear in front: (15, 100) to (91, 210)
The shower is on the right wall, from (190, 40) to (280, 130).
  Pipe: 100 cm, to the drain at (280, 140)
  Clear in front: (110, 10) to (190, 130)
Seen from the hall, the door opens outward, hinged on the left.
The chair comes in forwards, and leaves forwards.
It changes between forward and reverse 6 times.

T toilet   B basin   S shower   # wall   X obstacle   / door swing   O drain
. clear space   : transfer space   * the chair's route   @ where it parks
