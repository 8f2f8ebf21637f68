Plan 1: 148 cm of new pipe

 ########################################################
#        TTTTOTTT::::::::::::::::......SSSSSSSSSSSSSSSSSS#
#        TTTTTTTT::::::::::::::::......SSSSSSSSSSSSSSSSSS#
#        TTTTTTTT::::::::::::::::......SSSSSSSSSSSSSSSSSS#
#        TTTTTTTT::::::::::::::::......SSSSSSSSSSSSSSSSSS#
#        TTTTTTTT::::::::@:::::::......SSSSSSSSSSSSSSSSSS#
#        TTTTTTTT::::::::**::::::......SSSSSSSSSSSSSSSSSS#
#        TTTTTTTT::::::::**:::::@......SSSSSSSSSSSSSSSSSS#
#    ............::::::::*:*::::*......SSSSSSSSSSSSSSSSSS#
#    ............::::::::*::*:::*......SSSSSSSSSSSSSSSSSS#
#    ............:::::::::*::*::*................        #
#    ............:::::::::*:::*:*................BBBBBBBB#
#    ............::::::::::*:::**................BBBBBBBBO
#    ................      *...*@................BBBBBBBB#
#    ................      .*..*.................BBBBBBBB#
#    ................      .*.**.................BBBBBBBB#
#                          *.**..................        #
#                  ///     ****..................        #
#XX                ////////***                           #
#XX                ////////**/                           #
#XX                ////////**///                         #
#XX                ////////**/////                       #
#XX                ////////**//////                      #
#XX                ////////**///////                     #
#                  ////////**///////                     #
#                  ////////**///////                     #
 ##################        **      ######################
Each character is 5 cm wide and 10 cm tall.

The toilet is on the top wall, from (40, 180) to (80, 250).
  Pipe: 20 cm, to the drain at (60, 250)
  Clear in front: (20, 100) to (101, 180)
  Clear for transfer, on the sitter's left: (80, 130) to (160, 250)
The basin is on the right wall, from (240, 97) to (280, 147).
  Pipe: 18 cm, to the drain at (280, 140)
  Clear in front: (130, 84) to (240, 160)
The shower is on the right wall, from (190, 160) to (280, 250).
  Pipe: 110 cm, to the drain at (280, 140)
  Clear in front: (110, 130) to (190, 250)
Seen from the hall, the door opens inward, hinged on the left.
The chair comes in forwards, and leaves forwards.
It changes between forward and reverse 6 times.

T toilet   B basin   S shower   # wall   X obstacle   / door swing   O drain
. clear space   : transfer space   * the chair's route   @ where it parks
