No plan fits. The closest attempt lacks 4 cm.
  The chair's route lacks 4 cm: a chair 62 cm wide would pass, not 66.
The doorway is only 62 cm wide.
Slanted walls take no fixtures. If one is nearly square, enter it as square.

Closest attempt, drawn with those smaller sizes. DO NOT BUILD IT.

 ####################################################
#        TTTTOTTT::::::::::::::::                    ##
#        TTTTTTTT::::::::::::::::                      ##
#        TTTTTTTT::::::::::::::::                        #
#        TTTTTTTT::::::::::::::::......SSSSSSSSSSSSSSSSSS#
#        TTTTTTTT:::::::@*:::::::......SSSSSSSSSSSSSSSSSS#
#        TTTTTTTT:::::::**:::::::......SSSSSSSSSSSSSSSSSS#
#        TTTTTTTT:::::::***::::::......SSSSSSSSSSSSSSSSSS#
#    ............:::::::*:*::::::......SSSSSSSSSSSSSSSSSS#
#    ............:::::::*:**:::::......SSSSSSSSSSSSSSSSSS#
#    ............:::::::*::*::::@......SSSSSSSSSSSSSSSSSS#
#    ............:::::::**:**:::*......SSSSSSSSSSSSSSSSSS#
#    ............::::::****:*:::*......SSSSSSSSSSSSSSSSSSO
#    ................***.*.***..*................        #
#    ...............****.*...****................BBBBBBBB#
#    ................  .**.....**................BBBBBBBB#
#                        * .....@................BBBBBBBB#
#                        * ......................BBBBBBBB#
#XX                      * ......................BBBBBBBB#
#XX                      * ......................        #
#XX                //////* ......................        #
#XX                //////*//                             #
#XX                //////*///                            #
#XX                //////*////                           #
#                  //////*/////                          #
#                  //////*/////                          #
 ##################      *     ##########################
Each character is 5 cm wide and 10 cm tall.

The toilet is on the top wall, from (40, 180) to (80, 250).
  Pipe: 20 cm, to the drain at (60, 250)
  Clear in front: (20, 100) to (100, 180)
  Clear for transfer, on the sitter's left: (80, 130) to (160, 250)
The basin is on the right wall, from (240, 67) to (280, 117).
  Pipe: 48 cm, to the drain at (280, 140)
  Clear in front: (130, 54) to (240, 130)
The shower is on the right wall, from (190, 130) to (280, 220).
  Pipe: 80 cm, to the drain at (280, 140)
  Clear in front: (110, 100) to (190, 220)
Seen from the hall, the door opens inward, hinged on the left.
The chair comes in forwards, and leaves forwards.
It changes between forward and reverse 6 times.

T toilet   B basin   S shower   # wall   X obstacle   / door swing   O drain
. clear space   : transfer space   * the chair's route   @ where it parks
