Plan 1: 150 cm of new pipe

 ##############################################
#::::::::::::::::TTTTTTTT  O SSSSSSSSSSSSSSSSSS#
#::::::::::::::::TTTTTTTT    SSSSSSSSSSSSSSSSSS#
#::::::::::::::::TTTTTTTT    SSSSSSSSSSSSSSSSSS#
#::::::::::::::::TTTTTTTT    SSSSSSSSSSSSSSSSSS#
#::::::::@:::::::TTTTTTTT    SSSSSSSSSSSSSSSSSS#
#::::::::*:::::::TTTTTTTT    SSSSSSSSSSSSSSSSSS#
#::::::::*:::::::TTTTTTTT    SSSSSSSSSSSSSSSSSS#
#::::::::**::::::............SSSSSSSSSSSSSSSSSS##################
#::::::::***:::::............SSSSSSSSSSSSSSSSSS                  #
#::::::::*:**::::.................................               #
#::::::::*:::**::.................................               #
#::::::::*:::::**.................................               #
#        *   ....***..............................               #
#        *   .......****..........................               #
#        *   ...........****......................               #
#        *                ..****.........................        #
#        *                ......****.....................        #
#        *                         .****@................BBBBBBBB#
         *                     ********.@................BBBBBBBB#
         *             ********    ......................BBBBBBBBO
***********************            ......................BBBBBBBB#
*                                  ......................BBBBBBBB#
                                   ......................        #
                                                                 #
                                                                 #
                                                                 #
#                                                                #
#                                                                #
#                                                                #
 ################################################################
Each character is 5 cm wide and 10 cm tall.

The toilet is on the top wall, from (-70, 100) to (-30, 170).
  Pipe: 50 cm, to the drain at (-20, 170)
  Clear in front: (-90, 20) to (-10, 100)
  Clear for transfer, on the sitter's right: (-150, 50) to (-70, 170)
The basin is on the right wall, from (130, -45) to (170, 5).
  Pipe: 0 cm, to the drain at (170, -20)
  Clear in front: (20, -58) to (130, 18)
The shower is on the top wall, from (-10, 80) to (80, 170).
  Pipe: 100 cm, to the drain at (-20, 170)
  Clear in front: (-25, 0) to (95, 80)
Seen from the hall, the door slides.
The chair comes in forwards, and leaves forwards.
It changes between forward and reverse 4 times.

T toilet   B basin   S shower   # wall   X obstacle   / door swing   O drain
. clear space   : transfer space   * the chair's route   @ where it parks
