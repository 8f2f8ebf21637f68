Plan 1: 0 cm of new pipe

 ########################################################
#        TTTTTTTT::::::::::::::::......SSSSSSSSSSSSSSSSSS#
#        TTTTTTTT::::::::::::::::......SSSSSSSSSSSSSSSSSS#
#        TTTTOTTT::::::::::::::::......SSSSSSSSSSSSSSSSSS#
#        TTTTTTTT::::::::@:::::::......SSSSSSSSSSSSSSSSSS#
#        TTTTTTTT::::::::*:::::::......SSSSSSSSSOSSSSSSSS#
#        TTTTTTTT::::::::**::::::......SSSSSSSSSSSSSSSSSS#
#        TTTTTTTT::::::::**:::::@......SSSSSSSSSSSSSSSSSS#
#    ............::::::::***::::*......SSSSSSSSSSSSSSSSSS#
#    ............::::::::*:**:::*......SSSSSSSSSSSSSSSSSS#
#    ............::::::::*::**::*......                  #
#    ............::::::::*:::**:*................        #
#    ............::::::::*::::***................        #
#    ................    * ....**................BBBBBBBB#
#    ................    **.....@................BBBBBBBB#
#    ................     **....*................BBBBBBBBO
#                          *....*................BBBBBBBB#
#                          *....*................BBBBBBBB#
#                          *....*................        #
#                          *    *                        #
#                   .......*....*.                    XXX#
#              ............*....*......               XXX#
#           ...............*....*..........           XXX#
#        ..................*....*............         XXX#
#      ....................*....*..............       XXX#
#     .....................*....*................     XXX#
#    ......................*....*.................    XXX#
#   .......................*....*..................   XXX#
#  ........................*....*...................  XXX#
# .........................*....*...................  XXX#
# .........................*...**.................... XXX#
#..........................*...*..................... XXX#
#..........................*..**..................... XXX#
#..........................*..*...................... XXX#
#..........................*.**...................... XXX#
# .........................*.*....................... XXX#
# .........................***......................     #
#  ........................**.......................     #
#  ........................**......................      #
#   .......................**.....................       #
#     .....................**....................        #
#      ....................**..................          #
#        ..................**................            #
#           ...............**..............              #
#              ............**...........                 #
#                  ........**......                      #
 ##################        **      ######################
Each character is 5 cm wide and 10 cm tall.

Take out the obstacle from (0, -100) to (15, -40).
Take out the obstacle from (0, -30) to (15, 60).
The toilet is on the top wall, from (40, 180) to (80, 250).
  Pipe: 0 cm, to the drain at (60, 230)
  Clear in front: (20, 100) to (100, 180)
  Clear for transfer, on the sitter's left: (80, 130) to (160, 250)
The basin is on the right wall, from (240, 85) to (280, 135).
  Pipe: 0 cm, to the drain at (280, 110)
  Clear in front: (130, 72) to (240, 148)
The shower is on the right wall, from (190, 160) to (280, 250).
  Pipe: 0 cm, to the drain at (235, 205)
  Clear in front: (110, 130) to (190, 250)
The turning circle is 260 cm across, around (131, -70).
Seen from the hall, the door slides.
The chair comes in forwards, and leaves forwards.
It changes between forward and reverse 4 times.

T toilet   B basin   S shower   # wall   X obstacle   / door swing   O drain
. clear space   : transfer space   * the chair's route   @ where it parks
