No plan fits. The closest attempt lacks 15 cm at worst, and 40 cm in all.
  The place for the shower lacks 15 cm: it's 215 cm deep, not 230.
  The space in front of the shower lacks 15 cm: it's 65 cm deep, not 80.
  The chair's route lacks 10 cm: a chair 56 cm wide would pass, not 66.
That puts the shower's outlet 215 cm from the wall, not 230.

Closest attempt, drawn with those smaller sizes. DO NOT BUILD IT.

 ########################################################
#............OSSSSSSSSSSSSSSSSSSSSSSSSSSSSSSSSSSSSSSSSSSS#
#.............SSSSSSSSSSSSSSSSSSSSSSSSSSSSSSSSSSSSSSSSSSS#
#.............SSSSSSSSSSSSSSSSSSSSSSSSSSSSSSSSSSSSSSSSSSS#
#.............SSSSSSSSSSSSSSSSSSSSSSSSSSSSSSSSSSSSSSSSSSS#
#.............SSSSSSSSSSSSSSSSSSSSSSSSSSSSSSSSSSSSSSSSSSS#
#.............SSSSSSSSSSSSSSSSSSSSSSSSSSSSSSSSSSSSSSSSSSS#
#.......@.....SSSSSSSSSSSSSSSSSSSSSSSSSSSSSSSSSSSSSSSSSSS#
#.......*.....SSSSSSSSSSSSSSSSSSSSSSSSSSSSSSSSSSSSSSSSSSS#
#.......*.....SSSSSSSSSSSSSSSSSSSSSSSSSSSSSSSSSSSSSSSSSSS#
#.......*.....             ......................        #
#.......**..............   ......................BBBBBBBB#
#........*.......................................BBBBBBBBO
#      ...*******................................BBBBBBBB#
#    ......*.....*****:*********@::..............BBBBBBBB#
#   ........*......:::********:::::..............BBBBBBBB#
#   .........*.....:*************::..............        #
#  ...........**...:::::::****:::::..............        #
#XX.............**.:::::::*::::::::............          #
#XX...............**::::::*::::::::TTTTTTTT              #
#XX ...............:**::::**:::::::TTTTTTTT              #
#XX ...............::**::::*:::::::TTTTTTTT              #
#XX  ..............:::**:::@:::::::TTTTTTTT              #
#XX    ............::::*:::*:::::::TTTTTTTT              #
#        ..........:::::*::*:::::::TTTTTTTT              #
#           .......:::::*::*:::::::TTTTTTTT              #
 ##################/////*//*///////######################
                   /////*//*////////
                   /////*//*////////
                   /////*//*///////
                   ////////*//////
                   ////////*/////
                   ////////*///
                   ////////*
                   /////

Each character is 5 cm wide and 10 cm tall.

The toilet is on the bottom wall, from (172, 0) to (212, 70).
  Pipe: 362 cm, to the drain at (60, 250)
  Clear in front: (152, 70) to (232, 150)
  Clear for transfer, on the sitter's left: (92, 0) to (172, 120)
The basin is on the right wall, from (240, 97) to (280, 147).
  Pipe: 18 cm, to the drain at (280, 140)
  Clear in front: (130, 84) to (240, 160)
The shower is on the right wall, from (65, 160) to (280, 250).
  Pipe: 50 cm, to the drain at (60, 250)
  Clear in front: (0, 130) to (65, 250)
The turning circle is 150 cm across, around (86, 75).
Seen from the hall, the door opens outward, hinged on the left.
The chair comes in forwards, and leaves forwards.
It changes between forward and reverse 4 times.

T toilet   B basin   S shower   # wall   X obstacle   / door swing   O drain
. clear space   : transfer space   * the chair's route   @ where it parks
