 ############################################################
#      TTTTOTTT::::::::::::::::            SSSSSSSSSSSSSSSSSS#
#      TTTTTTTT::::::::::::::::            SSSSSSSSSSSSSSSSSS#
#      TTTTTTTT::::::::::::::::            SSSSSSSSSSSSSSSSSS#
#      TTTTTTTT::::::::@:::::::            SSSSSSSSSSSSSSSSSS#
#      TTTTTTTT::::::::**::::::            SSSSSSSSSSSSSSSSSS#
#      TTTTTTTT::::::::**::::::            SSSSSSSSSSSSSSSSSS#
#      TTTTTTTT::::::::***:::::            SSSSSSSSSSSSSSSSSS#
#  ............::::::::***:::::            SSSSSSSSSSSSSSSSSS#
#  ............::::::::*:**::::            SSSSSSSSSSSSSSSSSS#
#  ............::::::::*::*::::            ..................#
#  ............::::::::*::**:::            ..................#
#  ............::::::::*:::**::            ..................#
#  ................    *     *             ..................#
#  ................    *      *            ..................#
#  ................    *      **           ..................#
#                      *       **          ..................#
#                      **       **         ..................#
#                       *      ..**....****@.................#
#                       **     ...**.****.**.........BBBBBBBB#
#                        *     ....*@**..............BBBBBBBB#
#                        **    ...***................BBBBBBBB#
#                         *    .***..................BBBBBBBB#
###                       **  ***....................BBBBBBBB#
###                        *  *......................        #
###                        ** *                              #
###                         * *                              #
###                         ***                              #
###                          **                              #
#                            **                              #
#                            **                              #
 ####################////////**//////########################
                     ////////**//////
                     ////////**/////
                     ////////**/////
                     ////////*/////
                     ////////*///
                     ////////*/
                     /////// *


Each character is 5 cm wide and 10 cm tall.
