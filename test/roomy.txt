 ############################################################
#      TTTTOTTT::::::::::::::::            SSSSSSSSSSSSSSSSSS#
#      TTTTTTTT::::::::::::::::            SSSSSSSSSSSSSSSSSS#
#      TTTTTTTT::::::::::::::::            SSSSSSSSSSSSSSSSSS#
#      TTTTTTTT::::::::@:::::::            SSSSSSSSSSSSSSSSSS#
#      TTTTTTTT::::::::**::::::            SSSSSSSSSSSSSSSSSS#
#      TTTTTTTT::::::::**::::::            SSSSSSSSSSSSSSSSSS#
#      TTTTTTTT::::::::***:::::            SSSSSSSSSSSSSSSSSS#
#  ............::::::::***:::::            SSSSSSSSSSSSSSSSSS#
#  ............::::::::*:**::::            SSSSSSSSSSSSSSSSSS#
#  ............::::::::*::*::::            ..................#
#  ............::::::::*::**:::            ..................#
#  ............::::::::*:::**::            ..................#
#  ................    *     *             ..................#
#  ................    *      *            ..................#
#  ................    *      **           ..................#
#                      *       **          ..................#
#                      **       **         ..................#
#                       *      ..**....****@.................#
#                       **     ...**.****.**.........BBBBBBBB#
#                        *     ....*@**..............BBBBBBBB#
#                        **    ...***................BBBBBBBB#
#                         *    .***..................BBBBBBBB#
#XX                       **  ***....................BBBBBBBB#
#XX                        *  *......................        #
#XX                        ** *                              #
#XX                         * *                              #
#XX                         ***                              #
#XX                          **                              #
#                            **                              #
#                            **                              #
 ####################////////**//////########################
                     ////////**//////
                     ////////**/////
                     ////////**/////
                     ////////*/////
                     ////////*///
                     ////////*/
                     /////// *


Each character is 5 cm wide and 10 cm tall.
