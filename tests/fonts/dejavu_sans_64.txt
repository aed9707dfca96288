32 0 0 20

69 6 -47 40
##############################.
##############################.
##############################.
##############################.
##############################.
#######........................
#######........................
#######........................
#######........................
#######........................
#######........................
#######........................
#######........................
#######........................
#######........................
#######........................
#######........................
#######........................
#######........................
#############################..
#############################..
#############################..
#############################..
#############################..
#######........................
#######........................
#######........................
#######........................
#######........................
#######........................
#######........................
#######........................
#######........................
#######........................
#######........................
#######........................
#######........................
#######........................
#######........................
#######........................
#######........................
#######........................
###############################
###############################
###############################
###############################
###############################

97 3 -36 39
........##############.........
.....###################.......
...#######################.....
...########################....
...#########################...
...##########################..
...#####............#########..
...###...............########..
......................########.
.......................#######.
........................######.
........................#######
........................#######
........................#######
.........######################
......#########################
....###########################
...############################
..#############################
..#################.....#######
.##########.............#######
.########...............#######
.#######................#######
.#######................#######
#######................########
#######................########
#######................########
#######...............#########
.#######.............##########
.########...........###########
.#########........#############
.##############################
..#############################
...####################.#######
....##################..#######
.....################...#######
.......############............

100 3 -49 41
..........................######
..........................######
..........................######
..........................######
..........................######
..........................######
..........................######
..........................######
..........................######
..........................######
..........................######
..........................######
..........................######
.........############.....######
.......################...######
......##################..######
.....####################.######
....############################
....############################
...#########........############
..#########...........##########
..########............##########
.########..............#########
.########...............########
.#######................########
.#######.................#######
########.................#######
#######..................#######
#######..................#######
#######..................#######
#######..................#######
#######...................######
#######..................#######
#######..................#######
#######..................#######
#######..................#######
########.................#######
.#######.................#######
.#######................########
.########...............########
.########..............#########
..########............##########
..#########...........##########
...#########........############
....############################
....############################
.....####################.######
......##################..######
.......################...######
.........############...........

101 3 -36 39
...........#############.........
.........#################.......
.......#####################.....
......#######################....
.....#########################...
....##########################...
...##########.........#########..
...########............#########.
..########..............########.
..#######................#######.
.########.................#######
.#######..................#######
.#######..................#######
########...................######
#######....................######
#################################
#################################
#################################
#################################
#################################
#######..........................
#######..........................
#######..........................
########.........................
.#######.........................
.#######.........................
.########........................
..########.......................
..#########......................
...#########.................###.
...###########............######.
....############################.
.....###########################.
......##########################.
.......#########################.
.........#####################...
............##############.......

103 3 -36 41
.........############...........
.......################...######
......##################..######
.....####################.######
....############################
...#############################
...#########........############
..#########...........##########
..########.............#########
.########..............#########
.########...............########
.#######................########
.#######.................#######
#######..................#######
#######..................#######
#######..................#######
#######..................#######
#######...................######
#######...................######
#######..................#######
#######..................#######
#######..................#######
#######..................#######
.#######.................#######
.#######................########
.########...............########
.########..............#########
..########.............#########
..#########...........##########
...#########........############
...#############################
....############################
.....####################.######
......##################.#######
.......################..#######
.........############....#######
.........................#######
.........................#######
........................########
........................#######.
.......................########.
....###...............#########.
....#####...........##########..
....##########################..
....#########################...
....########################....
....#######################.....
....#####################.......
.......################.........

104 5 -49 41
#######........................
#######........................
#######........................
#######........................
#######........................
#######........................
#######........................
#######........................
#######........................
#######........................
#######........................
#######........................
#######........................
#######.....############.......
#######...################.....
#######..##################....
#######.####################...
############################...
#############################..
############........#########..
###########...........########.
##########............########.
#########..............#######.
########...............#######.
########................######.
########................#######
#######.................#######
#######.................#######
#######.................#######
#######.................#######
#######.................#######
#######.................#######
#######.................#######
#######.................#######
#######.................#######
#######.................#######
#######.................#######
#######.................#######
#######.................#######
#######.................#######
#######.................#######
#######.................#######
#######.................#######
#######.................#######
#######.................#######
#######.................#######
#######.................#######
#######.................#######
#######.................#######

105 6 -49 18
######
######
######
######
######
######
######
......
......
......
......
......
......
......
######
######
######
######
######
######
######
######
######
######
######
######
######
######
######
######
######
######
######
######
######
######
######
######
######
######
######
######
######
######
######
######
######
######
######

108 6 -49 18
######
######
######
######
######
######
######
######
######
######
######
######
######
######
######
######
######
######
######
######
######
######
######
######
######
######
######
######
######
######
######
######
######
######
######
######
######
######
######
######
######
######
######
######
######
######
######
######
######

111 3 -36 39
..........#############..........
........#################........
......#####################......
.....#######################.....
....#########################....
....##########################...
...##########.......##########...
..#########...........#########..
..########.............########..
.########...............########.
.########...............########.
.#######.................#######.
.#######.................########
########.................########
########..................#######
#######...................#######
#######...................#######
#######...................#######
#######...................#######
#######...................#######
#######...................#######
#######...................#######
########..................#######
########.................########
.#######.................########
.#######.................#######.
.########...............########.
.########...............########.
..########.............########..
..#########...........#########..
...##########.......##########...
....##########################...
....#########################....
.....#######################.....
......#####################......
........#################........
..........#############..........

112 5 -36 41
............###########..........
#######...###############........
#######..##################......
#######.####################.....
############################.....
#############################....
#############.......##########...
###########...........########...
##########.............########..
#########..............########..
#########...............########.
########................########.
########.................#######.
########.................#######.
#######..................#######.
#######..................#######.
#######...................#######
#######...................#######
#######...................#######
#######...................#######
#######...................#######
#######..................#######.
#######..................#######.
########.................#######.
########.................#######.
########................########.
#########...............########.
#########..............########..
##########.............########..
###########...........########...
#############.......##########...
#############################....
############################.....
#######.####################.....
#######..##################......
#######...###############........
#######.....###########..........
#######..........................
#######..........................
#######..........................
#######..........................
#######..........................
#######..........................
#######..........................
#######..........................
#######..........................
#######..........................
#######..........................
#######..........................

114 5 -36 26
............##########
#######...############
#######..#############
#######.##############
######################
######################
############..........
###########...........
##########............
#########.............
########..............
########..............
########..............
########..............
#######...............
#######...............
#######...............
#######...............
#######...............
#######...............
#######...............
#######...............
#######...............
#######...............
#######...............
#######...............
#######...............
#######...............
#######...............
#######...............
#######...............
#######...............
#######...............
#######...............
#######...............
#######...............

116 1 -45 25
....#######............
....#######............
....#######............
....#######............
....#######............
....#######............
....#######............
....#######............
....#######............
....#######............
#######################
#######################
#######################
#######################
#######################
....#######............
....#######............
....#######............
....#######............
....#######............
....#######............
....#######............
....#######............
....#######............
....#######............
....#######............
....#######............
....#######............
....#######............
....#######............
....#######............
....#######............
....#######............
....#######............
....#######............
....#######............
.....######............
.....#######...........
.....########..........
.....############......
.....##################
......#################
.......################
........###############
..........#############

117 5 -36 41
..............................
#######.................######
#######.................######
#######.................######
#######.................######
#######.................######
#######.................######
#######.................######
#######.................######
#######.................######
#######.................######
#######.................######
#######.................######
#######.................######
#######.................######
#######.................######
#######.................######
#######.................######
#######.................######
#######.................######
#######.................######
#######................#######
#######................#######
#######................#######
#######................#######
#######................#######
#######...............########
########..............########
.#######.............#########
.########...........##########
.#########........############
..############################
..############################
...####################.######
....##################..######
.....###############....######
.......###########............

120 1 -35 38
..########................#########
..#########..............#########.
...########..............########..
....########............########...
.....########..........#########...
.....#########........#########....
......########........########.....
.......########......########......
........########....#########......
........#########..#########.......
.........########..########........
..........################.........
...........###############.........
...........##############..........
............############...........
.............##########............
.............##########............
.............##########............
............###########............
............############...........
...........##############..........
..........################.........
.........#################.........
.........########..########........
........########...#########.......
.......########.....#########......
......#########......########......
......########........########.....
.....########.........#########....
....########...........########....
...#########............########...
...########..............########..
..########...............#########.
.#########................########.
#########..................########

121 1 -35 38
########....................#######
.#######....................#######
.########..................########
..#######..................#######.
..#######.................########.
...#######................#######..
...#######................#######..
...########..............########..
....#######..............#######...
....#######.............########...
.....#######............#######....
.....#######............#######....
.....########..........########....
......#######..........#######.....
......#######.........########.....
.......#######........#######......
.......#######........#######......
.......########......#######.......
........#######......#######.......
........#######.....########.......
.........#######....#######........
.........#######....#######........
..........#######..#######.........
..........#######..#######.........
..........#######.########.........
...........##############..........
...........##############..........
............############...........
............############...........
............############...........
.............##########............
.............##########............
..............########.............
..............########.............
..............########.............
..............#######..............
..............#######..............
.............#######...............
.............#######...............
............########...............
............#######................
...........########................
.......###########.................
....##############.................
....#############..................
....############...................
....###########....................
....##########.....................
