// The mountains that were laid out by hand, in the order that they teach the rules.
//
// In a sketch, # is rock, X is granite, and < and > are boulders. A tunnel is dots, with the
// marmot M, her pup P, her larder L and her door D. A vein of water is ~, and its source is S. The
// last line marks the meadow with m, the hollows with u and the flowers with *.
import ./cell { Spot }
import ./game { Game }
import ./lens { Injection }

// `opening` is the first day of a win. It saves the hint from its longest search.
pub data Level { name: Text, advice: Text, start: Game, opening: Injection }

pub const all: List<Level> = [
  Level {
    name: "First Stirrings",
    advice: "The marmot's tunnel has sagged apart. Inject magma under the dip to lift it.",
    start: Game.sketched(
      """
                          ##
                         ####
                     >  ######
                  ##### #######
                ################
              ##################
        ##D#####..#####...######
        ##.###...#.###.##...M###
        ##.....####.#.##########
        ############.###########
        ########################
        ########################
        mmmmm----------u--------
        """,
      [:dome],
    ),
    opening: Injection { lens: :dome, at: Spot { column: 12, row: 1 } },
  },
  Level {
    name: "A Light Touch",
    advice: "Only what's above the magma rises. Tip the boulder, and leave the tunnel whole.",
    start: Game.sketched(
      """
            ##
           ####
          ######   <
         ####### ######
        ################
        ##################
        ###################
        #####################D##
        ###M....######........##
        #######........#########
        ########################
        --------u----------mmmmm
        """,
      [:blister],
    ),
    opening: Injection { lens: :blister, at: Spot { column: 11, row: 7 } },
  },
  Level {
    name: "Mind the Arrows",
    advice: "A boulder takes the steepest way down. If both ways are equal, its arrow decides.",
    start: Game.sketched(
      """
                   <<>
                  ######
              #  #######   #
             ### ######## ###
            ###################
        #D######################
        #.######.........#######
        #........#######...M####
        ########################
        ########################
        mmmm----u-----u---------
        """,
      [:blister],
    ),
    opening: Injection { lens: :blister, at: Spot { column: 12, row: 8 } },
  },
  Level {
    name: "The Wandering Spring",
    advice: "Water comes up where the ground over its vein is lowest. Send it to the gentians.",
    start: Game.sketched(
      """
                    ##
                   ####
              #   ######
             ### ########
            ##############
            ####~~~~S~~~~###   #
        #D######################
        #.######################
        #....###################
        ####.......M############
        ########################
        mmmm----------------**--
        """,
      [:blister],
    ),
    opening: Injection { lens: :blister, at: Spot { column: 8, row: 5 } },
  },
]
