// The mountains, in the order that they teach the rules.
//
// In a sketch, # is rock, X is granite, and < and > are boulders. A tunnel is dots, with the
// marmot M, her pup P, her larder L and her door D. A vein of water is ~, and its source is S. The
// last line marks the meadow with m, the hollows with u and the flowers with *.
import ./cell { Spot }
import ./game { Game }
import ./lens { Injection }
import ./wild/grades { Wild }

// `opening` is the first day of a win. It saves the hint a search when its lens is picked. `wild`
// is none for the twelve.
pub data Level { name: Text, advice: Text, start: Game, opening: Injection, wild: Wild? = none }

pub const all: List<Level> = [
  Level {
    name: "First Stirrings",
    advice: "The marmot's tunnel has sagged apart. Inject magma under the dip to lift it.",
    start: Game.sketched(
      """
                          ##
                         ####
                     >  ######
                  ##### #######
                ################
              ##################
        ##D#####..#####...######
        ##.###...#.###.##...M###
        ##.....####.#.##########
        ############.###########
        ########################
        ########################
        mmmmm----------u--------
        """,
      [:dome],
    ),
    opening: Injection { lens: :dome, at: Spot { column: 12, row: 1 } },
  },
  Level {
    name: "A Light Touch",
    advice: "Only what's above the magma rises. Tip the boulder toward the flag, and leave the tunnel whole.",
    start: Game.sketched(
      """
            ##
           ####
          ######   <
         ####### ####
        ##############
        ###############
        ################
        ####################D###
        ###M....######.......###
        #######........#########
        ########################
        --------u-------mmmmmmmm
        """,
      [:blister],
    ),
    opening: Injection { lens: :blister, at: Spot { column: 11, row: 7 } },
  },
  Level {
    name: "Mind the Arrows",
    advice: "A boulder takes the steepest way down. Its arrow decides only when both ways are equal.",
    start: Game.sketched(
      """
                        ##
                       ####
                ><    ######
               ##### ########
              ###### ##########
             ###################
            ####################
        #D######################
        #.######.........#######
        #........#######...M####
        ########################
        ########################
        mmmm--------u-----------
        """,
      [:dome],
    ),
    opening: Injection { lens: :dome, at: Spot { column: 8, row: 7 } },
  },
  Level {
    name: "The Wandering Spring",
    advice: "Water comes up where the ground over its vein is lowest. Send it to the gentians.",
    start: Game.sketched(
      """
                    ##
                   ####
              #   ######
             ### ########
            ##############
            ####~~~~S~~~~###   #
        #D######################
        #.######################
        #....###################
        ####.......M############
        ########################
        mmmm----------------**--
        """,
      [:blister],
    ),
    opening: Injection { lens: :blister, at: Spot { column: 8, row: 5 } },
  },
  Level {
    name: "Two Breaks",
    advice: "You have two days, and a lens for each. Match each lens to the shape of a sag.",
    start: Game.sketched(
      """
                   ##
                 ######
                #########
               ############   ##
             ###################
        ##D##...#####..#########
        ##....##.###.##.###M####
        #########...####.#.#####
        #################.######
        ########################
        ########################
        mmmmm-------------------
        """,
      [:sill, :dome],
    ),
    opening: Injection { lens: :sill, at: Spot { column: 10, row: 2 } },
  },
  Level {
    name: "The Lost Pup",
    advice: "Her pup is stranded beyond a cave-in. One lens can lift two tunnels at once.",
    start: Game.sketched(
      """
             ###
           ########>
          ########### ##
         ################
        ##################
        ###M..##############
        ###.#....###.P#######D##
        ###.###.#.#.#.#####...##
        ###.....##.###.###.#####
        ###############...######
        ########################
        ########################
        -------------u------mmmm
        """,
      [:blister, :sill],
    ),
    opening: Injection { lens: :blister, at: Spot { column: 10, row: 2 } },
  },
  Level {
    name: "The Deep Pit",
    advice: "A boulder is ground to the one behind it, so two can share a pit. Magma can't enter pink granite.",
    start: Game.sketched(
      """
          ##      <>
         ####### ####
        ####XX## #######
        ###XXXX###########
        ####################
        #########....###..###D##
        ########M.###.#.#.....##
        ##############.##XXXX###
        ########################
        ########################
        ########################
        --------u-----------mmmm
        """,
      [:blister, :sill],
    ),
    opening: Injection { lens: :blister, at: Spot { column: 14, row: 2 } },
  },
  Level {
    name: "The Hanging Garden",
    advice: "The same two moves can end differently. Think about which comes first.",
    start: Game.sketched(
      """
                   ###>
                ######## #
              ##############
             ################  #
            ####################
        ##D#####.......#########
        ##.##....##S~~~.########
        ##....#########~M##~####
        ################~#~#####
        #################~######
        ########################
        mmmm------------u----**-
        """,
      [:blister, :dome],
    ),
    opening: Injection { lens: :dome, at: Spot { column: 12, row: 9 } },
  },
  Level {
    name: "Winter Stores",
    advice: "The berries are walled off, and snow is coming. Lenses can overlap to make a new shape.",
    start: Game.sketched(
      """
                         >
                        ###
                   >######## #
               ## ########.###
              ###########..#####
             #####L#.....#.#####
            #..####.######M#####
        ##D##.#.#########.######
        ##....##...#.....#######
        ####XX#####.############
        ###XXXX#################
        ########################
        ########################
        mmmm-----u----------u---
        """,
      [:blister, :sill, :dome],
    ),
    opening: Injection { lens: :blister, at: Spot { column: 8, row: 3 } },
  },
  Level {
    name: "Rockfall",
    advice: "The lowest boulder rolls first, and the others may leapfrog over it.",
    start: Game.sketched(
      """
                      ><
                 << ##### ##
                ######### ######
             ## XXXX############
            ####################
        ##D###...########M######
        ##.###.##.###..#.#######
        ##.....###...##.########
        ########################
        ######XX################
        #####XXXX###############
        mmmm---u---------u------
        """,
      [:blister, :sill, :sill],
    ),
    opening: Injection { lens: :sill, at: Spot { column: 11, row: 2 } },
  },
  Level {
    name: "The Far Shore",
    advice: "Water stops at the smallest rise. Give it a way down that never climbs.",
    start: Game.sketched(
      """
               >    <##
              ### #######
           ###############
        # #################
        ####################
        ####~~~~~~~##########D##
        ########M..~##...#XX#.##
        ###########.S.##......##
        ############.###########
        ########################
        ########################
        -*-------u----------mmmm
        """,
      [:blister, :blister, :dome],
    ),
    opening: Injection { lens: :blister, at: Spot { column: 7, row: 9 } },
  },
  Level {
    name: "The Swelling Mountain",
    advice: "A pup, two boulders and a thirsty garden, in three days. You know all that you need.",
    start: Game.sketched(
      """
                   <<
               ## ##### ##
             ##############
           ########...P####
          ########.#########
        ######....###########D##
        ######.####.......###.##
        ###~##.###.######.....##
        ####~#M...#XX###########
        #####~~~~SXXXX##########
        ########################
        ########################
        **-------u-----u----mmmm
        """,
      [:blister, :sill, :dome],
    ),
    opening: Injection { lens: :blister, at: Spot { column: 5, row: 2 } },
  },
]
