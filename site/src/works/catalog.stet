// The houses that can be sent for, from the easiest to the hardest. The workshop packed each one.
import ../wall/puzzle { Puzzle }

pub type Roof = gable | tiles | thatch | spire | coping

// Progress is saved under `id`. The owner's `thanks` come on a postcard when the wall is finished.
// Orders and links name a house's plan and roof by its id, so those mustn't change.
pub data House { key id: Text, name: Text, roof: Roof, owner: Text, thanks: Text, puzzle: Puzzle }

pub const houses: List<House> = [
  House {
    id: "shed",
    name: "The Potting Shed",
    roof: :gable,
    owner: "Mr. Pell",
    thanks: "The seedlings are out of the wind at last, and so am I.",
    puzzle: Puzzle(
      """
        ##A###
        B#####
        ##o##=
        ####C=
        """,
      "43 32 4221",
    ),
  },
  House {
    id: "tollhouse",
    name: "The Tollhouse",
    roof: :tiles,
    owner: "Ida Crake",
    thanks: "Nobody would stop to pay a heap of parcels. You may cross free on Sundays.",
    puzzle: Puzzle(
      """
        #A####B
        #######
        #oo##=#
        ####C=D
        """,
      "231 122 232 141",
    ),
  },
  House {
    id: "cottage",
    name: "Thimble Cottage",
    roof: :thatch,
    owner: "The Misses Arden",
    thanks: "The cat has inspected every joint, and has gone to sleep on the sill.",
    puzzle: Puzzle(
      """
        ####A#B##
        #Co###o##
        D#o###o##
        ####=####
        ####=###E
        """,
      "333 322 231 144 143",
    ),
  },
  House {
    id: "bakery",
    name: "The Corner Bakery",
    roof: :gable,
    owner: "Otto Brandt",
    thanks: "One parcel turned out to be rye loaves. Thank you for not using it.",
    puzzle: Puzzle(
      """
        #A#####B#
        #Co##oo##
        ######D##
        #########
        #ooo##=E#
        F##G##=##
        """,
      "332 222 211 243 232 231 222",
    ),
  },
  House {
    id: "lighthouse",
    name: "Gannet Light",
    roof: :spire,
    owner: "Keeper Moss",
    thanks: "I had been holding the lamp over my head since March. My arms thank you.",
    puzzle: Puzzle(
      """
        .A####.
        .#ooo#.
        .###B#.
        .#####.
        C##o###
        #####D#
        #######
        ##E=###
        ###=###
        """,
      "23 32211 331 34333 3333",
    ),
  },
  House {
    id: "school",
    name: "The Schoolhouse",
    roof: :tiles,
    owner: "Miss Okafor",
    thanks: "The children had hoped that it was lost in the mail. Full marks.",
    puzzle: Puzzle(
      """
        ...####A...
        ...##o##...
        ##########B
        C##########
        #oo##=##oo#
        D####=#E##F
        """,
      "232 142 131 2432 2322 23111",
    ),
  },
  House {
    id: "canal",
    name: "The Canal House",
    roof: :coping,
    owner: "Femke de Wit",
    thanks: "It used to lean to the left. We are slowly getting used to level soup.",
    puzzle: Puzzle(
      """
        ...#A#...
        ..##o##..
        .##B#C##.
        #########
        #oo###ooD
        #E#####F#
        G########
        ##oo##=##
        ######=##
        """,
      "322 331 332 1411 3333 2222 13322",
    ),
  },
  House {
    id: "chapel",
    name: "St. Anne's Chapel",
    roof: :spire,
    owner: "The Rev. Lyle",
    thanks: "The bell came separately, postage due. We heard it a week before it arrived.",
    puzzle: Puzzle(
      """
        ####.......
        Aoo#.......
        ##B#.......
        ###########
        #####o#Co##
        D####o##o##
        #==#E#####F
        #==###G####
        """,
      "1222 2321 2332 3311 22 1222 24331",
    ),
  },
  House {
    id: "fire",
    name: "Engine House No. 4",
    roof: :coping,
    owner: "Captain Reyes",
    thanks: "Until today we had only the pole. It is much better with an upstairs.",
    puzzle: Puzzle(
      """
        .......A###
        .......Boo#
        C##########
        ##o##o##o##
        ##########D
        E####F#####
        ##===###o##
        ##===###G##
        """,
      "2221 1221 32222 1222 2222 24333 2222",
    ),
  },
  House {
    id: "inn",
    name: "The Hod and Trowel",
    roof: :thatch,
    owner: "Bess Tolliver",
    thanks: "The regulars never left their seats, but they all say that it's less drafty.",
    puzzle: Puzzle(
      """
        #####A#B##C#
        ##ooD###oo##
        ############
        #E##########
        #oo##==##oo#
        #####==####F
        G####==#####
        """,
      "3421 24421 3311 222 44432 23322 121",
    ),
  },
  House {
    id: "post",
    name: "The Post Office",
    roof: :tiles,
    owner: "Postmaster Quill",
    thanks: "We mailed it to ourselves, and then had nowhere to collect it from.",
    puzzle: Puzzle(
      """
        ...A#####...
        ...##oo##...
        #####B##C###
        #D##########
        ##oo####oo##
        ##oo####oo##
        ####E==###F#
        #####==###G#
        """,
      "2421 2332 2432 3222 3322 3322 2432",
    ),
  },
  House {
    id: "folly",
    name: "Lord Ansty's Folly",
    roof: :coping,
    owner: "Ansty",
    thanks: "I ordered a ruin, but this is so well laid that I have decided to live in it.",
    puzzle: Puzzle(
      """
        #A#......###
        #o#......Bo#
        ############
        ##C#o#Do####
        ##########E#
        #o########o#
        F####==#G###
        #H###==#J###
        #####==#####
        """,
      "33211 1331 2322 12111 42221 33221 23333 23 3322",
    ),
  },
]
