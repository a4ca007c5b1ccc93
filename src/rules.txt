LAKES IN GIANT FOOTPRINTS
Two to four giants take one step each per round, for 12 rounds. A storm ends
each round, and bathers come to the lakes. The highest total score wins.

STEPPING. Name a square for your heel, and the way that your toes point.
The foot presses a hollow, and the earth goes into a rim around it:

       left foot, north          right foot, north
         .  +1  +1   .             .  +1  +1   .
        +1  -1  -1  +1    toes    +1  -1  -1  +1
        +1  -2  -2  +1    ball    +1  -2  -2  +1
        +1  -3  +1   .    heel     .  +1  -3  +1
         .  +1   .   .             .   .  +1   .

Your first step is with the left foot, anywhere. After that, feet alternate.
- Your heel lands within 3 squares of your other heel, diagonals included.
- Legs don't cross. Looking the way that your standing foot points, a left heel
  can't land to the right of that heel, nor a right heel to the left of it.
- Your feet can't point opposite ways.
- The whole foot lands on the board, and not on a standing foot.
Where the edge cuts a rim short, the rest of the rim is piled higher.

WATER stands as high as its lowest route to the edge allows, and never runs
diagonally. Tread through a rim to join two lakes, or to drain one off the edge
or downhill. Your own rim can dam a leak, or silt up a rival's diving hole.

BATHERS come to a lake if enough of its squares are the depth that they like,
and then one takes each of those squares.

                 depth       squares needed    points each
    paddlers     1 or 2            2                1
    swimmers     3 or 4            5                2
    divers       5 or more         2                4

The lake that draws the most of a kind is their best lake, and there they score
double. Lakes that tie are all the best. A bather scores for every giant who has
ever trodden on that square, whoever else shares the lake.
