# Notes

## Open questions about the spec
- **May the ladder slide sideways?** The spec doesn't limit a slide's direction, so it may go left, right, up or down, whichever way it lies.
- **Does the ladder have a front?** The spec gives it none, so either end may go through the exit. To "turn around" is to swing, and come back out facing another way.
- **What if the ladder needs a room, but only to pass through?** That plan isn't kept. The spec also has the ladder turn in side rooms, so a room counts only if it must turn there.
- **Which walk is "the shortest", if several tie?** All of them. A room is a side room only if none of them enters it.
- **Where does the walker start?** On the ladder's left end, as the key's dotted trail does. In about one puzzle in 250, such as easy seed 1763, a shortest walk from another square of START does cross a side room. Counting every square would change those seeds' puzzles.
- **Does a side room need a wall between it and the next room?** No, a doorway may be as wide as the wall. Half the easy puzzles and most others have such a side room, as easy seed 1 does. On the child's page only a pale tint marks where it begins. Requiring some wall would change most seeds' puzzles.

## Rules that must always hold
1. The ladder never passes through a wall or a pillar, even partway through a swing.
2. If the paper ladder has room for a move, the move is allowed, so a child can't beat the key.
3. The key leads from the start to the exit, and no way out has fewer moves.
4. There's no way out without turning in a side room, which no shortest walk enters.
5. The paper tells the truth: the walls, the cut-out ladder and the key are the ones that were searched, at one scale.

## Other rules
- A swing is "in" the room that holds the middle of the square that it sweeps. One that only brushes a room through a doorway doesn't count.
- The rooms are joined as a tree, so every side room is in a dead end, and the ladder has to come back from it.
- A walker steps left, right, up or down, and can reach every square that has no pillar.
- The ladder is out once one end is on the mat outside the exit.
- The ladder is 0.6 of a square wide, with round ends, and swings about the center of the square under one end. Walls are 0.2 of a square thick, and a pillar's base is 0.9 of a square wide.
- Each panel of the key turns in at most one side room, which its heading names.
- No wall, pillar or START covers a room's name. It's smaller if it has only one square's width, and left out if the room has no free square.
