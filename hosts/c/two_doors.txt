There's said to be silver in the cellar. Steps lead down, and a magpie eyes your key.
The table is in the kitchen.
The glass jar is on the table, closed.
The firefly is in the glass jar.
The brass key is on the table.
The satchel is on the table.
The door is between the kitchen and the pantry, closed.
The door is between the kitchen and the garden, closed.
The plum is in the garden.
The magpie is in the kitchen.
> enter door
Which do you mean: the door or the door to the garden?
> pantry
That isn't one of them.
> open door
Which do you mean: the door or the door to the garden?
> garden
Done.
> open door
Which do you mean: the door or the door to the garden?
> door
Done.
> enter door
Which do you mean: the door to the pantry or the door to the garden?
> pantry
The table is in the kitchen.
The glass jar is on the table, closed.
The firefly is in the glass jar.
The brass key is on the table.
The satchel is on the table.
The door is between the kitchen and the pantry.
The cheese is in the pantry.
The magpie is in the kitchen.
> quit
