There's said to be silver in the cellar. Steps lead down, and a magpie eyes your key.
The table is in the kitchen.
The glass jar is on the table, closed.
The firefly is in the glass jar.
The brass key is on the table.
The satchel is on the table.
The pantry door is between the kitchen and the pantry, closed.
The window is between the kitchen and the garden, closed.
The plum is in the garden.
The magpie is in the kitchen.
> enter pantry
The pantry door is closed.
> open pantry
Done.
> enter pantry
You can't get at it. You couldn't say.
> enter pantry door
The table is in the kitchen.
The glass jar is on the table, closed.
The firefly is in the glass jar.
The brass key is on the table.
The satchel is on the table.
The pantry door is between the kitchen and the pantry.
The cheese is in the pantry.
The magpie is in the kitchen.
> where me
Last you knew, you were in the pantry.
> quit
