There's said to be silver in the cellar. Steps lead down, and a magpie eyes your key.
The table is in the kitchen.
The glass jar is on the table, closed.
The firefly is in the glass jar.
The brass key is on the table.
The satchel is on the table.
The pantry door is between the kitchen and the pantry, closed.
The window is between the kitchen and the garden, closed.
The plum is in the garden.
The magpie is in the kitchen.
> take jar
Done.
> down
The glass jar is carried by you, closed.
The firefly is in the glass jar.
The oak chest is in the cellar, closed.
> open chest
Done.
> up
The table is in the kitchen.
The glass jar is carried by you, closed.
The firefly is in the glass jar.
The satchel is on the table, closed.
The pantry door is between the kitchen and the pantry, closed.
The window is between the kitchen and the garden, closed.
The plum is in the garden.
The magpie is in the kitchen.
> where key
Which do you mean: the brass key on the table or the silver key in the oak chest?
> table
Last you knew, it was on the table, but it's gone from there.
> quit
