There's said to be silver in the cellar. Steps lead down, and a magpie eyes your key.
The table is in the kitchen.
The glass jar is on the table, closed.
The firefly is in the glass jar.
The brass key is on the table.
The satchel is on the table.
The pantry door is between the kitchen and the pantry, closed.
The window is between the kitchen and the garden, closed.
The plum is in the garden.
The magpie is in the kitchen.
> take key
Done.
> take magpie
Done.
> open door
Done.
> take satchel
Done.
> enter door
The table is in the kitchen.
The glass jar is on the table, closed.
The firefly is in the glass jar.
The brass key is carried by you.
The satchel is carried by you.
The pantry door is between the kitchen and the pantry.
The cheese is in the pantry.
The magpie is carried by you.
> drop magpie
Done.
> drop satchel
Done.
> put me in satchel
Done.
> close door
Done.
> open satchel
Done.
> drop me
Done.
> open door
Done.
> quit
