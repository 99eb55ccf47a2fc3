There's said to be silver in the cellar. Steps lead down, and a magpie eyes your key.
The table is in the kitchen.
The glass jar is on the table, closed.
The firefly is in the glass jar.
The brass key is on the table.
The satchel is on the table.
The pantry door is between the kitchen and the pantry, closed.
The window is between the kitchen and the garden, closed.
The plum is in the garden.
The magpie is in the kitchen.
> put key in jar
The glass jar is in the way.
> close satchel
Done.
> down
It's pitch dark.
> up
The table is in the kitchen.
The glass jar is on the table, closed.
The firefly is in the glass jar.
The brass key is on the table.
The satchel is on the table, closed.
The pantry door is between the kitchen and the pantry, closed.
The window is between the kitchen and the garden, closed.
The plum is in the garden.
The magpie is in the kitchen.
> take key
Done.
> open jar
Done.
> put me in jar
Done.
> close jar
Done.
> drop key
The glass jar is in the way.
> drop me
The glass jar is in the way.
> put key in jar
Done.
> open jar
Done.
> drop key
Done.
> quit
