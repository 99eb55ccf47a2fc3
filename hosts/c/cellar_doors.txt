There's said to be silver in the cellar. Steps lead down, and a magpie eyes your key.
The table is in the kitchen.
The glass jar is on the table, closed.
The firefly is in the glass jar.
The brass key is on the table.
The satchel is on the table.
The pantry door is between the kitchen and the pantry, closed.
The window is between the kitchen and the garden, closed.
The plum is in the garden.
The magpie is in the kitchen.
> take plum
You can't get at it. Last you knew, it was in the garden.
> take cheese
You know of no such thing.
> enter door
The pantry door is closed.
> enter table
That doesn't lead anywhere.
> take door
That can't be done.
> put key on door
That can't be done.
> open door
Done.
> look
The table is in the kitchen.
The glass jar is on the table, closed.
The firefly is in the glass jar.
The brass key is on the table.
The satchel is on the table.
The pantry door is between the kitchen and the pantry.
The window is between the kitchen and the garden, closed.
The cheese is in the pantry.
The plum is in the garden.
The magpie is in the kitchen.
> take cheese
You can't get at it. Last you knew, it was in the pantry.
> enter door
The table is in the kitchen.
The glass jar is on the table, closed.
The firefly is in the glass jar.
The brass key is on the table.
The satchel is on the table.
The pantry door is between the kitchen and the pantry.
The cheese is in the pantry.
The magpie is in the kitchen.
> take cheese
Done.
> down
There are no steps here.
> close door
Done.
> look
It's pitch dark.
> open door
Done.
> where key
Last you knew, it was on the table, but it's gone from there.
> enter window
You can't get at it. Last you knew, it was between the kitchen and the garden.
> enter door
The table is in the kitchen.
The glass jar is on the table, closed.
The firefly is in the glass jar.
The satchel is on the table, closed.
The pantry door is between the kitchen and the pantry.
The window is between the kitchen and the garden, closed.
The cheese is carried by you.
The plum is in the garden.
The magpie is in the kitchen.
> enter window
The window is closed.
> open window
Done.
> enter window
The table is in the kitchen.
The glass jar is on the table, closed.
The firefly is in the glass jar.
The satchel is on the table, closed.
The window is between the kitchen and the garden.
The cheese is carried by you.
The plum is in the garden.
The magpie is in the kitchen.
> take plum
Done.
> quit
