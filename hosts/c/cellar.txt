There's said to be silver in the cellar. Steps lead down, and a magpie eyes your key.
The table is in the kitchen.
The glass jar is on the table, closed.
The firefly is in the glass jar.
The brass key is on the table.
The satchel is on the table.
The pantry door is between the kitchen and the pantry, closed.
The window is between the kitchen and the garden, closed.
The plum is in the garden.
The magpie is in the kitchen.
> take firefly
The glass jar is in the way.
> take silver key
You know of no such thing.
> down
It's pitch dark.
> open chest
You know of no such thing.
> where key
Last you knew, it was on the table.
> up
The table is in the kitchen.
The glass jar is on the table, closed.
The firefly is in the glass jar.
The satchel is on the table, closed.
The pantry door is between the kitchen and the pantry, closed.
The window is between the kitchen and the garden, closed.
The plum is in the garden.
The magpie is in the kitchen.
> take key
You can't get at it. Last you knew, it was on the table, but it's gone from there.
> take the jar
Done.
> down
The glass jar is carried by you, closed.
The firefly is in the glass jar.
The oak chest is in the cellar, closed.
> open chest
Done.
> take key
Done.
> put jar in chest
Done.
> close chest
Done.
> look
It's pitch dark.
> where firefly
Last you knew, it was in the glass jar.
> open chest
Done.
> take jar
Done.
> up
The table is in the kitchen.
The glass jar is carried by you, closed.
The firefly is in the glass jar.
The satchel is on the table, closed.
The silver key is carried by you.
The pantry door is between the kitchen and the pantry, closed.
The window is between the kitchen and the garden, closed.
The plum is in the garden.
The magpie is in the kitchen.
> open satchel
Done.
> put key on table
Which do you mean: the brass key in the satchel or the silver key carried by you?
> the jar
That isn't one of them.
> put key on table
Which do you mean: the brass key in the satchel or the silver key carried by you?
> key
That doesn't settle it.
> put key on table
Which do you mean: the brass key in the satchel or the silver key carried by you?
> the brass
Done.
> wear jar
That can't be done.
> wear satchel
Done.
> put satchel in satchel
That can't be done.
> xyzzy
Try look, up, down, enter, take, wear, drop, put, open, close, where or quit.
> look
The table is in the kitchen.
The glass jar is carried by you, closed.
The firefly is in the glass jar.
The brass key is on the table.
The satchel is worn by you.
The silver key is carried by you.
The pantry door is between the kitchen and the pantry, closed.
The window is between the kitchen and the garden, closed.
The plum is in the garden.
The magpie is in the kitchen.
> quit
