There's said to be silver in the cellar. Steps lead down, and a magpie eyes your key.
The table is in the kitchen.
The glass jar is on the table, closed.
The firefly is in the glass jar.
The brass key is on the table.
The satchel is on the table.
The pantry door is between the kitchen and the pantry, closed.
The window is between the kitchen and the garden, closed.
The plum is in the garden.
The magpie is in the kitchen.
> take brass key
Done.
> take jar
Done.
> down
The glass jar is carried by you, closed.
The firefly is in the glass jar.
The brass key is carried by you.
The oak chest is in the cellar, closed.
> open chest
Done.
> take key
Which do you mean: the brass key carried by you or the silver key in the oak chest?
> chest
Done.
> where silver key
Last you knew, it was carried by you.
> drop key
Which do you mean: the brass key carried by you or the silver key carried by you?
> me
That doesn't settle it.
> drop key
Which do you mean: the brass key carried by you or the silver key carried by you?
> chest
That isn't one of them.
> drop key
Which do you mean: the brass key carried by you or the silver key carried by you?
> silver
Done.
> take key
Which do you mean: the brass key carried by you or the silver key in the cellar?
> the cellar
Done.
> where silver key
Last you knew, it was carried by you.
> quit
