There's said to be silver in the cellar. Steps lead down, and a magpie eyes your key.
The table is in the kitchen.
The glass jar is on the table, closed.
The firefly is in the glass jar.
The brass key is on the table.
The satchel is on the table.
The pantry door is between the kitchen and the pantry, closed.
The window is between the kitchen and the garden, closed.
The plum is in the garden.
The magpie is in the kitchen.
> take brass key
Done.
> take jar
Done.
> down
The glass jar is carried by you, closed.
The firefly is in the glass jar.
The brass key is carried by you.
The oak chest is in the cellar, closed.
> open chest
Done.
> take key
Which do you mean: the brass key carried by you or the silver key in the oak chest?
> the silver key in the oak chest
Done.
> where silver key
Last you knew, it was carried by you.
> put silver key in chest
Done.
> take key
Which do you mean: the brass key carried by you or the silver key in the oak chest?
> in the chest
Done.
> where silver key
Last you knew, it was carried by you.
> put silver key in chest
Done.
> take key
Which do you mean: the brass key carried by you or the silver key in the oak chest?
> chest
Done.
> where silver key
Last you knew, it was carried by you.
> put silver key in chest
Done.
> take key
Which do you mean: the brass key carried by you or the silver key in the oak chest?
> the brass key carried by you
Done.
> where silver key
Last you knew, it was in the oak chest.
> take key
Which do you mean: the brass key carried by you or the silver key in the oak chest?
> me
Done.
> where silver key
Last you knew, it was in the oak chest.
> where you
Last you knew, you were in the cellar.
> quit
