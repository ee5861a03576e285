# halo

A Stet package that exchanges the borders of the blocks of a three-dimensional grid.
