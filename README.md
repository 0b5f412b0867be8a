# walls
A compressed directional distance table, which tells a robot how far the nearest wall is along any of
its headings.
