// Tells a robot how far the nearest wall is along any of a fixed set of headings.

pub module
