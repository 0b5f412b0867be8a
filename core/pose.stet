// Where a robot is, and which way it faces.

// A place on the map in units, and a heading. Heading 0 points along +x, and a quarter of a turn
// later it points along +y. Headings wrap around, so -1 is the last one.
pub data Pose { x: Int, y: Int, heading: Int }
