// The clusters that both main.tests and simulation.tests run.

// Two full nodes with the same blocks.
pub const twins = "node a 100\nvolume x 1-90\nnode b 100\nvolume y 1-90\n"

// Two full nodes, of which x and y have the same blocks, and p and q share none.
pub const overlapping =
  "node a 100\nvolume x 1-30\nvolume p 101-160\n" + "node b 100\nvolume y 1-30\nvolume q 201-260\n"

// Both x and y would go to c, but they're kept apart.
pub const rivals = overlapping + "node c 1000\nstay p q\napart x y\n"

// A database on a full node, which is kept apart from its copy.
pub const database = "apart db copy\nnode a 100\nvolume db 1-30\nvolume logs 101-160\n"
pub const replicated = database + "node b 100\nvolume copy 1-30\n"

// With seed 29 and the right faults, t is deleted, and b's comparison has x's blocks pinned on a as
// x's move finishes.
pub const late_freeing = "node a 100\nvolume x 1-30\nvolume t 101-160\n"
  + "node b 100\nvolume y 1-30 201-260\nnode c 100\n"
