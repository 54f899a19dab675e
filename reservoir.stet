// Stacks a reservoir's water by density, for a control room's trainer that's written in C.
