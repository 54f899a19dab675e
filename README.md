# Layers in the Reservoir
A library for C that stacks a reservoir's water by density, and suggests which gates to draw from.
