// Moves sheets through an imaginary printer, for a driver's tests in C.
