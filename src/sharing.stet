// Finds the processes whose biases Linux keeps equal, because they share an address space.
