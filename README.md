# lazysort
Sorts any items only as far as they are read, in agreement with a stable full sort.
