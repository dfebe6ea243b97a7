# lifting
Mixes the bands of integer samples by a matrix, in a way that can be undone bit for bit.
