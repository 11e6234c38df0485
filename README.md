# Fossil ages

A TCP server that dates well samples by their microfossils, and finds the depths in other wells
that could be the same age.
