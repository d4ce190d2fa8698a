# Fragrance weighing step queue
A TCP server that delivers perfume formulas to weighing stations, one pour at a time.
