# Sled Trains South

A turn-based terminal game of hitching sleds behind polar tractors, where the fuel being delivered
is also the fuel being burned.
