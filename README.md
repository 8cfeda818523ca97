# Gas Ordered and Gas Burned

An HTTP service on Postgres that tracks a power station's running imbalance with its gas pipeline, and recommends order changes before each deadline.
