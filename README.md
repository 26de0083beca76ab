# Temper Curve Segment Server

A TCP server that guides chocolate tempering machines through melting, cooling and rewarming.
