# Drilling Mud Accounted For

An HTTP service on Postgres that balances drilling mud between a rig's tanks and its deepening well.
