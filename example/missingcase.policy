# The order package knows its own statuses. Everyone else has to name each one.
allow default for order.Status in order
