# Roller passes

An HTTP service that turns road rollers' position reports into a grid of passes made while the
asphalt was still hot enough to compact.
