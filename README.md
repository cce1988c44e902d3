# Blurred Wildlife Locations

An HTTP service that shares snow leopard sightings at a coarseness suited to each recipient, and
sees to it that old and new grants together don't pinpoint a den.
