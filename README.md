# Truckweigh

A server that collects motor force, speed and slope from electric trucks, to estimate their loads.
