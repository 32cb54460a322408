# Passenger boarding bridge

A TCP server that plays the boarding bridge at one gate. SPEC.md describes it.
