# Motorized mixing faders

A UDP server that simulates a bank of motorized faders. SPEC.md says what it's for.
