# Trips and Stops

Cuts noisy vehicle positions into trips and stops. SPEC.md has the brief, and NOTES.md the rules.
